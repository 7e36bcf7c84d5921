// The lines of text above and below the picture.
import extra/tui { Frame, Style }
import ./advice
import ./aims { Outcome, Survey }
import ./app { App }
import ./description { change_words, describe }
import ./layout { line_width, margin }
import ./overlay { Overlay }
import ./season { Season, night_ticks }
import ./weather { Weather }
import ./world { World }

const plain = Style {}
const strong = Style { bold: true }
const hint = Style { color: :yellow }
const warning = Style { color: :yellow, bold: true }
const met = Style { color: :green, bold: true }
const alarm = Style { color: :red, bold: true }
const key_style = Style { color: :cyan, bold: true }

pub fn draw(edit frame: Frame, app: App, overlay: Overlay) {
  frame.put(margin, layout.title_row, app.level.title(), strong)
  frame.append("  {clock(app)}", plain)
  put_score(edit frame, app.season)
  put_aims(edit frame, app.season)

  if overlay is :forecast(dawn) {
    put_forecast(edit frame, app, dawn)
  } else {
    frame.put(margin, layout.cursor_row, describe(app.season.world, app.cursor), plain)
    put_message(edit frame, app, overlay)
  }

  if app.level.has_weather {
    put_keys_and_weather(edit frame, app)
  } else {
    put_fair_keys(edit frame, app)
  }
}

// A key, and what it does.
type Key = (Str, Text)

const page_keys: List<Key> = [("?", "help"), ("q", "menu")]
const game_over_keys: List<Key> = [("q", "menu, to play this valley again or another")]

fn put_fair_keys(edit frame: Frame, app: App) {
  if app.season.phase is :over(_) {
    put_keys(edit frame, layout.lower_keys_row, game_over_keys)
  } else {
    put_keys(edit frame, layout.upper_keys_row, valley_keys(app.season.world, "next leak"))
    put_keys(edit frame, layout.lower_keys_row, time_keys(app) + page_keys)
  }
}

// The weather takes half of the lower row, so the upper one has more to hold.
fn put_keys_and_weather(edit frame: Frame, app: App) {
  put_weather(edit frame, app.season)
  if app.season.phase is :over(_) {
    put_keys(edit frame, layout.upper_keys_row, game_over_keys)
  } else {
    put_keys(edit frame, layout.upper_keys_row, valley_keys(app.season.world, "leaks") + page_keys)
    put_keys(edit frame, layout.lower_keys_row, time_keys(app))
  }
}

fn valley_keys(world: World, tab_action: Str) -> List<Key> {
  [
    ("s", "stone×{world.stones_in_hand()}"),
    ("w", "willow×{world.cuttings}"),
    ("p", "pipe×{world.pipes_in_hand()}"),
    ("x", "pick up"),
    ("Tab", tab_action),
    ("v", "view"),
  ]
}

fn time_keys(app: App) -> List<Key> {
  [("Space", space_action(app)), ("n", "to dawn"), ("f", if app.is_fast { "slow" } else { "fast" })]
}

fn space_action(app: App) -> Text {
  if app.season.phase is not :night(_) { return "nightfall" }
  if app.is_paused { "resume" } else { "pause" }
}

fn put_keys(edit frame: Frame, row: Int, keys: [Key]) {
  frame.put(margin, row, "", plain)
  for (key, action) in keys {
    frame.append(key, key_style)
    frame.append(" {action}  ", plain)
  }
}

fn put_weather(edit frame: Frame, season: Season) {
  now = season.world.water.weather
  frame.put(layout.weather_column, layout.lower_keys_row, "Now: ", plain)
  frame.append(now.name, weather_style(now))
  for position, weather in season.outlook() {
    frame.append(if position == 0 { "  Next: " } else { ", " }, plain)
    frame.append(weather.name, weather_style(weather))
  }
}

table weather_style(weather: Weather) -> Style {
  :fair    => strong
  :rain    => Style { color: :cyan, bold: true, reverse: true }
  :drought => Style { color: :yellow, bold: true, reverse: true }
}

fn put_message(edit frame: Frame, app: App, overlay: Overlay) {
  frame.put(margin, layout.message_row, "", plain)
  if app.season.phase is :over(outcome) {
    frame.append(ending(outcome), if outcome is :won { met } else { alarm })
  } else if not app.notice.is_empty() {
    frame.append(app.notice, warning)
  } else if overlay is :veil(caption, _) {
    frame.append(caption, key_style)
  } else if advice.for_season(app.season) is some(next) {
    frame.append(next.text, hint)
  }
}

// The figures have to follow the tools, so a notice covers the line about the cursor instead.
fn put_forecast(edit frame: Frame, app: App, dawn: World) {
  if app.notice.is_empty() {
    change = change_words(app.season.world.water.change_to(dawn.water, app.cursor))
    frame.put(margin, layout.cursor_row, change, strong)
    frame.append(describe(app.season.world, app.cursor, line_width - change.char_count()), plain)
  } else {
    frame.put(margin, layout.cursor_row, app.notice, warning)
  }

  survey = Survey.of(dawn)
  frame.put(margin, layout.message_row, "Dawn forecast, without beavers' work: ", key_style)
  frame.append("wetland {survey.wetland}, entrance {survey.entrance_depth} cm, ", strong)
  if survey.is_lane_dry {
    frame.append("lane dry", strong)
  } else {
    frame.append("lane WET", alarm)
  }
}

table ending(outcome: Outcome) -> Str {
  :won         => "The wetland holds. By spring there will be kits in the lodge."
  :evicted     => "Three mornings in the mud. The farmer has sent for the trapper."
  :out_of_time => "The frost has come, and the wetland wasn't ready."
}

fn put_score(edit frame: Frame, season: Season) {
  frame.put(layout.score_column, layout.title_row, "Good dawns ", plain)
  frame.append(tally(season.score.good_dawns, aims.good_dawns_to_win), met)
  frame.append("   Muddy dawns ", plain)
  frame.append(tally(season.score.muddy_dawns, aims.muddy_dawns_to_lose), alarm)
}

fn tally(count: Int, out_of: Int) -> Text { "■".repeat(count) + "□".repeat(out_of - count) }

fn put_aims(edit frame: Frame, season: Season) {
  survey = Survey.of(season.world)
  wetland = "Wetland {survey.wetland} of {season.goal.wetland}"
  put_aim(edit frame, margin, wetland, if survey.is_broad(season.goal) { :done } else { :to_do })

  wanted = "{aims.min_entrance_depth}-{aims.max_entrance_depth}"
  entrance = "Entrance {survey.entrance_depth} cm deep, safe at {wanted}"
  put_aim(edit frame, layout.entrance_column, entrance, match survey.lodge() {
    :exposed => :to_do
    :safe => :done
    :flooded => :wrong
  })

  if survey.is_lane_dry {
    put_aim(edit frame, layout.lane_column, "Lane dry", :done)
  } else {
    put_aim(edit frame, layout.lane_column, "Lane FLOODED", :wrong)
  }
}

table Progress | mark: Str | style: Style {
  to_do        | "·"       | plain
  done         | "✓"       | met
  wrong        | "✗"       | alarm
}

fn put_aim(edit frame: Frame, column: Int, text: Str, progress: Progress) {
  frame.put(column, layout.aims_row, "{progress.mark} {text}", progress.style)
}

fn clock(app: App) -> Text {
  done = app.season.score.nights
  if app.season.phase is :over(_) { return "After {done.with_noun("night", "nights")}" }
  number = "{done + 1} of {app.season.goal.nights}"
  :night(tick) = app.season.phase else return "Day {number}"
  passed = tick * clock_width / night_ticks
  sky = "·".repeat(passed) + "☾" + "·".repeat(clock_width - passed - 1)
  "Night {number} {if app.is_paused { "paused" } else { sky }}"
}

const clock_width = 10
