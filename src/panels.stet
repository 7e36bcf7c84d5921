// The lines of text above and below the picture.
import extra/tui { Frame, Style }
import ./advice
import ./aims { Outcome, Survey }
import ./app { App }
import ./grid { Cell }
import ./overlay { Overlay }
import ./pipe_state { PipeState }
import ./season { Season, night_ticks }
import ./water { Change }
import ./weather { Weather, always_fair }
import ./world { Growth, World }

pub const header_rows = 2
const footer_top = header_rows + grid.height

// A line begins in the second of the screen's 80 columns.
const line_width = 79

const plain = Style {}
const strong = Style { bold: true }
const hint = Style { color: :yellow }
const warning = Style { color: :yellow, bold: true }
const met = Style { color: :green, bold: true }
const alarm = Style { color: :red, bold: true }
const key_style = Style { color: :cyan, bold: true }

pub fn draw(edit frame: Frame, app: App, overlay: Overlay) {
  frame.put(1, 0, app.level.title, strong)
  frame.append("  {clock(app)}", plain)
  put_score(edit frame, app.season)
  put_aims(edit frame, app.season)

  if overlay is :forecast(dawn) {
    put_forecast(edit frame, app, dawn)
  } else {
    frame.put(1, footer_top, describe(app.season.world, app.cursor), plain)
    put_message(edit frame, footer_top + 1, app, overlay)
  }

  has_weather = app.season.calendar != always_fair
  if has_weather { put_weather(edit frame, app.season) }
  if app.season.phase is :over(_) {
    row = footer_top + if has_weather { 2 } else { 3 }
    put_keys(edit frame, row, [("q", "menu, to play this valley again or another")])
  } else {
    put_playing_keys(edit frame, app, has_weather)
  }
}

fn put_playing_keys(edit frame: Frame, app: App, has_weather: Bool) {
  var upper: List<(Str, Text)> = [
    ("s", "stone×{app.season.world.stones_in_hand()}"),
    ("w", "willow×{app.season.world.cuttings}"),
    ("p", "pipe×{app.season.world.pipes_in_hand()}"),
    ("x", "pick up"),
    ("Tab", if has_weather { "leaks" } else { "next leak" }),
    ("v", "view"),
  ]
  var lower: List<(Str, Text)> = [
    ("Space", space_action(app)),
    ("n", "to dawn"),
    ("f", if app.is_fast { "slow" } else { "fast" }),
  ]

  // The weather takes the rest of the lower row.
  edit roomier = if has_weather { upper } else { lower }
  roomier.append([("?", "help"), ("q", "menu")])
  put_keys(edit frame, footer_top + 2, upper)
  put_keys(edit frame, footer_top + 3, lower)
}

fn put_weather(edit frame: Frame, season: Season) {
  now = season.world.water.weather
  frame.put(39, footer_top + 3, "Now: ", plain)
  frame.append(now.name, weather_style(now))
  for position, weather in season.outlook() {
    frame.append(if position == 0 { "  Next: " } else { ", " }, plain)
    frame.append(weather.name, weather_style(weather))
  }
}

table weather_style(weather: Weather) -> Style {
  :fair    => strong
  :rain    => Style { color: :cyan, bold: true, reverse: true }
  :drought => Style { color: :yellow, bold: true, reverse: true }
}

fn put_message(edit frame: Frame, row: Int, app: App, overlay: Overlay) {
  if app.season.phase is :over(outcome) {
    frame.put(1, row, ending(outcome), if outcome is :won { met } else { alarm })
  } else if not app.notice.is_empty() {
    frame.put(1, row, app.notice, warning)
  } else if overlay is :veil(caption, _) {
    frame.put(1, row, caption, key_style)
  } else if advice.for_season(app.season) is some(next) {
    frame.put(1, row, next.text, hint)
  }
}

// The figures have to follow the tools, so a notice covers the line about the cursor instead.
fn put_forecast(edit frame: Frame, app: App, dawn: World) {
  if app.notice.is_empty() {
    change = change_words(app.season.world.water.change_to(dawn.water, app.cursor))
    frame.put(1, footer_top, change, strong)
    frame.append(describe(app.season.world, app.cursor, line_width - change.char_count()), plain)
  } else {
    frame.put(1, footer_top, app.notice, warning)
  }

  survey = Survey.of(dawn)
  frame.put(1, footer_top + 1, "Dawn forecast, without beavers' work: ", key_style)
  frame.append("wetland {survey.wetland}, entrance {survey.entrance_depth} cm, ", strong)
  if survey.is_lane_dry {
    frame.append("lane dry", strong)
  } else {
    frame.append("lane WET", alarm)
  }
}

table change_words(change: Change?) -> Str {
  none          => ""
  some(:floods) => "Would flood · "
  some(:dries)  => "Would dry · "
}

table ending(outcome: Outcome) -> Str {
  :won         => "The wetland holds. By spring there will be kits in the lodge."
  :evicted     => "Three mornings in the mud. The farmer has sent for the trapper."
  :out_of_time => "The frost has come, and the wetland wasn't ready."
}

fn put_score(edit frame: Frame, season: Season) {
  frame.put(44, 0, "Good dawns ", plain)
  frame.append(tally(season.score.good_dawns, aims.good_dawns_to_win), met)
  frame.append("   Muddy dawns ", plain)
  frame.append(tally(season.score.muddy_dawns, aims.muddy_dawns_to_lose), alarm)
}

fn tally(count: Int, out_of: Int) -> Text { "■".repeat(count) + "□".repeat(out_of - count) }

fn put_aims(edit frame: Frame, season: Season) {
  survey = Survey.of(season.world)
  wetland = "Wetland {survey.wetland} of {season.goal.wetland}"
  put_aim(edit frame, 1, wetland, if survey.is_broad(season.goal) { :done } else { :to_do })

  wanted = "{aims.min_entrance_depth}-{aims.max_entrance_depth}"
  entrance = "Entrance {survey.entrance_depth} cm deep, safe at {wanted}"
  put_aim(edit frame, 24, entrance, match survey.lodge() {
    :exposed => :to_do
    :safe => :done
    :flooded => :wrong
  })

  if survey.is_lane_dry {
    put_aim(edit frame, 65, "Lane dry", :done)
  } else {
    put_aim(edit frame, 65, "Lane FLOODED", :wrong)
  }
}

table Progress | mark: Str | style: Style {
  to_do        | "·"       | plain
  done         | "✓"       | met
  wrong        | "✗"       | alarm
}

fn put_aim(edit frame: Frame, column: Int, text: Str, progress: Progress) {
  frame.put(column, 1, "{progress.mark} {text}", progress.style)
}

fn clock(app: App) -> Text {
  done = app.season.score.nights
  if app.season.phase is :over(_) { return "After {done.with_noun("night", "nights")}" }
  number = "{done + 1} of {app.season.goal.nights}"
  :night(tick) = app.season.phase else return "Day {number}"
  passed = tick * clock_width / night_ticks
  sky = "·".repeat(passed) + "☾" + "·".repeat(clock_width - passed - 1)
  "Night {number} {if app.is_paused { "paused" } else { sky }}"
}

const clock_width = 10

fn space_action(app: App) -> Text {
  if app.season.phase is not :night(_) { return "nightfall" }
  if app.is_paused { "resume" } else { "pause" }
}

fn put_keys(edit frame: Frame, row: Int, keys: [(Str, Text)]) {
  frame.put(1, row, "", plain)
  for (key, action) in keys {
    frame.append(key, key_style)
    frame.append(" {action}  ", plain)
  }
}

// Says what's under the cursor, in at most `room` columns.
fn describe(world: World, cell: Cell, room: Int = line_width) -> Text {
  var facts = facts_about(world, cell)
  if joined(facts).char_count() > room {
    for edit fact in facts { fact.words = fact.short_words else fact.words }
  }

  while joined(facts).char_count() > room {
    last_detail = facts.find_last_where(fact => fact.is_detail) else break
    _ = facts.remove(last_detail)
  }

  joined(facts)
}

// A detail may be left out of a line that's too long even in short words.
data Fact { words: Text, short_words: Text? = none, is_detail: Bool = false }

fn essential(take words: Text) -> Fact { Fact { words } }
fn detail(take words: Text) -> Fact { Fact { words, is_detail: true } }

fn joined(facts: [Fact]) -> Text { facts.map(fact => fact.words).join(" · ") }

// The most useful details come first.
fn facts_about(world: World, cell: Cell) -> List<Fact> {
  var facts = [home_name(world, cell), dam_name(world, cell)].filter_map(name => name)
  if facts.is_empty() { facts.push(essential(land_name(world, cell))) }
  match world.water.cells[cell] {
    :dry => {}
    :marsh => facts.push(detail("marshy"))
    :pond(depth) => facts.push(detail("{depth} cm deep"))
    :stream(run) => facts.push(
      detail(if run.head is none or world.pipes.has(cell) { "running" } else { "spilling" })
    )
  }

  if world.pipes.has(cell) and PipeState.of(world, cell).remark is some(remark) {
    facts.push(essential(remark))
  }

  (loudness, stones, loose) = (world.loudness(cell), world.stones[cell], world.timber.loose[cell])
  if loudness > 0 { facts.push(detail("loudness {loudness}")) }
  if stones > 0 { facts.push(detail(stones.with_noun("stone", "stones"))) }
  if loose > 0 { facts.push(detail("{sticks(loose)} lying loose")) }
  facts.push(essential("height {world.shown_height(cell)} cm"))
  facts
}

fn home_name(world: World, cell: Cell) -> Fact? {
  if cell == world.valley.lodge { return essential("Lodge") }
  if cell == world.valley.entrance { essential("Lodge entrance") } else { none }
}

fn dam_name(world: World, cell: Cell) -> Fact? {
  if world.pipes.has(cell) {
    return Fact { words: "Pipe through a dam", short_words: "Pipe" }
  }

  if world.timber.dams[cell] > 0 {
    essential("Dam of {sticks(world.timber.dams[cell])}")
  } else {
    none
  }
}

fn land_name(world: World, cell: Cell) -> Text {
  match world.trees[cell] {
    some(:aspen) => "Aspen with {sticks(world.timber.standing[cell])}"
    some(:willow) => {
      "Willow with {sticks(world.timber.standing[cell])}, {growth_words(world.growth(cell))}"
    }
    none => world.valley.terrain[cell].title
  }
}

table growth_words(growth: Growth) -> Str {
  :growing => "growing"
  :too_dry => "too far from water to grow"
  :drowned => "too deep to grow"
  :buried  => "buried"
}

fn sticks(count: Int) -> Text { count.with_noun("stick", "sticks") }
