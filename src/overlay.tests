import ./app { App }
import ./fixtures { all_cells, trough }
import ./games { opening }
import ./grid { at }
import ./levels { Level }
import ./player { Player, cursor_line, drawn_line, unveiled }

test "the timber view reaches farther along the stream, and nothing reaches the lane" {
  world = World.new(trough())
  picked = within_a_haul(world, at(20, 9))
  expect picked[at(10, 9)] and picked[at(20, 3)] and not picked[at(20, 2)]
  expect not within_a_haul(world, at(20, 12)).has(true)
}

test "the height view picks what a pond up to the cursor could cover" {
  picked = no_higher_than(World.new(trough()), at(20, 8))
  expect picked[at(15, 9)] and picked[at(20, 10)] and not picked[at(14, 9)]
}

test "v goes through the views, and back to the plain picture" {
  var player = Player.new()
  expect player.press("v").contains("where timber can be hauled")
  screen = player.press("v")
  expect screen.contains("no higher than the cursor") and screen.contains("░░")
  forecast = player.press("v")
  expect forecast.contains("Dawn forecast") and not forecast.contains("░░")
  expect not player.press("v").contains("░░") and player.app.mode == :plain
}

test "on a pipe, the height view goes by the pipe's height, and not its dam's" {
  var player = Player.after(:aspen_bottom, "{opening} p30,9 p30,9 p30,9")
  screen = player.press_at(30, 9, "vv")
  shown = unveiled(screen)
  expect cursor_line(screen).ends_with("height 125 cm") and shown.count(it => it) == 227
  for (x, y, height) in [
    (30, 9, 125),
    (24, 4, 125),
    (26, 13, 118),
    (25, 14, 127),
    (28, 13, 129),
    (27, 13, 145),
  ] {
    expect cursor_line(player.press_at(x, y, "")).ends_with("height {height} cm")
    expect shown[at(x, y)] == (height <= 125)
  }
}

fn given_height(app: App, cursor: Cell) -> Int {
  figure = drawn_line(App { ..app, cursor }).cut_text("height ").1 else panic("no height")
  figure.trim_suffix(" cm").to_int() else panic("the height is cut")
}

test "the height view shows just the cells whose height is given as no more than the cursor's" {
  set_time_limit(120s)
  level = each(Level.all)
  season = games.after_careless_play(level, u64(each(0..4)))
  var player = Player.new()
  player.app = App { ..player.app, level, season, mode: :height }
  heights = all_cells.map(cell => given_height(player.app, cell))
  for cursor, sticks in season.world.timber.dams {
    if sticks == 0 and cursor % 100 != 0 { continue }
    player.app.cursor = cursor
    expect unveiled(player.press("")) == heights.map(height => height <= heights[cursor])
  }
}
