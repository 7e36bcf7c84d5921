import ./fixtures { grove, pile, trough }
import ./games
import ./levels { Level }
import ./overlay { Mode }
import ./season { Season }

test "a pipe is drawn wherever it's laid" {
  bare = World.new(trough(grove))
  for cell in 0..cell_count {
    if bare.valley.springs.has(cell) { continue }
    var world = copy bare
    pile(edit world, cell, 1)
    world.use_tool(:stone, cell) catch :in_the_way {}
    world.use_tool(:pipe, cell)
    expect with_sound(tile_at(world, cell), world, world.loudest_leak(), cell, 0).glyph == "╞╡"
  }
}

test "the weather is drawn over nothing but grass" {
  world = games.after(:aspen_bottom_in_weather, games.opening + " n".repeat(each(1, 6))).world
  for cell in 0..cell_count {
    tile = tile_at(world, cell)
    is_covered = with_weather(tile, world, cell, 0).glyph != tile.glyph
    expect not is_covered or tile.glyph.trim() is "" | "'" | "," | "." | "`"
  }
}

// Grass, marsh, water, rain, dust and the veil.
const may_blend_in = " ',.`\"~-¦∴░"

// The Linux console has no bright backgrounds, so each of these is the same as its plain color.
fn without_brightness(color: tui.Color) -> tui.Color {
  plain: [tui.Color; 8] = [:black, :red, :green, :yellow, :blue, :magenta, :cyan, :white]
  if color is :numbered(number) and number < 16 { plain[number % 8] } else { color }
}

// Sends the picture to a terminal emulator, and reads back the colors that it ended up with.
fn expect_marks_stand_out(app: App, beat: Int) {
  for palette in [ColorSupport.ansi16, :ansi256, :true_color] {
    var picture = Frame.new((80, 18)), terminal = tui.Pane.new(80, 18, 0)
    draw(edit picture, app, app.overlay(), beat, palette)
    var display = tui.Display.new(tui.Modes { palette })
    _ = terminal.push(display.draw(picture))
    for run in terminal.frame(0).runs().join([]) {
      if run.text.char_list().all(char => may_blend_in.contains("{char}")) { continue }
      expect without_brightness(run.style.color) != without_brightness(run.style.background)
    }
  }
}

// This takes in the day, each shade of dusk, and the beavers at work.
fn expect_marks_stand_out_all_night(level: Level, take season: Season) {
  var app = App { ..App.new(level), season }
  for beat in 0..24 {
    app.mode = if beat % 2 == 0 { :plain } else { Mode.all[beat / 2 % 4] }
    expect_marks_stand_out(app, beat)
    app.season.begin_night()
    for _ in 0..(if beat < 12 { 1 } else { 10 }) { app.season.tick() }
  }
}

test "no mark is drawn in its background's color, in any palette, light or view" {
  set_time_limit(120s)
  level = each(Level.all)
  expect_marks_stand_out_all_night(level, games.after_careless_play(level, u64(each(0..4))))
}

test "nor is one on a day or a night of rain or drought" {
  set_time_limit(120s)
  level = Level.aspen_bottom_in_weather
  season = games.after(level, games.opening + " n".repeat(each(0, 1, 5, 6)))
  expect_marks_stand_out_all_night(level, season)
}
