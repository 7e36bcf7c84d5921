import ./app { App }
import ./fixtures { grove, pile, trough }
import ./games
import ./grid { at }
import ./levels { Level }
import ./player { Player, cursor_line, drawn_line }
import ./world { Tool }

test "a dam or a pipe is named wherever it is" {
  bare = World.new(trough(grove))
  for cell in 0..grid.cell_count {
    if bare.valley.springs.has(cell) { continue }
    var world = copy bare
    pile(edit world, cell, 1)
    expect describe(world, cell).contains("Dam of 1 stick")
    world.use_tool(:pipe, cell)
    expect describe(world, cell).contains("Pipe through a dam")
  }
}

test "the line about a willow says why it isn't growing" {
  var player = Player.after(:aspen_bottom, "w27,8 w29,10 s30,9 n n n n")
  expect cursor_line(player.press_at(27, 8, ""))
    == "Willow with 0 sticks, too deep to grow · 43 cm deep · height 102 cm"
}

// `whole` is the line as it would be on a screen with no edge.
fn expect_nothing_cut(line: Str, whole: Str, height: Int) {
  expect line.ends_with(" · height {height} cm")
  expect line == whole or whole.char_count() > 79

  (shown, all) = (line.split_text(" · ").list(), whole.split_text(" · ").list())
  expect shown.all(fact => all.has(fact) or fact == "Pipe" and all.has("Pipe through a dam"))

  // Just these may be left out.
  details = ["marshy", "cm deep", "running", "spilling", "loudness", "stone", "lying loose"]
  for fact in all {
    expect shown.any(kept => fact.starts_with(kept)) or details.any(word => fact.contains(word))
  }
}

test "the line about any cell is drawn with nothing cut, and with all that it must give" {
  set_time_limit(120s)
  level = each(Level.all)
  season = games.after_careless_play(level, u64(each(0..8)))
  var app = App { ..App.new(level), season, mode: :forecast }
  (world, forecast) = (season.world, app.overlay())
  for cell in 0..grid.cell_count {
    app.cursor = cell
    whole = describe(world, cell, room: 1000)
    height = world.pipes.get(cell) else (world.valley.ground[cell] + 10 * world.timber.dams[cell])
    expect_nothing_cut(drawn_line(app), whole, height)

    :forecast(dawn) = forecast else continue
    change = match (world.water.is_wet(cell), dawn.water.is_wet(cell)) {
      (false, true) => "Would flood · "
      (true, false) => "Would dry · "
      else => ""
    }

    expect_nothing_cut(drawn_line(app, forecast), change + whole, height)
  }
}

test "the longest lines fit beside the forecast's words, even 10 meters up" {
  room = 79 - "Would flood · ".char_count()
  var valley = trough(grove)
  for edit height in valley.ground { height += 1000 }
  (valley.entrance, valley.lodge) = (at(18, 3), at(18, 2))
  var world = World.new(valley)

  pile(edit world, at(18, 3), 1)
  world.use_tool(:pipe, at(18, 3))
  expect describe(world, at(18, 3), room)
    == "Lodge entrance · Pipe · no water runs through it · height 1209 cm"

  for tool in [Tool.willow, :stone] { world.use_tool(tool, at(30, 3)) }
  expect describe(world, at(30, 3), room)
    == "Willow with 0 sticks, too far from water to grow · height 1156 cm"
  expect describe(world, at(30, 3)).contains(" · 1 stone · ")
}

test "a line is shortened only as far as it has to be, and loses its last detail first" {
  var world = World.new(trough(grove))
  pile(edit world, at(20, 9), 2)
  for tool in [Tool.pipe, :stone] { world.use_tool(tool, at(20, 9)) }
  lines = [
    "Pipe through a dam · running · 1 stone · height 91 cm",
    "Pipe · running · 1 stone · height 91 cm",
    "Pipe · running · height 91 cm",
    "Pipe · height 91 cm",
  ]
  for position, line in lines {
    expect describe(world, at(20, 9), line.char_count()) == line
    if lines.get(position + 1) is some(shorter) {
      expect describe(world, at(20, 9), line.char_count() - 1) == shorter
    }
  }
}

test "the forecast's line about a pipe has room for its warning and its whole height" {
  var player = Player.after(:two_brooks_in_weather, "n n p19,5 n")
  expect cursor_line(player.press_at(19, 5, ""))
    == "Pipe through a dam · 13 cm deep · doesn't lower the pond · height 181 cm"
  expect cursor_line(player.press("vvv"))
    == "Would dry · Pipe · 13 cm deep · doesn't lower the pond · height 181 cm"
}

test "so has the plain view's, on a crowded cell" {
  var player = Player.after(:two_brooks, "n p20,8 n x20,8 u w22,5 p19,7 n x19,7 p20,7")
  line = cursor_line(player.press_at(20, 7, ""))
  expect line.starts_with("Pipe · ") and line.contains(" · no water runs through it · ")
  expect line.ends_with(" · height 157 cm")
}
