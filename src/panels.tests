import ./fixtures { grove, pile, trough }
import ./games { opening }
import ./grid { at }
import ./levels { Level }
import ./player { Player, cursor_line, message }
import ./world { Tool }

test "a dam or a pipe is named wherever it is" {
  bare = World.new(trough(grove))
  for cell in 0..grid.cell_count {
    if bare.valley.springs.has(cell) { continue }
    var world = copy bare
    pile(edit world, cell, 1)
    expect describe(world, cell).contains("Dam of 1 stick")
    world.use_tool(:pipe, cell)
    expect describe(world, cell).contains("Pipe through a dam")
  }
}

// The line about the cursor as it's drawn on 80 columns. An empty veil stands in for the hint,
// which is slow to work out for every cell.
pub fn drawn_line(app: App, overlay: Overlay = :veil("", [])) -> Text {
  var screen = Frame.new((80, 24))
  draw(edit screen, app, overlay)
  cursor_line(screen.text())
}

// `whole` is the line as it would be on a screen with no edge.
fn expect_nothing_cut(line: Str, whole: Str, height: Int) {
  expect line.ends_with(" · height {height} cm")
  expect line == whole or whole.char_count() > 79

  (shown, all) = (line.split_text(" · ").list(), whole.split_text(" · ").list())
  expect shown.all(fact => all.has(fact) or fact == "Pipe" and all.has("Pipe through a dam"))

  // Just these may be left out.
  details = ["marshy", "cm deep", "running", "spilling", "loudness", "stone", "lying loose"]
  for fact in all {
    expect shown.any(kept => fact.starts_with(kept)) or details.any(word => fact.contains(word))
  }
}

test "the line about any cell is drawn with nothing cut, and with all that it must give" {
  set_time_limit(120s)
  level = each(Level.all)
  season = games.after_careless_play(level, u64(each(0..8)))
  var app = App { ..App.new(level), season, mode: :forecast }
  (world, forecast) = (season.world, app.overlay())
  for cell in 0..grid.cell_count {
    app.cursor = cell
    whole = describe(world, cell, room: 1000)
    height = world.pipes.get(cell) else (world.valley.ground[cell] + 10 * world.timber.dams[cell])
    expect_nothing_cut(drawn_line(app), whole, height)

    :forecast(dawn) = forecast else continue
    change = match (world.water.is_wet(cell), dawn.water.is_wet(cell)) {
      (false, true) => "Would flood · "
      (true, false) => "Would dry · "
      else => ""
    }

    expect_nothing_cut(drawn_line(app, forecast), change + whole, height)
  }
}

test "the longest lines fit beside the forecast's words, even 10 meters up" {
  room = 79 - "Would flood · ".char_count()
  var valley = trough(grove)
  for edit height in valley.ground { height += 1000 }
  (valley.entrance, valley.lodge) = (at(18, 3), at(18, 2))
  var world = World.new(valley)

  pile(edit world, at(18, 3), 1)
  world.use_tool(:pipe, at(18, 3))
  expect describe(world, at(18, 3), room)
    == "Lodge entrance · Pipe · no water runs through it · height 1209 cm"

  for tool in [Tool.willow, :stone] { world.use_tool(tool, at(30, 3)) }
  expect describe(world, at(30, 3), room)
    == "Willow with 0 sticks, too far from water to grow · height 1156 cm"
  expect describe(world, at(30, 3)).contains(" · 1 stone · ")
}

test "a line is shortened only as far as it has to be, and loses its last detail first" {
  var world = World.new(trough(grove))
  pile(edit world, at(20, 9), 2)
  for tool in [Tool.pipe, :stone] { world.use_tool(tool, at(20, 9)) }
  lines = [
    "Pipe through a dam · running · 1 stone · height 91 cm",
    "Pipe · running · 1 stone · height 91 cm",
    "Pipe · running · height 91 cm",
    "Pipe · height 91 cm",
  ]
  for position, line in lines {
    expect describe(world, at(20, 9), line.char_count()) == line
    if lines.get(position + 1) is some(shorter) {
      expect describe(world, at(20, 9), line.char_count() - 1) == shorter
    }
  }
}

pub fn description(world: World, cell: Cell) -> Text { describe(world, cell) }

test "the forecast's line about a pipe has room for its warning and its whole height" {
  var player = Player.after(:two_brooks_in_weather, "n n p19,5 n")
  expect cursor_line(player.press_at(19, 5, ""))
    == "Pipe through a dam · 13 cm deep · doesn't lower the pond · height 181 cm"
  expect cursor_line(player.press("vvv"))
    == "Would dry · Pipe · 13 cm deep · doesn't lower the pond · height 181 cm"
}

test "so has the plain view's, on a crowded cell" {
  var player = Player.after(:two_brooks, "n p20,8 n x20,8 u w22,5 p19,7 n x19,7 p20,7")
  line = cursor_line(player.press_at(20, 7, ""))
  expect line.starts_with("Pipe · ") and line.contains(" · no water runs through it · ")
  expect line.ends_with(" · height 157 cm")
}

test "the line about a willow says why it isn't growing" {
  var player = Player.after(:aspen_bottom, "w27,8 w29,10 s30,9 n n n n")
  expect cursor_line(player.press_at(27, 8, ""))
    == "Willow with 0 sticks, too deep to grow · 43 cm deep · height 102 cm"
}

fn last_two_lines(screen: Str) -> List<Text> {
  lines = screen.lines()
  [22, 23].map(row => lines.get(row)?.trim() else "")
}

test "help and the menu move up a line to make room for the weather" {
  var player = Player.new()
  expect last_two_lines(player.press("")) == [
    "s stone×5  w willow×2  p pipe×3  x pick up  Tab next leak  v view",
    "Space nightfall  n to dawn  f fast  ? help  q menu",
  ]
  expect last_two_lines(player.press("q4")) == [
    "s stone×5  w willow×2  p pipe×3  x pick up  Tab leaks  v view  ? help  q menu",
    "Space nightfall  n to dawn  f fast    Now: fair  Next: fair, fair, fair",
  ]
}

const evicted = "Three mornings in the mud. The farmer has sent for the trapper."
const last_key = "q menu, to play this valley again or another"

test "a game that's lost shows its last dawn, its ending, and just the key for the menu" {
  var player = Player.after(:aspen_bottom, "s30,9" + " n".repeat(11))
  screen = player.press("")
  top = screen.lines()[..2].join("\n")
  for words in [
    "After 11 nights",
    "Muddy dawns ■■■",
    "✓ Wetland 220 of 220",
    "✗ Entrance 81 cm deep",
    "✗ Lane FLOODED",
  ] {
    expect top.contains(words)
  }

  expect message(screen) == evicted and last_two_lines(screen) == ["", last_key]
}

test "that key moves up for the weather too" {
  var player = Player.after(:aspen_bottom_in_weather, opening + " n".repeat(13))
  screen = player.press("")
  expect screen.contains("After 18 nights") and message(screen) == evicted
  expect last_two_lines(screen) == [last_key, "Now: rain  Next: fair, drought"]
}

test "the aims are shown, and so is how the game ended" {
  var player = Player.new()
  screen = player.press("")
  expect screen.contains("· Wetland 0 of") and screen.contains("· Entrance 0 cm")
  expect screen.contains("✓ Lane dry")
  ended = player.press("n".repeat(30))
  expect player.app.season.phase is :over(outcome) and outcome != :won
  expect ended.contains("After ") and ended.contains("The f")
}

test "every hint fits on its line" { expect each(advice.Advice.all).text.char_count() < 80 }

test "so does every refusal" { expect each(world.Refusal.all).message.char_count() < 80 }
