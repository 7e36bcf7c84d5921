import ./advice
import ./games { opening }
import ./levels { Level }
import ./player { Player, cursor_line }
import ./world

test "the screen shows the valley and what's under the cursor" {
  var player = Player.new()
  screen = player.press("")
  expect screen.contains("Aspen Bottom") and screen.contains("Lodge entrance")
  expect player.press("j").contains("Meadow")
}

test "the cursor moves by arrows or letters, and stops at the edge" {
  var player = Player.new()
  _ = player.press("HHHHHHKKK")
  expect player.app.cursor == grid.at(0, 0)
  _ = player.press("l\x1b[B\x1b[1;2C")
  expect player.app.cursor == grid.at(6, 1)
}

test "a small terminal is told so, and q still quits" {
  var player = Player.new(each((79, 24), (80, 23)))
  expect player.press("").contains("80 by 24")
  _ = player.press("q")
  expect player.session.has_quit()
}

test "a pipe that's left above its pond says that no water runs through it" {
  var player = Player.new()
  _ = player.press("q3n")
  _ = player.press_at(35, 7, "p")
  _ = player.press_at(34, 6, "p")
  expect player.press_at(35, 7, "").contains("no water runs through it")
}

test "a pipe that fills with water and lets none out gets a warning" {
  var player = Player.new()
  _ = player.press("q3n")
  _ = player.press_at(28, 10, "wnnnnn")
  _ = player.press_at(23, 7, "wnn")
  expect player.press_at(32, 5, "sn").contains("Entrance 13 cm deep")
  screen = player.press_at(31, 8, "p")
  expect screen.contains("Entrance 13 cm deep")
    and screen.contains("Pipe through a dam · 5 cm deep")
  expect screen.contains("That pipe doesn't lower the pond")
}

test "Tab goes through the leaks, loudest first" {
  var player = Player.new()
  expect player.press("lsJ\t").contains("loudness 4")
  expect player.press("\t").contains("loudness 3")
}

test "Space starts the night and pauses it, f speeds it up and n finishes it" {
  var player = Player.new()
  expect player.wait(3).contains("Day 1")
  expect player.press(" ").contains("Night 1")
  expect player.wait(10).contains("●") and player.app.season.phase == :night(10)
  _ = player.press(" ")
  expect player.wait(5).contains("paused") and player.app.season.phase == :night(10)
  _ = player.press(" f")
  _ = player.wait(5)
  expect player.app.season.phase == :night(30)
  expect player.press("n").contains("Day 2")
}

test "the night waits while the terminal is too small" {
  var player = Player.new()
  _ = player.press(" ")
  player.session.resize((40, 10))
  _ = player.wait(10)
  expect player.app.season.phase == :night(0)
}

test "the aims are shown, and so is how the game ended" {
  var player = Player.new()
  screen = player.press("")
  expect screen.contains("· Wetland 0 of") and screen.contains("· Entrance 0 cm")
  expect screen.contains("✓ Lane dry")
  ended = player.press("n".repeat(30))
  expect player.app.season.phase is :over(outcome) and outcome != :won
  expect ended.contains("After ") and ended.contains("The f")
}

test "q opens the menu, where the night waits, and a second q quits" {
  var player = Player.new()
  expect player.press(" q").contains("The Sound of a Leak") and not player.session.has_quit()
  _ = player.wait(5)
  expect player.app.season.phase == :night(0)
  expect not player.press("\r").contains("The Sound of a Leak")
  _ = player.press("qq")
  expect player.session.has_quit()
}

test "the menu starts any valley afresh" {
  var player = Player.new()
  expect player.press("nq3").contains("Bare Moor  Day 1 ")
  expect player.press("nq1").contains("Aspen Bottom  Day 1 ")
}

test "keys 1 to 6 in the menu start the six games" {
  var player = Player.new()
  position = each(0..6)
  level = Level.all[position]
  expect player.press("nq").contains("{position + 1}  {level.title.pad_end(12)}  {level.blurb()}")
  expect player.press("{position + 1}").contains("{level.title}  Day 1 ")
  expect player.app.season.calendar == level.calendar()
}

test "all of the help fits, and its keys do nothing to the valley" {
  var player = Player.new()
  screen = player.press("l?sn")
  expect screen.contains("How to play") and screen.contains("Esc back") and not screen.contains("…")
  expect player.press("?").contains("s stone×5") and player.app.season.score.nights == 0
}

test "help leaves the title and the clock in sight" {
  var player = Player.new()
  expect player.press(each("?", "? ")).contains("Aspen Bottom  Day 1 ")
}

test "Space turns to the help on weather, which fits too, and back" {
  var player = Player.new()
  screen = player.press("? ")
  expect screen.contains("Drought   stops the springs") and screen.contains("▲▲ would flood")
  expect screen.contains("Esc back") and not screen.contains("…")
  expect player.press(" ").contains("How to play")
}

test "help says how far timber floats" {
  var player = Player.new()
  expect player.press("?").contains("float it 42 across deep water")
}

test "help that's opened from the menu goes back to the menu" {
  var player = Player.new()
  expect player.press("q?").contains("Esc back")
  expect player.press("\x1b").contains("The Sound of a Leak")
}

test "however help is opened and closed, the game is left just as it was" {
  var player = Player.new()
  _ = player.press(each("", " ", "  ", "v", "n".repeat(30)) + each("", "q"))
  before = copy player.app
  _ = player.press(each("?", "? "))
  _ = player.wait(3)
  _ = player.press(each("\x1b", "\r", "?", "q"))
  expect player.app == before
}

test "a hint shows until there's something else to say" {
  var player = Player.new()
  expect player.press("").contains("Drop a stone in the stream")
  expect player.press("Jhs").contains("That stone is silent")
  expect player.press("w").contains("That willow won't grow")
}

test "being out of cuttings at night isn't still reported in the morning" {
  var player = Player.new()
  expect player.press("jjwjwjf w").contains("You're out of willow cuttings")
  screen = player.wait(40)
  expect screen.contains("Day 2") and screen.contains("w willow×1")
  expect not screen.contains("You're out of willow cuttings")
}

// Returns a player who has just been refused something, early in the night.
fn refused_player() -> Player {
  var player = Player.new()
  expect player.press(" s").contains("Leave the lane")
  player
}

test "a notice lasts until the next key, whichever that is" {
  var player = refused_player()
  event = each(player.session.active_events())
  player.app.notice = "An old notice"
  player.session.send_event(event)
  _ = player.press("")
  expect player.app.notice != "An old notice"
}

test "with no key, a notice lasts just until dawn" {
  var player = refused_player()
  player.app.is_fast = each(false, true)
  while player.app.season.phase is :night(_) {
    expect player.press("").contains("Leave the lane")
    _ = player.wait(1)
  }

  expect not player.press("").contains("Leave the lane")
  _ = player.press("s")
  expect player.wait(3).contains("Leave the lane")
}

test "every hint fits on its line" {
  expect each(advice.Advice.all).text.char_count() < screen_columns
}

test "so does every refusal" {
  expect each(world.Refusal.all).message.char_count() < screen_columns
}

test "a pipe that a drought leaves dry is put down to the weather" {
  var player = Player.after(:aspen_bottom_in_weather, opening + " n".repeat(6))
  expect player.press_at(30, 9, "").contains("idle in this weather")
  screen = player.press("pp")
  expect screen.contains("it holds the pond at this level") and not screen.contains("Try")
}

test "no keys upset the screen, at any size" (choices: List<u8>, columns: u8, rows: u8) {
  set_time_limit(120s)
  var player = Player.new((80, 24))
  _ = player.press("")
  for choice in choices.first_items(30) {
    events = player.session.active_events()
    player.session.send_event(events[choice % events.size])
    expect player.wait(1).contains(player.app.level.title) or player.session.has_quit()
    if player.session.has_quit() { return }
  }

  player.session.resize((Int(columns), Int(rows)))
  _ = player.press("")
}

test "the forecast's line about a pipe has room for its warning and its whole height" {
  var player = Player.after(:two_brooks_in_weather, "n n p19,5 n")
  expect cursor_line(player.press_at(19, 5, ""))
    == "Pipe through a dam · 13 cm deep · doesn't lower the pond · height 181 cm"
  expect cursor_line(player.press("vvv"))
    == "Would dry · Pipe · 13 cm deep · doesn't lower the pond · height 181 cm"
}

test "so has the plain view's, on a crowded cell" {
  var player = Player.after(:two_brooks, "n p20,8 n x20,8 u w22,5 p19,7 n x19,7 p20,7")
  line = cursor_line(player.press_at(20, 7, ""))
  expect line.starts_with("Pipe · ") and line.contains(" · no water runs through it · ")
  expect line.ends_with(" · height 157 cm")
}

const long_game_on_the_moor = """
  p37,8! w1,1 w4,7 n s7,6 n s5,6 w33,3! n p10,13! p35,7 n n p34,9 s12,5 x5,6 n u n p35,7 n s26,8 n u
  s7,4 n s9,5 n n w11,15 s3,8! n s38,8! s18,8! n n s9,5! n n s4,4! u n n
  """

test "when the loudest leak is on a crag, the hint says that the beavers can't get to it" {
  (level, moves, day, x, y, loudness) = each(
    (Level.two_brooks_in_weather, "s5,1 s5,1 s5,1 n s4,2 s4,2 s4,2! n s8,12! n n", 5, 2, 0, 16),
    (Level.bare_moor, long_game_on_the_moor, 20, 0, 11, 19),
  )
  var player = Player.after(level, moves)
  screen = player.press("\t")
  expect screen.contains("Day {day} of") and player.app.cursor == grid.at(x, y)
  expect cursor_line(screen).starts_with("Crag · spilling · loudness {loudness} ")
  expect screen.contains("can't get to the loudest leak. Drop stones in running water elsewhere.")
}

test "it still asks for willows at a leak that they can get to" {
  var player = Player.after(:bare_moor, "s31,9 n n n")
  expect player.press("").contains("Plant willows near it.")
}
