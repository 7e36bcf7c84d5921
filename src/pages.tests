import ./player { Player }

test "q opens the menu, where the night waits, and a second q quits" {
  var player = Player.new()
  expect player.press(" q").contains("The Sound of a Leak") and not player.session.has_quit()
  _ = player.wait(5)
  expect player.app.season.phase == :night(0)
  expect not player.press("\r").contains("The Sound of a Leak")
  _ = player.press("qq")
  expect player.session.has_quit()
}

test "the menu starts any valley afresh" {
  var player = Player.new()
  expect player.press("nq3").contains("Bare Moor  Day 1 ")
  expect player.press("nq1").contains("Aspen Bottom  Day 1 ")
}

test "a new game closes the view, and keeps the night's speed" {
  var player = Player.new()
  expect player.press("fvq").contains("Enter go to Aspen Bottom")
  screen = player.press("5")
  expect screen.contains("Two Brooks  Day 1 ") and screen.contains("Wetland 0 of 280")
  expect player.app.mode == :plain and screen.lines()[23].contains("f slow")
}

test "keys 1 to 6 in the menu start the six games, of which 4 to 6 are in the places of 1 to 3" {
  var player = Player.new()
  position = each(0..6)
  level = Level.all[position]
  expect player.press("nq").contains("{position + 1}  {level.title().pad_end(12)}  {level.blurb()}")
  expect player.press("{position + 1}").contains("{level.title()}  Day 1 ")
  expect player.app.season.calendar == level.calendar()
  expect level.place == Level.all[position % 3].place
}

test "all of the help fits, and its keys do nothing to the valley" {
  var player = Player.new()
  screen = player.press("l?sn")
  expect screen.contains("How to play") and screen.contains("Esc back") and not screen.contains("…")
  expect player.press("?").contains("s stone×5") and player.app.season.score.nights == 0
}

test "help leaves the title and the clock in sight" {
  var player = Player.new()
  expect player.press(each("?", "? ")).contains("Aspen Bottom  Day 1 ")
}

test "Space turns to the help on weather, which fits too, and back" {
  var player = Player.new()
  screen = player.press("? ")
  expect screen.contains("Drought   stops the springs") and screen.contains("▲▲ would flood")
  expect screen.contains("Esc back") and not screen.contains("…")
  expect player.press(" ").contains("How to play")
}

test "help says how far timber floats" {
  var player = Player.new()
  expect player.press("?").contains("float it 42 across deep water")
}

test "help that's opened from the menu goes back to the menu" {
  var player = Player.new()
  expect player.press("q?").contains("Esc back")
  expect player.press("\x1b").contains("The Sound of a Leak")
}

test "however help is opened and closed, the game is left just as it was" {
  var player = Player.new()
  _ = player.press(each("", " ", "  ", "v", "n".repeat(30)) + each("", "q"))
  before = copy player.app
  _ = player.press(each("?", "? "))
  _ = player.wait(3)
  _ = player.press(each("\x1b", "\r", "?", "q"))
  expect player.app == before
}
