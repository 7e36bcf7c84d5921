import ./player { Player }

test "the screen shows the valley and what's under the cursor" {
  var player = Player.new()
  screen = player.press("")
  expect screen.contains("Aspen Bottom") and screen.contains("Lodge entrance")
  expect player.press("j").contains("Meadow")
}

test "the cursor moves by arrows or letters, and stops at the edge" {
  var player = Player.new()
  _ = player.press("HHHHHHKKK")
  expect player.app.cursor == grid.at(0, 0)
  _ = player.press("l\x1b[B\x1b[1;2C")
  expect player.app.cursor == grid.at(6, 1)
}

test "the first pond in README.md is made just as it says" {
  var player = Player.new()
  screen = player.press("q1" + "\x1b[C".repeat(7) + "\x1b[B".repeat(2) + "snnnn")
  expect screen.contains("✓ Entrance 51 cm deep")
  piped = player.press("p")
  expect piped.contains("✓ Entrance 46 cm deep") and piped.contains("· Wetland")
  expect player.app.season.world.loudness(player.app.cursor) == 0
}

test "a small terminal is told so, and q still quits" {
  var player = Player.new(each((79, 24), (80, 23)))
  expect player.press("").contains("80 by 24")
  _ = player.press("q")
  expect player.session.has_quit()
}

test "Space starts the night and pauses it, f speeds it up and n finishes it" {
  var player = Player.new()
  expect player.wait(3).contains("Day 1")
  expect player.press(" ").contains("Night 1")
  expect player.wait(10).contains("●") and player.app.season.phase == :night(10)
  _ = player.press(" ")
  expect player.wait(5).contains("paused") and player.app.season.phase == :night(10)
  _ = player.press(" f")
  _ = player.wait(5)
  expect player.app.season.phase == :night(30)
  expect player.press("n").contains("Day 2")
}

test "the night waits while the terminal is too small" {
  var player = Player.new()
  _ = player.press(" ")
  player.session.resize((40, 10))
  _ = player.wait(10)
  expect player.app.season.phase == :night(0)
}

test "no keys upset the screen, at any size" (choices: List<u8>, columns: u8, rows: u8) {
  set_time_limit(120s)
  var player = Player.new((80, 24))
  _ = player.press("")
  for choice in choices.first_items(30) {
    events = player.session.active_events()
    player.session.send_event(events[choice % events.size])
    expect player.wait(1).contains(player.app.level.title()) or player.session.has_quit()
    if player.session.has_quit() { return }
  }

  player.session.resize((Int(columns), Int(rows)))
  _ = player.press("")
}
