// A Session runs the view with no terminal.

type Player { app: App, session: ui.Session }

fn Player.new(size: (Int, Int) = (80, 24)) -> Player {
  Player { app: App.new(:aspen_bottom), session: ui.Session.new(size) }
}

// Returns the text on the screen after these keys are typed.
fn Player.press(edit self, keys: Str) -> Text {
  @session.send_keys(keys)
  @session.render((edit provider) => with ui.View = edit provider { show(edit @app) }).text()
}

test "the screen shows the valley and what's under the cursor" {
  var player = Player.new()
  screen = player.press("")
  expect screen.contains("Aspen Bottom") and screen.contains("Lodge entrance")
  expect player.press("j").contains("Meadow")
}

test "the cursor moves by arrows or letters, and stops at the edge" {
  var player = Player.new()
  _ = player.press("HHHHHHKKK")
  expect player.app.cursor == grid.at(0, 0)
  _ = player.press("l\x1b[B\x1b[1;2C")
  expect player.app.cursor == grid.at(6, 1)
}

test "a small terminal is told so, and q still quits" {
  var player = Player.new(each((79, 24), (80, 23)))
  expect player.press("").contains("80 by 24")
  _ = player.press("q")
  expect player.session.has_quit()
}

test "s drops a stone, x picks it up, and a refusal says why" {
  var player = Player.new()
  expect player.press("s").contains("Leave the lane and the lodge clear.")
  screen = player.press("ls")
  expect screen.contains("loudness 4") and screen.contains("s stone×4")
  expect not screen.contains("Leave the lane")
  expect player.press("x").contains("s stone×5")
}

test "Tab goes through the leaks, loudest first" {
  var player = Player.new()
  expect player.press("lsJ\t").contains("loudness 4")
  expect player.press("\t").contains("loudness 3")
}
