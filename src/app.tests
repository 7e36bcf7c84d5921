import ./games { opening }
import ./grid { at }
import ./player { Player, cursor_line, message }

test "Tab goes through the leaks, loudest first" {
  var player = Player.new()
  expect player.press("lsJ\t").contains("loudness 4")
  expect player.press("\t").contains("loudness 3")
}

test "Tab takes equally loud leaks in reading order, and then starts again" {
  var player = Player.after(:aspen_bottom, "s25,8 s10,8 s5,7")
  player.app.cursor = at(0, 0)
  for (x, y, loudness) in [(5, 7, 4), (10, 8, 4), (25, 8, 4), (35, 10, 3), (5, 7, 4)] {
    expect cursor_line(player.press("\t")).contains(" · loudness {loudness} · ")
    expect player.app.cursor == at(x, y)
  }
}

test "Tab stays where it is if there's no leak, and says so" {
  var player = Player.after(:aspen_bottom_in_weather, opening + " n".repeat(6))
  expect message(player.press_at(3, 3, "\t")) == "The whole valley is quiet."
  expect player.app.cursor == at(3, 3)
}

test "a hint shows until there's something else to say" {
  var player = Player.new()
  expect player.press("").contains("Drop a stone in the stream")
  expect player.press("Jhs").contains("That stone is silent")
  expect player.press("w").contains("That willow won't grow")
}

test "being out of cuttings at night isn't still reported in the morning" {
  var player = Player.new()
  expect player.press("jjwjwjf w").contains("You're out of willow cuttings")
  screen = player.wait(40)
  expect screen.contains("Day 2") and screen.contains("w willow×1")
  expect not screen.contains("You're out of willow cuttings")
}

// Returns a player who has just been refused something, early in the night.
fn refused_player() -> Player {
  var player = Player.new()
  expect player.press(" s").contains("Leave the lane")
  player
}

test "a notice lasts until the next key, whichever that is" {
  var player = refused_player()
  event = each(player.session.active_events())
  player.app.notice = "An old notice"
  player.session.send_event(event)
  _ = player.press("")
  expect player.app.notice != "An old notice"
}

test "with no key, a notice lasts just until dawn" {
  var player = refused_player()
  player.app.is_fast = each(false, true)
  while player.app.season.phase is :night(_) {
    expect player.press("").contains("Leave the lane")
    _ = player.wait(1)
  }

  expect not player.press("").contains("Leave the lane")
  _ = player.press("s")
  expect player.wait(3).contains("Leave the lane")
}
