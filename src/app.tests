import ./player { Player }

pub fn pipe_notice(world: World, cell: Cell) -> Str? { caution(world, :pipe, cell) }

test "Tab goes through the leaks, loudest first" {
  var player = Player.new()
  expect player.press("lsJ\t").contains("loudness 4")
  expect player.press("\t").contains("loudness 3")
}

test "a hint shows until there's something else to say" {
  var player = Player.new()
  expect player.press("").contains("Drop a stone in the stream")
  expect player.press("Jhs").contains("That stone is silent")
  expect player.press("w").contains("That willow won't grow")
}

test "being out of cuttings at night isn't still reported in the morning" {
  var player = Player.new()
  expect player.press("jjwjwjf w").contains("You're out of willow cuttings")
  screen = player.wait(40)
  expect screen.contains("Day 2") and screen.contains("w willow×1")
  expect not screen.contains("You're out of willow cuttings")
}

// Returns a player who has just been refused something, early in the night.
fn refused_player() -> Player {
  var player = Player.new()
  expect player.press(" s").contains("Leave the lane")
  player
}

test "a notice lasts until the next key, whichever that is" {
  var player = refused_player()
  event = each(player.session.active_events())
  player.app.notice = "An old notice"
  player.session.send_event(event)
  _ = player.press("")
  expect player.app.notice != "An old notice"
}

test "with no key, a notice lasts just until dawn" {
  var player = refused_player()
  player.app.is_fast = each(false, true)
  while player.app.season.phase is :night(_) {
    expect player.press("").contains("Leave the lane")
    _ = player.wait(1)
  }

  expect not player.press("").contains("Leave the lane")
  _ = player.press("s")
  expect player.wait(3).contains("Leave the lane")
}
