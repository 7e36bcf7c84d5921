import ./games { opening }
import ./player { Player, message }

fn last_two_lines(screen: Str) -> List<Text> {
  lines = screen.lines()
  [22, 23].map(row => lines.get(row)?.trim() else "")
}

test "help and the menu move up a line to make room for the weather" {
  var player = Player.new()
  expect last_two_lines(player.press("")) == [
    "s stone×5  w willow×2  p pipe×3  x pick up  Tab next leak  v view",
    "Space nightfall  n to dawn  f fast  ? help  q menu",
  ]
  expect last_two_lines(player.press("q4")) == [
    "s stone×5  w willow×2  p pipe×3  x pick up  Tab leaks  v view  ? help  q menu",
    "Space nightfall  n to dawn  f fast    Now: fair  Next: fair, fair, fair",
  ]
}

const evicted = "Three mornings in the mud. The farmer has sent for the trapper."
const last_key = "q menu, to play this valley again or another"

test "a game that's lost shows its last dawn, its ending, and just the key for the menu" {
  var player = Player.after(:aspen_bottom, "s30,9" + " n".repeat(11))
  screen = player.press("")
  top = screen.lines()[..2].join("\n")
  for words in [
    "After 11 nights",
    "Muddy dawns ■■■",
    "✓ Wetland 220 of 220",
    "✗ Entrance 81 cm deep",
    "✗ Lane FLOODED",
  ] {
    expect top.contains(words)
  }

  expect message(screen) == evicted and last_two_lines(screen) == ["", last_key]
}

test "that key moves up for the weather too" {
  var player = Player.after(:aspen_bottom_in_weather, opening + " n".repeat(13))
  screen = player.press("")
  expect screen.contains("After 18 nights") and message(screen) == evicted
  expect last_two_lines(screen) == [last_key, "Now: rain  Next: fair, drought"]
}

test "the aims are shown, and so is how the game ended" {
  var player = Player.new()
  screen = player.press("")
  expect screen.contains("· Wetland 0 of") and screen.contains("· Entrance 0 cm")
  expect screen.contains("✓ Lane dry")
  ended = player.press("n".repeat(30))
  expect player.app.season.phase is :over(outcome) and outcome != :won
  expect ended.contains("After ") and ended.contains("The f")
}

test "every hint fits on its line" { expect each(advice.Advice.all).text.char_count() < 80 }

test "so does every refusal" { expect each(world.Refusal.all).message.char_count() < 80 }
