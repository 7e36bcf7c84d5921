// Stones, pipes and willows: where each can go, and what it does there.
import ./fixtures { dammed, grove, pile, trough }
import ./grid { at }
import ./levels { Level }
import ./player { Player }
import ./sound { Leak }
import ./weather { Weather }
import ./world { World }

test "a stone makes a quiet stream into a leak, until it's picked up" {
  var world = World.new(trough())
  expect world.leaks.is_empty()
  world.use_tool(:stone, at(20, 9))
  expect world.leaks == [Leak { cell: at(20, 9), loudness: 4 }] and world.stones_in_hand() == 4
  world.use_tool(:lift, at(20, 9))
  expect world.leaks.is_empty() and world.stones_in_hand() == 5
}

test "stones run out, and can't be left on the lane or at the lodge" {
  var world = World.new(trough())
  expect world.use_tool(:stone, each(at(3, 12), at(18, 8), at(18, 9))) fails :in_the_way
  expect world.use_tool(:lift, at(20, 9)) fails :nothing_to_lift
  for _ in 0..5 { world.use_tool(:stone, at(20, 9)) }
  expect world.use_tool(:stone, at(21, 9)) fails :no_stones
}

test "s drops a stone, x picks it up, and a refusal says why" {
  var player = Player.new()
  expect player.press("s").contains("Leave the lane and the lodge clear.")
  screen = player.press("ls")
  expect screen.contains("loudness 4") and screen.contains("s stone×4")
  expect not screen.contains("Leave the lane")
  expect player.press("x").contains("s stone×5")
}

test "a spring refuses a stone, running, dry or under a pond, and even if none is in hand" {
  var world = World.new(trough(grove))
  pile(edit world, at(1, 9), each(0, 2))
  for _ in 0..each(0, 5) { world.use_tool(:stone, at(1, 9)) }
  world.begin_night(each(Weather.all))
  expect world.use_tool(:stone, at(0, 9)) fails :on_a_spring
}

test "a stone on a spring is refused, costs nothing and isn't a move to take back" {
  (level, x, y) = each(
    (Level.bare_moor, 0, 6),
    (Level.aspen_bottom, 0, 6),
    (Level.two_brooks, 5, 0),
    (Level.two_brooks, 0, 11),
  )
  var player = Player.after(level, "")
  screen = player.press_at(x, y, "s")
  expect screen.contains("That's a spring.") and screen.contains("s stone×5")
  expect player.press("u").contains("There's nothing to take back.")
}

test "stones beside a spring start a dam, and one on the spring is still refused under its pond" {
  var player = Player.after(:bare_moor, "s1,6 s1,6 n")
  expect player.press_at(1, 6, "").contains("Dam of 6 sticks")
  expect player.press("h").contains("Stream bed · 48 cm deep")
  screen = player.press("s")
  expect screen.contains("That's a spring.") and screen.contains("s stone×3")
}

test "trying stones on a spring raises no tower there" {
  var player = Player.after(:bare_moor, "")
  _ = player.press_at(0, 6, "ssnxxnnnn")
  expect player.app.season.world.timber.dams[at(0, 6)] == 0
}

test "a pipe silences a leak, even among stones, and holds the pond just below where it was" {
  var world = dammed()
  world.use_tool(:stone, at(20, 9))
  world.use_tool(:pipe, at(20, 9))
  expect world.leaks.is_empty() and world.water.depth(at(19, 9)) == 11
  expect world.water.is_wet(at(39, 9)) and world.pipes_in_hand() == 2
}

test "a pipe can be pushed down until the pond is gone, and picking it up refills the pond" {
  var world = dammed()
  for _ in 0..4 { world.use_tool(:pipe, at(20, 9)) }
  expect not world.water.is_pond(at(19, 9)) and world.pipes_in_hand() == 2
  expect world.use_tool(:pipe, at(20, 9)) fails :pipe_at_bottom
  world.use_tool(:lift, at(20, 9))
  expect world.water.depth(at(19, 9)) == 16 and world.pipes_in_hand() == 3
}

test "a pipe needs a dam, and there are only three" {
  var world = World.new(trough(grove))
  expect world.use_tool(:pipe, at(20, 9)) fails :no_dam
  for x in [5, 10, 15, 20] { pile(edit world, at(x, 9), 1) }
  for x in [5, 10, 15] { world.use_tool(:pipe, at(x, 9)) }
  expect world.use_tool(:pipe, at(20, 9)) fails :no_pipes
}

test "a pipe through a dam on the lodge can be found again" {
  var player = Player.new()
  screen = player.press("lsnhkp")
  expect screen.contains("p pipe×2") and screen.contains("Lodge")
  expect screen.contains("╞╡") and screen.contains("Pipe through a dam")
}

test "a willow near water grows to six sticks, and grows back when it's cut" {
  var world = World.new(trough())
  world.use_tool(:willow, at(20, 7))
  world.use_tool(:willow, at(20, 6))
  for expected in [2, 4, 6, 6] {
    world.begin_day()
    expect world.timber.standing[at(20, 7)] == expected and world.timber.standing[at(20, 6)] == 0
  }

  world.take_stick(0, at(20, 7))
  world.begin_day()
  expect world.timber.standing[at(20, 7)] == 6 and world.growth(at(20, 6)) == :too_dry
}

test "a willow stops growing under a dam, or in deep water" {
  var world = World.new(trough(grove))
  world.use_tool(:willow, at(20, 8))
  world.use_tool(:willow, at(19, 8))
  for y in 7..=11 { pile(edit world, at(20, y), 6) }
  world.begin_day()

  // The water would suit the first, so it's only the dam that stops it.
  expect world.growth(at(20, 8)) == :growing and world.growth(at(19, 8)) == :drowned
  expect world.timber.standing[at(20, 8)] == 0 and world.timber.standing[at(19, 8)] == 0
}

test "a willow needs open ground and a cutting, and each morning brings one" {
  var world = World.new(trough(grove))
  world.use_tool(:willow, at(5, 8))
  expect world.use_tool(:willow, each(at(5, 8), at(5, 9), grove[0])) fails :no_room
  world.use_tool(:willow, at(6, 8))
  expect world.use_tool(:willow, at(7, 8)) fails :no_cuttings
  world.begin_day()
  world.use_tool(:willow, at(7, 8))
}

test "a willow can be planted on an aspen's stump, once its last stick is cut" {
  var world = World.new(trough(grove))
  pile(edit world, at(5, 2), 7)
  expect world.use_tool(:willow, grove[0]) fails :no_room
  pile(edit world, at(5, 2), 1)
  world.use_tool(:willow, grove[0])
  expect world.trees[grove[0]] == :willow
}

test "the tools do nothing once the game is over" {
  var player = Player.after(:aspen_bottom, " n".repeat(20))
  before = copy player.app
  _ = player.press(each("s", "p", "w", "x"))
  expect player.app == before and player.app.season.phase is :over(_)
}
