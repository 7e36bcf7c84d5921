import ./fixtures { grove, pile, trough }
import ./grid { at }

test "sticks laid in the stream back it up" {
  var world = World.new(trough(grove))
  pile(edit world, at(20, 9), 2)
  expect world.water.depth(at(19, 9)) == 16 and world.timber.standing[at(0, 0)] == 6
}

test "a stone makes a quiet stream into a leak, until it's picked up" {
  var world = World.new(trough())
  expect world.leaks.is_empty()
  world.use_tool(:stone, at(20, 9))
  expect world.leaks == [Leak { cell: at(20, 9), loudness: 4 }] and world.stones_in_hand() == 4
  world.use_tool(:lift, at(20, 9))
  expect world.leaks.is_empty() and world.stones_in_hand() == 5
}

test "stones run out, and can't be left on the lane or at the lodge" {
  var world = World.new(trough())
  expect world.use_tool(:stone, each(at(3, 12), at(18, 8), at(18, 9))) fails :in_the_way
  expect world.use_tool(:lift, at(20, 9)) fails :nothing_to_lift
  for _ in 0..5 { world.use_tool(:stone, at(20, 9)) }
  expect world.use_tool(:stone, at(21, 9)) fails :no_stones
}

// A dam of one cell, with a pond 16 cm deep behind it.
fn dammed() -> World {
  var world = World.new(trough(grove))
  pile(edit world, at(20, 9), 2)
  world
}

test "a pipe silences a leak, even among stones, and holds the pond just below where it was" {
  var world = dammed()
  world.use_tool(:stone, at(20, 9))
  world.use_tool(:pipe, at(20, 9))
  expect world.leaks.is_empty() and world.water.depth(at(19, 9)) == 11
  expect world.water.is_wet(at(39, 9)) and world.pipes_in_hand() == 2
}

test "a pipe can be pushed down until the pond is gone, and picking it up refills the pond" {
  var world = dammed()
  for _ in 0..4 { world.use_tool(:pipe, at(20, 9)) }
  expect not world.water.is_pond(at(19, 9)) and world.pipes_in_hand() == 2
  expect world.use_tool(:pipe, at(20, 9)) fails :pipe_at_bottom
  world.use_tool(:lift, at(20, 9))
  expect world.water.depth(at(19, 9)) == 16 and world.pipes_in_hand() == 3
}

test "a pipe needs a dam, and there are only three" {
  var world = World.new(trough(grove))
  expect world.use_tool(:pipe, at(20, 9)) fails :no_dam
  for x in [5, 10, 15, 20] { pile(edit world, at(x, 9), 1) }
  for x in [5, 10, 15] { world.use_tool(:pipe, at(x, 9)) }
  expect world.use_tool(:pipe, at(20, 9)) fails :no_pipes
}
