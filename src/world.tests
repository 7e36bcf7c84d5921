import random
import ./fixtures { dammed, expect_undisturbed, grove, pile, strewn_with_dams, trough }
import ./grid { at }
import ./model

test "sticks laid in the stream back it up" {
  var world = World.new(trough(grove))
  pile(edit world, at(20, 9), 2)
  expect world.water.depth(at(19, 9)) == 16 and world.timber.standing[at(0, 0)] == 6
}

test "a stone makes a quiet stream into a leak, until it's picked up" {
  var world = World.new(trough())
  expect world.leaks.is_empty()
  world.use_tool(:stone, at(20, 9))
  expect world.leaks == [Leak { cell: at(20, 9), loudness: 4 }] and world.stones_in_hand() == 4
  world.use_tool(:lift, at(20, 9))
  expect world.leaks.is_empty() and world.stones_in_hand() == 5
}

test "stones run out, and can't be left on the lane or at the lodge" {
  var world = World.new(trough())
  expect world.use_tool(:stone, each(at(3, 12), at(18, 8), at(18, 9))) fails :in_the_way
  expect world.use_tool(:lift, at(20, 9)) fails :nothing_to_lift
  for _ in 0..5 { world.use_tool(:stone, at(20, 9)) }
  expect world.use_tool(:stone, at(21, 9)) fails :no_stones
}

test "a spring refuses a stone, running, dry or under a pond, and even if none is in hand" {
  var world = World.new(trough(grove))
  pile(edit world, at(1, 9), each(0, 2))
  for _ in 0..each(0, 5) { world.use_tool(:stone, at(1, 9)) }
  world.begin_night(each(Weather.all))
  expect world.use_tool(:stone, at(0, 9)) fails :on_a_spring
}

test "a spring is no leak, even at the top of a fall" {
  var valley = trough()
  valley.ground[at(0, 9)] += 12
  expect World.new(valley).leaks.is_empty()
}

test "a pipe silences a leak, even among stones, and holds the pond just below where it was" {
  var world = dammed()
  world.use_tool(:stone, at(20, 9))
  world.use_tool(:pipe, at(20, 9))
  expect world.leaks.is_empty() and world.water.depth(at(19, 9)) == 11
  expect world.water.is_wet(at(39, 9)) and world.pipes_in_hand() == 2
}

test "a pipe can be pushed down until the pond is gone, and picking it up refills the pond" {
  var world = dammed()
  for _ in 0..4 { world.use_tool(:pipe, at(20, 9)) }
  expect not world.water.is_pond(at(19, 9)) and world.pipes_in_hand() == 2
  expect world.use_tool(:pipe, at(20, 9)) fails :pipe_at_bottom
  world.use_tool(:lift, at(20, 9))
  expect world.water.depth(at(19, 9)) == 16 and world.pipes_in_hand() == 3
}

test "a pipe needs a dam, and there are only three" {
  var world = World.new(trough(grove))
  expect world.use_tool(:pipe, at(20, 9)) fails :no_dam
  for x in [5, 10, 15, 20] { pile(edit world, at(x, 9), 1) }
  for x in [5, 10, 15] { world.use_tool(:pipe, at(x, 9)) }
  expect world.use_tool(:pipe, at(20, 9)) fails :no_pipes
}

test "a willow near water grows to six sticks, and grows back when it's cut" {
  var world = World.new(trough())
  world.use_tool(:willow, at(20, 7))
  world.use_tool(:willow, at(20, 6))
  for expected in [2, 4, 6, 6] {
    world.begin_day()
    expect world.timber.standing[at(20, 7)] == expected and world.timber.standing[at(20, 6)] == 0
  }

  world.take_stick(0, at(20, 7))
  world.begin_day()
  expect world.timber.standing[at(20, 7)] == 6 and world.growth(at(20, 6)) == :too_dry
}

test "a willow stops growing under a dam, or in deep water" {
  var world = World.new(trough(grove))
  world.use_tool(:willow, at(20, 8))
  world.use_tool(:willow, at(19, 8))
  for y in 7..=11 { pile(edit world, at(20, y), 6) }
  world.begin_day()
  expect world.growth(at(20, 8)) == :buried and world.growth(at(19, 8)) == :drowned
  expect world.timber.standing[at(20, 8)] == 0 and world.timber.standing[at(19, 8)] == 0
}

test "a willow needs open ground and a cutting, and each morning brings one" {
  var world = World.new(trough(grove))
  world.use_tool(:willow, at(5, 8))
  expect world.use_tool(:willow, each(at(5, 8), at(5, 9), grove[0])) fails :no_room
  world.use_tool(:willow, at(6, 8))
  expect world.use_tool(:willow, at(7, 8)) fails :no_cuttings
  world.begin_day()
  world.use_tool(:willow, at(7, 8))
}

test "a willow can be planted on an aspen's stump, once its last stick is cut" {
  var world = World.new(trough(grove))
  pile(edit world, at(5, 2), 7)
  expect world.use_tool(:willow, grove[0]) fails :no_room
  pile(edit world, at(5, 2), 1)
  world.use_tool(:willow, grove[0])
  expect world.trees[grove[0]] == :willow
}

test "a dam's sticks are spare once it's drowned or drained, and not while it holds water" {
  var world = World.new(trough(grove))
  pile(edit world, at(18, 9), 1)
  expect not world.has_stick(at(18, 9))

  for y in 8..=10 {
    pile(edit world, at(20, y), if y == 9 { 3 } else { 2 })
  }

  expect world.has_stick(at(18, 9)) and not world.has_stick(at(20, each(8, 9, 10)))
  surface = world.water.surface(at(19, 9))
  world.take_stick(0, at(18, 9))
  expect world.timber.dams[at(18, 9)] == 0 and world.water.surface(at(19, 9)) == surface

  for _ in 0..6 { world.use_tool(:pipe, at(20, 9)) }
  expect world.has_stick(at(20, 8)) and not world.has_stick(at(20, 9))
}

test "the leaks are where a plain model puts them, and as loud" (seed: u64) {
  set_time_limit(120s)
  var world = strewn_with_dams(seed)
  expect world.leaks == model.leaks(world)
  for leak in copy world.leaks.first_items(5) {
    world.use_tool(:stone, leak.cell) catch :in_the_way {}
  }

  expect world.leaks == model.leaks(world)
}

// Nearly level ground, where many hollows fill to the same height, with shoals between them.
test "so they are among pits and shoals" (seed: u64) {
  var rng = random.new(seed), valley = trough()
  valley.springs.push(at(0, 4))
  for cell in 0..cell_count {
    dip = if rng.below(4) == 0 { rng.below(40) } else { 0 }
    valley.ground[cell] = (39 - grid.column(cell)) / 5 * 12 + rng.below(2) * 5 - dip
  }

  world = World.new(valley)
  expect world.leaks == model.leaks(world)
}

test "just the sticks that hold nothing back are recovered, and taking one does no harm" (
  seed: u64,
) {
  set_time_limit(120s)
  var world = strewn_with_dams(seed)
  for dam in 0..cell_count {
    while world.timber.dams[dam] > 0 {
      expect world.has_spare_stick(dam) == model.is_spare(world, dam)
      if not world.has_spare_stick(dam) { break }
      before = copy world
      world.take_stick(0, dam)
      expect_undisturbed(before, world)
    }
  }
}
