import random
import ./fixtures { expect_undisturbed, grove, pile, strewn_with_dams, trough }
import ./games { after, wetland }
import ./grid { at }
import ./model

test "sticks laid in the stream back it up" {
  var world = World.new(trough(grove))
  pile(edit world, at(20, 9), 2)
  expect world.water.depth(at(19, 9)) == 16 and world.timber.standing[at(0, 0)] == 6
}

test "of leaks that are equally loud, the loudest is the first in reading order" {
  var world = World.new(trough())
  expect world.loudest_leak() is none
  for x in [30, 30, 5, 10, 10] { world.use_tool(:stone, at(x, 9)) }
  expect world.leaks_loudest_first().map(leak => leak.cell) == [at(10, 9), at(30, 9), at(5, 9)]
  expect world.loudest_leak() == Leak { cell: at(10, 9), loudness: 8 }
}

test "a spring is no leak, even at the top of a fall" {
  var valley = trough()
  valley.ground[at(0, 9)] += 12
  expect World.new(valley).leaks.is_empty()
}

test "a dam's sticks are spare once it's drowned or drained, and not while it holds water" {
  var world = World.new(trough(grove))
  pile(edit world, at(18, 9), 1)
  expect not world.has_stick(at(18, 9))

  for y in 8..=10 {
    pile(edit world, at(20, y), if y == 9 { 3 } else { 2 })
  }

  expect world.has_stick(at(18, 9)) and not world.has_stick(at(20, each(8, 9, 10)))
  surface = world.water.surface(at(19, 9))
  world.take_stick(0, at(18, 9))
  expect world.timber.dams[at(18, 9)] == 0 and world.water.surface(at(19, 9)) == surface

  for _ in 0..6 { world.use_tool(:pipe, at(20, 9)) }
  expect world.has_stick(at(20, 8)) and not world.has_stick(at(20, 9))
}

test "the leaks are where a plain model puts them, and as loud" (seed: u64) {
  set_time_limit(120s)
  var world = strewn_with_dams(seed)
  expect world.leaks == model.leaks(world)
  for leak in copy world.leaks.first_items(5) {
    world.use_tool(:stone, leak.cell) catch :in_the_way {}
  }

  expect world.leaks == model.leaks(world)
}

// Nearly level ground, where many hollows fill to the same height, with shoals between them.
test "so they are among pits and shoals" (seed: u64) {
  var rng = random.new(seed), valley = trough()
  valley.springs.push(at(0, 4))
  for cell in 0..cell_count {
    dip = if rng.below(4) == 0 { rng.below(40) } else { 0 }
    valley.ground[cell] = (39 - grid.column(cell)) / 5 * 12 + rng.below(2) * 5 - dip
  }

  world = World.new(valley)
  expect world.leaks == model.leaks(world)
}

test "just the sticks that hold nothing back are recovered, and taking one does no harm" (
  seed: u64,
) {
  set_time_limit(120s)
  var world = strewn_with_dams(seed)
  for dam in 0..cell_count {
    while world.timber.dams[dam] > 0 {
      expect world.has_spare_stick(dam) == model.is_spare(world, dam)
      if not world.has_spare_stick(dam) { break }
      before = copy world
      world.take_stick(0, dam)
      expect_undisturbed(before, world)
    }
  }
}

test "the beavers leave a dry stick that keeps the stream on its course, and fetch others" {
  season = after(:two_brooks, "n n n p20,11 n")
  expect wetland(season) == 175 and season.world.timber.dams.sum() == 41
}
