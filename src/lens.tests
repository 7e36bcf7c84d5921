import ./fixtures { trough }
import ./grid { at }

test "the timber lens reaches farther along the stream, and nothing reaches the lane" {
  world = World.new(trough())
  picked = Lens.timber.picks(world, at(20, 9))
  expect picked[at(10, 9)] and picked[at(20, 3)] and not picked[at(20, 2)]
  expect not Lens.timber.picks(world, at(20, 12)).has(true)
}

test "the height lens picks what a pond up to the cursor could cover" {
  picked = Lens.height.picks(World.new(trough()), at(20, 8))
  expect picked[at(15, 9)] and picked[at(20, 10)] and not picked[at(14, 9)]
}
