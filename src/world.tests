import ./fixtures { pile, trough }
import ./grid { at }

const grove = [at(0, 0), at(1, 0), at(2, 0), at(3, 0), at(4, 0), at(5, 0)]

test "sticks laid in the stream back it up" {
  var world = World.new(trough(grove))
  pile(edit world, at(20, 9), 2)
  expect world.water.depth(at(19, 9)) == 16 and world.timber.standing[at(0, 0)] == 6
}
