import ./fixtures { grove, pile, trough }
import ./grid { at }

test "a stick goes farther along the stream than over land" {
  routes = Routes.hauling(World.new(trough()), at(20, 9))
  expect routes.efforts[at(10, 9)] == 80 and routes.efforts[at(9, 9)] is none
  expect routes.efforts[at(20, 3)] == 81 and routes.efforts[at(20, 2)] is none
  expect routes.first_step(at(12, 8)) == at(19, 9)
  expect routes.first_step(each(at(20, 9), at(9, 9))) is none
}

test "a pond floats timber from farther away" {
  var world = World.new(trough(grove))
  tree = at(10, 7)
  expect Routes.hauling(world, tree).efforts[at(20, 9)] is none
  for y in 7..=11 { pile(edit world, at(20, y), 5) }
  expect Routes.hauling(world, tree).efforts[at(20, 9)] is not none
}

test "beavers don't cross the lane" {
  routes = Routes.unladen(World.new(trough()), at(0, 0))
  for cell, spent in routes.efforts { expect (spent is none) == (grid.row(cell) >= 12) }
}

test "a haul is as hard one way as the other" (a: Cell, b: Cell) {
  var world = World.new(trough(grove))
  pile(edit world, at(20, 9), 3)
  (from, to) = (a % 480, b % 480)  // These are north of the lane.
  expect Routes.hauling(world, from).efforts[to] == Routes.hauling(world, to).efforts[from]
}
