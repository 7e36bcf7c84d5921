import random
import ./fixtures
import ./grid { at }

fn trough() -> Heights { fixtures.trough().ground }

const spring = at(0, 9)

fn spills(water: Water) -> List<Cell> {
  List
    .filled_by(cell_count, cell => Cell(cell))
    .filter(cell => { water.cells[cell] is :stream(run) and run.head is not none })
}

test "an open stream is one cell wide" {
  water = Water.settle(trough(), [spring])
  for cell in 0..cell_count { expect water.is_wet(cell) == (grid.row(cell) == 9) }
  expect water.cells[at(5, 9)] == :stream(Run { flow: 1, fall: 4, head: none })
}

test "each patch raises the pond until it spills somewhere else" {
  var sills = trough()
  sills[at(20, 9)] += 10
  low = Water.settle(sills, [spring])
  expect spills(low) == [at(20, 9)] and low.depth(at(19, 9)) == 6

  // The banks slope downstream too, so the way around the dam is highest just above it.
  sills[at(20, 9)] += 30
  sills[at(19, 8)] += 10
  south = Water.settle(sills, [spring])
  expect spills(south) == [at(19, 10)] and south.depth(at(19, 9)) == 20
  expect south.cells[at(18, 8)] == :marsh and south.cells[at(18, 7)] == :dry

  sills[at(19, 10)] += 20
  north = Water.settle(sills, [spring])
  expect spills(north) == [at(19, 8)] and north.depth(at(19, 9)) == 30
}

test "a shoal that's level with its pond isn't a spill" {
  var sills = trough()
  sills[at(20, 9)] += 18
  sills[at(18, 9)] += 10
  water = Water.settle(sills, [spring])
  expect spills(water) == [at(20, 9)]
  expect water.cells[at(20, 9)] == :stream(Run { flow: 1, fall: 22, head: 14 })
}

test "a pond with two springs and two equal rims is as loud at both" {
  var sills = [100; cell_count]
  for y in 2..=8 { sills[at(37, y)] = 20 }
  for y in [2, 8] { (sills[at(38, y)], sills[at(39, y)]) = (50, 0) }
  water = Water.settle(sills, [at(37, 2), at(37, 8)])
  expect water.cells[at(38, each(2, 8))] == :stream(Run { flow: 1, fall: 50, head: 30 })
}

test "a hollow that no stream reaches stays dry" {
  var sills = trough()
  sills[at(10, 2)] = 0
  expect not Water.settle(sills, [spring]).is_wet(at(10, 2))
}

test "two springs add up where they meet" {
  water = Water.settle(trough(), [spring, at(10, 0)])
  expect water.cells[at(9, 9)] is :stream(Run { flow: 1, .. })
  expect water.cells[at(10, 9)] is :stream(Run { flow: 2, .. })
}

test "a pond is level, and has no dry ground below it on its shore" (seed: u64) {
  var rng = random.new(seed), sills = trough()
  for edit sill in sills { sill += rng.below(8) * 10 }
  water = Water.settle(sills, [spring, at(10, 0)])
  for cell in 0..cell_count {
    if not water.is_pond(cell) { continue }
    surface = sills[cell] + water.depth(cell)
    for next in grid.neighbors(cell) {
      expect sills[next] + water.depth(next) == max(surface, sills[next])
    }
  }
}
