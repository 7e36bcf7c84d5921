import random
import ./aims { Survey }
import ./fixtures { all_cells }
import ./games { after, wetland }
import ./grid { at }
import ./model { hollows_at }

fn trough() -> Heights { fixtures.trough().ground }

const spring = at(0, 9)

fn spills(water: Water) -> List<Cell> {
  all_cells.filter(cell => water.cells[cell] is :stream(run) and run.head is not none)
}

test "an open stream is one cell wide" {
  water = Water.settle(trough(), [spring])
  for cell in 0..cell_count { expect water.is_wet(cell) == (grid.row(cell) == 9) }
  expect water.cells[at(5, 9)] == :stream(Run { flow: 1, fall: 4, head: none })
}

test "each patch raises the pond until it spills somewhere else" {
  var sills = trough()
  sills[at(20, 9)] += 10
  low = Water.settle(sills, [spring])
  expect spills(low) == [at(20, 9)] and low.depth(at(19, 9)) == 6

  // The banks slope downstream too, so the way around the dam is highest just above it.
  sills[at(20, 9)] += 30
  sills[at(19, 8)] += 10
  south = Water.settle(sills, [spring])
  expect spills(south) == [at(19, 10)] and south.depth(at(19, 9)) == 20
  expect south.cells[at(18, 8)] == :marsh and south.cells[at(18, 7)] == :dry

  sills[at(19, 10)] += 20
  north = Water.settle(sills, [spring])
  expect spills(north) == [at(19, 8)] and north.depth(at(19, 9)) == 30
}

test "a shoal that's level with its pond isn't a spill" {
  var sills = trough()
  sills[at(20, 9)] += 18
  sills[at(18, 9)] += 10
  water = Water.settle(sills, [spring])
  expect spills(water) == [at(20, 9)]
  expect water.cells[at(20, 9)] == :stream(Run { flow: 1, fall: 22, head: 14 })
}

test "a pond with two springs and two equal rims is as loud at both" {
  var sills = [100; cell_count]
  for y in 2..=8 { sills[at(37, y)] = 20 }
  for y in [2, 8] { (sills[at(38, y)], sills[at(39, y)]) = (50, 0) }
  water = Water.settle(sills, [at(37, 2), at(37, 8)])
  expect water.cells[at(38, each(2, 8))] == :stream(Run { flow: 1, fall: 50, head: 30 })
}

test "a spill that two springs share has the deeper pond behind it, whichever spring is first" {
  // A deep hollow, a shoal, a shallow hollow and the rim, with a spring in each hollow.
  var sills = [100; cell_count]
  for x, height in [10, 50, 45, 50, 0] { sills[at(35 + x, 5)] = height }
  (deep, shallow) = (at(35, 5), at(37, 5))
  water = Water.settle(sills, each([deep, shallow], [shallow, deep]))
  expect water.cells[at(38, 5)] == :stream(Run { flow: 2, fall: 50, head: 40 })
}

test "a hollow that no stream reaches stays dry" {
  var sills = trough()
  sills[at(10, 2)] = 0
  expect not Water.settle(sills, [spring]).is_wet(at(10, 2))
}

test "two springs add up where they meet" {
  water = Water.settle(trough(), [spring, at(10, 0)])
  expect water.cells[at(9, 9)] is :stream(Run { flow: 1, .. })
  expect water.cells[at(10, 9)] is :stream(Run { flow: 2, .. })
}

const two_springs = [spring, at(10, 0)]

fn rough_trough(seed: u64) -> Heights {
  var rng = random.new(seed), sills = trough()
  for edit sill in sills { sill += rng.below(8) * 10 }
  sills
}

test "a pond is level, and has no dry ground below it on its shore" (seed: u64) {
  sills = rough_trough(seed)
  water = Water.settle(sills, two_springs)
  for cell in 0..cell_count {
    if not water.is_pond(cell) { continue }
    surface = sills[cell] + water.depth(cell)
    for next in grid.neighbors(cell) {
      expect sills[next] + water.depth(next) == max(surface, sills[next])
    }
  }
}

test "just the hollows that a stream crosses or touches are full, and side pools are still" (
  seed: u64,
) {
  sills = rough_trough(seed)
  land = drainage.drain(sills)
  courses = two_springs.flat_map(source => land.course(source))
  running = courses.filter(cell => sills[cell] == land.brim[cell])
  crossed = hollows_at(land, courses)
  touched = hollows_at(land, running.flat_map(cell => copy grid.neighbors(cell)))

  // With earth in place of the side pools, the stream runs and sounds the same.
  var leveled = copy sills
  for cell in touched.difference(crossed) { leveled[cell] = land.brim[cell] }
  (water, poolless) = (Water.settle(sills, two_springs), Water.settle(leveled, two_springs))
  for cell in 0..cell_count {
    if running.has(cell) {
      expect water.cells[cell] is :stream(_) and water.cells[cell] == poolless.cells[cell]
    } else if crossed.has(cell) or touched.has(cell) {
      expect water.cells[cell] == :pond(land.brim[cell] - sills[cell])
    } else {
      is_marsh = grid.neighbors(cell).any(next => {
        (crossed.has(next) or touched.has(next)) and sills[cell] <= land.brim[next] + 10
      })

      expect water.cells[cell] == if is_marsh { :marsh } else { :dry }
    }
  }
}

test "a patch that turns the stream aside leaves the pool between two dams full" {
  season = after(:two_brooks, "n p20,8 s22,8 n")
  expect season.world.water.depth(at(21, 8)) == 62 and wetland(season) == 57
}

test "the wetland goes on growing around a side pool" {
  season = after(:two_brooks, "n p20,8 s22,8 n n n n n n n")
  expect wetland(season) == 136 and season.world.timber.dams.sum() == 66
}

test "a side pool fills by a pipe, and the dams that were drained are still recovered" {
  season = after(:aspen_bottom, "s36,10 n s7,8 n p34,9 n x7,8 p35,9 n")
  expect season.world.water.depth(at(35, 8)) == 13 and wetland(season) == 24
  expect season.world.timber.dams[at(32, each(7, 10))] == 0
}

// A row of cells on a plateau that's 100 cm high, from column 10 of row 5.
fn ditch(floor: [Int]) -> Heights {
  var sills = [100; cell_count]
  for x, height in floor { sills[at(10 + x, 5)] = height }
  sills
}

test "kept water spreads over lower cells, and the higher of two levels holds" {
  var earlier = no_ponds
  (earlier[at(10, 5)], earlier[at(12, 5)]) = each((60, 40), (40, 60))
  water = Water.settle(ditch([20, 30, 20, 60, 0]), [], :fair, earlier)
  expect water.cells[at(10, 5)..at(15, 5)] == [:pond(40), :pond(30), :pond(40), :marsh, :dry]
}

test "kept water falls to its lowest rim, and nothing runs over that" {
  var earlier = no_ponds
  earlier[at(10, 5)] = 130
  water = Water.settle(ditch([20]), [], :fair, earlier)
  expect fixtures.waterscape(water) == ([], Map.of_pairs([(at(10, 5), 100)]))
}

test "the lodge's pond keeps its water when the stream turns aside" {
  season = after(:two_brooks, "n p19,9 n x19,9 n p20,10 n n s35,9 s36,9 n s30,7 n")
  expect Survey.of(season.world) is Survey { wetland: 227, entrance_depth: 32, .. }
}

test "whatever water there was, it settles as in a plain model, in any weather" (seed: u64) {
  sills = rough_trough(seed)
  var rng = random.new(~seed), earlier = no_ponds, had = Map<Cell, Int>()
  for _ in 0..100 {
    cell = rng.below(cell_count)
    level = sills[cell] + rng.between(-5, 40)
    earlier[cell] = level
    had[cell] = level
  }

  weather = each(Weather.all)
  water = Water.settle(sills, two_springs, weather, earlier)
  expect fixtures.waterscape(water) == model.ponds(sills, two_springs, weather, had)
  expect spills(water) == spills(Water.settle(sills, two_springs, weather))
}
