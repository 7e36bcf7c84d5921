import random

// Few distinct heights make many ties.
fn rough_ground(seed: u64, distinct_heights: Int) -> Heights {
  var rng = random.new(seed), sills = [0; cell_count]
  for edit sill in sills { sill = rng.below(distinct_heights) }
  sills
}

// The plain model: can water at this level get from `start` to the east edge without going uphill
// of that level?
fn can_escape(sills: Heights, start: Cell, level: Int) -> Bool {
  var seen = Set<Cell>(), waiting: List<Cell> = [start]
  while waiting.pop() is some(cell) {
    if sills[cell] > level or seen.has(cell) { continue }
    if cell % 40 == 39 { return true }
    seen.add(cell)
    waiting.extend(grid.neighbors(cell))
  }

  false
}

test "water escapes at its brim, and at nothing lower" (seed: u64, start: Cell) {
  sills = rough_ground(seed, each(1, 4, 300))
  drainage = drain(sills)
  brim = drainage.brim[start]
  expect can_escape(sills, start, brim) and not can_escape(sills, start, brim - 1)

  course = drainage.course(start)
  expect course.map(cell => sills[cell]).max() == brim
  expect is_outlet(course[course.size - 1])
  for i in 1..course.size { expect grid.distance(course[i - 1], course[i]) == 1 }
}
