// The rules of NOTES.md, written slowly and plainly, for tests to compare the game with.
//
// Keep this apart from the code that it checks. All that it borrows is `drainage` and `grid`.
import ./drainage { Drainage, Heights }
import ./grid { Cell, cell_count }
import ./sound { Leak }
import ./world { World }

pub fn sills(world: World) -> Heights {
  var heights = world.valley.ground
  for cell, sticks in world.timber.dams { heights[cell] += sticks * 10 }
  for cell, mouth in world.pipes { heights[cell] = mouth }
  heights
}

// Every cell of the hollows that any of `starts` is in.
pub fn hollows_at(land: Drainage, starts: [Cell]) -> Set<Cell> {
  var found = Set<Cell>(), waiting = copy starts
  while waiting.pop() is some(cell) {
    if land.sills[cell] == land.brim[cell] or found.has(cell) { continue }
    found.add(cell)
    waiting.extend(grid.neighbors(cell))
  }

  found
}

fn depth(land: Drainage, cell: Cell) -> Int { land.brim[cell] - land.sills[cell] }

// A stream spills where it last comes out of standing water at that level. Returns 0 elsewhere.
fn spill_loudness(land: Drainage, course: [Cell], cell: Cell) -> Int {
  crossing = course.filter(other => land.brim[other] == land.brim[cell] and depth(land, other) > 0)
  last = crossing.last() else return 0
  if land.outflow[last] != cell { return 0 }
  deepest = hollows_at(land, crossing).map(other => depth(land, other)).max() else panic("no pond")
  4 + deepest / 10
}

pub fn leaks(world: World) -> List<Leak> {
  land = drainage.drain(sills(world))
  courses = world.valley.springs.map(spring => land.course(spring))
  var found = List<Leak>()
  for cell in 0..cell_count {
    spills =
      courses.filter(course => course.has(cell)).map(course => spill_loudness(land, course, cell))
    spill = spills.max() else continue
    lowest = grid.neighbors(cell).map(next => land.brim[next]).min() else panic("no neighbors")
    fall = if cell % 40 == 39 { 0 } else { land.brim[cell] - lowest }
    noise = max(fall / 6, spill) + 4 * world.stones[cell]
    if noise > 0 and not world.pipes.has(cell) {
      found.push(Leak { cell, loudness: noise + spills.size - 1 })
    }
  }

  found
}
