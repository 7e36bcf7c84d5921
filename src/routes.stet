// How a beaver gets about, and how far it can move a stick.
import ./grid { Cell, cell_count }
import ./sound { Efforts }
import ./water { Wetness }
import ./world { World }

// Timber floats freely from this depth.
const floating_depth = 25

// The most effort that a beaver will spend on one load. That's 6 cells of land, or 42 of deep
// water.
const haul_limit = 84

// The effort to get from a cell's edge to its middle.
pub fn effort(wetness: Wetness) -> Int {
  match wetness {
    :dry => 7
    :marsh => 5
    :stream(_) => 4
    :pond(depth) => if depth < floating_depth { 3 } else { 1 }
  }
}

pub proof fn deeper_water_is_never_harder(shallow: Int, deep: Int, any_cell: Wetness) {
  require shallow <= deep

  claim effort(:pond(deep)) <= effort(:pond(shallow))
  claim effort(any_cell) <= effort(:dry)
  claim any_cell is :pond(_) or effort(:pond(shallow)) < effort(any_cell)
}

pub fn is_passable(world: World, cell: Cell) -> Bool {
  world.valley.terrain[cell] is not :lane | :crag
}

// The easiest ways between one cell and the others. Each takes the same effort in both directions.
pub type Routes { pub readonly efforts: Efforts, previous: [Cell?; cell_count] }

pub fn Routes.unladen(world: World, start: Cell) -> Routes { search(world, start, none) }
pub fn Routes.hauling(world: World, start: Cell) -> Routes { search(world, start, haul_limit) }

fn search(world: World, start: Cell, limit: Int?) -> Routes {
  var routes = Routes { efforts: [none; cell_count], previous: [none; cell_count] }
  var frontier = Heap<(Int, Cell)>()
  routes.efforts[start] = 0
  frontier.push((0, start), (a, b) => a < b)
  while frontier.pop((a, b) => a < b) is some((spent, cell)) {
    if routes.efforts[cell] != spent { continue }
    for next in grid.neighbors(cell) {
      if not is_passable(world, next) { continue }
      total = spent + effort(world.water.cells[cell]) + effort(world.water.cells[next])
      if limit is some(most) and total > most { continue }
      if routes.efforts[next] is some(known) and known <= total { continue }
      routes.efforts[next] = total
      routes.previous[next] = cell
      frontier.push((total, next), (a, b) => a < b)
    }
  }

  routes
}

// Returns none if the goal is out of reach, or is the start itself.
pub fn Routes.first_step(self, goal: Cell) -> Cell? {
  var cell = goal, before = try @previous[goal]
  while @previous[before] is some(earlier) { (cell, before) = (before, earlier) }
  cell
}
