// How a beaver gets about, and how far it can move a stick.
part proofs/routes

import ./grid { Cell, cell_count }
import ./sound { Efforts }
import ./water { Wetness }
import ./world { World }

// Timber floats freely from this depth.
const floating_depth = 25

// The most effort that a beaver will spend on one load. That's 6 cells of land, or 42 of deep
// water.
const haul_limit = 84

// The effort to get from a cell's edge to its middle.
pub fn effort(wetness: Wetness) -> Int {
  // How many such cells a stick can be hauled across.
  claim result > 0
    and 84 / (2 * result) == match wetness {
      :dry => 6
      :marsh => 8
      :stream(_) => 10
      :pond(depth) => if depth < 25 { 14 } else { 42 }
    }

  match wetness {
    :dry => 7
    :marsh => 5
    :stream(_) => 4
    :pond(depth) => if depth < floating_depth { 3 } else { 1 }
  }
}

pub proof fn deeper_water_is_never_harder(shallow: Int, deep: Int, any_cell: Wetness) {
  require shallow <= deep

  claim effort(:pond(deep)) <= effort(:pond(shallow))
  claim effort(any_cell) <= effort(:dry)
  claim any_cell is :pond(_) or effort(:pond(shallow)) < effort(any_cell)
}

pub fn is_passable(world: World, cell: Cell) -> Bool {
  world.valley.terrain[cell] is not :lane | :crag
}

// A beaver goes to a cell that shares a side with its own, and never onto the lane or a crag.
pub spec fn is_step(world: World, from: Cell, to: Cell) -> Bool {
  grid.neighbors(from).has(to) and world.valley.terrain[to] is not :lane | :crag
}

pub spec fn step_effort(world: World, from: Cell, to: Cell) -> Int {
  opaque

  claim result > 0

  effort(world.water.cells[from]) + effort(world.water.cells[to])
}

// Some chain of steps leads from one cell to the other, and takes no more effort than `budget`.
pub spec fn is_within(world: World, from: Cell, to: Cell, budget: Int) -> Bool {
  decreases max(budget + 1, 0)

  budget >= 0
    and (from == to or any last in 0..cell_count {
      is_step(world, last, to)
        and is_within(world, from, last, budget - step_effort(world, last, to))
    })
}

pub spec fn can_haul(world: World, from: Cell, to: Cell) -> Bool { is_within(world, from, to, 84) }

// No haul to the goal is easier than one that begins with the step to `next`.
pub spec fn is_on_the_way(world: World, from: Cell, next: Cell, goal: Cell) -> Bool {
  is_step(world, from, next) and every budget in 0..=84 {
    if is_within(world, from, goal, budget) {
      is_within(world, next, goal, budget - step_effort(world, from, next))
    }
  }
}

spec fn is_as_deep(after: Wetness, before: Wetness) -> Bool {
  match before {
    :dry => true
    :marsh => after is not :dry
    :stream(_) => after is :stream(_) | :pond(_)
    :pond(shallow) => after is :pond(deep) and deep >= shallow
  }
}

// If no cell has less water than it had, every haul is still possible, and takes no more effort.
pub proof fn deeper_water_makes_no_haul_harder(
  before: World,
  after: World,
  from: Cell,
  to: Cell,
  budget: Int,
) {
  require after.valley.terrain == before.valley.terrain
  require every cell in 0..cell_count {
    is_as_deep(after.water.cells[cell], before.water.cells[cell])
  }

  require is_within(before, from, to, budget)
  decreases max(budget + 1, 0)

  claim is_within(after, from, to, budget)

  prove every last in 0..cell_count {
    if is_step(before, last, to)
        and is_within(before, from, last, budget - step_effort(before, last, to)) {
      is_within(after, from, to, budget)
    }
  } by {
    left = budget - step_effort(before, last, to)
    deeper_water_makes_no_haul_harder(before, after, from, last, left)
    more_is_enough(after, from, last, left, budget - step_effort(after, last, to))
  }
}

// The easiest ways between one cell and the others. Each takes the same effort in both directions.
pub type Routes {
  pub readonly efforts: Efforts,
  previous: [Cell?; cell_count],
  // What was searched.
  pub readonly world: ProofOnly<World>,
  pub readonly start: ProofOnly<Cell>,
}
  claim @efforts[@start] == 0
  claim every cell in 0..cell_count { leads_back(@world, @start, @efforts, @previous, cell) }

pub fn Routes.unladen(world: World, start: Cell) -> Routes {
  claim result.are_easiest(world, start, none)

  search(world, start, none)
}

pub fn Routes.hauling(world: World, start: Cell) -> Routes {
  claim result.are_easiest(world, start, 84)
  claim every cell in 0..cell_count {
    (result.efforts[cell] is not none) == can_haul(world, start, cell)
  }

  search(world, start, haul_limit)
}

// Each effort is the least that any way takes, and only cells beyond the limit have none.
pub spec fn Routes.are_easiest(self, world: World, start: Cell, limit: Int?) -> Bool {
  identical(@world, world) and @start == start and every cell in 0..cell_count {
    is_allowed(limit, @efforts[cell] else 0) and every budget: Int {
      if is_allowed(limit, budget) {
        is_within(world, start, cell, budget) == @has_found(cell, budget)
      }
    }
  }
}

pub spec fn Routes.has_found(self, cell: Cell, budget: Int) -> Bool {
  @efforts[cell] is some(spent) and spent <= budget
}

spec fn is_allowed(limit: Int?, spent: Int) -> Bool { limit is not some(most) or spent <= most }

fn search(world: World, start: Cell, limit: Int?) -> Routes {
  proved require is_allowed(limit, 0)

  claim result.are_easiest(world, start, limit)

  var efforts: Efforts = [none; cell_count], previous: [Cell?; cell_count] = [none; cell_count]
  var frontier = Heap<(Int, Cell)>()
  efforts[start] = 0
  frontier.push((0, start), (a, b) => a < b)
  while frontier.pop((a, b) => a < b) is some((spent, cell)) {
    invariant every c in 0..cell_count {
      if efforts[c] is some(e) {
        frontier.items().has((e, c)) or is_explored(world, limit, efforts, c)
      }
    }

    if efforts[cell] != spent { continue }
    for position, next in grid.neighbors(cell) {
      invariant efforts[start] == 0 and efforts[cell] == spent
      invariant every c in 0..cell_count { leads_back(world, start, efforts, previous, c) }
      invariant every c in 0..cell_count {
        if efforts[c] is some(e) {
          c == cell or frontier.items().has((e, c)) or is_explored(world, limit, efforts, c)
        }
      }

      invariant every c in grid.neighbors(cell)[..position] {
        is_no_shortcut(world, limit, efforts, cell, c)
      }

      if not is_passable(world, next) { continue }
      total = spent + effort(world.water.cells[cell]) + effort(world.water.cells[next])
      prove total == spent + step_effort(world, cell, next)
      if limit is some(most) and total > most { continue }
      if efforts[next] is some(known) and known <= total { continue }
      efforts[next] = total
      previous[next] = cell
      frontier.push((total, next), (a, b) => a < b)
    }
  }

  routes = Routes { efforts, previous, world: proof_only(world), start: proof_only(start) }
  proof explored_routes_are_easiest(routes, limit)
  routes
}

// Returns none if the goal is out of reach, or is the start itself.
pub fn Routes.first_step(self, goal: Cell) -> Cell? {
  claim (result is none) == (@efforts[goal] is none or goal == @start)

  // The step wastes no effort.
  claim if result is some(next) {
    is_step(@world, @start, next) and every budget: Int {
      if @has_found(goal, budget) {
        is_within(@world, next, goal, budget - step_effort(@world, @start, next))
      }
    }
  }

  var cell = goal, before = try @previous[goal]
  spec whole = @efforts[goal] else 0
  while @previous[before] is some(earlier) {
    invariant @previous[cell] == before

    // The effort that's left at this cell is enough to get from it to the goal.
    invariant @efforts[cell] is some(spent) and is_within(@world, cell, goal, whole - spent)

    proof one_step_earlier(
      @world,
      before,
      cell,
      goal,
      whole - (@efforts[cell] else 0),
      whole - (@efforts[before] else 0),
    )
    (cell, before) = (before, earlier)
  }

  spec rest = whole - (@efforts[cell] else 0)
  spec first = step_effort(@world, @start, cell)
  prove every budget: Int {
    if whole <= budget { is_within(@world, cell, goal, budget - first) }
  } by {
    more_is_enough(@world, cell, goal, rest, budget - first)
  }

  cell
}
