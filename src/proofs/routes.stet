// Why the search finds the easiest ways. Each effort that it records is that of a real way, and
// once no single step can improve on any of them, no chain of steps can.
part of routes

// A cell that has been reached is the start, or is one step on from another that has.
spec fn leads_back(
  world: World,
  start: Cell,
  efforts: [Int?],
  previous: [Cell?],
  cell: Cell,
) -> Bool {
  spent = efforts[cell] else return previous[cell] is none
  before = previous[cell] else return cell == start and spent == 0
  is_step(world, before, cell)
    and efforts[before] is some(earlier)
    and earlier >= 0
    and earlier + step_effort(world, before, cell) <= spent
}

spec fn is_no_shortcut(world: World, limit: Int?, efforts: [Int?], from: Cell, to: Cell) -> Bool {
  spent = efforts[from] else return true
  total = spent + step_effort(world, from, to)
  if is_step(world, from, to) and is_allowed(limit, total) {
    efforts[to] is some(known) and known <= total
  } else {
    true
  }
}

spec fn is_explored(world: World, limit: Int?, efforts: [Int?], cell: Cell) -> Bool {
  every next in grid.neighbors(cell) { is_no_shortcut(world, limit, efforts, cell, next) }
}

proof fn explored_routes_are_easiest(routes: Routes, limit: Int?) {
  require every cell in 0..cell_count { is_explored(routes.world, limit, routes.efforts, cell) }
  require every cell in 0..cell_count { is_allowed(limit, routes.efforts[cell] else 0) }

  claim routes.are_easiest(routes.world, routes.start, limit)

  prove every cell in 0..cell_count {
    every budget: Int {
      if is_allowed(limit, budget) {
        is_within(routes.world, routes.start, cell, budget) == routes.has_found(cell, budget)
      }
    }
  } by {
    if routes.has_found(cell, budget) {
      has_a_way(routes, cell, budget)
    } else {
      misses_no_way(routes, limit, cell, budget)
    }
  }
}

proof fn has_a_way(routes: Routes, goal: Cell, budget: Int) {
  require routes.has_found(goal, budget)
  decreases max(budget + 1, 0)

  claim is_within(routes.world, routes.start, goal, budget)

  if routes.previous[goal] is some(last) {
    has_a_way(routes, last, budget - step_effort(routes.world, last, goal))
  }
}

proof fn misses_no_way(routes: Routes, limit: Int?, goal: Cell, budget: Int) {
  require every cell in 0..cell_count { is_explored(routes.world, limit, routes.efforts, cell) }
  require is_allowed(limit, budget)
  decreases max(budget + 1, 0)

  spec is_found = routes.has_found(goal, budget)
  claim if is_within(routes.world, routes.start, goal, budget) { is_found }

  if budget >= 0 {
    prove every last in 0..cell_count {
      if is_step(routes.world, last, goal)
          and is_within(
            routes.world,
            routes.start,
            last,
            budget - step_effort(routes.world, last, goal),
          ) {
        is_found
      }
    } by {
      misses_no_way(routes, limit, last, budget - step_effort(routes.world, last, goal))
    }
  }
}

proof fn more_is_enough(world: World, from: Cell, to: Cell, budget: Int, more: Int) {
  require is_within(world, from, to, budget) and budget <= more
  decreases max(budget + 1, 0)

  claim is_within(world, from, to, more)

  prove every last in 0..cell_count {
    if is_step(world, last, to)
        and is_within(world, from, last, budget - step_effort(world, last, to)) {
      is_within(world, from, to, more)
    }
  } by {
    more_is_enough(
      world,
      from,
      last,
      budget - step_effort(world, last, to),
      more - step_effort(world, last, to),
    )
  }
}

proof fn one_step_earlier(world: World, first: Cell, from: Cell, to: Cell, budget: Int, more: Int) {
  require is_step(world, first, from) and is_within(world, from, to, budget)
  require budget + step_effort(world, first, from) <= more
  decreases max(budget + 1, 0)

  claim is_within(world, first, to, more)

  prove every last in 0..cell_count {
    if is_step(world, last, to)
        and is_within(world, from, last, budget - step_effort(world, last, to)) {
      is_within(world, first, to, more)
    }
  } by {
    one_step_earlier(
      world,
      first,
      from,
      last,
      budget - step_effort(world, last, to),
      more - step_effort(world, last, to),
    )
  }
}
