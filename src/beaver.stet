// A beaver has no plan. It fetches a stick, and puts it on the loudest leak.
import ./grid { Cell, cell_count }
import ./routes { Routes }
import ./sound { Efforts, Leak }
import ./timber { Carrier }
import ./world { World }

// How many ticks each job takes, after the one in which it's done.
const gnawing_ticks = 5
const packing_ticks = 2
const effort_per_tick = 3

pub type Errand = going_home | fetching(Cell) | patching(Cell)

pub type Beaver {
  pub readonly id: Carrier,
  pub readonly cell: Cell,
  pub readonly errand: Errand = :going_home,
  pub readonly faces_west: Bool = false,
  busy_ticks: Int,
}

// They leave the lodge one at a time.
pub fn Beaver.new(id: Carrier, cell: Cell) -> Beaver { Beaver { id, cell, busy_ticks: id * 4 } }

// Does one tick's work. Late in the night a beaver delivers what it has, and fetches no more.
pub fn Beaver.work(edit self, edit world: World, is_late: Bool) {
  spec is_delivering = old @busy_ticks <= 0 and (old world).timber.loads[old @id] > 0
  claim if is_delivering { @has_hauled(old @cell, old world, world) }

  // No dam grows in any other way.
  claim is_delivering
    or every cell in 0..cell_count { world.timber.dams[cell] <= (old world).timber.dams[cell] }

  claim if timber.no_dam_changed() { world.water == (old world).water }
  claim world.timber.total() == (old world).timber.total()
  claim world.stones == (old world).stones and identical(world.pipes, (old world).pipes)
  claim world.last_move == (old world).last_move

  if @busy_ticks > 0 {
    @busy_ticks -= 1
  } else if world.timber.is_loaded(@id) {
    @deliver(edit world)
  } else {
    @errand = if is_late { :going_home } else { @next_errand(world) }
    @fetch(edit world)
  }
}

// This asks the water and the land themselves, and not a list of leaks or the result of a search.
spec fn can_answer(world: World, ear: Cell, cell: Cell) -> Bool {
  world.noise_at(cell) > 0
    and grid.distance(cell, ear) <= 4 * world.noise_at(cell)
    and routes.can_haul(world, ear, cell)
}

spec fn is_loudest(world: World, ear: Cell, leak: Cell) -> Bool {
  can_answer(world, ear, leak) and every other in 0..cell_count {
    if can_answer(world, ear, other) { world.noise_at(other) <= world.noise_at(leak) }
  }
}

// A beaver takes its load to the loudest leak that it can hear and reach. It lays the load if it's
// there, and otherwise takes a step on the easiest way. It only gives up if there's no such leak.
spec fn Beaver.has_hauled(self, from: Cell, before: World, after: World) -> Bool {
  match @errand {
    :patching(leak) if leak == from => is_loudest(before, from, leak)
      and @cell == from
      and timber.is_changed_by(before.timber.dams, after.timber.dams, leak, 1)
    :patching(leak) => is_loudest(before, from, leak)
      and routes.is_on_the_way(before, from, @cell, leak)
      and identical(after, before)
    :going_home => after.timber.dams == before.timber.dams
      and timber.is_changed_by(before.timber.loose, after.timber.loose, from, 1)
      and every cell in 0..cell_count { not can_answer(before, from, cell) }
    :fetching(_) => false
  }
}

// It listens again at every step, so it turns aside if the leak moves.
fn Beaver.deliver(edit self, edit world: World) {
  // A stick is only laid where the beaver stands, and on the leak that it chose from there.
  claim before World.lay_stick(_, _, cell) {
    last sound.leak_to_answer(ear: cell) returned some(Leak { cell: chosen, .. }) and chosen == cell
  }

  claim @has_hauled(old @cell, old world, world)

  hauls = Routes.hauling(world, @cell)
  leak = sound.leak_to_answer(world.leaks, @cell, hauls.efforts) else {
    world.put_down_stick(@id, @cell)
    @errand = :going_home
    return
  }

  @errand = :patching(leak.cell)
  if leak.cell == @cell {
    world.lay_stick(@id, @cell)
    @busy_ticks = packing_ticks
  } else {
    @move_to(world, hauls.first_step(leak.cell) else panic("a leak in reach has a route"))
  }
}

fn Beaver.fetch(edit self, edit world: World) {
  if @errand == :fetching(@cell) {
    world.take_stick(@id, @cell)
    @busy_ticks = gnawing_ticks
    return
  }

  goal = if @errand is :fetching(source) { source } else { world.valley.entrance }
  if Routes.unladen(world, @cell).first_step(goal) is some(next) { @move_to(world, next) }
}

fn Beaver.move_to(edit self, world: World, next: Cell) {
  if grid.column(next) != grid.column(@cell) { @faces_west = next < @cell }
  @cell = next
  @busy_ticks = routes.effort(world.water.cells[next]) / effort_per_tick
}

// It keeps to the stick that it set out for, even if the way there leads out of earshot. But it
// thinks again once it's there, so that it cuts nothing for a leak that has stopped.
fn Beaver.next_errand(self, world: World) -> Errand {
  if @errand is :fetching(source) and source != @cell and world.has_stick(source) { return @errand }

  walks = Routes.unladen(world, @cell).efforts
  var untried = copy world.leaks
  while sound.leak_to_answer(untried, @cell, walks) is some(leak) {
    if handiest_stick(world, leak, walks) is some(source) { return :fetching(source) }
    untried.retain(other => other != leak)
  }

  :going_home
}

// Of the sticks that could be hauled to a leak from within earshot of it, finds the least work.
pub fn handiest_stick(world: World, leak: Leak, walks: Efforts) -> Cell? {
  var best: (Int, Cell)? = none
  for source, hauled in Routes.hauling(world, leak.cell).efforts {
    (some(haul), some(walk)) = (hauled, walks[source]) else continue
    if not leak.is_heard_at(source) { continue }
    if best is some((least, _)) and least <= walk + haul { continue }

    // This comes last because it's slow at a dam.
    if world.has_stick(source) { best = (walk + haul, source) }
  }

  best.map(((_, source)) => source)
}
