// Plain valleys for tests, which don't change when the levels are tuned, and ways to look at them.
import random
import ./grid { Cell, at, cell_count }
import ./valley { Terrain, Valley }
import ./water { Water }
import ./world { World }

pub const all_cells: List<Cell> = List.filled_by(cell_count, cell => Cell(cell))

// A silent stream runs along row 9, and falls 4 cm a cell. Its banks rise 20 cm a cell.
pub fn trough(aspens: [Cell] = []) -> Valley {
  var terrain = [Terrain.slope; cell_count], ground = [0; cell_count]
  for cell in 0..cell_count {
    if grid.row(cell) == 9 { terrain[cell] = :bed }
    if grid.row(cell) == 12 { terrain[cell] = :lane }
    ground[cell] = (39 - grid.column(cell)) * 4 + (grid.row(cell) - 9).abs() * 20
  }

  Valley { terrain, ground, springs: [at(0, 9)], aspens, lodge: at(18, 8), entrance: at(18, 9) }
}

// Aspens that are too far from the stream for the beavers to use.
pub const grove = [at(0, 0), at(1, 0), at(2, 0), at(3, 0), at(4, 0), at(5, 0)]

// Does the first beaver's work for it, with sticks from the first trees that have any.
pub fn pile(edit world: World, cell: Cell, sticks: Int) {
  for _ in 0..sticks {
    tree = world.timber.standing.find_where(left => left > 0) else panic("the trees are used up")
    world.take_stick(0, tree)
    world.lay_stick(0, cell)
  }
}

// Where water runs, and the level of each cell of pond.
pub fn waterscape(water: Water) -> (List<Cell>, Map<Cell, Int>) {
  var running = List<Cell>(), levels = Map<Cell, Int>()
  for cell, wetness in water.cells {
    if wetness is :stream(_) { running.push(cell) }
    if wetness is :pond(depth) { levels[cell] = water.drainage.sills[cell] + depth }
  }

  (running, levels)
}

// Taking a stick opens no leak, and moves no water.
pub fn expect_undisturbed(before: World, after: World) {
  expect after.leaks.map(leak => leak.cell) == before.leaks.map(leak => leak.cell)
  expect waterscape(after.water) == waterscape(before.water)
}

// Heaps up a thick, ragged dam, and lays a pipe through each of its cells in turn. Where it's plain
// whether that does any good, this passes on the valley, the pipe's cell and whether it's idle.
pub fn try_each_pipe(seed: u64, check: fn(World, Cell, Bool)) {
  var rng = random.new(seed), world = World.new(trough(grove))
  for _ in 0..20 {
    pile(edit world, at(18 + rng.below(4), 8 + rng.below(3)), 1 + rng.below(2))
  }

  (running, levels) = waterscape(world.water)
  for cell, sticks in world.timber.dams {
    if sticks == 0 { continue }
    var piped = copy world
    piped.use_tool(:pipe, cell)

    var (now_running, now_levels) = waterscape(piped.water)
    now_levels.retain((other, _) => other != cell or levels.has(cell))
    is_lowered = now_levels.any((other, level) => {
      grid.neighbors(cell).has(other) and levels.get(other) is some(was) and level < was
    })

    if now_running.has(cell) {
      check(piped, cell, false)
    } else if is_lowered and piped.water.is_pond(cell) {
      // One that has let out kept water has no more to do, and can be picked up to no effect.
      var lifted = copy piped
      lifted.use_tool(:lift, cell)
      (then_running, then_levels) = waterscape(lifted.water)
      has_risen =
        then_levels.any((other, level) => other != cell and now_levels.get(other) != level)
      check(piped, cell, then_running == now_running and not has_risen)
    } else if (now_running, now_levels) == (running, levels) {
      check(piped, cell, true)
    }
  }
}

// A dam of one cell, with a pond 16 cm deep behind it.
pub fn dammed() -> World {
  var world = World.new(trough(grove))
  pile(edit world, at(20, 9), 2)
  world
}

// Dams and pipes strewn near two streams, on ground with few distinct heights. So the water often
// has two equal ways to go, and a stick that's nowhere near it can tip the choice.
pub fn strewn_with_dams(seed: u64) -> World {
  var rng = random.new(seed), valley = trough(grove)
  valley.springs.push(at(0, 4))
  for cell in 0..cell_count {
    valley.ground[cell] = (39 - grid.column(cell)) * 20 + rng.below(3) * 10
  }

  var world = World.new(valley)
  for count in 0..20 {
    wet = all_cells.filter(cell => world.water.is_wet(cell))
    cell = rng.choice(wet.filter(other => not valley.springs.has(other))) else panic("no stream")
    pile(edit world, cell, 1 + rng.below(2))
    if count % 8 == 0 and not world.pipes.has(cell) { world.use_tool(:pipe, cell) }
  }

  world
}
