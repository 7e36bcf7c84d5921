// A plain valley for tests, which doesn't change when the levels are tuned.
import ./grid { Cell, at, cell_count }
import ./valley { Terrain, Valley }
import ./water { Water }
import ./world { World }

// A silent stream runs along row 9, and falls 4 cm a cell. Its banks rise 20 cm a cell.
pub fn trough(aspens: [Cell] = []) -> Valley {
  var terrain = [Terrain.slope; cell_count], ground = [0; cell_count]
  for cell in 0..cell_count {
    if grid.row(cell) == 9 { terrain[cell] = :bed }
    if grid.row(cell) == 12 { terrain[cell] = :lane }
    ground[cell] = (39 - grid.column(cell)) * 4 + (grid.row(cell) - 9).abs() * 20
  }

  Valley { terrain, ground, springs: [at(0, 9)], aspens, lodge: at(18, 8), entrance: at(18, 9) }
}

// Aspens that are too far from the stream for the beavers to use.
pub const grove = [at(0, 0), at(1, 0), at(2, 0), at(3, 0), at(4, 0), at(5, 0)]

// Does the first beaver's work for it, with sticks from the first trees that have any.
pub fn pile(edit world: World, cell: Cell, sticks: Int) {
  for _ in 0..sticks {
    tree = world.timber.standing.find_where(left => left > 0) else panic("the trees are used up")
    world.take_stick(0, tree)
    world.lay_stick(0, cell)
  }
}

// Where water runs, and the level of each cell of pond.
pub fn waterscape(water: Water) -> (List<Cell>, Map<Cell, Int>) {
  var running = List<Cell>(), levels = Map<Cell, Int>()
  for cell, wetness in water.cells {
    if wetness is :stream(_) { running.push(cell) }
    if wetness is :pond(depth) { levels[cell] = water.drainage.sills[cell] + depth }
  }

  (running, levels)
}

// Taking a stick opens no leak, and moves no water.
pub fn expect_undisturbed(before: World, after: World) {
  expect after.leaks.map(leak => leak.cell) == before.leaks.map(leak => leak.cell)
  expect waterscape(after.water) == waterscape(before.water)
}
