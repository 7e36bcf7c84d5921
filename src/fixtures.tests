// A plain valley for tests, which doesn't change when the levels are tuned.
import ./grid { Cell, at, cell_count }
import ./valley { Terrain, Valley }
import ./world { World }

// A silent stream runs along row 9, and falls 4 cm a cell. Its banks rise 20 cm a cell.
pub fn trough(aspens: [Cell] = []) -> Valley {
  var terrain = [Terrain.slope; cell_count], ground = [0; cell_count]
  for cell in 0..cell_count {
    if grid.row(cell) == 9 { terrain[cell] = :bed }
    if grid.row(cell) == 12 { terrain[cell] = :lane }
    ground[cell] = (39 - grid.column(cell)) * 4 + (grid.row(cell) - 9).abs() * 20
  }

  Valley { terrain, ground, springs: [at(0, 9)], aspens, lodge: at(18, 8), entrance: at(18, 9) }
}

// Aspens that are too far from the stream for the beavers to use.
pub const grove = [at(0, 0), at(1, 0), at(2, 0), at(3, 0), at(4, 0), at(5, 0)]

// Does the first beaver's work for it, with sticks from the first trees that have any.
pub fn pile(edit world: World, cell: Cell, sticks: Int) {
  for _ in 0..sticks {
    tree = world.timber.standing.find_where(left => left > 0) else panic("the trees are used up")
    world.take_stick(0, tree)
    world.lay_stick(0, cell)
  }
}
