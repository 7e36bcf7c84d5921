// Where water would go from each cell, and how high it would have to rise first.
import ./grid { Cell, cell_count }

// A height for each cell, in centimeters.
pub type Heights = [Int; cell_count]

pub data Drainage {
  // The level at which water standing on a cell starts to leave the valley.
  brim: Heights,
  // The neighbor that it passes to, or none if it leaves from here.
  outflow: [Cell?; cell_count],
}

// Hills close the valley on three sides.
pub fn is_outlet(cell: Cell) -> Bool { grid.column(cell) == grid.width - 1 }

// A cell's sill is the height that water has to reach to cross it.
//
// This floods the valley from its outlets, always advancing where the water is lowest. So a cell is
// first reached over its lowest rim. Ties go to the cell that has waited longest, which sends water
// across a pond by the shortest way.
pub fn drain(sills: Heights) -> Drainage {
  var brim = sills, outflow: [Cell?; cell_count] = [none; cell_count]
  var is_reached = [false; cell_count], shore = List<Cell>()
  for cell in 0..cell_count {
    if is_outlet(cell) {
      is_reached[cell] = true
      shore.push(cell)
    }
  }

  while shore.find_min_by(cell => brim[cell]) is some(position) {
    lowest = shore.remove(position)
    for next in grid.neighbors(lowest) {
      if not is_reached[next] {
        is_reached[next] = true
        brim[next] = max(sills[next], brim[lowest])
        outflow[next] = lowest
        shore.push(next)
      }
    }
  }

  Drainage { brim, outflow }
}

// The cells that water passes on its way out of the valley, beginning with `start`.
pub fn Drainage.course(self, start: Cell) -> List<Cell> {
  var cells: List<Cell> = [start], cell = start
  while @outflow[cell] is some(next) {
    cells.push(next)
    cell = next
  }

  cells
}
