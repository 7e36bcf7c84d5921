// Where water would go from each cell, and how high it would have to rise first.
import ./grid { Cell, Direction, cell_count }

// A height for each cell, in centimeters.
pub type Heights = [Int; cell_count]

pub type Drainage {
  // The height that water has to reach to cross a cell.
  pub readonly sills: Heights,
  // The level at which water standing on a cell starts to leave the valley.
  pub readonly brim: Heights,
  // The neighbor that it passes to, or none if it leaves from here.
  pub readonly outflow: [Cell?; cell_count],
  // How many cells it then passes. This falls along the way, so water never goes in a circle.
  steps_out: [Int; cell_count],
}
  claim every cell in 0..cell_count { drains(@sills, @brim, @outflow, @steps_out, cell) }
  claim every cell in 0..cell_count { is_no_lower_way(@sills, @brim, cell) }

spec fn touches(a: Int, b: Int) -> Bool {
  (a - b).abs() == grid.width or (a - b).abs() == 1 and max(a, b) % grid.width != 0
}

// Water leaves the valley from this cell, or passes to a neighbor and stands no higher than it must
// to do so.
spec fn drains(sills: [Int], brim: [Int], outflow: [Cell?], steps_out: [Int], cell: Int) -> Bool {
  steps_out[cell] >= 0 and match outflow[cell] {
    none => cell % grid.width == grid.width - 1 and brim[cell] == sills[cell]
    some(next) => cell % grid.width != grid.width - 1
      and touches(cell, next)
      and brim[cell] == max(sills[cell], brim[next])
      and steps_out[next] < steps_out[cell]
  }
}

// No neighbor holds water that could have drained through this cell.
spec fn is_no_lower_way(sills: [Int], brim: [Int], cell: Int) -> Bool {
  every next in 0..cell_count {
    if touches(cell, next) { brim[next] <= max(sills[next], brim[cell]) }
  }
}

// Hills close the valley on three sides.
pub fn is_outlet(cell: Cell) -> Bool { grid.column(cell) == grid.width - 1 }

// This floods the valley from its outlets, always advancing where the water is lowest. So a cell is
// first reached over its lowest rim. Ties go to the cell that has waited longest, which sends water
// across a pond by the shortest way.
pub fn drain(sills: Heights) -> Drainage {
  claim result.sills == sills

  var brim = sills, outflow: [Cell?; cell_count] = [none; cell_count], steps_out = [0; cell_count]
  var is_reached = [false; cell_count], shore = List<Cell>()
  for cell in 0..cell_count {
    invariant every c in 0..cell_count { is_reached[c] == (c < cell and is_outlet(c)) }
    invariant every c in 0..cell_count { is_reached[c] == shore.has(c) }

    if is_outlet(cell) {
      is_reached[cell] = true
      shore.push(cell)
    }
  }

  // The flood's height, which only rises.
  spec var line = Int.min_value()
  while shore.find_min_by(cell => brim[cell]) is some(position) {
    invariant every c in shore { is_reached[c] and brim[c] >= line }
    invariant every c in 0..cell_count {
      if is_outlet(c) { is_reached[c] }
    }

    invariant every c in 0..cell_count {
      if is_reached[c] {
        brim[c] <= max(sills[c], line)
          and drains(sills, brim, outflow, steps_out, c)
          and (outflow[c] is not some(next) or is_reached[next])
      }
    }

    invariant every c in 0..cell_count {
      if is_reached[c] and not shore.has(c) { is_passed(sills, brim, is_reached, c) }
    }

    lowest = shore.remove(position)
    spec line = brim[lowest]
    for direction in Direction.all {
      next = grid.step(lowest, direction) else continue
      if not is_reached[next] {
        is_reached[next] = true
        brim[next] = max(sills[next], brim[lowest])
        outflow[next] = lowest
        steps_out[next] = steps_out[lowest] + 1
        shore.push(next)
      }
    }
  }

  proof all_are_reached(is_reached, 0)
  Drainage { sills, brim, outflow, steps_out }
}

// The flood has gone on from this cell to all of its neighbors.
spec fn is_passed(sills: [Int], brim: [Int], is_reached: [Bool], cell: Int) -> Bool {
  every next in 0..cell_count {
    if touches(cell, next) {
      is_reached[next] and brim[next] <= max(sills[next], brim[cell])
    }
  }
}

// Each cell is an outlet, or is reached from the one to its east.
proof fn all_are_reached(is_reached: [Bool], from: Int) {
  require is_reached.size == cell_count and 0 <= from <= cell_count
  require every c in 0..cell_count {
    if is_outlet(c) or is_reached[c + 1] { is_reached[c] }
  }

  decreases cell_count - from

  claim every c in from..cell_count { is_reached[c] }

  if from < cell_count { all_are_reached(is_reached, from + 1) }
}

// The cells that water passes on its way out of the valley, beginning with `start`.
pub fn Drainage.course(self, start: Cell) -> List<Cell> {
  claim is_way_out(result) and result[0] == start
  claim every cell in result { @sills[cell] <= @brim[start] }
  claim terminates

  var cells: List<Cell> = [start], cell = start
  while @outflow[cell] is some(next) {
    invariant cells.size > 0 and cells[0] == start and cells[cells.size - 1] == cell
    invariant @brim[cell] <= @brim[start] and every c in cells { @sills[c] <= @brim[start] }
    decreases @steps_out[cell]

    cells.push(next)
    cell = next
  }

  cells
}

spec fn is_way_out(way: [Cell]) -> Bool {
  way.size > 0
    and way[way.size - 1] % grid.width == grid.width - 1
    and every i in 1..way.size { touches(way[i - 1], way[i]) }
}

// A pond spills at its lowest rim. Its `course` crosses nothing above its brim, and every other way
// out crosses something at least that high.
pub proof fn no_way_out_is_lower(drainage: Drainage, way: [Cell], rim: Int) {
  require is_way_out(way) and every cell in way { drainage.sills[cell] <= rim }
  decreases way.size

  claim drainage.brim[way[0]] <= rim

  if way.size > 1 { no_way_out_is_lower(drainage, way[1..], rim) }
}
