// The squares that a valley is made of. The stream runs from west to east.

pub const width = 40
pub const height = 18
pub const cell_count = width * height

// Cells are numbered row by row, from the north-west corner.
pub type Cell = Int where 0 <= it < cell_count

pub table Direction | east_by: Int | south_by: Int {
  east              | 1            | 0
  south             | 0            | 1
  north             | 0            | -1
  west              | -1           | 0
}

pub fn column(cell: Cell) -> Int { cell % width }
pub fn row(cell: Cell) -> Int { cell / width }

pub fn at(x: Int, y: Int) -> Cell {
  require 0 <= x < width and 0 <= y < height

  y * width + x
}

// Returns none at the valley's edge.
pub fn step(cell: Cell, direction: Direction) -> Cell? {
  match direction {
    :east => if column(cell) < width - 1 { cell + 1 } else { none }
    :south => if cell < cell_count - width { cell + width } else { none }
    :north => if cell >= width { cell - width } else { none }
    :west => if column(cell) > 0 { cell - 1 } else { none }
  }
}

const all_neighbors: List<List<Cell>> = List.filled_by(cell_count, cell => {
  Direction.all.filter_map(direction => step(cell, direction))
})

// The cells that share a side with this one. Nothing passes between two that only touch at a
// corner.
pub fn neighbors(cell: Cell) -> [Cell] { all_neighbors[cell] }

// The distance as the crow flies, in cells, rounded down.
pub fn distance(a: Cell, b: Cell) -> Int {
  spec squared = (a % 40 - b % 40) * (a % 40 - b % 40) + (a / 40 - b / 40) * (a / 40 - b / 40)
  claim result >= 0 and result * result <= squared < (result + 1) * (result + 1)

  (across, down) = (column(a) - column(b), row(a) - row(b))
  (across * across + down * down).isqrt()
}

expect neighbors(at(0, 0)) == [at(1, 0), at(0, 1)]
expect neighbors(at(39, 17)) == [at(39, 16), at(38, 17)]
expect distance(at(1, 1), at(4, 5)) == 5

test "a cell is a neighbor of each of its neighbors" (cell: Cell) {
  expect neighbors(cell).all(next => neighbors(next).has(cell) and distance(cell, next) == 1)
}

// Claims about water and hauling rely on `neighbors`, so this tries every pair of cells.
test "neighbors are just the cells that share a side" {
  for a in 0..cell_count {
    for b in 0..cell_count {
      expect neighbors(a).has(b) == ((a % 40 - b % 40).abs() + (a / 40 - b / 40).abs() == 1)
    }
  }
}
