// The land before the beavers touch it, worked out from a drawn map. Heights are in centimeters.
import random
import ./grid { Cell, cell_count }

// `rise` is about how far a cell lies above the one that it drains to.
pub table Terrain | title: Str   | rise: Int | is_channel: Bool {
  bed             | "Stream bed" | 4         | true
  riffle          | "Riffle"     | 18        | true
  meadow          | "Meadow"     | 6         | false
  slope           | "Hillside"   | 20        | false
  crag            | "Crag"       | 45        | false
  lane            | "Lane"       | 6         | false
}

const bank_height = 18

// How far the land's heights stray from their terrain's `rise`, so that shores aren't straight.
const roughness = 2

pub data Valley {
  terrain: [Terrain; cell_count],
  ground: [Int; cell_count],
  springs: List<Cell>,
  aspens: List<Cell>,
  lodge: Cell,
  entrance: Cell,
}

// S is a spring, L the lodge and E its entrance. T and t are aspens.
table terrain_for(mark: u8) -> Terrain? {
  '~' or 'S' or 'E' => :bed
  '%'               => :riffle
  '.' or 't' or 'L' => :meadow
  ':' or 'T'        => :slope
  '#'               => :crag
  '='               => :lane
  else              => none
}

// The maps are part of the program, so a bad one is a bug.
pub fn Valley.from_map(map: Str) -> Valley {
  rows = map.lines()
  if rows.size != grid.height or rows.any(row => row.size != grid.width) {
    panic("a map is the wrong size")
  }

  marks = rows.join("")
  var terrain = [Terrain.meadow; cell_count]
  for cell in 0..cell_count {
    terrain[cell] = terrain_for(marks[cell]) else panic("a map has an unknown mark")
  }

  Valley {
    terrain,
    ground: shape_ground(terrain),
    springs: cells_marked(marks, "S"),
    aspens: cells_marked(marks, "Tt"),
    lodge: cells_marked(marks, "L").first() else panic("a map has no lodge"),
    entrance: cells_marked(marks, "E").first() else panic("a map has no entrance"),
  }
}

fn cells_marked(marks: Str, wanted: Str) -> List<Cell> {
  var cells = List<Cell>()
  for cell in 0..cell_count {
    if wanted.bytes.has(marks[cell]) { cells.push(cell) }
  }

  cells
}

// Builds the land upward from the stream's mouth: first the channel, then its banks, then the rest.
// Every cell ends up above a neighbor, so a new valley has no hollows.
fn shape_ground(terrain: [Terrain; cell_count]) -> [Int; cell_count] {
  var rng = random.new(1), rises = [0; cell_count], heights: [Int?; cell_count] = [none; cell_count]
  for cell, kind in terrain {
    rises[cell] = kind.rise + if kind.is_channel { 0 } else { rng.between(-roughness, roughness) }
    if kind.is_channel and grid.column(cell) == grid.width - 1 { heights[cell] = 0 }
  }

  climb(edit heights, rises, cell => terrain[cell].is_channel)

  channel = copy heights
  for cell, kind in terrain {
    bed = grid.neighbors(cell).filter_map(next => channel[next]).max() else continue
    if not kind.is_channel { heights[cell] = bed + bank_height + rises[cell] }
  }

  climb(edit heights, rises, _ => true)

  var ground = [0; cell_count]
  for cell, height in heights {
    ground[cell] = height else panic("a map's stream has no mouth")
  }

  ground
}

// Gives a height to each open cell that has none, by the gentlest climb from those that have.
fn climb(edit heights: [Int?; cell_count], rises: [Int; cell_count], is_open: fn(Cell) -> Bool) {
  var frontier = Heap<(Int, Cell)>()
  for cell, known in heights {
    if known is some(height) { frontier.push((height, cell), (a, b) => a < b) }
  }

  while frontier.pop((a, b) => a < b) is some((height, cell)) {
    for next in grid.neighbors(cell) {
      if heights[next] is none and is_open(next) {
        heights[next] = height + rises[next]
        frontier.push((height + rises[next], next), (a, b) => a < b)
      }
    }
  }
}
