// Where the water lies once it has settled: the stream, the ponds on its way and beside it, and
// those that it has left behind.
import ./drainage { Drainage, Heights }
import ./grid { Cell, cell_count }
import ./weather { Weather }

pub type Wetness =
  | dry
  | marsh  // Land beside a pond, and barely above it.
  | stream(Run)
  | pond(depth: Int)

pub data Run {
  // How many springs feed it.
  flow: Int,
  // How far it falls to the next cell.
  fall: Int,
  // The greatest depth of the pond that spills here, if one does.
  head: Int?,
}

const marsh_height = 10

// How far a pond that nothing feeds falls at each dawn.
const dawn_fall = 5

// The level of the pond on each cell, if there is one.
pub type Levels = [Int?; cell_count]

pub const no_ponds: Levels = [none; cell_count]

pub type Water {
  pub readonly drainage: Drainage,
  // The weather that it settled in, and the ponds that it settled from.
  pub readonly weather: Weather,
  pub readonly earlier: Levels,
  pub readonly cells: [Wetness; cell_count] = [:dry; cell_count],
  // Whether a cell is under a pond that nothing feeds.
  pub readonly is_kept: [Bool; cell_count] = [false; cell_count],
}
  // No pond stands above its brim.
  claim every cell in 0..cell_count {
    if @cells[cell] is :pond(depth) { 0 < depth <= @drainage.brim[cell] - @drainage.sills[cell] }
  }

  // One that's fed is filled to its brim, no more and no less.
  claim every cell in 0..cell_count {
    if @cells[cell] is :pond(depth) and not @is_kept[cell] {
      @drainage.sills[cell] + depth == @drainage.brim[cell]
    }
  }

// Each cell beside this one that could hold water is under a pond.
spec fn is_full_beside(drainage: Drainage, cells: [Wetness], cell: Cell) -> Bool {
  every next in grid.neighbors(cell) {
    if drainage.sills[next] < drainage.brim[next] { cells[next] is :pond(_) }
  }
}

spec fn are_ponds_whole(drainage: Drainage, cells: [Wetness]) -> Bool {
  every cell in 0..cell_count {
    if cells[cell] is :pond(_) { is_full_beside(drainage, cells, cell) }
  }
}

// No hollow beside running water is dry, and a pond that's fed covers the whole of its hollow.
pub spec fn Water.has_no_dry_hollow_beside_it(self) -> Bool {
  every cell in 0..cell_count {
    if @cells[cell] is :stream(_) or @is_pond(cell) and not @is_kept[cell] {
      every next in grid.neighbors(cell) {
        if @drainage.sills[next] < @drainage.brim[next] { @is_pond(next) and not @is_kept[next] }
      }
    }
  }
}

// Water stands at least at these levels, or else at its lowest rim.
pub spec fn Water.holds(self, levels: Levels) -> Bool {
  every cell in 0..cell_count {
    if levels[cell] is some(level) { @height(cell) >= min(level, @drainage.brim[cell]) }
  }
}

// No pond has fallen by more than this, except to its lowest rim.
pub spec fn Water.has_fallen_at_most(self, fall: Int, before: Water) -> Bool {
  every cell in 0..cell_count {
    if before.is_pond(cell) {
      @height(cell) >= min(before.height(cell) - fall, @drainage.brim[cell])
    }
  }
}

spec fn Water.height(self, cell: Cell) -> Int {
  @drainage.sills[cell] + if @cells[cell] is :pond(depth) { depth } else { 0 }
}

pub fn Water.settle(
  sills: Heights,
  springs: [Cell],
  weather: Weather = :fair,
  earlier: Levels = no_ponds,
) -> Water {
  claim result.drainage.sills == sills and result.weather == weather and result.earlier == earlier
  claim result.has_no_dry_hollow_beside_it()
  claim result.holds(earlier)

  var water = Water { drainage: drainage.drain(sills), weather, earlier }
  if weather is not :drought {
    for spring in springs { water.pour(spring) }
  }

  water.fill_side_pools()
  if weather is :rain { water.fill_every_hollow() }
  water.keep_earlier_ponds()
  for cell in 0..cell_count {
    if water.cells[cell] is :dry and water.is_soaked(cell, sills[cell]) {
      water.cells[cell] = :marsh
    }
  }

  water
}

pub fn Water.at_dawn(self, springs: [Cell]) -> Water {
  Water.settle(@drainage.sills, springs, @weather, @levels(dawn_fall))
}

// Where this water would lie if one cell's sill were at another height.
pub fn Water.with_sill(self, cell: Cell, sill: Int, springs: [Cell]) -> Water {
  var sills = copy @drainage.sills
  sills[cell] = sill
  Water.settle(sills, springs, @weather, @levels())
}

// The stream goes down in level stretches. A pond spills at the end of its stretch, and not at a
// shoal that's just awash in the middle of it.
fn Water.pour(edit self, spring: Cell) {
  proved require are_ponds_whole(@drainage, @cells)

  claim are_ponds_whole(@drainage, @cells)

  (course, brim, sills) = (@drainage.course(spring), @drainage.brim, @drainage.sills)
  for stretch in course.chunks_by(cell => brim[cell]) {
    last_in_pond = stretch.find_last_where(cell => brim[cell] > sills[cell])
    var deepest = 0
    for position, cell in stretch {
      if brim[cell] > sills[cell] {
        deepest = max(deepest, @fill_pond(cell))
      } else {
        @run_over(cell, if last_in_pond == position - 1 { deepest } else { none })
      }
    }
  }
}

fn Water.run_over(edit self, cell: Cell, head: Int?) {
  fall = @drainage.outflow[cell].map(next => @drainage.brim[cell] - @drainage.brim[next]) else 0
  @cells[cell] = :stream(match @cells[cell] {
    :stream(joined) => Run { flow: joined.flow + 1, fall, head: deeper(joined.head, head) }
    else => Run { flow: 1, fall, head }
  })
}

// Two springs can come to one spill through different parts of its pond.
fn deeper(a: Int?, b: Int?) -> Int? {
  if (a, b) is (some(first), some(second)) { max(first, second) } else { a else b }
}

// A hollow beside the stream fills too, even though the stream goes on another way. This comes
// after the springs are poured, so that a side pool has no spill and adds to no other.
fn Water.fill_side_pools(edit self) {
  proved require are_ponds_whole(@drainage, @cells)

  claim every cell in 0..cell_count {
    if @is_wet(cell) { is_full_beside(@drainage, @cells, cell) }
  }

  for cell in 0..cell_count {
    if @cells[cell] is not :stream(_) { continue }
    for position, next in grid.neighbors(cell) {
      invariant are_ponds_whole(@drainage, @cells)
      invariant every c in 0..cell {
        if @cells[c] is :stream(_) { is_full_beside(@drainage, @cells, c) }
      }

      invariant every c in grid.neighbors(cell)[..position] {
        if @drainage.sills[c] < @drainage.brim[c] { @is_pond(c) }
      }

      if not @is_pond(next) { _ = @fill_pond(next) }
    }
  }
}

fn Water.fill_every_hollow(edit self) {
  claim every cell in 0..cell_count {
    if @drainage.sills[cell] < @drainage.brim[cell] { @is_pond(cell) }
  }

  for cell in 0..cell_count {
    depth = @drainage.brim[cell] - @drainage.sills[cell]
    if depth > 0 { @cells[cell] = :pond(depth) }
  }
}

// Fills the hollow that `inlet` is in, if any, and returns its greatest depth.
fn Water.fill_pond(edit self, inlet: Cell) -> Int {
  claim if @drainage.sills[inlet] < @drainage.brim[inlet] { @is_pond(inlet) }
  claim every cell in 0..cell_count {
    @cells[cell] == (old @cells)[cell] or @is_pond(cell) and is_full_beside(@drainage, @cells, cell)
  }

  var deepest = 0, is_filled = [false; cell_count], waiting: List<Cell> = [inlet]
  while waiting.pop() is some(cell) {
    invariant every c in 0..cell_count {
      if is_filled[c] { @is_pond(c) } else { @cells[c] == (old @cells)[c] }
    }

    invariant every c in 0..cell_count {
      if is_filled[c] {
        every next in grid.neighbors(c) {
          is_filled[next] or waiting.has(next) or @drainage.sills[next] >= @drainage.brim[next]
        }
      }
    }

    invariant is_filled[inlet]
      or waiting.has(inlet)
      or @drainage.sills[inlet] >= @drainage.brim[inlet]

    depth = @drainage.brim[cell] - @drainage.sills[cell]
    if depth > 0 and not is_filled[cell] {
      is_filled[cell] = true
      @cells[cell] = :pond(depth)
      deepest = max(deepest, depth)
      waiting.extend(grid.neighbors(cell))
    }
  }

  deepest
}

// Water stays at its level as far as the rims let it, and spreads over anything lower. What's fed
// is already at its brim, so this leaves it alone.
fn Water.keep_earlier_ponds(edit self) {
  claim every cell in 0..cell_count {
    if (old self).height(cell) >= @drainage.brim[cell] or not @is_kept[cell] {
      @cells[cell] == (old @cells)[cell] and @is_kept[cell] == (old @is_kept)[cell]
    } else {
      @cells[cell] == (old @cells)[cell] or @is_pond(cell)
    }
  }

  claim @holds(@earlier)

  var waiting = List<(Cell, Int)>()
  for cell, had in @earlier {
    invariant every c in 0..cell {
      if @earlier[c] is some(was) { waiting.has((c, was)) }
    }

    if had is some(level) { waiting.push((cell, level)) }
  }

  while waiting.pop() is some((cell, offered)) {
    invariant every c in 0..cell_count {
      if @earlier[c] is some(was) {
        waiting.has((c, was)) or @height(c) >= min(was, @drainage.brim[c])
      }
    }

    level = min(offered, @drainage.brim[cell])
    if level > @surface(cell) {
      @cells[cell] = :pond(level - @drainage.sills[cell])
      @is_kept[cell] = true
      for next in grid.neighbors(cell) { waiting.push((next, level)) }
    }
  }
}

fn Water.is_soaked(self, cell: Cell, sill: Int) -> Bool {
  grid.neighbors(cell).any(next => @is_pond(next) and sill - @surface(next) <= marsh_height)
}

// The height of the water on a cell, or else of its sill.
pub fn Water.surface(self, cell: Cell) -> Int { @drainage.sills[cell] + @depth(cell) }

// Where the ponds would stand if each fell this far.
pub fn Water.levels(self, fall: Int = 0) -> Levels {
  claim every cell in 0..cell_count {
    if @is_pond(cell) {
      result[cell] is some(level) and level == @height(cell) - fall
    } else {
      result[cell] is none
    }
  }

  var levels = no_ponds
  for cell in 0..cell_count {
    if @is_pond(cell) { levels[cell] = @surface(cell) - fall }
  }

  levels
}

// Whether the same cells are running, and the same are under ponds at the same levels.
pub fn Water.lies_like(self, other: Water, apart_from: Cell? = none) -> Bool {
  for cell in 0..cell_count {
    if cell == apart_from { continue }
    if @is_wet(cell) != other.is_wet(cell) or @is_pond(cell) != other.is_pond(cell) { return false }
    if @is_pond(cell) and @surface(cell) != other.surface(cell) { return false }
  }

  true
}

pub type Change = floods | dries

pub fn Water.change_to(self, later: Water, cell: Cell) -> Change? {
  if @is_wet(cell) == later.is_wet(cell) { return none }
  if later.is_wet(cell) { :floods } else { :dries }
}

// Where the pond on this cell spills. It may have other rims that are as low, so this follows the
// springs that cross it.
pub fn Water.spills_from(self, cell: Cell, springs: [Cell]) -> List<Cell> {
  pond = @pond_at(cell)
  springs.filter_map(spring => {
    course = @drainage.course(spring)
    inlet = try course.find_where(other => pond.has(other))
    course[inlet..].first_where(other => @cells[other] is :stream(run) and run.head is not none)
  })
}

fn Water.pond_at(self, start: Cell) -> Set<Cell> {
  var pond = Set<Cell>(), waiting: List<Cell> = [start]
  while waiting.pop() is some(cell) {
    if @is_pond(cell) and not pond.has(cell) {
      pond.add(cell)
      waiting.extend(grid.neighbors(cell))
    }
  }

  pond
}

// The highest water that touches a cell.
pub fn Water.highest_beside(self, cell: Cell) -> Int? {
  grid.neighbors(cell).filter(next => @is_wet(next)).map(next => @surface(next)).max()
}

pub fn Water.is_pond(self, cell: Cell) -> Bool { @cells[cell] is :pond(_) }
pub fn Water.is_wet(self, cell: Cell) -> Bool { @cells[cell] is :pond(_) | :stream(_) }

// A running stream is too thin to count.
pub fn Water.depth(self, cell: Cell) -> Int {
  if @cells[cell] is :pond(depth) { depth } else { 0 }
}
