// The valley as it stands now. Whatever changes a dam settles the water again at once.
part tools

import ./drainage { Heights }
import ./grid { Cell, cell_count }
import ./sound { Leak }
import ./timber { Carrier, Timber }
import ./valley { Valley }
import ./water { Water }

// How far one stick, with its mud, raises a dam.
pub const stick_height = 10

const aspen_sticks = 8

const willow_sticks = 6
const willow_growth = 2

// A willow grows within this many cells of water, unless it's standing in water this deep.
const root_reach = 2
const drowning_depth = 30

pub type Tree = aspen | willow
pub type Growth = growing | too_dry | drowned | buried

pub type World {
  pub readonly valley: Valley,
  pub readonly timber: Timber,
  pub readonly trees: [Tree?; cell_count],
  pub readonly stones: List<Size> = List.filled(cell_count, 0),
  // The height of each pipe's mouth.
  pub readonly pipes: Map<Cell, Int> = Map(),
  pub readonly cuttings: Size = first_cuttings,
  pub readonly water: Water,
  pub readonly leaks: List<Leak> = [],
}

pub fn World.new(take valley: Valley) -> World {
  var timber = Timber.new(), trees: [Tree?; cell_count] = [none; cell_count]
  for cell in valley.aspens {
    trees[cell] = :aspen
    timber.grow(cell, aspen_sticks)
  }

  var world = World { water: Water.settle(valley.ground, valley.springs), valley, timber, trees }
  world.listen()
  world
}

// The top of the dam on a cell, or else the ground.
pub fn World.crest(self, cell: Cell) -> Int {
  @valley.ground[cell] + @timber.dams[cell] * stick_height
}

// The height that water has to reach to cross a cell.
pub fn World.sill(self, cell: Cell) -> Int { @pipes.get(cell) else @crest(cell) }

fn World.sills(self) -> Heights {
  var sills = [0; cell_count]
  for cell in 0..cell_count { sills[cell] = @sill(cell) }
  sills
}

fn World.settle(edit self) {
  @water = Water.settle(@sills(), @valley.springs)
  @listen()
}

pub fn World.loudness(self, cell: Cell) -> Int {
  claim if @pipes.has(cell) { result == 0 }

  if @pipes.has(cell) { 0 } else { sound.loudness(@water.cells[cell], @stones[cell]) }
}

fn World.listen(edit self) {
  @leaks.clear()
  for cell in 0..cell_count {
    loudness = @loudness(cell)
    if loudness > 0 { @leaks.push(Leak { cell, loudness }) }
  }
}

// Whether a dam's top stick holds nothing back. Even one that's far from the water can decide which
// way the stream goes, so this settles the whole valley without it.
// A dam with a pipe in it is left alone, so that the pipe never ends up above it.
pub fn World.has_spare_stick(self, cell: Cell) -> Bool {
  if @timber.dams[cell] == 0 or @pipes.has(cell) or not @is_drowned_or_clear(cell) { return false }
  var sills = @sills()
  sills[cell] -= stick_height
  Water.settle(sills, @valley.springs).lies_like(@water)
}

// Whether a dam's top stick is under a pond, or clear of the water beside it.
fn World.is_drowned_or_clear(self, cell: Cell) -> Bool {
  if @water.is_wet(cell) { return @water.is_pond(cell) }
  beside = @water.highest_beside(cell) else return true
  beside < @crest(cell) - stick_height
}

pub fn World.has_stick(self, cell: Cell) -> Bool {
  @timber.loose[cell] > 0 or @has_spare_stick(cell) or @timber.standing[cell] > 0
}

// The cell has to have a stick.
pub fn World.take_stick(edit self, carrier: Carrier, cell: Cell) {
  // The same cells are running and the same are under ponds, and no pond's level changes.
  claim every c in 0..cell_count {
    @water.is_wet(c) == (old @water).is_wet(c)
      and @water.is_pond(c) == (old @water).is_pond(c)
      and if @water.is_pond(c) { @water.surface(c) == (old @water).surface(c) }
  }

  if @timber.loose[cell] > 0 {
    @timber.pick_up(carrier, cell)
  } else if @has_spare_stick(cell) {
    @timber.recover(carrier, cell)
    @settle()
  } else {
    @timber.cut(carrier, cell)
  }
}

pub fn World.put_down_stick(edit self, carrier: Carrier, cell: Cell) {
  @timber.put_down(carrier, cell)
}

pub fn World.lay_stick(edit self, carrier: Carrier, leak: Cell) {
  @timber.lay(carrier, leak)
  @settle()
}

// How a willow on this cell would fare.
pub fn World.growth(self, cell: Cell) -> Growth {
  if @timber.dams[cell] > 0 { return :buried }
  if @water.depth(cell) >= drowning_depth { return :drowned }
  for other in 0..cell_count {
    if @water.is_wet(other) and grid.distance(cell, other) <= root_reach { return :growing }
  }

  :too_dry
}

pub fn World.begin_day(edit self) {
  @cuttings += 1
  for cell in 0..cell_count {
    if @trees[cell] == :willow and @growth(cell) is :growing {
      @timber.grow(cell, min(willow_growth, willow_sticks - @timber.standing[cell]))
    }
  }
}
