// Where every stick is. Only this module can move one.
import ./grid { Cell, cell_count }

pub const family_size = 4

// A member of the beaver family.
pub type Carrier = Int where 0 <= it < family_size

pub type Timber {
  // The sticks that are still on each cell's tree.
  pub readonly standing: List<Size> = List.filled(cell_count, 0),
  pub readonly dams: List<Size> = List.filled(cell_count, 0),
  // Sticks that a beaver has put down, having nowhere to take them.
  pub readonly loose: List<Size> = List.filled(cell_count, 0),
  pub readonly loads: List<Size> = List.filled(family_size, 0),
  // How many sticks have ever been cut from a tree.
  pub readonly felled: Size = 0,
}
  where standing.size == cell_count
    and dams.size == cell_count
    and loose.size == cell_count
    and loads.size == family_size
  // Every stick in a dam, on the ground or being carried came off a tree, and none is lost.
  claim @dams.sum() + @loose.sum() + @loads.sum() == @felled

// One count changes by this much, and the others stay as they were.
pub spec fn is_changed_by(before: [Size], after: [Size], at: Int, change: Int) -> Bool {
  before.size == after.size and every i in 0..after.size {
    after[i] == before[i] + if i == at { change } else { 0 }
  }
}

// No stick was added to a dam or taken from one, even for a moment.
pub spec fn no_dam_changed() -> Bool { Timber.lay never called and Timber.recover never called }

// Every stick in the valley, whether or not it has been cut.
pub spec fn Timber.total(self) -> Int {
  @standing.sum() + @dams.sum() + @loose.sum() + @loads.sum()
}

pub fn Timber.new() -> Timber {
  claim result.felled == 0 and result.standing.sum() == 0

  Timber {}
}

pub fn Timber.is_loaded(self, carrier: Carrier) -> Bool { @loads[carrier] > 0 }

pub fn Timber.grow(edit self, tree: Cell, sticks: Size) {
  claim is_changed_by(old @standing, @standing, tree, sticks)
  claim @dams == old @dams and @loose == old @loose and @loads == old @loads

  @standing[tree] += sticks
}

pub fn Timber.cut(edit self, carrier: Carrier, tree: Cell) {
  require @standing[tree] > 0

  claim is_changed_by(old @standing, @standing, tree, -1)
  claim is_changed_by(old @loads, @loads, carrier, 1)
  claim @dams == old @dams and @loose == old @loose

  @standing[tree] -= 1
  @loads[carrier] += 1
  @felled += 1
}

// Cuts all of a tree's sticks, and leaves them where it stands.
pub fn Timber.strip(edit self, tree: Cell) {
  claim is_changed_by(old @standing, @standing, tree, -(old @standing)[tree])
  claim is_changed_by(old @loose, @loose, tree, (old @standing)[tree])
  claim @dams == old @dams and @loads == old @loads

  sticks = @standing[tree]
  @standing[tree] = 0
  @loose[tree] += sticks
  @felled += sticks
}

pub fn Timber.lay(edit self, carrier: Carrier, dam: Cell) {
  require @loads[carrier] > 0

  claim is_changed_by(old @dams, @dams, dam, 1)
  claim is_changed_by(old @loads, @loads, carrier, -1)
  claim @standing == old @standing and @loose == old @loose

  @loads[carrier] -= 1
  @dams[dam] += 1
}

pub fn Timber.recover(edit self, carrier: Carrier, dam: Cell) {
  require @dams[dam] > 0

  claim is_changed_by(old @dams, @dams, dam, -1)
  claim is_changed_by(old @loads, @loads, carrier, 1)
  claim @standing == old @standing and @loose == old @loose

  @dams[dam] -= 1
  @loads[carrier] += 1
}

pub fn Timber.put_down(edit self, carrier: Carrier, cell: Cell) {
  require @loads[carrier] > 0

  claim is_changed_by(old @loose, @loose, cell, 1)
  claim is_changed_by(old @loads, @loads, carrier, -1)
  claim @standing == old @standing and @dams == old @dams

  @loads[carrier] -= 1
  @loose[cell] += 1
}

pub fn Timber.pick_up(edit self, carrier: Carrier, cell: Cell) {
  require @loose[cell] > 0

  claim is_changed_by(old @loose, @loose, cell, -1)
  claim is_changed_by(old @loads, @loads, carrier, 1)
  claim @standing == old @standing and @dams == old @dams

  @loose[cell] -= 1
  @loads[carrier] += 1
}

test "a stick goes from a tree, by a beaver, to a dam" {
  var timber = Timber.new()
  timber.grow(7, 2)
  timber.cut(1, 7)
  expect timber.standing[7] == 1 and timber.is_loaded(1) and not timber.is_loaded(0)
  timber.lay(1, 9)
  expect timber.dams[9] == 1 and not timber.is_loaded(1) and timber.felled == 1
}
