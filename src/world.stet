// The valley as it stands now. Whatever changes a dam settles the water again at once.
part settling, tools, undo

import ./drainage { Heights }
import ./grid { Cell, cell_count }
import ./sound { Leak }
import ./timber { Carrier, Timber }
import ./valley { Valley }
import ./water { Levels, Water, no_ponds }
import ./weather { Weather }

// How far one stick, with its mud, raises a dam.
pub const stick_height = 10

const aspen_sticks = 8

const willow_sticks = 6
const willow_growth = 2

// A willow grows within this many cells of water, unless it's standing in water this deep.
const root_reach = 2
const drowning_depth = 30

pub type Tree = aspen | willow
pub type Growth = growing | too_dry | drowned

// How many of something each cell has.
pub type Counts = List<Size> where it.size == cell_count

// The height of each pipe's mouth.
pub type Pipes = Map<Cell, Int>

pub type World {
  pub readonly valley: Valley,
  pub readonly timber: Timber,
  pub readonly trees: [Tree?; cell_count],
  pub readonly stones: Counts,
  pub readonly pipes: Pipes,
  pub readonly cuttings: Size = first_cuttings,
  pub readonly water: Water,
  pub readonly leaks: List<Leak>,
  // The move that can be taken back.
  pub readonly last_move: Move? = none,
}
  // The water is never out of date. It has settled over the dams and pipes as they are now.
  claim every cell in 0..cell_count {
    @water.drainage.sills[cell]
      == sill_in(@water.weather, @valley.ground[cell] + 10 * @timber.dams[cell], @pipes.get(cell))
  }

  claim @water
    == Water.settle(@water.drainage.sills, @valley.springs, @water.weather, @water.earlier)
  claim @water.has_no_dry_hollow_beside_it()
  // Nor are the leaks.
  claim are_all_the_leaks(@leaks, @valley, @water, @stones, @pipes)
  // The valley never has more stones or pipes than the player was given.
  claim @stones.sum() <= 5 and @pipes.size <= 3
  // No dam stands on a spring, which it would only lift, and no stone lies on one.
  claim every spring in @valley.springs { @timber.dams[spring] == 0 and @stones[spring] == 0 }
  // A pipe is always inside its dam.
  claim every cell, mouth in @pipes {
    @valley.ground[cell] <= mouth < @valley.ground[cell] + 10 * @timber.dams[cell]
  }

  // What the last move did is still there to be reversed, however much time has passed.
  claim if @last_move is some(Move { cell, deed }) {
    match deed {
      :dropped_stone => @stones[cell] > 0
      :lifted_stone => @stones.sum() < 5 and not @valley.springs.has(cell)
      :laid_pipe => @pipes.has(cell)
      :pushed_pipe(height) => @pipes.has(cell)
        and @valley.ground[cell] <= height < @valley.ground[cell] + 10 * @timber.dams[cell]
      :lifted_pipe(height) =>
        not @pipes.has(cell) and @pipes.size < 3 and @valley.ground[cell] <= height
      :planted_willow(stump) => @trees[cell] == :willow and stump != :willow
    }
  }

  // Only the player moves stones and pipes, only a new day adds sticks, and nothing moves the land.
  claim every method except [
    apply,
    use_tool,
    drop_stone,
    lay_pipe,
    lower_pipe,
    set_pipe_below,
    lift,
    take_back,
  ] { @stones == old @stones and identical(@pipes, old @pipes) }
  claim every method except [begin_day] { @timber.total() == (old @timber).total() }
  claim every method { @valley == old @valley }
  // Except at dawn, a pond only falls if its rim is lowered, and then only to that rim.
  claim every method except [apply, begin_day] { @water.has_fallen_at_most(0, old @water) }

spec fn sill_in(weather: Weather, crest: Int, pipe: Int?) -> Int {
  mouth = pipe else return crest
  if weather is :rain { min(mouth + 15, crest) } else { mouth }
}

// Every cell that makes a noise is listed, with its loudness, and no other is.
spec fn are_all_the_leaks(
  leaks: [Leak],
  valley: Valley,
  water: Water,
  stones: Counts,
  pipes: Pipes,
) -> Bool {
  are_true = every leak in leaks {
    0 < leak.loudness == noise(valley, water, stones, pipes, leak.cell)
  }

  are_true and every cell in 0..cell_count {
    noise(valley, water, stones, pipes, cell) <= 0 or any leak in leaks { leak.cell == cell }
  }
}

spec fn noise(valley: Valley, water: Water, stones: Counts, pipes: Pipes, cell: Cell) -> Int {
  if pipes.has(cell) or valley.springs.has(cell) { return 0 }
  sound.noise(water.cells[cell], stones[cell], water.weather)
}

pub fn World.new(take valley: Valley) -> World {
  var timber = Timber.new(), trees: [Tree?; cell_count] = [none; cell_count]
  for cell in valley.aspens {
    trees[cell] = :aspen
    timber.grow(cell, aspen_sticks)
  }

  stones: Counts = List.filled(cell_count, 0)
  pipes = Map<Cell, Int>()
  water = settle(valley, timber, pipes, :fair, no_ponds)
  World { leaks: listen(valley, water, stones, pipes), valley, timber, trees, stones, pipes, water }
}

// The top of the dam on a cell, or else the ground.
pub fn World.crest(self, cell: Cell) -> Int { crest_of(@valley, @timber, cell) }

fn crest_of(valley: Valley, timber: Timber, cell: Cell) -> Int {
  valley.ground[cell] + timber.dams[cell] * stick_height
}

// The only height that the player is given for a cell. It's the cell's sill, except where rain has
// backed up a pipe.
pub fn World.shown_height(self, cell: Cell) -> Int { @pipes.get(cell) else @crest(cell) }

pub spec fn World.noise_at(self, cell: Cell) -> Int {
  noise(@valley, @water, @stones, @pipes, cell)
}

pub fn World.loudness(self, cell: Cell) -> Int {
  claim result == @noise_at(cell)

  loudness_of(@valley, @water, @stones, @pipes, cell)
}

// The order in which the player is shown the leaks. Those that tie are in the order of their cells.
pub fn World.leaks_loudest_first(self) -> List<Leak> { @leaks.sorted_by(leak => -leak.loudness) }

// The valley's loudest leak, whether or not a beaver can hear it.
pub fn World.loudest_leak(self) -> Leak? {
  claim (result is none) == @leaks.is_empty()
  claim if result is some(loudest) {
    @leaks.has(loudest) and every leak in @leaks { leak.loudness <= loudest.loudness }
  }

  @leaks_loudest_first().first()
}

// Beavers are never drawn to a pipe, a pond or dry land.
pub proof fn only_open_running_water_is_heard(world: World) {
  claim every leak in world.leaks {
    not world.pipes.has(leak.cell) and world.water.cells[leak.cell] is :stream(_)
  }
}

// Whether a dam's top stick holds nothing back. Even one that's far from the water can decide which
// way the stream goes, so this settles the whole valley without it.
// A dam with a pipe in it is left alone, so that the pipe never ends up above it.
pub fn World.has_spare_stick(self, cell: Cell) -> Bool {
  if @timber.dams[cell] == 0 or @pipes.has(cell) or not @is_drowned_or_clear(cell) { return false }
  lowered = @water.drainage.sills[cell] - stick_height
  @water.with_sill(cell, lowered, @valley.springs).lies_like(@water)
}

// Whether a dam's top stick is under a pond, or clear of the water beside it.
fn World.is_drowned_or_clear(self, cell: Cell) -> Bool {
  if @water.is_wet(cell) { return @water.is_pond(cell) }
  beside = @water.highest_beside(cell) else return true
  beside < @crest(cell) - stick_height
}

pub fn World.has_stick(self, cell: Cell) -> Bool {
  @timber.loose[cell] > 0 or @has_spare_stick(cell) or @timber.standing[cell] > 0
}

// The cell has to have a stick.
pub fn World.take_stick(edit self, carrier: Carrier, cell: Cell) {
  // The same cells are running and the same are under ponds, and no pond's level changes.
  claim every c in 0..cell_count {
    @water.is_wet(c) == (old @water).is_wet(c)
      and @water.is_pond(c) == (old @water).is_pond(c)
      and if @water.is_pond(c) { @water.surface(c) == (old @water).surface(c) }
  }

  if @timber.loose[cell] > 0 {
    @timber.pick_up(carrier, cell)
  } else if @has_spare_stick(cell) {
    @apply(:recover_stick(carrier, cell))

    // These are the heights that `has_spare_stick` tried.
    spec before = (old @water).drainage.sills
    prove @water.drainage.sills == before.with_item_at(cell, before[cell] - stick_height)
  } else {
    @timber.cut(carrier, cell)
  }
}

pub fn World.put_down_stick(edit self, carrier: Carrier, cell: Cell) {
  @timber.put_down(carrier, cell)
}

pub fn World.lay_stick(edit self, carrier: Carrier, leak: Cell) {
  proved require not @valley.springs.has(leak)

  claim timber.is_changed_by((old @timber).dams, @timber.dams, leak, 1)
  claim timber.is_changed_by((old @timber).loads, @timber.loads, carrier, -1)

  @apply(:lay_stick(carrier, leak))
}

// How the water suits a willow on this cell.
pub fn World.growth(self, cell: Cell) -> Growth {
  if @water.depth(cell) >= drowning_depth { return :drowned }
  for other in 0..cell_count {
    if @water.is_wet(other) and grid.distance(cell, other) <= root_reach { return :growing }
  }

  :too_dry
}

// One that's under a dam doesn't grow, whatever the water is like.
fn World.has_growing_willow(self, cell: Cell) -> Bool {
  @trees[cell] == :willow and @timber.dams[cell] == 0 and @growth(cell) is :growing
}

pub fn World.begin_night(edit self, weather: Weather) { @apply(:nightfall(weather)) }

pub fn World.begin_day(edit self) {
  claim @water == (old @water).at_dawn(@valley.springs)
  claim @water.has_fallen_at_most(5, old @water)

  // The only new sticks are on willows, and none is moved or lost.
  claim @timber.dams == old @timber.dams and @timber.loose == old @timber.loose
  claim @timber.loads == old @timber.loads
  claim every cell in 0..cell_count {
    0
      <= @timber.standing[cell] - (old @timber).standing[cell]
      <= if @trees[cell] == :willow { 2 } else { 0 }
  }

  @apply(:dawn)
  @cuttings += 1
  for cell in 0..cell_count {
    if @has_growing_willow(cell) {
      @timber.grow(cell, min(willow_growth, willow_sticks - @timber.standing[cell]))
    }
  }
}
