// The rules of NOTES.md and README.md, written slowly and plainly, for tests to compare the game
// with.
//
// Keep this apart from the code that it checks. It borrows `drainage` and `grid`, and apart from
// `leaks` and `ponds` it takes the water as it lies, which `expect_water` checks.
import ./aims { Goal }
import ./drainage { Drainage, Heights }
import ./fixtures { all_cells, waterscape }
import ./grid { Cell, cell_count }
import ./season { Phase }
import ./sound { Efforts, Leak }
import ./water { Water }
import ./weather { Weather }
import ./world { Tool, Tree, World }

pub fn sills(world: World) -> Heights {
  var heights = world.valley.ground
  for cell, sticks in world.timber.dams { heights[cell] += sticks * 10 }
  for cell, mouth in world.pipes {
    heights[cell] = if world.water.weather is :rain {
      min(mouth + 15, heights[cell])
    } else {
      mouth
    }
  }

  heights
}

// Every cell of the hollows that any of `starts` is in.
pub fn hollows_at(land: Drainage, starts: [Cell]) -> Set<Cell> {
  var found = Set<Cell>(), waiting = copy starts
  while waiting.pop() is some(cell) {
    if land.sills[cell] == land.brim[cell] or found.has(cell) { continue }
    found.add(cell)
    waiting.extend(grid.neighbors(cell))
  }

  found
}

fn depth(land: Drainage, cell: Cell) -> Int { land.brim[cell] - land.sills[cell] }

// Where water runs, and the level of each cell of pond, given the levels that there were before.
pub fn ponds(
  heights: Heights,
  springs: [Cell],
  weather: Weather,
  had: Map<Cell, Int>,
) -> (List<Cell>, Map<Cell, Int>) {
  land = drainage.drain(heights)
  courses = springs.filter(_ => weather != :drought).flat_map(spring => land.course(spring))
  running = Set.of(courses.filter(cell => depth(land, cell) == 0)).keys().sorted()
  fed = hollows_at(land, courses + running.flat_map(cell => copy grid.neighbors(cell)))
  var levels = Map.of(fed.keys(), cell => (cell, land.brim[cell]))
  for cell in 0..cell_count {
    if weather is :rain and depth(land, cell) > 0 { levels[cell] = land.brim[cell] }
  }

  // The highest kept water spreads first, and holds whatever it covers.
  kept = had.map((cell, level) => (min(level, land.brim[cell]), cell))
  for (level, start) in kept.sorted().reversed() {
    var waiting: List<Cell> = [start]
    while waiting.pop() is some(cell) {
      if heights[cell] >= level or levels.has(cell) { continue }
      levels[cell] = level
      waiting.extend(grid.neighbors(cell))
    }
  }

  (running, levels)
}

// Checks every cell after one change, in which ponds that nothing feeds should fall this far.
pub fn expect_water(before: World, after: World, fall: Int = 0) {
  had = Map.of_pairs(waterscape(before.water).1.map((cell, level) => (cell, level - fall)))
  heights = sills(after)
  (running, levels) = ponds(heights, after.valley.springs, after.water.weather, had)
  expect waterscape(after.water) == (running, levels)

  var is_damp = [false; cell_count]
  for cell, level in levels {
    for next in grid.neighbors(cell) {
      if heights[next] <= level + 10 { is_damp[next] = true }
    }
  }

  for cell, wetness in after.water.cells {
    expect after.water.is_wet(cell) or (wetness is :marsh) == is_damp[cell]
  }
}

// A stream spills where it last comes out of standing water at that level. Returns 0 elsewhere.
fn spill_loudness(land: Drainage, course: [Cell], cell: Cell) -> Int {
  crossing = course.filter(other => land.brim[other] == land.brim[cell] and depth(land, other) > 0)
  last = crossing.last() else return 0
  if land.outflow[last] != cell { return 0 }
  deepest = hollows_at(land, crossing).map(other => depth(land, other)).max() else panic("no pond")
  4 + deepest / 10
}

pub fn leaks(world: World) -> List<Leak> {
  if world.water.weather is :drought { return [] }
  extra = if world.water.weather is :rain { 2 } else { 0 }
  land = drainage.drain(sills(world))
  courses = world.valley.springs.map(spring => land.course(spring))
  var found = List<Leak>()
  for cell in 0..cell_count {
    spills =
      courses.filter(course => course.has(cell)).map(course => spill_loudness(land, course, cell))
    spill = spills.max() else continue
    lowest = grid.neighbors(cell).map(next => land.brim[next]).min() else panic("no neighbors")
    fall = if cell % 40 == 39 { 0 } else { land.brim[cell] - lowest }
    noise = max(fall / 6, spill) + 4 * world.stones[cell]
    is_open = not world.pipes.has(cell) and not world.valley.springs.has(cell)
    if noise > 0 and depth(land, cell) == 0 and is_open {
      found.push(Leak { cell, loudness: noise + spills.size - 1 + extra })
    }
  }

  found
}

// Whether a stream that crosses this cell's hollow makes a noise where it spills at that level.
pub fn is_pond_leaking(world: World, cell: Cell) -> Bool {
  (land, noisy) = (drainage.drain(sills(world)), leaks(world))
  hollow = hollows_at(land, [cell])
  world.valley.springs.any(spring => {
    course = land.course(spring)
    course.any(other => hollow.has(other)) and noisy.any(leak => {
      land.brim[leak.cell] == land.brim[cell] and spill_loudness(land, course, leak.cell) > 0
    })
  })
}

pub fn is_spare(world: World, dam: Cell) -> Bool {
  var lowered = sills(world)
  lowered[dam] -= 10
  is_clear = not world.water.is_wet(dam) and grid.neighbors(dam).all(next => {
    not world.water.is_wet(next) or lowered[next] + world.water.depth(next) < lowered[dam]
  })

  now = waterscape(world.water)
  not world.pipes.has(dam)
    and (world.water.is_pond(dam) or is_clear)
    and ponds(lowered, world.valley.springs, world.water.weather, now.1) == now
}

pub fn has_stick(world: World, cell: Cell) -> Bool {
  timber = world.timber
  timber.standing[cell] + timber.loose[cell] > 0 or timber.dams[cell] > 0 and is_spare(world, cell)
}

fn effort(world: World, cell: Cell) -> Int {
  if world.water.depth(cell) >= 25 { return 1 }
  if world.water.depth(cell) > 0 { return 3 }
  if world.water.is_wet(cell) { 4 } else if world.water.cells[cell] is :marsh { 5 } else { 7 }
}

pub fn step_effort(world: World, from: Cell, to: Cell) -> Int {
  effort(world, from) + effort(world, to)
}

// The least effort to get to each cell, if that's within the limit.
fn efforts(world: World, start: Cell, limit: Int) -> Efforts {
  halves = List.filled_by(cell_count, cell => effort(world, cell))
  var spent: Efforts = [none; cell_count], waiting = Deque<Cell>()
  spent[start] = 0
  waiting.push_back(start)
  while waiting.pop_front() is some(cell) and spent[cell] is some(so_far) {
    for next in grid.neighbors(cell) {
      total = so_far + halves[cell] + halves[next]
      if total > limit or world.valley.terrain[next] is :lane | :crag { continue }
      if spent[next] is some(known) and known <= total { continue }
      spent[next] = total
      waiting.push_back(next)
    }
  }

  spent
}

pub fn walks(world: World, start: Cell) -> Efforts { efforts(world, start, Int.max_value()) }
fn hauls(world: World, start: Cell) -> Efforts { efforts(world, start, 84) }

fn is_heard(leak: Leak, ear: Cell) -> Bool { grid.distance(leak.cell, ear) <= 4 * leak.loudness }

// The leaks that can be heard and reached, loudest and then easiest first, in groups that tie.
fn ranked(all: [Leak], ear: Cell, reach: Efforts) -> List<List<Leak>> {
  answerable = all.filter(leak => is_heard(leak, ear) and reach[leak.cell] is not none)
  in_order = answerable.sorted_by(leak => (-leak.loudness, reach[leak.cell] else 0))
  in_order.chunks_by(leak => (leak.loudness, reach[leak.cell])).map(tie => copy tie)
}

// Where a loaded beaver may take its stick. There's only a choice if the rules leave a tie.
pub fn leaks_to_patch(world: World, all: [Leak], ear: Cell) -> List<Cell> {
  groups = ranked(all, ear, hauls(world, ear))
  best = groups.first() else return []
  best.map(leak => leak.cell)
}

// Where a beaver with no load may go for one.
pub fn sticks_to_fetch(world: World, all: [Leak], ear: Cell) -> List<Cell> {
  reach = walks(world, ear)
  for tie in ranked(all, ear, reach) {
    sticks = tie.flat_map(leak => handiest_sticks(world, leak, reach))
    if not sticks.is_empty() { return sticks }
  }

  []
}

pub fn handiest_sticks(world: World, leak: Leak, reach: Efforts) -> List<Cell> {
  var places = List<(Int, Cell)>()
  for cell, hauled in hauls(world, leak.cell) {
    (some(walk), some(haul)) = (reach[cell], hauled) else continue
    if is_heard(leak, cell) { places.push((walk + haul, cell)) }
  }

  places.sort()
  for tie in places.chunks_by(place => place.0) {
    sticks = tie.map(place => place.1).filter(cell => has_stick(world, cell))
    if not sticks.is_empty() { return sticks }
  }

  []
}

// A game's accounts, kept from its moves and dawns alone.
pub data Tally {
  // Where each of these has been put.
  stones: List<Cell> = [],
  pipes: List<Cell> = [],
  willows: List<Cell> = [],
  cuttings: Int = 2,
  // All that have ever grown.
  sticks: Int,
  dawns: List<Dawn> = [],
  before_last_move: Layout? = none,
}

// Where the player's things were, and every tree.
pub data Layout {
  stones: List<Cell>,
  mouths: Map<Cell, Int>,
  willows: List<Cell>,
  trees: [Tree?; cell_count],
}

pub type Dawn = good | poor | muddy

// Returns whether the move is allowed. `world` is from before the move.
pub fn Tally.use_tool(edit self, world: World, tool: Tool, cell: Cell) -> Bool {
  (valley, has_dam) = (world.valley, world.timber.dams[cell] > 0)
  is_free = valley.terrain[cell] != :lane and cell != valley.lodge and cell != valley.entrance
  is_open =
    valley.terrain[cell] is :meadow | :slope and not world.water.is_wet(cell) and not has_dam
  has_tree = world.timber.standing[cell] > 0 or @willows.has(cell)
  layout = Layout { stones: @stones, mouths: world.pipes, willows: @willows, trees: world.trees }
  match tool {
    :stone if is_free and not valley.springs.has(cell) and @stones.size < 5 => @stones.push(cell)
    :willow if is_free and is_open and not has_tree and @cuttings > 0 => {
      @cuttings -= 1
      @willows.push(cell)
    }
    :pipe if @pipes.has(cell) => if world.pipes.get(cell) == valley.ground[cell] { return false }
    :pipe if has_dam and @pipes.size < 3 => @pipes.push(cell)
    :lift if @stones.find(cell) is some(position) => _ = @stones.remove(position)
    :lift if @pipes.find(cell) is some(position) => _ = @pipes.remove(position)
    :stone | :willow | :pipe | :lift => return false
  }

  @before_last_move = layout
  true
}

// Returns where things should be once the last move is taken back, unless that's refused.
pub fn Tally.take_back(edit self, world: World) -> Layout? {
  layout = try copy @before_last_move
  for cell, mouth in layout.mouths {
    if world.valley.ground[cell] + 10 * world.timber.dams[cell] <= mouth { return none }
  }

  @cuttings += @willows.size - layout.willows.size
  @stones = layout.stones
  @pipes = layout.mouths.keys()
  @willows = layout.willows
  @before_last_move = none
  layout
}

// Where a pipe's mouth is once it has been laid or pushed.
pub fn next_mouth(world: World, cell: Cell) -> Int {
  heights = sills(world)
  wet = grid.neighbors(cell).filter(next => world.water.is_wet(next))
  water = wet.map(next => heights[next] + world.water.depth(next)).max() else heights[cell]
  above = world.pipes.get(cell) else min(water, heights[cell])
  max(above - 5, world.valley.ground[cell])
}

// Returns what follows this dawn. `world` is as the night left it, and `water` as the dawn has.
pub fn Tally.dawn(edit self, world: World, water: Water, goal: Goal) -> Phase {
  wet = all_cells.filter(cell => water.is_wet(cell))
  @cuttings += 1
  for willow in @willows {
    is_watered = wet.any(cell => grid.distance(cell, willow) <= 2)
    if is_watered and world.timber.dams[willow] == 0 and water.depth(willow) < 30 {
      @sticks += min(2, 6 - world.timber.standing[willow])
    }
  }

  wetland = all_cells.count(cell => water.depth(cell) > 0 or water.cells[cell] is :marsh)
  is_good = wetland >= goal.wetland and 40 <= water.depth(world.valley.entrance) <= 70
  is_muddy = wet.any(cell => world.valley.terrain[cell] is :lane)
  @dawns.push(if is_muddy { :muddy } else if is_good { :good } else { :poor })

  if @dawns.last_items(3) == [:good, :good, :good] { return :over(:won) }
  if @dawns.count(dawn => dawn is :muddy) == 3 { return :over(:evicted) }
  if @dawns.size == goal.nights { :over(:out_of_time) } else { :day }
}
