import random
import ./aims { Goal }
import ./fixtures { all_cells, expect_undisturbed, grove, pile, trough }
import ./games { random_move }
import ./grid { at, cell_count }
import ./levels { Level }
import ./model { Tally }
import ./season { Season }
import ./timber { family_size }
import ./water { Water }
import ./weather { Calendar, always_fair }
import ./world { Tool }

// Returns a beaver that has worked from the lodge until it first holds a stick.
fn loaded_beaver(edit world: World) -> Beaver {
  var beaver = Beaver.new(0, world.valley.entrance)
  for _ in 0..100 {
    if world.timber.is_loaded(0) { return beaver }
    beaver.work(edit world, false)
  }

  panic("it fetched nothing")
}

// Works as if it were late, so that it delivers one load at most and goes home.
fn Beaver.finish(edit self, edit world: World) {
  for _ in 0..100 { @work(edit world, true) }
  expect @cell == world.valley.entrance and not world.timber.is_loaded(0)
}

fn with_stones(aspens: [Cell], stones: [Cell]) -> World {
  var world = World.new(trough(aspens))
  for cell in stones { world.use_tool(:stone, cell) }
  world
}

test "a beaver stays home if it's quiet, too far to hear, or there's no timber in reach" {
  (tree, stones) = each(
    (at(20, 7), List<Cell>()),
    (at(34, 7), List.filled(1, at(35, 9))),
    (at(20, 2), List.filled(1, at(20, 9))),
    (at(20, 13), List.filled(1, at(20, 9))),
  )
  var world = with_stones([tree], stones), beaver = Beaver.new(0, at(18, 9))
  for _ in 0..100 { beaver.work(edit world, false) }
  expect beaver.cell == at(18, 9) and world.timber.felled == 0
}

test "a beaver passes a quiet leak for a loud one" {
  var world = with_stones([at(20, 7)], [at(21, 9), at(25, 9), at(25, 9)])
  var beaver = loaded_beaver(edit world)
  beaver.finish(edit world)
  expect world.timber.dams[at(25, 9)] == 1 and world.timber.felled == 1
}

test "a leak that's too far for the load is passed over, however loud" {
  var world = with_stones([at(20, 7)], [at(21, 9), at(33, 9), at(33, 9), at(33, 9)])
  var beaver = loaded_beaver(edit world)
  beaver.finish(edit world)
  expect world.timber.dams[at(21, 9)] == 1
}

test "a loaded beaver turns aside when a louder leak starts" {
  var world = with_stones([at(20, 7)], [at(24, 9)])
  var beaver = loaded_beaver(edit world)
  for _ in 0..9 { beaver.work(edit world, false) }
  expect beaver.errand == :patching(at(24, 9))
  for _ in 0..2 { world.use_tool(:stone, at(16, 9)) }
  beaver.finish(edit world)
  expect world.timber.dams[at(16, 9)] == 1
}

test "a load that has nowhere to go is put down, and used later" {
  var world = with_stones([at(20, 7)], [at(24, 9)])
  var beaver = loaded_beaver(edit world)
  for _ in 0..9 { beaver.work(edit world, false) }
  world.use_tool(:lift, at(24, 9))
  beaver.finish(edit world)
  expect world.timber.loose.sum() == 1 and world.timber.dams.sum() == 0

  world.use_tool(:stone, at(24, 9))
  beaver = loaded_beaver(edit world)
  beaver.finish(edit world)
  expect world.timber.dams[at(24, 9)] == 1 and world.timber.felled == 1
}

test "with no tree in reach, a beaver recovers a stick from an old dam" {
  var world = with_stones(grove, [at(24, 9)])
  pile(edit world, at(21, 7), 1)
  var beaver = loaded_beaver(edit world)
  beaver.finish(edit world)
  expect world.timber.dams[at(24, 9)] == 1 and world.timber.dams[at(21, 7)] == 0
  expect world.timber.felled == 1
}

test "of two beavers that set out for a dam, the second leaves a stick that's no longer spare" {
  // The stream could as well turn north at column 20, and will if this dam loses both its sticks.
  dam = at(20, 7)
  var valley = trough(grove)
  for (cell, height) in [(at(20, 8), 72), (at(21, 8), 70), (dam, 60)] {
    valley.ground[cell] = height
  }

  for x in 21..grid.width { valley.ground[at(x, 7)] = 0 }
  var world = World.new(valley)
  pile(edit world, dam, 2)
  world.use_tool(:stone, at(26, 9))

  var pair = List.filled_by(2, id => Beaver.new(id, valley.entrance))
  for tick in 0..100 {
    for edit member in pair { member.work(edit world, false) }
    if tick == 4 { expect pair.all(member => member.errand == :fetching(dam)) }
    expect not world.water.is_wet(dam)
  }

  expect world.timber.dams[dam] == 1 and world.timber.dams[at(26, 9)] == 1
  expect pair.all(member => member.cell == valley.entrance)

  // The hint about timber asks this too.
  walks = Routes.unladen(world, valley.entrance).efforts
  expect world.leaks.any(leak => leak.cell == at(26, 9))
  expect world.leaks.all(leak => handiest_stick(world, leak, walks) is none)
}

// The rest of this file plays at random, and checks each move against a plain model of the rules.

fn all_sticks(world: World) -> Int {
  timber = world.timber
  timber.standing.sum() + timber.dams.sum() + timber.loose.sum() + timber.loads.sum()
}

// `leaks` is the model's own list, which is slow to make and so is kept until something changes.
fn Beaver.work_and_check(edit self, edit world: World, edit leaks: List<Leak>, is_late: Bool) {
  (was, before) = (copy self, copy world)
  @work(edit world, is_late)

  expect all_sticks(world) == all_sticks(before) and world.timber.loads[@id] <= 1
  expect @cell == was.cell or grid.neighbors(was.cell).has(@cell)
  if was.busy_ticks > 0 {
    expect self == Beaver { ..was, busy_ticks: was.busy_ticks - 1 }
      and world.timber == before.timber
  } else if before.timber.loads[@id] > 0 {
    @expect_delivery(was.cell, model.leaks_to_patch(before, leaks, was.cell), before, world)
  } else {
    @expect_fetch(was.cell, was.sticks_to_fetch(before, leaks, is_late), before, world)
  }

  if world.timber.dams != before.timber.dams {
    model.expect_water(before, world)
    leaks = model.leaks(world)
  }

  expect world.leaks == leaks
}

fn Beaver.expect_delivery(self, from: Cell, choices: [Cell], before: World, after: World) {
  if choices.is_empty() {
    expect @errand == :going_home and after.timber.dams == before.timber.dams
    expect after.timber.loose[from] == before.timber.loose[from] + 1
  } else {
    expect @errand is :patching(leak) and choices.has(leak)
    expect (after.timber.dams[from] > before.timber.dams[from]) == (@errand == :patching(from))
    expect (@cell == from) == (@errand == :patching(from))
  }
}

fn Beaver.sticks_to_fetch(self, world: World, leaks: [Leak], is_late: Bool) -> List<Cell> {
  if is_late { return [] }
  if @errand is :fetching(source) and source != @cell and model.has_stick(world, source) {
    return [source]
  }

  model.sticks_to_fetch(world, leaks, @cell)
}

fn Beaver.expect_fetch(self, from: Cell, choices: [Cell], before: World, after: World) {
  expect if @errand is :fetching(source) {
    choices.has(source)
  } else {
    @errand == :going_home and choices.is_empty()
  }

  if @errand == :fetching(from) {
    expect @cell == from and after.timber.loads[@id] == 1
    expect_one_taken(from, before, after)
    expect_undisturbed(before, after)
    return
  }

  expect after.timber == before.timber
  goal = if @errand is :fetching(source) { source } else { before.valley.entrance }
  expect (@cell == from) == (goal == from)
  if @cell != from {
    left = model.walks(before, goal)
    expect left[@cell] is some(rest) and left[from] == rest + model.step_effort(before, from, @cell)
  }
}

// A loose stick is taken before a dam's, and a dam's before a tree is cut.
fn expect_one_taken(cell: Cell, before: World, after: World) {
  var (loose, dams, standing) =
    (copy before.timber.loose, copy before.timber.dams, copy before.timber.standing)
  if loose[cell] > 0 {
    loose[cell] -= 1
  } else if dams[cell] > 0 and model.is_spare(before, cell) {
    dams[cell] -= 1
  } else {
    standing[cell] -= 1
  }

  expect after.timber.loose == loose and after.timber.dams == dams
  expect after.timber.standing == standing
}

fn expect_settled(world: World) {
  var sills = world.valley.ground
  for cell, sticks in world.timber.dams { sills[cell] += sticks * 10 }
  for cell, mouth in world.pipes {
    expect world.valley.ground[cell] <= mouth < sills[cell]
    expect not world.leaks.any(leak => leak.cell == cell)
  }

  water = world.water
  expect water
    == Water.settle(model.sills(world), world.valley.springs, water.weather, water.earlier)
  expect world.stones_in_hand() >= 0 and world.pipes_in_hand() >= 0
}

test "the rules hold whatever the player does" (seed: u64, level: Level) {
  set_time_limit(120s)
  var rng = random.new(seed), world = World.new(level.valley())
  var family = List.filled_by(family_size, id => Beaver.new(id, world.valley.entrance))
  var leaks = model.leaks(world)
  for tick in 0..400 {
    for edit member in family { member.work_and_check(edit world, edit leaks, false) }
    if tick % 8 == 0 {
      (tool, cell) = random_move(world, edit rng) else panic("no stream")
      world.use_tool(tool, cell) catch _ {}
      leaks = model.leaks(world)
    }

    if tick % 100 == 0 { world.begin_day() }
    if tick % 10 == 0 { expect_settled(world) }
  }
}

// Plays a Season, and checks each move, tick and dawn against the model.
type Referee {
  season: Season,
  tally: Tally,
  leaks: List<Leak>,
  // This is only asked for again after a dawn, a move or a change to a dam.
  forecast: World?,
}

fn Referee.new(take season: Season) -> Referee {
  Referee {
    tally: Tally { sticks: 8 * season.world.valley.aspens.size },
    leaks: model.leaks(season.world),
    forecast: season.forecast(),
    season,
  }
}

fn Referee.expect_nothing_lost(self) {
  world = @season.world
  expect all_sticks(world) == @tally.sticks and world.cuttings == @tally.cuttings
  expect world.stones_in_hand() == 5 - @tally.stones.size
  expect world.pipes_in_hand() == 3 - @tally.pipes.size
  for cell, stones in world.stones { expect stones == @tally.stones.count(put => put == cell) }
  expect world.pipes.keys().sorted() == @tally.pipes.sorted()
}

fn Referee.use_tool(edit self, tool: Tool, cell: Cell) {
  before = copy @season.world
  if @tally.use_tool(before, tool, cell) {
    @season.use_tool(tool, cell)
    if tool is :pipe {
      expect @season.world.pipes.get(cell) == model.next_mouth(before, cell)
    }

    expect @season.world.timber == before.timber
    @follow_change(before)
  } else {
    expect @season.use_tool(tool, cell) fails _
    expect @season.world == before
  }

  @expect_nothing_lost()
}

fn Referee.follow_change(edit self, before: World) {
  @leaks = model.leaks(@season.world)
  expect @season.world.leaks == @leaks
  expect_settled(@season.world)
  model.expect_water(before, @season.world)
  @forecast = @season.forecast()
}

fn Referee.take_back(edit self) {
  before = copy @season
  layout = @tally.take_back(before.world) else {
    expect @season.take_back() fails _
    expect @season == before
    return
  }

  @season.take_back()
  expect @season.world.pipes == layout.mouths and @season.world.trees == layout.trees
  expect @season.phase == before.phase and @season.score == before.score
  expect @season.beavers == before.beavers

  // The only sticks that move are those of a willow that's gone, which fall where it stood.
  (was, now) = (before.world.timber, @season.world.timber)
  expect now.dams == was.dams and now.loads == was.loads
  for cell, tree in before.world.trees {
    fallen = if tree == layout.trees[cell] { 0 } else { was.standing[cell] }
    expect now.standing[cell] == was.standing[cell] - fallen
    expect now.loose[cell] == was.loose[cell] + fallen
  }

  @follow_change(before.world)
  @expect_nothing_lost()
}

// The beavers work on copies, where each can be checked alone, and the Season has to end up the
// same.
fn Referee.tick(edit self, tick: Int) {
  expect @season.phase == :night(tick)
  var world = copy @season.world, family = copy @season.beavers
  for edit member in family { member.work_and_check(edit world, edit @leaks, tick >= 100) }

  is_dam_changed = world.timber.dams != @season.world.timber.dams
  @season.tick()
  expect @season.beavers == family
  if tick < 129 {
    expect @season.world == world
    if is_dam_changed { @forecast = @season.forecast() }
    return
  }

  expect is_dam_changed or @forecast?.water == @season.world.water
  @forecast = @season.forecast()

  model.expect_water(world, @season.world, fall: 5)
  expect @season.phase == @tally.dawn(world, @season.world.water, @season.goal)
  (night, day) = (world.timber, @season.world.timber)
  expect day.loads == night.loads and day.loose == night.loose and day.dams == night.dams
  expect_settled(@season.world)
  @expect_nothing_lost()
}

// `meddle` gets a turn before each tick.
fn Referee.play_night(edit self, meddle: fn(edit Referee, Int)) {
  places = @season.beavers.map(member => member.cell)
  day = copy @season.world
  @season.begin_night()
  model.expect_water(day, @season.world)
  @leaks = model.leaks(@season.world)
  expect @season.beavers.map(member => member.cell) == places
  expect @season.beavers.map(member => Int(member.id)) == [0, 1, 2, 3]
  @expect_nothing_lost()
  for tick in 0..130 {
    meddle(edit self, tick)
    @tick(tick)
  }
}

fn Referee.meddle(edit self, edit rng: random.Rng) {
  (tool, near_water) = random_move(@season.world, edit rng) else panic("no stream")
  cell = match rng.below(4) {
    0 => Cell(rng.below(cell_count))
    1 => rng.choice(@tally.stones + @tally.pipes) else near_water
    else => near_water
  }

  @use_tool(tool, cell)
}

fn Referee.play_to_the_end(edit self, seed: u64) {
  var rng = random.new(seed)
  while @season.phase is :day {
    for _ in 0..4 { @meddle(edit rng) }
    @play_night((edit referee, _) => if rng.below(20) == 0 { referee.meddle(edit rng) })
  }
}

fn short_season(level: Level, nights: Int, calendar: Calendar) -> Season {
  Season.new(level.valley(), Goal { ..level.goal(), nights }, calendar)
}

test "they hold through late nights and dawns, and nothing is lost" (seed: u64, level: Level) {
  set_time_limit(120s)

  // A level's own weather begins too late for three nights.
  (rain, drought) = if seed % 2 == 0 { (2, 3) } else { (3, 2) }
  early = Calendar { rain: [rain], drought: [drought] }
  calendar = if level.calendar() == always_fair { always_fair } else { early }
  var referee = Referee.new(short_season(level, 3, calendar))
  referee.play_to_the_end(seed)
}

test "they hold to the end of a whole season" {
  set_time_limit(120s)
  level = each(Level.all)
  var referee = Referee.new(level.new_season())
  referee.play_to_the_end(u64(each(0..4)))
}

// `meddle` seldom pushes a pipe or picks one up, so this often goes for the dams and pipes.
fn Referee.dither(edit self, edit rng: random.Rng) {
  dams = all_cells.filter(cell => @season.world.timber.dams[cell] > 0)
  match (rng.below(6), rng.choice(dams), rng.choice(@tally.pipes)) {
    (0 | 1, _, _) => @take_back()
    (2, some(dam), _) => @use_tool(:pipe, dam)
    (3, _, some(pipe)) => @use_tool(if rng.below(2) == 0 { :pipe } else { :lift }, pipe)
    else => @meddle(edit rng)
  }
}

test "they hold when moves are taken back, at once or long afterward" {
  set_time_limit(120s)
  level = each(Level.all.first_items(3))
  early = Calendar { rain: [2, 6], drought: [3, 4] }
  var referee = Referee.new(short_season(level, 7, early))
  var rng = random.new(u64(each(0..4)))
  while referee.season.phase is :day {
    referee.take_back()
    for _ in 0..20 { referee.dither(edit rng) }
    referee.play_night((edit game, _) => if rng.below(100) == 0 { game.dither(edit rng) })
  }
}

test "they hold when a willow is taken back while the beavers are cutting it" {
  var referee = Referee.new(Season.new(trough(), Goal { wetland: 100, nights: 5 }))
  referee.use_tool(:stone, at(22, 9))
  referee.use_tool(:willow, at(21, 7))
  referee.play_night((edit _, _) => {})
  when = each(0, 3, 6, 9, 12, 30)
  referee.play_night((edit game, tick) => if tick == when { game.take_back() })
  expect referee.season.world.timber.dams.sum() == 2 and referee.season.world.cuttings == 4
}

test "they hold when the beavers take away the dam that a pipe was in" {
  set_time_limit(120s)
  var referee = Referee.new(Level.aspen_bottom.new_season())
  for _ in 0..3 {
    referee.play_night((edit _, _) => {})
  }

  referee.use_tool(:pipe, at(33, 8))
  for tool in [Tool.pipe, :lift] { referee.use_tool(tool, at(30, 10)) }
  referee.play_night((edit _, _) => {})
  referee.take_back()
  expect referee.tally.before_last_move is not none
}

// Random play hardly ever wins.
test "they hold through a game that's won" {
  set_time_limit(120s)
  var referee = Referee.new(Level.aspen_bottom.new_season())
  referee.use_tool(:stone, at(30, 9))
  for _ in 0..4 {
    referee.play_night((edit _, _) => {})
  }

  for tool in [Tool.pipe, :lift] { referee.use_tool(tool, at(30, 9)) }
  for _ in 0..2 { referee.use_tool(:stone, at(12, 8)) }
  for _ in 0..8 {
    referee.play_night((edit _, _) => {})
  }

  expect referee.season.phase == :over(:won)
}

test "a load that's still held at dawn is delivered the next night" {
  var referee = Referee.new(Season.new(trough([at(20, 7)]), Goal { wetland: 100, nights: 5 }))
  (east, west) = (at(24, 9), at(16, 9))

  // The noise moves from side to side, and no beaver ever gets to it.
  referee.use_tool(:stone, east)
  referee.play_night((edit game, tick) => if tick % 4 == 0 {
    noisy = game.tally.stones[0]
    game.use_tool(:lift, noisy)
    game.use_tool(:stone, if noisy == east { west } else { east })
  })

  expect referee.season.world.timber.loads == [1, 1, 1, 1]

  referee.play_night((edit game, tick) => if tick == 0 {
    expect game.season.world.timber.loads == [1, 1, 1, 1]
  })

  timber = referee.season.world.timber
  expect timber.dams.sum() == 8 and timber.felled == 8
}
