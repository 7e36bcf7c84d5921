// Plays the game beside the slow model in model.tests, and checks that they agree at every step.
import random
import ./beaver { Beaver }
import ./fixtures { all_cells, expect_undisturbed, trough }
import ./games { random_move, short_season }
import ./grid { Cell, at, cell_count }
import ./levels { Level }
import ./model { Tally }
import ./season { Season }
import ./sound { Leak }
import ./timber { family_size }
import ./water { Water }
import ./weather { Calendar, always_fair }
import ./world { Tool, World }

// Plays a Season, and checks each move, tick and dawn against the model.
pub type Referee {
  pub readonly season: Season,
  pub readonly tally: Tally,
  leaks: List<Leak>,
  // This is only asked for again after a dawn, a move or a change to a dam.
  forecast: World?,
}

pub fn Referee.new(take season: Season) -> Referee {
  Referee {
    tally: Tally { sticks: 8 * season.world.valley.aspens.size },
    leaks: model.leaks(season.world),
    forecast: season.forecast(),
    season,
  }
}

// `meddle` gets a turn before each tick.
pub fn Referee.play_night(edit self, meddle: fn(edit Referee, Int)) {
  places = @season.beavers.map(member => member.cell)
  day = copy @season.world
  @season.begin_night()
  model.expect_water(day, @season.world)
  @leaks = model.leaks(@season.world)
  expect @season.beavers.map(member => member.cell) == places
  expect @season.beavers.map(member => Int(member.id)) == [0, 1, 2, 3]
  @expect_nothing_lost()
  for tick in 0..130 {
    meddle(edit self, tick)
    @tick(tick)
  }
}

pub fn Referee.use_tool(edit self, tool: Tool, cell: Cell) {
  before = copy @season.world
  if @tally.use_tool(before, tool, cell) {
    @season.use_tool(tool, cell)
    if tool is :pipe {
      expect @season.world.pipes.get(cell) == model.next_mouth(before, cell)
    }

    expect @season.world.timber == before.timber
    @follow_change(before)
  } else {
    expect @season.use_tool(tool, cell) fails _
    expect @season.world == before
  }

  @expect_nothing_lost()
}

pub fn Referee.take_back(edit self) {
  before = copy @season
  layout = @tally.take_back(before.world) else {
    expect @season.take_back() fails _
    expect @season == before
    return
  }

  @season.take_back()
  expect @season.world.pipes == layout.mouths and @season.world.trees == layout.trees
  expect @season.phase == before.phase and @season.score == before.score
  expect @season.beavers == before.beavers

  // The only sticks that move are those of a willow that's gone, which fall where it stood.
  (was, now) = (before.world.timber, @season.world.timber)
  expect now.dams == was.dams and now.loads == was.loads
  for cell, tree in before.world.trees {
    fallen = if tree == layout.trees[cell] { 0 } else { was.standing[cell] }
    expect now.standing[cell] == was.standing[cell] - fallen
    expect now.loose[cell] == was.loose[cell] + fallen
  }

  @follow_change(before.world)
  @expect_nothing_lost()
}

// The beavers work on copies, where each can be checked alone, and the Season has to end up the
// same.
fn Referee.tick(edit self, tick: Int) {
  expect @season.phase == :night(tick)
  var world = copy @season.world, family = copy @season.beavers
  for edit member in family { member.work_and_check(edit world, edit @leaks, tick >= 100) }

  is_dam_changed = world.timber.dams != @season.world.timber.dams
  @season.tick()
  expect @season.beavers == family
  if tick < 129 {
    expect @season.world == world
    if is_dam_changed { @forecast = @season.forecast() }
    return
  }

  expect is_dam_changed or @forecast?.water == @season.world.water
  @forecast = @season.forecast()

  model.expect_water(world, @season.world, fall: 5)
  expect @season.phase == @tally.dawn(world, @season.world.water, @season.goal)
  (night, day) = (world.timber, @season.world.timber)
  expect day.loads == night.loads and day.loose == night.loose and day.dams == night.dams
  expect_settled(@season.world)
  @expect_nothing_lost()
}

fn Referee.follow_change(edit self, before: World) {
  @leaks = model.leaks(@season.world)
  expect @season.world.leaks == @leaks
  expect_settled(@season.world)
  model.expect_water(before, @season.world)
  @forecast = @season.forecast()
}

fn Referee.expect_nothing_lost(self) {
  world = @season.world
  expect all_sticks(world) == @tally.sticks and world.cuttings == @tally.cuttings
  expect world.stones_in_hand() == 5 - @tally.stones.size
  expect world.pipes_in_hand() == 3 - @tally.pipes.size
  for cell, stones in world.stones { expect stones == @tally.stones.count(put => put == cell) }
  expect world.pipes.keys().sorted() == @tally.pipes.sorted()
}

fn expect_settled(world: World) {
  var sills = world.valley.ground
  for cell, sticks in world.timber.dams { sills[cell] += sticks * 10 }
  for cell, mouth in world.pipes {
    expect world.valley.ground[cell] <= mouth < sills[cell]
    expect not world.leaks.any(leak => leak.cell == cell)
  }

  water = world.water
  expect water
    == Water.settle(model.sills(world), world.valley.springs, water.weather, water.earlier)
  expect world.stones_in_hand() >= 0 and world.pipes_in_hand() >= 0
}

fn all_sticks(world: World) -> Int {
  timber = world.timber
  timber.standing.sum() + timber.dams.sum() + timber.loose.sum() + timber.loads.sum()
}

// `leaks` is the model's own list, which is slow to make and so is kept until something changes.
fn Beaver.work_and_check(edit self, edit world: World, edit leaks: List<Leak>, is_late: Bool) {
  (was, before) = (copy self, copy world)
  @work(edit world, is_late)

  expect all_sticks(world) == all_sticks(before) and world.timber.loads[@id] <= 1
  expect @cell == was.cell or grid.neighbors(was.cell).has(@cell)
  if beaver.after_waiting(was) is some(waited) {
    expect self == waited and world.timber == before.timber
  } else if before.timber.loads[@id] > 0 {
    @expect_delivery(was.cell, model.leaks_to_patch(before, leaks, was.cell), before, world)
  } else {
    @expect_fetch(was.cell, was.sticks_to_fetch(before, leaks, is_late), before, world)
  }

  if world.timber.dams != before.timber.dams {
    model.expect_water(before, world)
    leaks = model.leaks(world)
  }

  expect world.leaks == leaks
}

fn Beaver.expect_delivery(self, from: Cell, choices: [Cell], before: World, after: World) {
  if choices.is_empty() {
    expect @errand == :going_home and after.timber.dams == before.timber.dams
    expect after.timber.loose[from] == before.timber.loose[from] + 1
  } else {
    expect @errand is :patching(leak) and choices.has(leak)
    expect (after.timber.dams[from] > before.timber.dams[from]) == (@errand == :patching(from))
    expect (@cell == from) == (@errand == :patching(from))
  }
}

fn Beaver.sticks_to_fetch(self, world: World, leaks: [Leak], is_late: Bool) -> List<Cell> {
  if is_late { return [] }
  if @errand is :fetching(source) and source != @cell and model.has_stick(world, source) {
    return [source]
  }

  model.sticks_to_fetch(world, leaks, @cell)
}

fn Beaver.expect_fetch(self, from: Cell, choices: [Cell], before: World, after: World) {
  expect if @errand is :fetching(source) {
    choices.has(source)
  } else {
    @errand == :going_home and choices.is_empty()
  }

  if @errand == :fetching(from) {
    expect @cell == from and after.timber.loads[@id] == 1
    expect_one_taken(from, before, after)
    expect_undisturbed(before, after)
    return
  }

  expect after.timber == before.timber
  goal = if @errand is :fetching(source) { source } else { before.valley.entrance }
  expect (@cell == from) == (goal == from)
  if @cell != from {
    left = model.walks(before, goal)
    expect left[@cell] is some(rest) and left[from] == rest + model.step_effort(before, from, @cell)
  }
}

// A loose stick is taken before a dam's, and a dam's before a tree is cut.
fn expect_one_taken(cell: Cell, before: World, after: World) {
  var (loose, dams, standing) =
    (copy before.timber.loose, copy before.timber.dams, copy before.timber.standing)
  if loose[cell] > 0 {
    loose[cell] -= 1
  } else if dams[cell] > 0 and model.is_spare(before, cell) {
    dams[cell] -= 1
  } else {
    standing[cell] -= 1
  }

  expect after.timber.loose == loose and after.timber.dams == dams
  expect after.timber.standing == standing
}

pub fn Referee.meddle(edit self, edit rng: random.Rng) {
  (tool, near_water) = random_move(@season.world, edit rng) else panic("no stream")
  cell = match rng.below(4) {
    0 => Cell(rng.below(cell_count))
    1 => rng.choice(@tally.stones + @tally.pipes) else near_water
    else => near_water
  }

  @use_tool(tool, cell)
}

fn Referee.play_to_the_end(edit self, seed: u64) {
  var rng = random.new(seed)
  while @season.phase is :day {
    for _ in 0..4 { @meddle(edit rng) }
    @play_night((edit referee, _) => if rng.below(20) == 0 { referee.meddle(edit rng) })
  }
}

test "the rules hold whatever the player does" (seed: u64, level: Level) {
  set_time_limit(120s)
  var rng = random.new(seed), world = World.new(level.valley())
  var family = List.filled_by(family_size, id => Beaver.new(id, world.valley.entrance))
  var leaks = model.leaks(world)
  for tick in 0..400 {
    for edit member in family { member.work_and_check(edit world, edit leaks, false) }
    if tick % 8 == 0 {
      (tool, cell) = random_move(world, edit rng) else panic("no stream")
      world.use_tool(tool, cell) catch _ {}
      leaks = model.leaks(world)
    }

    if tick % 100 == 0 { world.begin_day() }
    if tick % 10 == 0 { expect_settled(world) }
  }
}

test "the rules hold through late nights and dawns, and nothing is lost" (seed: u64, level: Level) {
  set_time_limit(120s)

  // A level's own weather begins too late for three nights.
  (rain, drought) = if seed % 2 == 0 { (2, 3) } else { (3, 2) }
  early = Calendar { rain: [rain], drought: [drought] }
  calendar = if level.has_weather { early } else { always_fair }
  var referee = Referee.new(short_season(level, 3, calendar))
  referee.play_to_the_end(seed)
}

test "the rules hold to the end of a whole season" {
  set_time_limit(120s)
  level = each(Level.all)
  var referee = Referee.new(level.new_season())
  referee.play_to_the_end(u64(each(0..4)))
}

// Random play hardly ever wins.
test "the rules hold through a game that's won" {
  set_time_limit(120s)
  var referee = Referee.new(Level.aspen_bottom.new_season())
  referee.use_tool(:stone, at(30, 9))
  for _ in 0..4 {
    referee.play_night((edit _, _) => {})
  }

  for tool in [Tool.pipe, :lift] { referee.use_tool(tool, at(30, 9)) }
  for _ in 0..2 { referee.use_tool(:stone, at(12, 8)) }
  for _ in 0..8 {
    referee.play_night((edit _, _) => {})
  }

  expect referee.season.phase == :over(:won)
}
