import random
import ./fixtures { expect_undisturbed, grove, pile, trough }
import ./grid { at, cell_count }
import ./levels { Level }
import ./timber { family_size }
import ./water { Water }
import ./world { Tool }

// Returns a beaver that has worked from the lodge until it first holds a stick.
fn loaded_beaver(edit world: World) -> Beaver {
  var beaver = Beaver.new(0, world.valley.entrance)
  for _ in 0..100 {
    if world.timber.is_loaded(0) { return beaver }
    beaver.work(edit world, false)
  }

  panic("it fetched nothing")
}

// Works as if it were late, so that it delivers one load at most and goes home.
fn Beaver.finish(edit self, edit world: World) {
  for _ in 0..100 { @work(edit world, true) }
  expect @cell == world.valley.entrance and not world.timber.is_loaded(0)
}

fn with_stones(aspens: [Cell], stones: [Cell]) -> World {
  var world = World.new(trough(aspens))
  for cell in stones { world.use_tool(:stone, cell) }
  world
}

test "a beaver stays home if it's quiet, too far to hear, or there's no timber in reach" {
  (tree, stones) = each(
    (at(20, 7), List<Cell>()),
    (at(34, 7), List.filled(1, at(35, 9))),
    (at(20, 2), List.filled(1, at(20, 9))),
    (at(20, 13), List.filled(1, at(20, 9))),
  )
  var world = with_stones([tree], stones), beaver = Beaver.new(0, at(18, 9))
  for _ in 0..100 { beaver.work(edit world, false) }
  expect beaver.cell == at(18, 9) and world.timber.felled == 0
}

test "a beaver passes a quiet leak for a loud one" {
  var world = with_stones([at(20, 7)], [at(21, 9), at(25, 9), at(25, 9)])
  var beaver = loaded_beaver(edit world)
  beaver.finish(edit world)
  expect world.timber.dams[at(25, 9)] == 1 and world.timber.felled == 1
}

test "a leak that's too far for the load is passed over, however loud" {
  var world = with_stones([at(20, 7)], [at(21, 9), at(33, 9), at(33, 9), at(33, 9)])
  var beaver = loaded_beaver(edit world)
  beaver.finish(edit world)
  expect world.timber.dams[at(21, 9)] == 1
}

test "a loaded beaver turns aside when a louder leak starts" {
  var world = with_stones([at(20, 7)], [at(24, 9)])
  var beaver = loaded_beaver(edit world)
  for _ in 0..9 { beaver.work(edit world, false) }
  expect beaver.errand == :patching(at(24, 9))
  for _ in 0..2 { world.use_tool(:stone, at(16, 9)) }
  beaver.finish(edit world)
  expect world.timber.dams[at(16, 9)] == 1
}

test "a load that has nowhere to go is put down, and used later" {
  var world = with_stones([at(20, 7)], [at(24, 9)])
  var beaver = loaded_beaver(edit world)
  for _ in 0..9 { beaver.work(edit world, false) }
  world.use_tool(:lift, at(24, 9))
  beaver.finish(edit world)
  expect world.timber.loose.sum() == 1 and world.timber.dams.sum() == 0

  world.use_tool(:stone, at(24, 9))
  beaver = loaded_beaver(edit world)
  beaver.finish(edit world)
  expect world.timber.dams[at(24, 9)] == 1 and world.timber.felled == 1
}

test "with no tree in reach, a beaver recovers a stick from an old dam" {
  var world = with_stones(grove, [at(24, 9)])
  pile(edit world, at(21, 7), 1)
  var beaver = loaded_beaver(edit world)
  beaver.finish(edit world)
  expect world.timber.dams[at(24, 9)] == 1 and world.timber.dams[at(21, 7)] == 0
  expect world.timber.felled == 1
}

test "of two beavers that set out for a dam, the second leaves a stick that's no longer spare" {
  // The stream could as well turn north at column 20, and will if this dam loses both its sticks.
  dam = at(20, 7)
  var valley = trough(grove)
  for (cell, height) in [(at(20, 8), 72), (at(21, 8), 70), (dam, 60)] {
    valley.ground[cell] = height
  }

  for x in 21..grid.width { valley.ground[at(x, 7)] = 0 }
  var world = World.new(valley)
  pile(edit world, dam, 2)
  world.use_tool(:stone, at(26, 9))

  var pair = List.filled_by(2, id => Beaver.new(id, valley.entrance))
  for tick in 0..100 {
    for edit member in pair { member.work(edit world, false) }
    if tick == 4 { expect pair.all(member => member.errand == :fetching(dam)) }
    expect not world.water.is_wet(dam)
  }

  expect world.timber.dams[dam] == 1 and world.timber.dams[at(26, 9)] == 1
  expect pair.all(member => member.cell == valley.entrance)

  // The hint about timber asks this too.
  walks = Routes.unladen(world, valley.entrance).efforts
  expect world.leaks.any(leak => leak.cell == at(26, 9))
  expect world.leaks.all(leak => handiest_stick(world, leak, walks) is none)
}

// The rest of this file plays at random, and checks each move against a plain model of the rules.

fn plain_effort(world: World, cell: Cell) -> Int {
  if world.water.depth(cell) >= 25 { return 1 }
  if world.water.depth(cell) > 0 { return 3 }
  if world.water.is_wet(cell) { 4 } else if world.water.cells[cell] is :marsh { 5 } else { 7 }
}

// The loudness of every cell that a loaded beaver could hear and reach from `ear`.
fn plain_choices(world: World, ear: Cell) -> Map<Cell, Int> {
  var spent = Map<Cell, Int>(), waiting = Deque<(Cell, Int)>(), choices = Map<Cell, Int>()
  waiting.push_back((ear, 0))
  while waiting.pop_front() is some((cell, total)) {
    if total > 84 or world.valley.terrain[cell] is :lane | :crag { continue }
    if spent.get(cell) is some(known) and known <= total { continue }
    spent[cell] = total
    for next in grid.neighbors(cell) {
      waiting.push_back((next, total + plain_effort(world, cell) + plain_effort(world, next)))
    }

    loudness = world.loudness(cell)
    if loudness > 0 and grid.distance(cell, ear) <= 4 * loudness { choices[cell] = loudness }
  }

  choices
}

fn all_sticks(world: World) -> Int {
  timber = world.timber
  timber.standing.sum() + timber.dams.sum() + timber.loose.sum() + timber.loads.sum()
}

fn Beaver.work_and_check(edit self, edit world: World) {
  (from, sticks, dams) = (@cell, all_sticks(world), copy world.timber.dams)
  is_delivering = @busy_ticks == 0 and world.timber.is_loaded(@id)
  choices = if is_delivering { plain_choices(world, from) } else { Map<Cell, Int>() }
  before = if @busy_ticks == 0 and not is_delivering { some(copy world) } else { none }
  @work(edit world, false)

  if before is some(earlier) and world.timber.is_loaded(@id) { expect_undisturbed(earlier, world) }
  expect all_sticks(world) == sticks and world.timber.loads[@id] <= 1
  expect @cell == from or grid.neighbors(from).has(@cell)
  if choices.values().max() is some(loudest) {
    expect @errand is :patching(leak) and choices.get(leak) == loudest
    expect (world.timber.dams[from] > dams[from]) == (@errand == :patching(from))
    expect (@cell == from) == (@errand == :patching(from))
  } else {
    expect world.timber.dams.sum() <= dams.sum()
  }
}

// Most cells are dry land where a tool does little, so it aims at the water and the dams.
fn meddle(edit world: World, edit rng: random.Rng) {
  targets = List.filled_by(cell_count, cell => Cell(cell)).filter(cell => {
    world.water.cells[cell] is :stream(_) | :marsh or world.timber.dams[cell] > 0
  })

  (some(tool), some(cell)) = (rng.choice(Tool.all), rng.choice(targets)) else panic("no stream")
  world.use_tool(tool, cell) catch _ {}
}

fn expect_settled(world: World) {
  var sills = world.valley.ground
  for cell, sticks in world.timber.dams { sills[cell] += sticks * 10 }
  for cell, mouth in world.pipes {
    expect world.valley.ground[cell] <= mouth < sills[cell]
    expect not world.leaks.any(leak => leak.cell == cell)
    sills[cell] = mouth
  }

  expect world.water == Water.settle(sills, world.valley.springs)
  expect world.stones_in_hand() >= 0 and world.pipes_in_hand() >= 0
}

test "the rules hold whatever the player does" (seed: u64, level: Level) {
  set_time_limit(120s)
  var rng = random.new(seed), world = World.new(level.valley())
  var family = List.filled_by(family_size, id => Beaver.new(id, world.valley.entrance))
  for tick in 0..400 {
    for edit member in family { member.work_and_check(edit world) }
    if tick % 8 == 0 { meddle(edit world, edit rng) }
    if tick % 100 == 0 { world.begin_day() }
    if tick % 10 == 0 { expect_settled(world) }
  }
}
