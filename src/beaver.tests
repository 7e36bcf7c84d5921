import ./aims { Goal }
import ./fixtures { grove, pile, trough }
import ./grid { at }
import ./referee { Referee }
import ./season { Season }

// What a tick does to a beaver that's busy, or none if it's free to act. The Referee asks this.
pub fn after_waiting(beaver: Beaver) -> Beaver? {
  if beaver.busy_ticks > 0 { Beaver { ..beaver, busy_ticks: beaver.busy_ticks - 1 } } else { none }
}

// Returns a beaver that has worked from the lodge until it first holds a stick.
fn loaded_beaver(edit world: World) -> Beaver {
  var beaver = Beaver.new(0, world.valley.entrance)
  for _ in 0..100 {
    if world.timber.is_loaded(0) { return beaver }
    beaver.work(edit world, false)
  }

  panic("it fetched nothing")
}

// Works as if it were late, so that it delivers one load at most and goes home.
fn Beaver.finish(edit self, edit world: World) {
  for _ in 0..100 { @work(edit world, true) }
  expect @cell == world.valley.entrance and not world.timber.is_loaded(0)
}

fn with_stones(aspens: [Cell], stones: [Cell]) -> World {
  var world = World.new(trough(aspens))
  for cell in stones { world.use_tool(:stone, cell) }
  world
}

test "a beaver stays home if it's quiet, too far to hear, or there's no timber in reach" {
  (tree, stones) = each(
    (at(20, 7), List<Cell>()),
    (at(34, 7), List.filled(1, at(35, 9))),
    (at(20, 2), List.filled(1, at(20, 9))),
    (at(20, 13), List.filled(1, at(20, 9))),
  )
  var world = with_stones([tree], stones), beaver = Beaver.new(0, at(18, 9))
  for _ in 0..100 { beaver.work(edit world, false) }
  expect beaver.cell == at(18, 9) and world.timber.felled == 0
}

test "a beaver passes a quiet leak for a loud one" {
  var world = with_stones([at(20, 7)], [at(21, 9), at(25, 9), at(25, 9)])
  var beaver = loaded_beaver(edit world)
  beaver.finish(edit world)
  expect world.timber.dams[at(25, 9)] == 1 and world.timber.felled == 1
}

test "a leak that's too far for the load is passed over, however loud" {
  var world = with_stones([at(20, 7)], [at(21, 9), at(33, 9), at(33, 9), at(33, 9)])
  var beaver = loaded_beaver(edit world)
  beaver.finish(edit world)
  expect world.timber.dams[at(21, 9)] == 1
}

test "a loaded beaver turns aside when a louder leak starts" {
  var world = with_stones([at(20, 7)], [at(24, 9)])
  var beaver = loaded_beaver(edit world)
  for _ in 0..9 { beaver.work(edit world, false) }
  expect beaver.errand == :patching(at(24, 9))
  for _ in 0..2 { world.use_tool(:stone, at(16, 9)) }
  beaver.finish(edit world)
  expect world.timber.dams[at(16, 9)] == 1
}

test "a load that has nowhere to go is put down, and used later" {
  var world = with_stones([at(20, 7)], [at(24, 9)])
  var beaver = loaded_beaver(edit world)
  for _ in 0..9 { beaver.work(edit world, false) }
  world.use_tool(:lift, at(24, 9))
  beaver.finish(edit world)
  expect world.timber.loose.sum() == 1 and world.timber.dams.sum() == 0

  world.use_tool(:stone, at(24, 9))
  beaver = loaded_beaver(edit world)
  beaver.finish(edit world)
  expect world.timber.dams[at(24, 9)] == 1 and world.timber.felled == 1
}

test "with no tree in reach, a beaver recovers a stick from an old dam" {
  var world = with_stones(grove, [at(24, 9)])
  pile(edit world, at(21, 7), 1)
  var beaver = loaded_beaver(edit world)
  beaver.finish(edit world)
  expect world.timber.dams[at(24, 9)] == 1 and world.timber.dams[at(21, 7)] == 0
  expect world.timber.felled == 1
}

test "of two beavers that set out for a dam, the second leaves a stick that's no longer spare" {
  // The stream could as well turn north at column 20, and will if this dam loses both its sticks.
  dam = at(20, 7)
  var valley = trough(grove)
  for (cell, height) in [(at(20, 8), 72), (at(21, 8), 70), (dam, 60)] {
    valley.ground[cell] = height
  }

  for x in 21..grid.width { valley.ground[at(x, 7)] = 0 }
  var world = World.new(valley)
  pile(edit world, dam, 2)
  world.use_tool(:stone, at(26, 9))

  var pair = List.filled_by(2, id => Beaver.new(id, valley.entrance))
  for tick in 0..100 {
    for edit member in pair { member.work(edit world, false) }
    if tick == 4 { expect pair.all(member => member.errand == :fetching(dam)) }
    expect not world.water.is_wet(dam)
  }

  expect world.timber.dams[dam] == 1 and world.timber.dams[at(26, 9)] == 1
  expect pair.all(member => member.cell == valley.entrance)

  // The hint about timber asks this too.
  walks = Routes.unladen(world, valley.entrance).efforts
  expect world.leaks.any(leak => leak.cell == at(26, 9))
  expect world.leaks.all(leak => handiest_stick(world, leak, walks) is none)
}

test "a load that's still held at dawn is delivered the next night" {
  var referee = Referee.new(Season.new(trough([at(20, 7)]), Goal { wetland: 100, nights: 5 }))
  (east, west) = (at(24, 9), at(16, 9))

  // The noise moves from side to side, and no beaver ever gets to it.
  referee.use_tool(:stone, east)
  referee.play_night((edit game, tick) => if tick % 4 == 0 {
    noisy = game.tally.stones[0]
    game.use_tool(:lift, noisy)
    game.use_tool(:stone, if noisy == east { west } else { east })
  })

  expect referee.season.world.timber.loads == [1, 1, 1, 1]

  referee.play_night((edit game, tick) => if tick == 0 {
    expect game.season.world.timber.loads == [1, 1, 1, 1]
  })

  timber = referee.season.world.timber
  expect timber.dams.sum() == 8 and timber.felled == 8
}
