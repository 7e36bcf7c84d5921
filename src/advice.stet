// One line on what most needs the player's attention. Beavers that stop work give no reason, so
// this does.
import ./aims { Survey }
import ./beaver
import ./grid { Cell }
import ./routes { Routes }
import ./season { Season }
import ./sound { Efforts, Leak }
import ./world { World }

pub table Advice      | text: Str {
  heed_the_forecast   | "The lane is forecast to be wet at dawn! Lower that pond. v shows the forecast."
  drain_the_lane      | "Water is on the lane! Lower that pond with a pipe through its dam."
  drain_the_lodge     | "The lodge is flooding. Lower its pond with a pipe through the dam."
  hold_steady         | "All three aims are met. Keep it so, and pipe any dam that's still growing."
  wait_for_water      | "The drought has stopped the springs. The beavers hear nothing until it ends."
  try_elsewhere       | "Beavers can't get to the loudest leak. Drop stones in running water elsewhere."
  make_a_start        | "Drop a stone in the stream below the lodge, where the hillsides pinch it."
  make_a_noise        | "The beavers hear nothing from the lodge. Drop stones in running water."
  make_it_louder      | "The beavers can't hear the loudest leak from the lodge. Drop stones on it."
  find_timber         | "The beavers find no timber for the loudest leak. Plant willows near it."
  pipe_the_lodge_pond | "The entrance is safe. Pipe its dam, then start a pond elsewhere with stones."
}

// Some walk leads there from the lodge, however long it is.
spec fn can_get_to(world: World, cell: Cell) -> Bool {
  any budget: Int { routes.is_within(world, world.valley.entrance, cell, budget) }
}

pub fn for_season(season: Season) -> Advice? {
  // No hint asks for willows or stones at a leak that the beavers can't get to.
  claim if result is some(:find_timber | :make_it_louder) {
    season.world.loudest_leak() is some(leak) and can_get_to(season.world, leak.cell)
  }

  world = season.world
  survey = Survey.of(world)
  if not survey.is_lane_dry { return :drain_the_lane }
  if season.forecast() is some(dawn) and not Survey.of(dawn).is_lane_dry {
    return :heed_the_forecast
  }

  if survey.lodge() is :flooded { return :drain_the_lodge }
  if survey.meets(season.goal) { return :hold_steady }
  if world.water.weather is :drought { return :wait_for_water }
  if survey.lodge() is :safe and is_lodge_pond_leaking(world) { return :pipe_the_lodge_pond }

  if world.loudest_leak() is some(loudest) { return for_loudest_leak(season, loudest) }
  if is_yet_to_start(season) { :make_a_start } else { :make_a_noise }
}

// The player knows only the valley's loudest leak, which may not be the one that the beavers
// answer.
fn for_loudest_leak(season: Season, loudest: Leak) -> Advice? {
  (world, home) = (season.world, season.world.valley.entrance)
  walks = Routes.unladen(world, home).efforts
  if walks[loudest.cell] is none { return :try_elsewhere }
  if is_yet_to_start(season) { return :make_a_start }

  answered = sound.leak_to_answer(world.leaks, home, walks) else return :make_a_noise
  if is_supplied(season, answered, walks) { return none }
  if not loudest.is_heard_at(home) { return :make_it_louder }
  if is_supplied(season, loudest, walks) { none } else { :find_timber }
}

fn is_yet_to_start(season: Season) -> Bool {
  season.score.nights == 0 and season.phase is :day and season.world.stones.sum() == 0
}

fn is_supplied(season: Season, leak: Leak, walks: Efforts) -> Bool {
  season.beavers.any(member => member.errand == :patching(leak.cell))
    or beaver.handiest_stick(season.world, leak, walks) is not none
}

fn is_lodge_pond_leaking(world: World) -> Bool {
  spills = world.water.spills_from(world.valley.entrance, world.valley.springs)
  spills.any(spill => world.loudness(spill) > 0)
}
