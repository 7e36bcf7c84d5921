// What the player is trying to do, and how each dawn is judged.
import ./grid { cell_count }
import ./world { World }

// Any shallower and a fox can get into the lodge. Any deeper and its chamber floods.
pub const min_entrance_depth = 40
pub const max_entrance_depth = 70

pub const good_dawns_to_win = 3
pub const muddy_dawns_to_lose = 3

// `wetland` is in cells of pond and marsh.
pub data Goal { wetland: Int, nights: Int }

pub data Survey { wetland: Int, entrance_depth: Int, is_lane_dry: Bool }

pub spec fn has_dry_lane(world: World) -> Bool {
  every cell in 0..cell_count {
    if world.valley.terrain[cell] is :lane { world.water.cells[cell] is :dry | :marsh }
  }
}

pub spec fn are_all_met(world: World, goal: Goal) -> Bool {
  world.water.cells.count(wetness => wetness is :pond(_) | :marsh) >= goal.wetland
    and has_dry_lane(world)
    and world.water.cells[world.valley.entrance] is :pond(depth)
    and 40 <= depth <= 70
}

pub fn Survey.of(world: World) -> Survey {
  claim result.wetland == world.water.cells.count(wetness => wetness is :pond(_) | :marsh)
  claim result.entrance_depth == world.water.depth(world.valley.entrance)
  claim result.is_lane_dry == has_dry_lane(world)

  var is_lane_dry = true
  for cell in 0..cell_count {
    if world.valley.terrain[cell] is :lane and world.water.is_wet(cell) { is_lane_dry = false }
  }

  Survey {
    wetland: world.water.cells.count(wetness => wetness is :pond(_) | :marsh),
    entrance_depth: world.water.depth(world.valley.entrance),
    is_lane_dry,
  }
}

pub type Lodge = exposed | safe | flooded

pub fn Survey.lodge(self) -> Lodge {
  if @entrance_depth < min_entrance_depth { return :exposed }
  if @entrance_depth > max_entrance_depth { :flooded } else { :safe }
}

pub fn Survey.is_broad(self, goal: Goal) -> Bool { @wetland >= goal.wetland }

pub fn Survey.meets(self, goal: Goal) -> Bool {
  @is_broad(goal) and @lodge() is :safe and @is_lane_dry
}

pub type Outcome = won | evicted | out_of_time

pub type Score {
  pub readonly nights: Size = 0,
  // These are in a row, but muddy dawns add up over the season.
  pub readonly good_dawns: Size = 0,
  pub readonly muddy_dawns: Size = 0,
}

pub fn Score.new() -> Score { Score {} }

// Returns how the game ends, if it does at this dawn.
pub fn Score.judge_dawn(edit self, survey: Survey, goal: Goal) -> Outcome? {
  spec is_good =
    survey.wetland >= goal.wetland and 40 <= survey.entrance_depth <= 70 and survey.is_lane_dry
  claim @nights == old @nights + 1
  claim @good_dawns == if is_good { old @good_dawns + 1 } else { 0 }
  claim @muddy_dawns == old @muddy_dawns + if survey.is_lane_dry { 0 } else { 1 }
  claim (result == :won) == (is_good and @good_dawns >= 3)
  claim (result == :evicted) == (@good_dawns < 3 and @muddy_dawns >= 3)
  claim (result is none) == (@good_dawns < 3 and @muddy_dawns < 3 and @nights < goal.nights)

  @nights += 1
  @good_dawns = if survey.meets(goal) { @good_dawns + 1 } else { 0 }
  if not survey.is_lane_dry { @muddy_dawns += 1 }

  if @good_dawns >= good_dawns_to_win { return :won }
  if @muddy_dawns >= muddy_dawns_to_lose { return :evicted }
  if @nights >= goal.nights { :out_of_time } else { none }
}
