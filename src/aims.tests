import ./fixtures { grove, pile, trough }
import ./grid { at }

const good = Survey { wetland: 100, entrance_depth: 40, is_lane_dry: true }
const muddy = Survey { ..good, is_lane_dry: false }
const narrow = Survey { ..good, wetland: 99 }

// Returns the outcome of the last dawn, having checked that no earlier one ended the game.
fn outcome_of(dawns: [Survey]) -> Outcome? {
  var score = Score.new(), outcome: Outcome? = none
  for survey in dawns {
    expect outcome is none
    outcome = score.judge_dawn(survey, Goal { wetland: 100, nights: 6 })
  }

  outcome
}

test "three good dawns in a row win, even on the last night" {
  expect outcome_of([good, good, Survey { ..good, entrance_depth: 70 }]) == :won
  expect outcome_of([good, good, muddy, good, good, good]) == :won
}

test "any aim that's missed breaks the run" {
  missed = each(muddy, narrow, Survey { ..good, entrance_depth: each(39, 71) })
  expect outcome_of([good, good, missed, good, good]) is none
}

test "three muddy dawns lose, and so does the end of the season" {
  expect outcome_of([muddy, good, muddy, narrow, muddy]) == :evicted
  expect outcome_of([narrow, narrow, narrow, narrow, good, good]) == :out_of_time
}

test "a high dam deepens the entrance, and then wets the lane" {
  var world = World.new(trough(grove))
  expect Survey.of(world) == Survey { wetland: 0, entrance_depth: 0, is_lane_dry: true }

  for y in 7..=11 { pile(edit world, at(20, y), 5 - (y - 9).abs() * 2) }
  expect Survey.of(world).lodge() == :safe and Survey.of(world).is_lane_dry

  for y in 6..=11 { pile(edit world, at(20, y), 3) }
  expect not Survey.of(world).is_lane_dry
}
