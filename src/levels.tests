import ./aims { Outcome, Survey }
import ./games { after, figures, forecast, go_on, opening }
import ./grid { at }

test "a new valley drains everywhere, and its lodge is beside its entrance" {
  valley = each(Level.all).valley()
  expect grid.distance(valley.lodge, valley.entrance) == 1 and not valley.springs.is_empty()
  for cell, height in valley.ground {
    expect height == 0 or grid.neighbors(cell).any(next => valley.ground[next] < height)
  }
}

// So nothing can run through a spring and make a noise, and keeping springs silent hides no leak.
test "each spring has just one way down, which is too gentle to hear" {
  valley = each(Level.all).valley()
  for spring in valley.springs {
    falls = grid.neighbors(spring).map(next => valley.ground[spring] - valley.ground[next])
    expect falls.filter(fall => fall >= 0) == [4]
  }
}

// Makes the moves, and then lets nights pass until the season ends.
fn play(level: Level, moves: Str) -> Outcome {
  var season = after(level, moves)
  loop {
    if season.phase is :over(outcome) { return outcome }
    season.skip_to_dawn()
  }
}

table solution(level: Level) -> Str {
  :aspen_bottom            => "s30,9 n n n n p30,9 x30,9 s12,8 s12,8"
  :two_brooks              => "s35,9 s35,9 n n n n p35,9 p35,9 x35,9 x35,9 s20,8 n n n n x20,8 p20,8"
  :bare_moor               => bare_moor_solution
  :aspen_bottom_in_weather => aspen_weather_solution
  :two_brooks_in_weather   => brooks_weather_solution
  :bare_moor_in_weather    => moor_weather_solution
}

const aspen_weather_solution = """
  {opening} p30,9 p30,9 p30,9 n
  n x30,9 p30,9 p30,9 n p30,9 n x30,9 p30,9 n x30,9 n
  """

const brooks_weather_solution = """
  s35,9 s35,9 n n n n p35,9 p35,9 x35,9 x35,9 s20,8 n n
  p35,9 p35,9 p35,9 n n n p20,8 n x35,9 p35,9 n
  """

const moor_weather_solution = "{bare_moor_solution}{" n".repeat(16)} x31,9 n"

const bare_moor_solution = """
  s31,9 w27,11 w29,6 n w25,12 n w24,5 n w22,10 n w22,6 n n n
  x31,9 p31,9 s11,5 s11,5 s11,5
  """

test "every game can be won" {
  level = each(Level.all)
  expect play(level, solution(level)) == :won
}

test "no game is won by leaving the beavers alone" { expect play(each(Level.all), "") != :won }

test "a pond that's never piped floods the lane" { expect play(:aspen_bottom, "s30,9") == :evicted }

test "the moor's first dam runs out of timber without willows" {
  expect play(:bare_moor, "s31,9") == :out_of_time
}

test "the first valley is won with two ponds in twelve nights" {
  season = after(:aspen_bottom, solution(:aspen_bottom) + " n".repeat(8))
  expect season.phase == :over(:won) and season.score.nights == 12
  expect Survey.of(season.world) == Survey { wetland: 241, entrance_depth: 46, is_lane_dry: true }
}

test "the second valley is won in ten nights, with one muddy dawn" {
  season = after(:two_brooks, solution(:two_brooks) + " n n")
  expect season.phase == :over(:won) and season.score.nights == 10 and season.score.muddy_dawns == 1
  expect Survey.of(season.world) == Survey { wetland: 290, entrance_depth: 47, is_lane_dry: true }
}

test "games 4 and 5 are won in eleven nights" {
  (level, expected, muddy_dawns) = each(
    (Level.aspen_bottom_in_weather, "223 45 dry", 0),
    (Level.two_brooks_in_weather, "280 47 dry", 1),
  )
  season = after(level, solution(level))
  expect season.phase == :over(:won) and season.score.nights == 11
  expect figures(season.world) == expected and season.score.muddy_dawns == muddy_dawns
}

test "the moor's last drought loses the game, unless the pipe is picked up first" {
  var season = after(:bare_moor_in_weather, bare_moor_solution + " n".repeat(16))
  expect forecast(season) == "211 55 dry"
  var waited = copy season
  go_on(edit waited, "n")
  expect waited.phase == :over(:out_of_time)
  go_on(edit season, "x31,9 n")
  expect season.phase == :over(:won) and figures(season.world) == "234 63 dry"
}
