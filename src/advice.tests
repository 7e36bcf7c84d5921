import ./fixtures
import ./grid { at }
import ./levels { Level }

fn after_nights(edit season: Season, nights: Int) -> Advice? {
  for _ in 0..nights { season.skip_to_dawn() }
  for_season(season)
}

fn dammed_below_the_lodge(level: Level, x: Int) -> Season {
  var season = Season.new(level.valley(), level.goal())
  expect for_season(season) == :make_a_start
  season.use_tool(:stone, at(x, 9))
  season
}

test "the advice leads through the first valley" {
  var season = dammed_below_the_lodge(:aspen_bottom, 30)
  expect after_nights(edit season, 1) is none
  expect after_nights(edit season, 3) == :pipe_the_lodge_pond
  season.use_tool(:pipe, at(30, 9))
  for _ in 0..2 { season.use_tool(:stone, at(12, 8)) }
  expect after_nights(edit season, 1) is none
  expect after_nights(edit season, 5) == :hold_steady
}

test "it says to pipe the lodge's pond, though a dry rim is as low as the spill and nearer" {
  var season = Season.new(Level.aspen_bottom.valley(), Level.aspen_bottom.goal())
  season.use_tool(:stone, at(25, 8))
  expect after_nights(edit season, 2) == :pipe_the_lodge_pond
  expect after_nights(edit season, 1) == :pipe_the_lodge_pond
}

test "it warns of a wet lane and a flooded lodge" {
  var season = dammed_below_the_lodge(:aspen_bottom, 30)
  expect after_nights(edit season, 8) == :drain_the_lane
  expect after_nights(edit season, 2) == :drain_the_lodge
}

test "it says why the beavers have stopped" {
  var moor = dammed_below_the_lodge(:bare_moor, 31)
  expect after_nights(edit moor, 2) == :find_timber

  var silent = Season.new(fixtures.trough(), moor.goal)
  expect after_nights(edit silent, 1) == :make_a_noise
}
