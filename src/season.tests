import ./fixtures { trough }
import ./grid { at }

const goal = Goal { wetland: 100, nights: 3 }

test "nothing moves by day, and a night's work makes a pond" {
  var season = Season.new(trough([at(20, 7), at(23, 7)]), goal)
  season.use_tool(:stone, at(22, 9))
  for _ in 0..200 { season.tick() }
  expect season.world.timber.felled == 0 and season.score.nights == 0

  season.skip_to_dawn()
  expect season.phase == :day and season.score.nights == 1
  expect season.world.water.depth(at(21, 9)) >= 20
  expect season.beavers.all(beaver => beaver.cell == season.world.valley.entrance)
}

test "nothing changes once the season is over" {
  var season = Season.new(trough([at(20, 7)]), goal)
  for _ in 0..5 { season.skip_to_dawn() }
  season.use_tool(:stone, at(22, 9))
  expect season.phase == :over(:out_of_time) and season.score.nights == 3
  expect season.world.leaks.is_empty()
}
