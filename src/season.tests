import ./fixtures { trough }
import ./grid { at }

test "nothing moves by day, and a night's work makes a pond" {
  var season = Season.new(trough([at(20, 7), at(23, 7)]))
  season.use_tool(:stone, at(22, 9))
  for _ in 0..200 { season.tick() }
  expect season.world.timber.felled == 0 and season.nights_done == 0

  season.skip_to_dawn()
  expect season.phase == :day and season.nights_done == 1
  expect season.world.water.depth(at(21, 9)) >= 20
  expect season.beavers.all(beaver => beaver.cell == season.world.valley.entrance)
}
