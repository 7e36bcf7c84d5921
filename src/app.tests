import ./fixtures { grove, pile, trough, try_each_pipe }
import ./grid { at }
import ./weather { Weather }

test "a new pipe gets a warning if it does nothing, and not if it works" (seed: u64) {
  set_time_limit(120s)
  try_each_pipe(seed, (world, cell, is_idle) => {
    expect (caution(world, :pipe, cell) is not none) == is_idle
  })
}

test "so does one that joins kept water to a pond at the same level, and lowers neither" {
  try_each_pipe(each(1439, 2083, 2623), (world, cell, is_idle) => {
    expect (caution(world, :pipe, cell) is not none) == is_idle
  })
}

test "a pipe that works when it's fair is never said to be in the wrong place" (seed: u64) {
  set_time_limit(120s)
  try_each_pipe(seed, (fair, cell, is_idle) => if not is_idle {
    for weather in [Weather.rain, :drought] {
      var world = copy fair
      world.begin_night(weather)
      expect caution(world, :pipe, cell) is not some(warning) or not warning.contains("Try")
    }
  })
}

test "a pipe that would be idle in any weather is still said to be" {
  var world = World.new(trough(grove))
  pile(edit world, at(20, 3), 1)
  world.begin_night(each(Weather.all))
  world.use_tool(:pipe, at(20, 3))
  expect caution(world, :pipe, at(20, 3))
    == "No water runs through that pipe. Try where it's deeper."
}

test "a pipe that lets down a pond of rain is in the right place, though no stream runs through it" {
  (pit, dam) = (at(10, 2), at(10, 3))
  var valley = trough(grove)
  valley.ground[pit] = valley.ground[dam] - 10
  var world = World.new(valley)
  pile(edit world, dam, 1)
  world.begin_night(:rain)
  world.use_tool(:pipe, dam)
  expect world.water.depth(pit) == 20 and world.pipe_state(dam) == :waiting
  world.begin_night(each(Weather.fair, :drought))
  expect world.water.depth(pit) == 15 and world.pipe_state(dam) == :holding
}
