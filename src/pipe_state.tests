import ./description { describe }
import ./fixtures { grove, pile, trough, try_each_pipe }
import ./games { opening }
import ./grid { at }
import ./player { Player, cursor_line, message }
import ./weather { Weather }

test "a new pipe gets a warning if it does nothing, and not if it works" (seed: u64) {
  set_time_limit(120s)
  try_each_pipe(seed, (world, cell, is_idle) => {
    expect (notice(world, cell) is not none) == is_idle
  })
}

test "so does one that joins kept water to a pond at the same level, and lowers neither" {
  try_each_pipe(each(1439, 2083, 2623), (world, cell, is_idle) => {
    expect (notice(world, cell) is not none) == is_idle
  })
}

test "a pipe that works when it's fair is never said to be in the wrong place" (seed: u64) {
  set_time_limit(120s)
  try_each_pipe(seed, (fair, cell, is_idle) => if not is_idle {
    for weather in [Weather.rain, :drought] {
      var world = copy fair
      world.begin_night(weather)
      expect notice(world, cell) is not some(warning) or not warning.contains("Try")
    }
  })
}

test "a pipe that would be idle in any weather is still said to be" {
  var world = World.new(trough(grove))
  pile(edit world, at(20, 3), 1)
  world.begin_night(each(Weather.all))
  world.use_tool(:pipe, at(20, 3))
  expect notice(world, at(20, 3)) == "No water runs through that pipe. Try where it's deeper."
}

test "a pipe that lets down a pond of rain is in the right place, though no stream runs through it" {
  (pit, dam) = (at(10, 2), at(10, 3))
  var valley = trough(grove)
  valley.ground[pit] = valley.ground[dam] - 10
  var world = World.new(valley)
  pile(edit world, dam, 1)
  world.begin_night(:rain)
  world.use_tool(:pipe, dam)
  expect world.water.depth(pit) == 20 and PipeState.of(world, dam) == :idle_in_this_weather
  world.begin_night(each(Weather.fair, :drought))
  expect world.water.depth(pit) == 15 and PipeState.of(world, dam) == :only_holds_the_level
}

test "a pipe is described as idle if it does nothing, and not if it works" (seed: u64) {
  set_time_limit(120s)
  try_each_pipe(seed, (world, cell, is_idle) => {
    line = describe(world, cell)
    expect (line.contains("no water runs") or line.contains("doesn't lower the pond")) == is_idle
  })
}

test "a pipe that's left above its pond says that no water runs through it" {
  var player = Player.new()
  _ = player.press("q3n")
  _ = player.press_at(35, 7, "p")
  _ = player.press_at(34, 6, "p")
  expect player.press_at(35, 7, "").contains("no water runs through it")
}

test "a pipe that fills with water and lets none out gets a warning" {
  var player = Player.new()
  _ = player.press("q3n")
  _ = player.press_at(28, 10, "wnnnnn")
  _ = player.press_at(23, 7, "wnn")
  expect player.press_at(32, 5, "sn").contains("Entrance 13 cm deep")
  screen = player.press_at(31, 8, "p")
  expect screen.contains("Entrance 13 cm deep")
    and screen.contains("Pipe through a dam · 5 cm deep")
  expect screen.contains("That pipe doesn't lower the pond")
}

test "a pipe that a drought leaves dry is put down to the weather" {
  var player = Player.after(:aspen_bottom_in_weather, opening + " n".repeat(6))
  expect player.press_at(30, 9, "").contains("idle in this weather")
  screen = player.press("pp")
  expect screen.contains("it holds the pond at this level") and not screen.contains("Try")
}

test "so is one that the rain backs up" {
  var player = Player.after(:two_brooks_in_weather, "n n n n")
  screen = player.press_at(19, 5, "p")
  expect message(screen) == "That pipe is idle in this weather, but will work when it's fair."
  expect cursor_line(screen) == "Pipe through a dam · marshy · idle in this weather · height 201 cm"
}
