// Rain and drought: which night has which, what they do to the valley, and how they're shown.
import ./aims { Survey }
import ./fixtures { dammed, strewn_with_dams, trough }
import ./games { after, figures, forecast, go_on, opening }
import ./grid { at }
import ./levels { Level }
import ./model
import ./player { Player }
import ./season { Season }
import ./sound { Leak }
import ./world { World }

test "each night brings its game's weather, which lasts until the next nightfall" {
  (level, nights) = each(
    (Level.aspen_bottom, "ffffffffffffffffffff"),
    (Level.two_brooks, "ffffffffffffffffffff"),
    (Level.bare_moor, "ffffffffffffffffffffffff"),
    (Level.aspen_bottom_in_weather, "fffffrffrfddffrdfrfd"),
    (Level.two_brooks_in_weather, "fffrfdffrrfddfrfdrff"),
    (Level.bare_moor_in_weather, "ffffrffdffrfddffrfddfrfd"),
  )

  // Nothing happens in the trough, so the game lasts the whole season.
  var season = Season.new(trough(), level.goal(), level.calendar()), present = nights[0]
  for initial in nights.bytes {
    expect season.world.water.weather.name[0] == present
    season.begin_night()
    expect season.world.water.weather.name[0] == initial
    season.skip_to_dawn()
    present = initial
  }

  expect season.phase == :over(:out_of_time) and season.score.nights == nights.size
}

test "rain backs a pipe up by 15 cm, but not above its dam, and it stays silent" {
  (pushes, fair_depth, rain_depth) = each((1, 11, 16), (3, 1, 16), (4, 0, 11))
  var world = dammed()
  for _ in 0..pushes { world.use_tool(:pipe, at(20, 9)) }
  world.begin_night(:rain)
  expect world.water.depth(at(19, 9)) == rain_depth and world.leaks.is_empty()
  world.begin_night(:fair)
  expect world.water.depth(at(19, 9)) == fair_depth
}

test "in rain, a pipe is laid and pushed by its real height" {
  var world = dammed()
  world.begin_night(:rain)
  for mouth in [91, 86, 81, 76] {
    world.use_tool(:pipe, at(20, 9))
    expect world.pipes.get(at(20, 9)) == mouth
  }

  expect world.use_tool(:pipe, at(20, 9)) fails :pipe_at_bottom
}

test "rain makes a noise 2 louder, and leaves a quiet stream quiet" {
  var world = World.new(trough())
  world.use_tool(:stone, at(20, 9))
  world.begin_night(:rain)
  expect world.leaks == [Leak { cell: at(20, 9), loudness: 6 }]
}

test "rain fills a hollow far from the stream, which then falls at each dawn, before willows grow" {
  (pit, willow) = (at(10, 2), at(11, 2))
  var valley = trough()
  valley.ground[pit] = valley.ground[at(10, 3)] - 10
  var world = World.new(valley)
  world.use_tool(:willow, willow)
  for (weather, depth, sticks) in [(Weather.rain, 10, 2), (:fair, 5, 4), (:fair, 0, 4)] {
    world.begin_night(weather)
    world.begin_day()
    expect world.water.depth(pit) == depth and world.timber.standing[willow] == sticks
  }
}

test "drought stops the stream, and its pond is full again as soon as it runs" {
  var world = dammed()
  world.use_tool(:stone, at(25, 9))
  world.begin_night(:drought)
  expect world.leaks.is_empty() and not world.water.is_wet(at(25, 9))
  expect world.water.depth(at(19, 9)) == 16
  world.begin_day()
  expect world.water.depth(at(19, 9)) == 11
  world.begin_night(each(Weather.fair, :rain))
  expect world.water.depth(at(19, 9)) == 16
}

test "water, leaks and spare sticks follow a plain model through any weather" (
  seed: u64,
  nights: [Weather; 3],
) {
  set_time_limit(120s)
  var world = strewn_with_dams(seed)
  for weather in nights {
    day = copy world
    world.begin_night(weather)
    model.expect_water(day, world)

    night = copy world
    world.begin_day()
    model.expect_water(night, world, fall: 5)
    expect world.water.weather == weather and world.leaks == model.leaks(world)
  }

  for dam, sticks in world.timber.dams {
    if sticks > 0 {
      expect world.has_spare_stick(dam) == model.is_spare(world, dam)
    }
  }
}

test "the beavers build in the rain, and flood a lane that was forecast dry" {
  var season = after(:aspen_bottom_in_weather, opening)
  expect figures(season.world) == "157 46 dry" and forecast(season) == "172 50 dry"
  go_on(edit season, "n")
  expect figures(season.world) == "181 53 wet"
}

test "ponds fall in a drought and fill after it, and waiting out the weather loses" {
  var season = after(:aspen_bottom_in_weather, "{opening} n n n")
  expect Survey.of(season.world).is_lane_dry and forecast(season) == "214 53 wet"
  go_on(edit season, "n n")
  expect figures(season.world) == "207 46 dry"
  for expected in ["191 41 dry", "163 36 dry"] {
    expect forecast(season) == expected
    go_on(edit season, "n")
    expect figures(season.world) == expected and season.world.leaks.is_empty()
    expect not season.world.water.cells.any(wetness => wetness is :stream(_))
  }

  go_on(edit season, "n")
  expect figures(season.world) == "209 46 dry"
  go_on(edit season, "n n n n n")
  expect season.phase == :over(:evicted) and season.score.nights == 18
}

test "water that a pipe lets out in a drought doesn't come back when it's picked up" {
  var season = after(:aspen_bottom_in_weather, "{opening} n n n n n n")
  for (move, depth) in [("p30,9", 41), ("p30,9", 36), ("x30,9", 36), ("n", 31)] {
    go_on(edit season, move)
    expect Survey.of(season.world).entrance_depth == depth
  }

  expect forecast(season) == "237 54 dry"
}

test "a pond that's lowered before the rain keeps off the lane" {
  var season = after(:aspen_bottom_in_weather, "{opening} p30,9 p30,9 p30,9")
  expect Survey.of(season.world).entrance_depth == 31 and season.world.loudness(at(35, 10)) == 3
  expect forecast(season) == "157 46 dry"
  go_on(edit season, "n")
  expect figures(season.world) == "187 46 dry" and season.world.loudness(at(35, 10)) == 5
}

test "the weather is shown with the next three nights', by day and by night" {
  var player = Player.after(:aspen_bottom_in_weather, opening)
  expect player.press("").trim().ends_with("Now: fair  Next: rain, fair, fair")
  expect player.press(" ").trim().ends_with("Now: rain  Next: fair, fair, rain")
  expect player.press("n").trim().ends_with("Now: rain  Next: fair, fair, rain")
}

test "the nights that are shown stop with the season" {
  var player = Player.after(:bare_moor_in_weather, "s31,9" + " n".repeat(22))
  expect player.press("").trim().ends_with("Now: rain  Next: fair, drought")
  expect player.press("n").trim().ends_with("Now: fair  Next: drought")
  expect player.press(each(" ", "n")).trim().ends_with("Now: drought")
}

test "the weather and the keys fit on every day, and games 1 to 3 show no weather" {
  set_time_limit(120s)
  number = each(1..=6)
  var player = Player.new(), screen = player.press("q{number}")
  loop {
    season = player.app.season
    last = season.outlook().last() else season.world.water.weather
    expect screen.trim().ends_with(last.name) == (number > 3) and screen.contains("q menu")
    if season.phase is :over(_) { return }
    expect screen.contains("f fast  ") and screen.contains("? help")
    screen = player.press("n")
  }
}

test "rain and drought show in the picture, without color" {
  (nights, is_rain, is_drought) = each((0, false, false), (1, true, false), (6, false, true))
  var player = Player.after(:aspen_bottom_in_weather, opening + " n".repeat(nights))
  screen = player.press("")
  expect screen.contains("¦") == is_rain and screen.contains("∴") == is_drought
  expect screen.contains("~~") != is_drought
}
