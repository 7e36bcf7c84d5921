import random
import ./drainage
import ./fixtures
import ./games { after, go_on, opening, play_at_random }
import ./grid { at }
import ./levels { Level }
import ./model
import ./player { Player, cursor_line }

fn after_nights(edit season: Season, nights: Int) -> Advice? {
  for _ in 0..nights { season.skip_to_dawn() }
  for_season(season)
}

fn dammed_below_the_lodge(level: Level, x: Int) -> Season {
  var season = level.new_season()
  expect for_season(season) == :make_a_start
  season.use_tool(:stone, at(x, 9))
  season
}

test "the advice leads through the first valley" {
  var season = dammed_below_the_lodge(:aspen_bottom, 30)
  expect after_nights(edit season, 1) is none
  expect after_nights(edit season, 3) == :pipe_the_lodge_pond
  season.use_tool(:pipe, at(30, 9))
  for _ in 0..2 { season.use_tool(:stone, at(12, 8)) }
  expect after_nights(edit season, 1) is none
  expect after_nights(edit season, 5) == :hold_steady
}

test "it says to pipe the lodge's pond, though a dry rim is as low as the spill and nearer" {
  var season = Level.aspen_bottom.new_season()
  season.use_tool(:stone, at(25, 8))
  expect after_nights(edit season, 2) == :pipe_the_lodge_pond
  expect after_nights(edit season, 1) == :pipe_the_lodge_pond
}

test "it warns of a wet lane and a flooded lodge" {
  var season = dammed_below_the_lodge(:aspen_bottom, 30)
  expect after_nights(edit season, 8) == :drain_the_lane
  expect after_nights(edit season, 2) == :drain_the_lodge
}

test "it says why the beavers have stopped" {
  var moor = dammed_below_the_lodge(:bare_moor, 31)
  expect after_nights(edit moor, 2) == :find_timber

  var silent = Season.new(fixtures.trough(), moor.goal)
  expect after_nights(edit silent, 1) == :make_a_noise
}

test "it doesn't ask for willows by a leak that has aspens, and is just too far off to hear" {
  var season = Level.bare_moor.new_season()
  season.skip_to_dawn()
  season.use_tool(:pipe, at(34, 6))
  season.use_tool(:stone, at(3, 6))
  expect for_season(season) == :make_it_louder

  season.use_tool(:stone, at(3, 6))
  expect for_season(season) is none
  season.skip_to_dawn()
  expect season.world.timber.dams[at(3, 6)] > 0
}

test "a lane that's forecast wet is warned of until its pond is lowered" {
  var season = after(:aspen_bottom_in_weather, "{opening} n n n")
  expect for_season(season) == :heed_the_forecast
  go_on(edit season, "p30,9 p30,9 p30,9")
  expect for_season(season) != :heed_the_forecast
}

test "that warning comes even when all three aims are met" {
  season = after(:aspen_bottom_in_weather, opening + " n".repeat(12))
  expect Survey.of(season.world).meets(season.goal) and for_season(season) == :heed_the_forecast
}

test "it puts a drought's silence down to the drought, by night and by day" {
  var season = after(:aspen_bottom_in_weather, "{opening} n n n n n")
  season.begin_night()
  expect for_season(season) == :wait_for_water
  expect after_nights(edit season, each(1, 2)) == :wait_for_water
}

const long_game_on_the_moor = """
  p37,8! w1,1 w4,7 n s7,6 n s5,6 w33,3! n p10,13! p35,7 n n p34,9 s12,5 x5,6 n u n p35,7 n s26,8 n u
  s7,4 n s9,5 n n w11,15 s3,8! n s38,8! s18,8! n n s9,5! n n s4,4! u n n
  """

test "when the loudest leak is on a crag, the hint says that the beavers can't get to it" {
  (level, moves, day, x, y, loudness) = each(
    (Level.two_brooks_in_weather, "s5,1 s5,1 s5,1 n s4,2 s4,2 s4,2! n s8,12! n n", 5, 2, 0, 16),
    (Level.bare_moor, long_game_on_the_moor, 20, 0, 11, 19),
  )
  var player = Player.after(level, moves)
  screen = player.press("\t")
  expect screen.contains("Day {day} of") and player.app.cursor == at(x, y)
  expect cursor_line(screen).starts_with("Crag · spilling · loudness {loudness} ")
  expect screen.contains("can't get to the loudest leak. Drop stones in running water elsewhere.")
}

test "it still asks for willows at a leak that they can get to" {
  var player = Player.after(:bare_moor, "s31,9 n n n")
  expect player.press("").contains("Plant willows near it.")
}

fn is_lane_at_risk(season: Season) -> Bool {
  dawn = season.forecast() else return false
  Survey.of(season.world).is_lane_dry and not Survey.of(dawn).is_lane_dry
}

test "it says to pipe the lodge's pond just when that's safe and leaking" {
  set_time_limit(120s)
  _ = play_at_random(each(Level.all), u64(each(0..12)), :careful, season => {
    (world, survey) = (season.world, Survey.of(season.world))
    is_due = survey.lodge() is :safe
      and survey.is_lane_dry
      and not survey.meets(season.goal)
      and not is_lane_at_risk(season)
    is_leaking = model.is_pond_leaking(world, world.valley.entrance)
    expect (for_season(season) == :pipe_the_lodge_pond) == (is_due and is_leaking)
  })
}

// Whether any stick is in earshot and reach of a leak.
fn has_timber(world: World, leak: Leak) -> Bool {
  not model.handiest_sticks(world, leak, model.walks(world, world.valley.entrance)).is_empty()
}

test "idle beavers always get a hint, and it's true of the leak that Tab goes to first" {
  set_time_limit(120s)
  _ = play_at_random(each(Level.all), u64(each(0..12)), :careful, played => {
    // A stone is tried beside each spring too, since those are far from the lodge.
    for spring in played.world.valley.springs {
      var season = copy played
      below = season.world.water.drainage.course(spring)[1]
      season.use_tool(:stone, below) catch :no_stones {}
      expect_true_hint(season)
    }

    expect_true_hint(played)
  })
}

// Real games seldom push the stream onto a crag, so this puts crags in its way.
test "so it is among crags, which may lie under a leak or wall it off" {
  set_time_limit(120s)
  level = each(Level.all)
  var rng = random.new(u64(each(0..8))), valley = level.valley()
  (wall, stream) = (rng.below(grid.width), drainage.drain(valley.ground).course(valley.springs[0]))
  for cell, terrain in copy valley.terrain {
    is_rock = grid.column(cell) == wall or rng.below(6) == 0
    if is_rock and terrain is not :lane and cell != valley.entrance { valley.terrain[cell] = :crag }
  }

  var season = Season.new(valley, level.goal(), level.calendar())
  for _ in 0..5 {
    expect_true_hint(season)
    season.use_tool(:stone, rng.choice(stream) else panic("no stream")) catch _ {}
    expect_true_hint(season)
    season.skip_to_dawn()
  }
}

fn expect_true_hint(season: Season) {
  (world, hint) = (season.world, for_season(season))
  leaks = model.leaks(world).sorted_by(leak => -leak.loudness)
  expect (hint == :heed_the_forecast) == is_lane_at_risk(season)
  if world.water.weather is :drought {
    expect hint is some(advice) and not advice.text.contains("stone")
  } else {
    expect hint != :wait_for_water
  }

  survey = Survey.of(world)
  is_outranked = not survey.is_lane_dry
    or is_lane_at_risk(season)
    or survey.lodge() is :flooded
    or survey.meets(season.goal)
    or survey.lodge() is :safe and model.is_pond_leaking(world, world.valley.entrance)
  walks = model.walks(world, world.valley.entrance)
  is_cut_off = leaks.first() is some(loudest) and walks[loudest.cell] is none
  expect (hint == :try_elsewhere) == (is_cut_off and not is_outranked)

  if hint == :find_timber { expect not has_timber(world, leaks[0]) }
  if hint == :make_it_louder {
    expect grid.distance(leaks[0].cell, world.valley.entrance) > 4 * leaks[0].loudness
  }

  is_busy = season.beavers.any(member => member.errand is :patching(_))
    or not model.sticks_to_fetch(world, leaks, world.valley.entrance).is_empty()
  expect is_busy or hint is not none
}
