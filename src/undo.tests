// Taking back a move: in the valley, in real games, on the screen, and against the model.
import random
import ./aims { Goal, Survey }
import ./app { App }
import ./fixtures { all_cells, dammed, grove, pile, trough }
import ./games { after, figures, forecast, go_on, opening, short_season, wetland }
import ./grid { at }
import ./levels { Level }
import ./player { Player }
import ./referee { Referee }
import ./season { Season }
import ./weather { Calendar }
import ./world { Tool, World }

test "a move with a stone or a pipe is taken back, but only once" {
  var world = dammed()
  (earlier, last) = each(
    (List<Tool>(), Tool.stone),
    (List<Tool>(), Tool.pipe),
    (List.filled(2, Tool.stone), Tool.lift),
    (List.filled(2, Tool.pipe), Tool.pipe),
    (List.filled(2, Tool.pipe), Tool.lift),
  )
  for tool in earlier { world.use_tool(tool, at(20, 9)) }
  before = copy world
  world.use_tool(last, at(20, 9))
  world.take_back()
  expect world.stones == before.stones and world.pipes == before.pipes
  expect world.water.cells == before.water.cells and world.leaks == before.leaks
  expect world.take_back() fails :nothing_to_take_back
}

test "a pipe that was pushed less than a full step rises just to where it was" {
  // The pond is 8 cm above this dam's foot, so the pipe is laid 3 cm above it.
  dam = at(18, 8)
  var valley = trough(grove)
  valley.ground[dam] = 88
  var world = World.new(valley)
  for cell in [at(20, 9), at(20, 9), dam] { pile(edit world, cell, 1) }
  for mouth in [91, 88] {
    world.use_tool(:pipe, dam)
    expect world.pipes.get(dam) == mouth
  }

  world.take_back()
  expect world.pipes.get(dam) == 91
}

test "a pipe that was picked up only goes back while its dam stands above its height" {
  // This dam is far from the stream, so its sticks are spare once it has no pipe.
  dam = at(20, 3)
  var world = World.new(trough(grove))
  pile(edit world, dam, 2)
  for tool in [Tool.pipe, :pipe, :lift] { world.use_tool(tool, dam) }
  world.take_stick(0, dam)
  before = copy world
  expect world.take_back() fails :dam_too_low
  expect world == before

  world.lay_stick(0, dam)
  world.take_back()
  expect world.pipes.get(dam) == world.valley.ground[dam] + 10
}

test "a willow that's taken back leaves its sticks on the ground, and none on the stump" {
  willow = at(20, 7)
  var world = World.new(trough([willow]))
  pile(edit world, at(5, 2), 8)
  world.use_tool(:willow, willow)
  for _ in 0..2 { world.begin_day() }
  world.take_stick(0, willow)
  world.take_back()
  expect world.trees[willow] == :aspen and world.cuttings == 4
  expect world.timber.standing[willow] == 0 and world.timber.loose[willow] == 3
  expect world.timber.is_loaded(0) and world.timber.felled == 12

  world.begin_day()
  expect world.timber.standing[willow] == 0
}

test "no move is taken back once the season is over" {
  var season = Season.new(trough(), Goal { wetland: 100, nights: 3 })
  if each(false, true) { season.use_tool(:stone, at(22, 9)) }
  for _ in 0..3 { season.skip_to_dawn() }
  before = copy season
  season.take_back()
  expect season == before
}

test "a stone that's taken back after four nights leaves the dam that it began" {
  season = after(:aspen_bottom, "s30,9 n n n n u")
  expect season.phase == :day and season.score.nights == 4 and season.world.stones_in_hand() == 5
  expect season.world.timber.dams[at(30, 9)] == 9 and figures(season.world) == "152 51 dry"
}

test "a pipe that's picked up by mistake goes back to the height that it had" {
  var season = after(:aspen_bottom_in_weather, "{opening} p30,9 p30,9 p30,9 x30,9")
  expect figures(season.world) == "172 50 dry"
  go_on(edit season, "u")
  expect season.world.pipes.get(at(30, 9)) == 125 and season.world.pipes_in_hand() == 2
  expect figures(season.world) == "106 31 dry" and forecast(season) == "157 46 dry"
}

test "taking back a push in a drought raises the pipe, but doesn't refill the pond" {
  var season = after(:aspen_bottom_in_weather, "{opening} n n n n n n")
  expect season.score.nights == 11 and season.world.water.weather == :drought
  for (moves, mouth, depth) in [("", 140, 41), ("p30,9 p30,9", 130, 36), ("u", 135, 36)] {
    go_on(edit season, moves)
    expect season.world.pipes.get(at(30, 9)) == mouth
    expect Survey.of(season.world).entrance_depth == depth
  }

  expect wetland(season) == 177
}

test "putting a pipe back dries the lane, but the muddy dawn still counts" {
  var season = after(:aspen_bottom, "{opening} x30,9 n")
  expect figures(season.world) == "181 53 wet"
  go_on(edit season, "u")
  expect season.world.pipes.get(at(30, 9)) == 140 and figures(season.world) == "154 46 dry"
  expect season.phase == :day and season.score.nights == 6 and season.score.muddy_dawns == 1
}

test "a pipe can't go back once the beavers have taken its dam away" {
  var season = after(:aspen_bottom, "n n n p33,8 p30,10 x30,10 n")
  before = copy season
  expect season.world.timber.dams[at(30, 10)] == 0
  expect season.take_back() fails :dam_too_low
  expect season == before and season.world.pipes_in_hand() == 2
}

test "a willow that's taken back is a cutting again, and leaves the stump or the bare hillside" {
  bottom = after(:aspen_bottom, "{opening} w29,12 u").world
  expect bottom.trees[at(29, 12)] == :aspen and bottom.timber.standing[at(29, 12)] == 0
  expect bottom.cuttings == 7

  moor = after(:bare_moor, "w10,15 n u").world
  expect moor.trees[at(10, 15)] is none and moor.timber.loose[at(10, 15)] == 0
  expect moor.cuttings == 3
}

test "u goes to the last move that wasn't refused, and takes back just that one" {
  var player = Player.new()
  expect player.press("u").contains("There's nothing to take back.")
  _ = player.press_at(30, 9, "ss")
  expect player.press_at(23, 7, "s").contains("Leave the lane and the lodge clear.")
  screen = player.press("u")
  expect player.app.cursor == at(30, 9) and screen.contains("loudness 4 · 1 stone ·")
  expect screen.contains("s stone×4") and screen.contains("Took back the stone that you dropped.")
  again = player.press("u")
  expect again.contains("There's nothing to take back.") and again.contains("s stone×4")
}

test "u says what it took back, with or without a view" {
  (x, y, keys, notice) = each(
    (30, 9, "s", "Took back the stone that you dropped."),
    (12, 8, "x", "Put back the stone that you picked up."),
    (12, 8, "p", "Took back the pipe that you laid."),
    (30, 9, "p", "Took back your push. The pipe is at 140 cm again."),
    (30, 9, "x", "Put back the pipe that you picked up, at 140 cm."),
    (29, 12, "w", "Took back the willow that you planted."),
  )
  var player = Player.after(:aspen_bottom, opening)
  _ = player.press_at(x, y, keys + each("", "v", "vvv"))
  expect player.press("HKu").contains(notice) and player.app.cursor == at(x, y)
}

test "u leaves a paused night paused" {
  var player = Player.new()
  screen = player.press_at(30, 9, "  sxu")
  expect player.app.season.world.stones[at(30, 9)] == 1 and screen.contains("s stone×4")
  expect player.wait(5).contains("paused") and player.app.season.phase == :night(0)
}

test "the forecast and the hints follow u" {
  var player = Player.after(:aspen_bottom_in_weather, "{opening} p30,9 p30,9 p30,9 x30,9")
  expect player.press("vvvu").contains("wetland 157, entrance 46 cm, lane dry")

  player = Player.new()
  expect not player.press("lsl").contains("Drop a stone in the stream")
  expect player.press("ul").contains("Drop a stone in the stream")
}

test "a refused u says why, and changes nothing else" {
  var player = Player.after(:aspen_bottom, "n n n p33,8 p30,10 x30,10 n")
  before = copy player.app
  screen = player.press("u")
  expect screen.contains("Its dam no longer stands above the height it had.")
  expect screen.contains("p pipe×2") and App { ..player.app, notice: "" } == before
}

test "u does nothing once the game is over, and the next game has nothing to take back" {
  var player = Player.after(:aspen_bottom, each("", "s30,9") + " n".repeat(20))
  before = copy player.app
  _ = player.press("u")
  expect player.app == before and player.app.season.phase is :over(_)
  expect player.press("q1u").contains("There's nothing to take back.")
}

test "help gives the key u, which does nothing there or in the menu" {
  var player = Player.new()
  expect player.press("ls?u").contains("u  Take back your last move with s, p, w or x.")
  expect player.press("?qu\r").contains("s stone×4")
  expect player.press("u").contains("s stone×5")
}

// `meddle` seldom pushes a pipe or picks one up, so this often goes for the dams and pipes.
fn Referee.dither(edit self, edit rng: random.Rng) {
  dams = all_cells.filter(cell => @season.world.timber.dams[cell] > 0)
  match (rng.below(6), rng.choice(dams), rng.choice(@tally.pipes)) {
    (0 | 1, _, _) => @take_back()
    (2, some(dam), _) => @use_tool(:pipe, dam)
    (3, _, some(pipe)) => @use_tool(if rng.below(2) == 0 { :pipe } else { :lift }, pipe)
    else => @meddle(edit rng)
  }
}

test "the rules hold when moves are taken back, at once or long afterward" {
  set_time_limit(120s)
  level = each(Level.all.first_items(3))
  early = Calendar { rain: [2, 6], drought: [3, 4] }
  var referee = Referee.new(short_season(level, 7, early))
  var rng = random.new(u64(each(0..4)))
  while referee.season.phase is :day {
    referee.take_back()
    for _ in 0..20 { referee.dither(edit rng) }
    referee.play_night((edit game, _) => if rng.below(100) == 0 { game.dither(edit rng) })
  }
}

test "the rules hold when a willow is taken back while the beavers are cutting it" {
  var referee = Referee.new(Season.new(trough(), Goal { wetland: 100, nights: 5 }))
  referee.use_tool(:stone, at(22, 9))
  referee.use_tool(:willow, at(21, 7))
  referee.play_night((edit _, _) => {})
  when = each(0, 3, 6, 9, 12, 30)
  referee.play_night((edit game, tick) => if tick == when { game.take_back() })
  expect referee.season.world.timber.dams.sum() == 2 and referee.season.world.cuttings == 4
}

test "the rules hold when the beavers take away the dam that a pipe was in" {
  set_time_limit(120s)
  var referee = Referee.new(Level.aspen_bottom.new_season())
  for _ in 0..3 {
    referee.play_night((edit _, _) => {})
  }

  referee.use_tool(:pipe, at(33, 8))
  for tool in [Tool.pipe, :lift] { referee.use_tool(tool, at(30, 10)) }
  referee.play_night((edit _, _) => {})
  referee.take_back()
  expect referee.tally.before_last_move is not none
}
