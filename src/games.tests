// Games for tests to play, either at random or written out as moves. n is a night, u takes back a
// move, and s30,9 is the key s at column 30 of row 9. A move that ends in ! has to be refused.
import random
import ./aims { Goal, Survey }
import ./fixtures { all_cells }
import ./grid { Cell, at }
import ./levels { Level }
import ./season { Season }
import ./weather { Calendar }
import ./world { Tool, World }

// Five nights in Aspen Bottom, which leave the lodge's pond piped and a second one begun.
pub const opening = "s30,9 n n n n p30,9 x30,9 s12,8 s12,8 n"

pub fn short_season(level: Level, nights: Int, calendar: Calendar) -> Season {
  Season.new(level.valley(), Goal { ..level.goal(), nights }, calendar)
}

pub fn after(level: Level, moves: Str) -> Season {
  var season = level.new_season()
  go_on(edit season, moves)
  season
}

pub fn go_on(edit season: Season, moves: Str) {
  for move in moves.words() {
    if move.strip_suffix("!") is some(refused) {
      expect make_move(edit season, refused) fails _
    } else {
      make_move(edit season, move)
    }
  }
}

fn make_move(edit season: Season, move: Str) {
  if move == "n" {
    season.skip_to_dawn()
  } else if move == "u" {
    season.take_back()
  } else {
    [x, y] = move[1..].split(',').filter_map(number => number.to_int()) else panic("a bad move")
    season.use_tool(tool_for(move[0]) else panic("a bad key"), at(x, y))
  }
}

table tool_for(key: u8) -> Tool? {
  's'  => :stone
  'w'  => :willow
  'p'  => :pipe
  'x'  => :lift
  else => none
}

// The wetland, the entrance's depth and the lane, as in "157 46 dry".
pub fn figures(world: World) -> Text {
  survey = Survey.of(world)
  "{survey.wetland} {survey.entrance_depth} {if survey.is_lane_dry { "dry" } else { "wet" }}"
}

// The same figures for the coming dawn.
pub fn forecast(season: Season) -> Text {
  figures(season.forecast() else panic("the game is over"))
}

pub fn wetland(season: Season) -> Int { Survey.of(season.world).wetland }

// Most cells are dry land where a tool does little, so this aims at the streams, the marsh and the
// dams. A drought can leave none of those.
pub fn random_move(world: World, edit rng: random.Rng) -> (Tool, Cell)? {
  targets = all_cells.filter(cell => {
    world.water.cells[cell] is :stream(_) | :marsh or world.timber.dams[cell] > 0
  })

  (try rng.choice(Tool.all), try rng.choice(targets))
}

// Careful play leads to the ponds that the hints speak of. Careless play leads to crowded cells and
// useless pipes.
pub type Habit = careful | careless

// `watch` sees each dawn, and the end of each day on which the player tried something.
pub fn play_at_random(level: Level, seed: u64, habit: Habit, watch: fn(Season)) -> Season {
  var rng = random.new(seed), season = level.new_season()
  if habit is :careful {
    below_the_lodge = season.world.water.drainage.course(season.world.valley.entrance)
    season.use_tool(:stone, below_the_lodge[1 + rng.below(8)])
  }

  nights = if habit is :careful { 8 } else { rng.between(1, 14) }
  for _ in 0..nights {
    season.skip_to_dawn()
    watch(season)

    moves = match habit {
      :careful => careful_day(season.world, edit rng)
      :careless => careless_day(season.world, edit rng)
    }

    for (tool, cell) in moves {
      season.use_tool(tool, cell) catch _ {}
    }

    if not moves.is_empty() { watch(season) }
  }

  season
}

pub fn after_careless_play(level: Level, seed: u64) -> Season {
  play_at_random(level, seed, :careless, _ => {})
}

fn careful_day(world: World, edit rng: random.Rng) -> List<(Tool, Cell)> {
  stream = world.valley.springs.flat_map(spring => world.water.drainage.course(spring))
  match (rng.below(4), world.loudest_leak()) {
    (0, some(leak)) => [(:pipe, leak.cell)]
    (1, _) => [(:stone, rng.choice(stream) else panic("no stream"))]
    else => []
  }
}

fn careless_day(world: World, edit rng: random.Rng) -> List<(Tool, Cell)> {
  var moves = List<(Tool, Cell)>()
  for _ in 0..rng.below(8) {
    move = random_move(world, edit rng) else break
    moves.grow_by(rng.between(1, 3), move)
  }

  moves
}
