// Games that are written out as moves. n is a night, u takes back a move, and s30,9 is the key s at
// column 30 of row 9.
import random
import ./aims { Survey }
import ./fixtures { all_cells }
import ./grid { Cell, at }
import ./levels { Level }
import ./season { Season }
import ./world { Tool, World }

// Five nights in Aspen Bottom, which leave the lodge's pond piped and a second one begun.
pub const opening = "s30,9 n n n n p30,9 x30,9 s12,8 s12,8 n"

pub fn after(level: Level, moves: Str) -> Season {
  var season = level.new_season()
  go_on(edit season, moves)
  season
}

pub fn go_on(edit season: Season, moves: Str) {
  for move in moves.words() {
    if move == "n" {
      season.skip_to_dawn()
      continue
    }

    if move == "u" {
      season.take_back()
      continue
    }

    [x, y] = move[1..].split(',').filter_map(number => number.to_int()) else panic("a bad move")
    season.use_tool(tool_for(move[0]) else panic("a bad key"), at(x, y))
  }
}

// Plays up to 14 nights, with a few moves each day on or beside the streams, the dams and the
// ponds.
pub fn at_random(level: Level, seed: u64) -> Season {
  var rng = random.new(seed), season = after(level, "")
  for _ in 0..rng.between(1, 14) {
    season.skip_to_dawn()
    world = copy season.world
    busy = all_cells.filter(
      cell => world.water.cells[cell] is :stream(_) | :marsh or world.timber.dams[cell] > 0
    )
    for _ in 0..rng.below(8) {
      (some(tool), some(cell)) = (rng.choice(Tool.all), rng.choice(busy)) else break
      for _ in 0..rng.between(1, 3) {
        season.use_tool(tool, cell) catch _ {}
      }
    }
  }

  season
}

table tool_for(key: u8) -> Tool? {
  's'  => :stone
  'w'  => :willow
  'p'  => :pipe
  'x'  => :lift
  else => none
}

// The wetland, the entrance's depth and the lane, as in "157 46 dry".
pub fn figures(world: World) -> Text {
  survey = Survey.of(world)
  "{survey.wetland} {survey.entrance_depth} {if survey.is_lane_dry { "dry" } else { "wet" }}"
}
