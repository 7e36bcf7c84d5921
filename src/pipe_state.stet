// Whether a pipe is doing any good, and what the player is told if it isn't.
import ./grid { Cell }
import ./water { Water }
import ./world { World }

// `remark` goes in the line about the cursor.
pub table PipeState       | remark: Str? {
  working                 | none
  only_holds_the_level    | "no water runs through it"
  no_water_runs           | "no water runs through it"
  does_not_lower_the_pond | "doesn't lower the pond"
  idle_in_this_weather    | "idle in this weather"
}

// What the player is told on laying or pushing the pipe.
pub fn notice(world: World, pipe: Cell) -> Str? {
  match PipeState.of(world, pipe) {
    :working => none
    :only_holds_the_level =>
      "No water runs through that pipe now, but it holds the pond at this level."
    :no_water_runs => "No water runs through that pipe. Try where it's deeper."
    :does_not_lower_the_pond => if world.water.is_kept[pipe] {
      "That pipe doesn't lower the pond. Try at its rim."
    } else {
      "That pipe doesn't lower the pond. Try where the water spills."
    }
    :idle_in_this_weather => "That pipe is idle in this weather, but will work when it's fair."
  }
}

pub fn PipeState.of(world: World, pipe: Cell) -> PipeState {
  require world.pipes.has(pipe)

  state = state_in(world.water, world, pipe)
  if state.is_well_placed() or world.water.weather is :fair { return state }
  if_fair = state_in(world.water_in(:fair), world, pipe)
  if if_fair.is_well_placed() { :idle_in_this_weather } else { state }
}

fn PipeState.is_well_placed(self) -> Bool { self is :working | :only_holds_the_level }

// Compares the water with how it would lie if the dam had no pipe.
fn state_in(water: Water, world: World, pipe: Cell) -> PipeState {
  if water.cells[pipe] is :stream(_) { return :working }

  unpiped = water.with_sill(pipe, world.crest(pipe), world.valley.springs)
  sets_a_level = grid.neighbors(pipe).any(next => is_held_down(water, unpiped, next))
  if not sets_a_level {
    return if water.is_pond(pipe) { :does_not_lower_the_pond } else { :no_water_runs }
  }

  // A pipe that's under water can still be working, as in a dam that's two cells thick. Its own
  // cell is left out, since closing the pipe would change the water there even if it did no good.
  moves_water = water.is_pond(pipe) and not unpiped.lies_like(water, apart_from: pipe)
  if moves_water { :working } else { :only_holds_the_level }
}

// Whether the pipe is what stops the water on this cell from rising. Kept water that's below its
// brim isn't held there by any pipe.
fn is_held_down(water: Water, unpiped: Water, cell: Cell) -> Bool {
  brim = water.drainage.brim[cell]
  is_brimful = water.is_wet(cell) and water.surface(cell) == brim
  is_brimful and unpiped.drainage.brim[cell] > brim
}
