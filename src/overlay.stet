// Ways to see what the plain picture can't show. Two pick out part of the valley, measured from the
// cursor, and the third looks ahead to dawn.
import ./grid { Cell, cell_count }
import ./routes { Routes }
import ./season { Season }
import ./world { World }

// The view that the player has chosen with v.
pub type Mode = plain | timber | height | forecast

pub table next(mode: Mode) -> Mode {
  :plain    => :timber
  :timber   => :height
  :height   => :forecast
  :forecast => :plain
}

// What that view adds to the screen. It's worked out once for the picture and the text around it.
pub type Overlay = nothing | veil(caption: Text, is_shown: List<Bool>) | forecast(dawn: World)

pub fn Mode.overlay(self, season: Season, cursor: Cell) -> Overlay {
  match self {
    :plain => :nothing
    :timber => :veil(
      "Showing where timber can be hauled to the cursor from.",
      within_a_haul(season.world, cursor),
    )
    :height => :veil(
      "Showing the ground that's no higher than the cursor.",
      no_higher_than(season.world, cursor),
    )
    :forecast => :forecast(season.forecast() else return :nothing)
  }
}

fn within_a_haul(world: World, cursor: Cell) -> List<Bool> {
  // A beaver can't get to the cursor on the lane or a crag, though a search can start there.
  is_open = routes.is_passable(world, cursor)
  Routes.hauling(world, cursor).efforts.map(effort => is_open and effort is not none)
}

fn no_higher_than(world: World, cursor: Cell) -> List<Bool> {
  height = world.shown_height(cursor)
  List.filled_by(cell_count, cell => world.shown_height(cell) <= height)
}
