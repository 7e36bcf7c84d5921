// Ways to see what the plain picture can't show. Two pick out part of the valley, measured from the
// cursor, and the third looks ahead to dawn.
import ./grid { Cell, cell_count }
import ./routes { Routes }
import ./world { World }

pub table Lens | caption: Str {
  timber       | "Showing where timber can be hauled to the cursor from."
  height       | "Showing the ground that's no higher than the cursor."
  forecast     | "Dawn forecast, without beavers' work"
}

pub table next(lens: Lens?) -> Lens? {
  none            => :timber
  some(:timber)   => :height
  some(:height)   => :forecast
  some(:forecast) => none
}

pub fn Lens.picks(self, world: World, cursor: Cell) -> List<Bool> {
  match self {
    :timber => {
      // A beaver can't get to the cursor there, though a search that starts there can leave.
      is_open = routes.is_passable(world, cursor)
      Routes.hauling(world, cursor).efforts.map(effort => is_open and effort is not none)
    }
    :height =>
      List.filled_by(cell_count, cell => world.shown_height(cell) <= world.shown_height(cursor))
    :forecast => List.filled(cell_count, true)
  }
}
