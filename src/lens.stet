// Ways to pick out part of the valley, measured from the cursor, for what the picture can't show.
import ./grid { Cell, cell_count }
import ./routes { Routes }
import ./world { World }

pub table Lens | caption: Str {
  timber       | "Showing where timber can be hauled to the cursor from."
  height       | "Showing the ground that's no higher than the cursor."
}

pub table next(lens: Lens?) -> Lens? {
  none          => :timber
  some(:timber) => :height
  some(:height) => none
}

pub fn Lens.picks(self, world: World, cursor: Cell) -> List<Bool> {
  match self {
    :timber => {
      // A beaver can't get to the cursor there, though a search that starts there can leave.
      is_open = routes.is_passable(world, cursor)
      Routes.hauling(world, cursor).efforts.map(effort => is_open and effort is not none)
    }
    :height => List.filled_by(cell_count, cell => world.crest(cell) <= world.crest(cursor))
  }
}
