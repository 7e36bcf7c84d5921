// The state of the interface, and what the player can do to it. It knows nothing about the screen.
import ./grid { Cell, Direction }
import ./levels { Level }
import ./world { World }

pub data App { level: Level, world: World, cursor: Cell }

pub fn App.new(level: Level) -> App {
  world = World.new(level.valley())
  App { level, cursor: world.valley.entrance, world }
}

// The cursor stops at the valley's edge.
pub fn App.move_cursor(edit self, direction: Direction, cells: Int) {
  for _ in 0..cells { @cursor = grid.step(@cursor, direction) else return }
}
