// The state of the interface, and what the player can do to it. It knows nothing about the screen.
import ./grid { Cell, Direction }
import ./levels { Level }
import ./valley { Valley }
import ./water { Water }

pub data App { level: Level, valley: Valley, water: Water, cursor: Cell }

pub fn App.new(level: Level) -> App {
  valley = level.valley()
  App { level, cursor: valley.entrance, water: Water.settle(valley.ground, valley.springs), valley }
}

// The cursor stops at the valley's edge.
pub fn App.move_cursor(edit self, direction: Direction, cells: Int) {
  for _ in 0..cells { @cursor = grid.step(@cursor, direction) else return }
}
