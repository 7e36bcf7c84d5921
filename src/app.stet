// The state of the interface, and what the player can do to it. It knows nothing about the screen.
import ./grid { Cell, Direction }
import ./levels { Level }
import ./world { Tool, World }

pub data App { level: Level, world: World, cursor: Cell, notice: Text = "" }

pub fn App.new(level: Level) -> App {
  world = World.new(level.valley())
  App { level, cursor: world.valley.entrance, world }
}

// The cursor stops at the valley's edge.
pub fn App.move_cursor(edit self, direction: Direction, cells: Int) {
  @notice.clear()
  for _ in 0..cells { @cursor = grid.step(@cursor, direction) else return }
}

pub fn App.use_tool(edit self, tool: Tool) {
  @notice.clear()
  @world.use_tool(tool, @cursor) catch refusal { @notice = refusal.message }
}

// Moves the cursor to the loudest leak, or from one leak to the next quieter one.
pub fn App.visit_next_leak(edit self) {
  leaks = @world.leaks.sorted_by(leak => -leak.loudness)
  if leaks.is_empty() {
    @notice = "The whole valley is quiet."
    return
  }

  next = leaks.find_where(leak => leak.cell == @cursor).map(position => position + 1) else 0
  @cursor = leaks[next % leaks.size].cell
  @notice.clear()
}
