// How the screen is laid out, and what each key does.
import extra/term_ui as ui
import extra/tui { Frame, Style }
import ./app { App }
import ./grid { Direction }
import ./scene

const screen_columns = 80
const screen_rows = 24

// How many cells the cursor moves with Shift.
const stride = 5

// This runs again after every key or timer, so change the state only inside a handler, such as
// `if ui.is_pressed(…)` or `if ui.every(…)`.
pub fn show(edit app: App) {
  ui.with_size((columns, rows) => {
    if columns < screen_columns or rows < screen_rows {
      ui.text("The valley needs a terminal of {screen_columns} by {screen_rows}. q quits.")
    } else {
      ui.canvas((edit frame) => draw_centered(edit frame, app))
      handle_cursor_keys(edit app)
    }
  })

  if ui.is_pressed(:char('q')) { ui.quit() }
}

fn draw_centered(edit frame: Frame, app: App) {
  var screen = Frame.new((screen_columns, screen_rows))
  screen.put(1, 0, app.level.title, Style { bold: true })

  var picture = Frame.new((screen_columns, grid.height))
  scene.draw(edit picture, app)
  screen.put_frame(0, 2, picture)

  terrain = app.world.valley.terrain[app.cursor]
  screen.put(1, 20, "{terrain.title}, {app.world.valley.ground[app.cursor]} cm up", Style {})

  left = max(frame.columns - screen_columns, 0) / 2
  frame.put_frame(left, max(frame.rows - screen_rows, 0) / 2, screen)
}

table keys_for(direction: Direction) -> (tui.Key, Char, Char) {
  :west  => (:left, 'h', 'H')
  :south => (:down, 'j', 'J')
  :north => (:up, 'k', 'K')
  :east  => (:right, 'l', 'L')
}

fn handle_cursor_keys(edit app: App) {
  for direction in Direction.all {
    (arrow, letter, capital) = keys_for(direction)
    if ui.is_pressed(arrow) or ui.is_pressed(:char(letter)) { app.move_cursor(direction, 1) }
    if ui.is_pressed(arrow, mods: :shift) or ui.is_pressed(:char(capital)) {
      app.move_cursor(direction, stride)
    }
  }
}
