// Puts the screen together, and says what each key does.
import colors { ColorSupport }
import extra/term_ui as ui
import extra/tui { Frame }
import ./app { App }
import ./grid { Direction }
import ./layout { screen_columns, screen_rows }
import ./pages
import ./panels
import ./scene

pub const beat_time = 100ms

// How many cells the cursor moves with Shift.
const stride = 5

// This runs again after every key or timer, so change the state only inside a handler, such as
// `if ui.is_pressed(…)` or `if ui.every(…)`.
pub fn show(edit app: App, palette: ColorSupport) {
  ui.with_size((columns, rows) => {
    if columns < screen_columns or rows < screen_rows {
      ui.text("The valley needs a terminal of {screen_columns} by {screen_rows}. q quits.")
      if ui.is_pressed(:char('q')) { ui.quit() }
    } else {
      if ui.every("beat", beat_time) { app.pass_time() }
      beat = ui.elapsed().ms() / beat_time.ms()
      ui.canvas((edit frame) => draw_centered(edit frame, app, beat, palette))
      match app.page {
        :menu => pages.menu(edit app)
        :help(topic, opened_from) => pages.help(edit app, topic, opened_from)
        :valley => handle_keys(edit app)
      }
    }
  })
}

fn draw_centered(edit frame: Frame, app: App, beat: Int, palette: ColorSupport) {
  overlay = app.overlay()
  var screen = Frame.new((screen_columns, screen_rows))
  panels.draw(edit screen, app, overlay)

  var picture = Frame.new((screen_columns, grid.height))
  scene.draw(edit picture, app, overlay, beat, palette)
  screen.put_frame(0, layout.picture_top, picture)

  left = max(frame.columns - screen_columns, 0) / 2
  frame.put_frame(left, max(frame.rows - screen_rows, 0) / 2, screen)
}

fn handle_keys(edit app: App) {
  // Every key clears the notice, and is then passed on.
  ui.intercept_keys(_ => {
    app.notice.clear()
    false
  })

  handle_cursor_keys(edit app)
  handle_tool_keys(edit app)
  handle_time_keys(edit app)
  if ui.is_pressed(:char('v')) { app.next_mode() }
  if ui.is_pressed(:char('?')) { app.page = :help(:playing, :valley) }

  // q is next to w, so one slip mustn't end the game.
  if ui.is_pressed(:char('q')) or ui.is_pressed(:escape) { app.page = :menu }
}

table keys_for(direction: Direction) -> (tui.Key, Char, Char) {
  :west  => (:left, 'h', 'H')
  :south => (:down, 'j', 'J')
  :north => (:up, 'k', 'K')
  :east  => (:right, 'l', 'L')
}

fn handle_cursor_keys(edit app: App) {
  for direction in Direction.all {
    (arrow, letter, capital) = keys_for(direction)
    if ui.is_pressed(arrow) or ui.is_pressed(:char(letter)) { app.move_cursor(direction, 1) }
    if ui.is_pressed(arrow, mods: :shift) or ui.is_pressed(:char(capital)) {
      app.move_cursor(direction, stride)
    }
  }

  if ui.is_pressed(:tab) { app.visit_next_leak() }
}

fn handle_tool_keys(edit app: App) {
  if ui.is_pressed(:char('s')) { app.use_tool(:stone) }
  if ui.is_pressed(:char('w')) { app.use_tool(:willow) }
  if ui.is_pressed(:char('p')) { app.use_tool(:pipe) }
  if ui.is_pressed(:char('x')) { app.use_tool(:lift) }
  if ui.is_pressed(:char('u')) { app.take_back() }
}

fn handle_time_keys(edit app: App) {
  if ui.is_pressed(:char(' ')) { app.play_or_pause() }
  if ui.is_pressed(:char('n')) { app.skip_to_dawn() }
  if ui.is_pressed(:char('f')) { app.is_fast = not app.is_fast }
}
