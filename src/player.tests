// A player for tests, who types at the view with no terminal and reads the screen.
import extra/term_ui as ui
import extra/tui { Frame }
import ./app { App }
import ./fixtures { all_cells }
import ./games
import ./grid { at }
import ./levels { Level }
import ./overlay { Overlay }
import ./panels
import ./view

pub data Player { app: App, session: ui.Session }

pub fn Player.new(size: (Int, Int) = (80, 24)) -> Player {
  Player { app: App { ..App.new(:aspen_bottom), page: :valley }, session: ui.Session.new(size) }
}

pub fn Player.after(level: Level, moves: Str) -> Player {
  var player = Player.new()
  player.app.start(level)
  games.go_on(edit player.app.season, moves)
  player
}

// Returns the text on the screen after these keys are typed.
pub fn Player.press(edit self, keys: Str) -> Text {
  @session.send_keys(keys)
  @session
    .render((edit provider) => with ui.View = edit provider { view.show(edit @app, :true_color) })
    .text()
}

pub fn Player.press_at(edit self, x: Int, y: Int, keys: Str) -> Text {
  @app.cursor = at(x, y)
  @press(keys)
}

pub fn Player.wait(edit self, beats: Int) -> Text {
  for _ in 0..beats {
    _ = @press("")
    @session.advance(view.beat_time)
  }

  @press("")
}

pub fn cursor_line(screen: Str) -> Text { screen.lines()[20].trim() }

// The line below that one, which has any notice, hint or ending.
pub fn message(screen: Str) -> Text { screen.lines()[21].trim() }

// The two characters that show each cell of the valley.
pub fn glyphs(screen: Str) -> List<(Char, Char)> {
  rows = screen.lines()[2..20].map(line => line.pad_end(80).char_list())
  all_cells.map(cell => {
    (row, left) = (grid.row(cell), 2 * grid.column(cell))
    (rows[row][left], rows[row][left + 1])
  })
}

// Whether each cell is shown, rather than veiled.
pub fn unveiled(screen: Str) -> List<Bool> { glyphs(screen).map(((left, _)) => left != '░') }

// The line about the cursor as it's drawn on 80 columns. An empty veil stands in for the hint,
// which is slow to work out for every cell.
pub fn drawn_line(app: App, overlay: Overlay = :veil("", [])) -> Text {
  var screen = Frame.new((80, 24))
  panels.draw(edit screen, app, overlay)
  cursor_line(screen.text())
}
