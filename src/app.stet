// The state of the interface, and what the player can do to it. It knows nothing about the screen.
import ./grid { Cell, Direction }
import ./levels { Level }
import ./overlay { Mode, Overlay }
import ./pipe_state
import ./season { Season }
import ./world { Deed, Tool, World }

pub type Page = menu | help(Topic, opened_from: Page) | valley
pub type Topic = playing | weather

pub data App {
  page: Page = :menu,
  level: Level,
  season: Season,
  cursor: Cell,
  // The answer to the last key. It lasts until the next one, or until dawn.
  notice: Text = "",
  mode: Mode = :plain,
  is_paused: Bool = false,
  is_fast: Bool = false,
}

pub fn App.new(level: Level) -> App {
  season = level.new_season()
  App { level, cursor: season.world.valley.entrance, season }
}

pub fn App.start(edit self, level: Level) {
  self = App { ..App.new(level), page: :valley, is_fast: @is_fast }
}

// The cursor stops at the valley's edge.
pub fn App.move_cursor(edit self, direction: Direction, cells: Int) {
  for _ in 0..cells { @cursor = grid.step(@cursor, direction) else return }
}

pub fn App.use_tool(edit self, tool: Tool) {
  if @season.phase is :over(_) { return }
  @season.use_tool(tool, @cursor) catch refusal {
    @notice = refusal.message
    return
  }

  @notice = caution(@season.world, tool, @cursor) else ""
}

// Says so if what was just put on a cell does nothing for now.
fn caution(world: World, tool: Tool, cell: Cell) -> Str? {
  match tool {
    :stone if world.loudness(cell) == 0 => "That stone is silent until water runs openly over it."
    :willow if world.growth(cell) is :too_dry => "That willow won't grow until water comes closer."
    :pipe => pipe_state.notice(world, cell)
    :stone | :willow | :lift => none
  }
}

pub fn App.take_back(edit self) {
  last_move = @season.world.last_move
  @season.take_back() catch refusal {
    @notice = refusal.message
    return
  }

  if last_move is some(move) and @season.phase is not :over(_) {
    @cursor = move.cell
    @notice = taken_back(move.deed)
  }
}

fn taken_back(deed: Deed) -> Text {
  match deed {
    :dropped_stone => "Took back the stone that you dropped."
    :lifted_stone => "Put back the stone that you picked up."
    :laid_pipe => "Took back the pipe that you laid."
    :pushed_pipe(height) => "Took back your push. The pipe is at {height} cm again."
    :lifted_pipe(height) => "Put back the pipe that you picked up, at {height} cm."
    :planted_willow(_) => "Took back the willow that you planted."
  }
}

// Moves the cursor to the loudest leak, or from one leak to the next quieter one.
pub fn App.visit_next_leak(edit self) {
  leaks = @season.world.leaks_loudest_first()
  if leaks.is_empty() {
    @notice = "The whole valley is quiet."
    return
  }

  next = leaks.find_where(leak => leak.cell == @cursor).map(position => position + 1) else 0
  @cursor = leaks[next % leaks.size].cell
}

pub fn App.next_mode(edit self) {
  @mode = overlay.next(@mode)
  @close_spent_forecast()
}

// A game that's over has no coming dawn.
fn App.close_spent_forecast(edit self) {
  if @mode is :forecast and @season.phase is :over(_) { @mode = :plain }
}

pub fn App.overlay(self) -> Overlay { @mode.overlay(@season, @cursor) }

// By day this starts the night, and by night it pauses or resumes.
pub fn App.play_or_pause(edit self) {
  @is_paused = @season.phase is :night(_) and not @is_paused
  @season.begin_night()
}

pub fn App.skip_to_dawn(edit self) {
  @is_paused = false
  @season.skip_to_dawn()
  @close_spent_forecast()
}

pub fn App.pass_time(edit self) {
  if @is_paused or @page is not :valley or @season.phase is not :night(_) { return }
  for _ in 0..(if @is_fast { fast_ticks } else { 1 }) { @season.tick() }
  if @season.phase is not :night(_) { @notice.clear() }
  @close_spent_forecast()
}

const fast_ticks = 4
