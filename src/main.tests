// These tests run the real main on a fake terminal. Time is simulated, so waiting takes no time.
import sockets { FakeSignals }
import system { FakeEnv, FakeLog, FakeStdin, FakeStdout }
import unix { FakeTerminal }
import extra/tui

with Env = FakeEnv.new(),
  Log = FakeLog.new(),
  Signals = FakeSignals.new(),
  Stdin = FakeStdin { input: [], stays_open: true },
  Stdout, Console = FakeStdout.new(),
  Terminal = FakeTerminal.new()

test "q quits, and the terminal is put back" {
  // If the q were lost, the program would rightly keep running.
  run_as_written()
  Stdin.after(1s, "1 ")
  Stdin.after(2s, "qq")
  expect main() == 0 and Terminal.mode is :normal
  expect Stdout.out.contains("Aspen Bottom")
}

test "Ctrl-C isn't a success" {
  run_as_written()
  Stdin.after(1s, "\x03")
  expect main() == 130
}

test "the terminal is put back after SIGTERM" {
  run_as_written()  // If the signal were lost, the program would rightly keep running.
  Signals.after(1s, :term)
  _ = main()
  expect Terminal.mode is :normal and Signals.exit_signal == :term
}

test "it says so if there's no terminal" {
  Terminal.attached = false
  expect main() == 1 and Log.lines.any(line => line.contains("can't use the terminal"))
}

// The keys for `games.opening`, in game 1 or 4.
const opening_keys = "LlljjsnnnnpxHHHhhhkssn"

// Returns what a terminal with 16 colors shows after these keys, and more two seconds later.
fn play_in_16_colors(term: Str, keys: Str, later_keys: Str = "") -> List<List<tui.Run>> {
  run_as_written()
  Env.vars["TERM"] = term
  Stdin.after(1s, keys)
  if not later_keys.is_empty() { Stdin.after(3s, later_keys) }
  Stdin.after(4s, "\x03")
  expect main() == 130

  var screen = tui.Pane.new(80, 24, 0)
  _ = screen.push(Stdout.out.cut_bytes("\x1b[?1049l").0)
  screen.frame(0).runs()
}

fn expect_legible(rows: [List<tui.Run>], marks: [Str]) {
  runs = rows[2..20].join([])
  for mark in marks {
    found = runs.filter(run => run.text.contains(mark))
    expect not found.is_empty() and found.all(run => run.style.color != run.style.background)
  }
}

test "with 16 colors, the lane and the crags can be seen" {
  rows = play_in_16_colors(each("xterm", "linux", "screen", "tmux"), "1")
  expect_legible(rows, ["==", "/\\", "^"])
}

test "so can a pipe at night" {
  expect_legible(play_in_16_colors("xterm", "1{opening_keys} ", " "), ["╞╡", "==", "/\\", "^"])
}

test "so can dams and stumps on a night of drought" {
  expect_legible(play_in_16_colors("xterm", "4{opening_keys}nnnnnn ", " "), ["##", "▴"])
}
