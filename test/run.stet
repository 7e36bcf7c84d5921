// Types into the built program, PROGRAM, on a terminal of its own, and checks what it draws.
//
// It plays a game without weather, and one with it. Single screens and keys are tested with a
// ui.Session.
import exec
import net
import settings
import tasks
import extra/tui

// Plays the program's output on `screen`, which is a terminal emulator, until that shows `text`.
fn wait_for(terminal: net.Conn, edit screen: tui.Pane, text: Str) {
  while not screen.frame(0).text().contains(text) {
    output = tasks.limit_waits(10s, () => terminal.next()) catch _ { none }
    _ = screen.push(output else panic("it didn't show {text}, but {screen.frame(0).text()}"))
  }
}

fn main() {
  program = settings.program("PROGRAM") else panic("PROGRAM isn't set")
  options = exec.Start {
    input: :terminal,
    output: :terminal,
    rows: 24,
    columns: 80,
    input_permit: exec.any_input(),
  }

  // To pass arguments, write "{program} ARG" in place of `program`.
  :started(child) = exec.start(program, options) else panic("it didn't start")
  terminal = Exec.stream(child, :input) else panic("it has no terminal")
  var screen = tui.Pane.new(80, 24, 0)
  wait_for(terminal, edit screen, "The Sound of a Leak")
  terminal.add("1".bytes)
  wait_for(terminal, edit screen, "Lodge entrance")

  // Two nights pass as they do for a player, and the rest of a winning game is skipped through.
  terminal.add("Llljjsf ".bytes)
  wait_for(terminal, edit screen, "Day 2 of")
  terminal.add(" ".bytes)
  wait_for(terminal, edit screen, "Day 3 of")
  terminal.add("nnxpHHHhhhkssnnnnnnnn".bytes)
  wait_for(terminal, edit screen, "The wetland holds.")

  // The pond is lowered for the rain with the forecast open, and raised for the drought.
  terminal.add("q4LlljjsnnnnpxHHHhhhkssnvvv".bytes)
  wait_for(terminal, edit screen, "wetland 172, entrance 50 cm, lane dry")
  wait_for(terminal, edit screen, "Now: fair  Next: rain, fair, fair")
  terminal.add("LLLllljppp".bytes)

  // The pipe is picked up by mistake, and put back from elsewhere.
  terminal.add("xHKu".bytes)
  wait_for(terminal, edit screen, "Put back the pipe that you picked up, at 125 cm.")
  wait_for(terminal, edit screen, "wetland 157, entrance 46 cm, lane dry")
  terminal.add("nnxppnpnxpnxn".bytes)
  wait_for(terminal, edit screen, "After 11 nights")
  wait_for(terminal, edit screen, "The wetland holds.")
  terminal.add("qq".bytes)

  // Read to the end, since it can't end while the terminal's buffer is full.
  while tasks.limit_waits(10s, () => terminal.next()) is not none {}
  if not exec.wait_for_end(child) is :exited(0) { panic("it didn't end cleanly") }
}
