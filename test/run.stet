// Types into the built program, PROGRAM, on a terminal of its own, and checks what it draws.
//
// It starts a race, tacks, retires, opens the debrief, goes again, pauses and quits.
// src/view.tests has the tests of whole screens.
import exec
import net
import settings
import tasks
import extra/tui

// Plays the program's output on `screen`, which is a terminal emulator, until that shows `text`.
fn wait_for(terminal: net.Conn, edit screen: tui.Pane, text: Str) {
  while not screen.frame(0).text().contains(text) {
    output = tasks.limit_waits(10s, () => terminal.next()) catch _ { none }
    _ = screen.push(output else panic("it didn't show {text}, but {screen.frame(0).text()}"))
  }
}

fn main() {
  program = settings.program("PROGRAM") else panic("PROGRAM isn't set")
  options = exec.Start {
    input: :terminal,
    output: :terminal,
    rows: 24,
    columns: 80,
    input_permit: exec.any_input(),
  }

  :started(child) = exec.start(program, options) else panic("it didn't start")
  terminal = Exec.stream(child, :input) else panic("it has no terminal")
  var screen = tui.Pane.new(80, 24, 0)
  wait_for(terminal, edit screen, "Race 1 of 3")
  terminal.add("\r ".bytes)
  wait_for(terminal, edit screen, "↖@")
  wait_for(terminal, edit screen, "Gun in 13")

  // The rivals finish the race without the player.
  terminal.add("pr".bytes)
  wait_for(terminal, edit screen, "After race 1 of 3")
  terminal.add("vw".bytes)
  wait_for(terminal, edit screen, "Leg 3, to the finish")
  terminal.add("G".bytes)
  wait_for(terminal, edit screen, "Race 1 of 3")
  terminal.add("\rq".bytes)
  wait_for(terminal, edit screen, "Gun in 14")
  terminal.add("pq".bytes)

  // Read to the end, since it can't end while the terminal's buffer is full.
  while tasks.limit_waits(10s, () => terminal.next()) is not none {}
  if not exec.wait_for_end(child) is :exited(0) { panic("it didn't end cleanly") }
}
