// Types into the built program, PROGRAM, on a terminal of its own, and checks what it draws.
//
// It starts a race, tacks, retires, opens the debrief, goes again, pauses and quits. In a second
// run, it pastes a burst of keys. src/view.tests has the tests of whole screens.
import exec
import net
import tasks
import extra/tui

// Plays the program's output on `screen`, which is a terminal emulator, until that shows `text`.
fn wait_for(terminal: net.Conn, edit screen: tui.Pane, text: Str, patience: Duration = 10s) {
  while not screen.frame(0).text().contains(text) {
    output = tasks.limit_waits(patience, () => terminal.next()) catch _ { none }
    _ = screen.push(output else panic("it didn't show {text}, but {screen.frame(0).text()}"))
  }
}

fn sail_and_go_again(terminal: net.Conn, edit screen: tui.Pane) {
  terminal.add("\r ".bytes)
  wait_for(terminal, edit screen, "↖@")
  wait_for(terminal, edit screen, "Gun in 13")

  // The rivals finish the race without the player.
  terminal.add("pr".bytes)
  wait_for(terminal, edit screen, "After race 1 of 3")
  terminal.add("vw".bytes)
  wait_for(terminal, edit screen, "Leg 3, to the finish")
  terminal.add("G".bytes)
  wait_for(terminal, edit screen, "Race 1 of 3")
  terminal.add("\rq".bytes)
  wait_for(terminal, edit screen, "Gun in 14")
  terminal.add("pq".bytes)
}

// Pastes 3,000 letters, and returns how long it then takes to pause the race.
fn pause_after_burst(terminal: net.Conn, edit screen: tui.Pane) -> Duration {
  start = Clock.monotonic()
  terminal.add(("w".repeat(3000) + "p").bytes)
  wait_for(terminal, edit screen, "Paused.", patience: 2m)
  Clock.monotonic() - start
}

// The tip comes with seed 7.
fn paste_during_a_tip(terminal: net.Conn, edit screen: tui.Pane) {
  terminal.add("\r".bytes)
  with_no_tip = pause_after_burst(terminal, edit screen)

  terminal.add("g\r".bytes)
  wait_for(terminal, edit screen, "Gun in 9")
  terminal.add("www".bytes)
  wait_for(terminal, edit screen, " 0:01 ")
  wait_for(terminal, edit screen, "The other tack gains more.")

  // Only a machine that's slow with any keys gets more than 3 seconds.
  delay = pause_after_burst(terminal, edit screen)
  if delay > max(3s, with_no_tip * 2) { panic("p took {delay}, and {with_no_tip} with no tip") }
  terminal.add("q".bytes)
}

// `play` begins at the first briefing, and has to quit.
fn run<E>(command: exec.Command, play: fn(net.Conn, edit tui.Pane) fails E) {
  options = exec.Start {
    input: :terminal,
    output: :terminal,
    rows: 24,
    columns: 80,
    input_permit: exec.any_input(),
  }

  :started(child) = exec.start(command, options) else panic("it didn't start")
  terminal = Exec.stream(child, :input) else panic("it has no terminal")
  var screen = tui.Pane.new(80, 24, 0)
  wait_for(terminal, edit screen, "Race 1 of 3")
  play(terminal, edit screen)

  // Read to the end, since it can't end while the terminal's buffer is full.
  while tasks.limit_waits(10s, () => terminal.next()) is not none {}
  if not exec.wait_for_end(child) is :exited(0) { panic("it didn't end cleanly") }
}

fn main() {
  program = Env.get("PROGRAM") else panic("PROGRAM isn't set")
  run("{program}", sail_and_go_again)
  run("{program} --seed 7", paste_during_a_tip)
}
