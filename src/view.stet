// How the screen is laid out, and what each key does.
import bytes
import extra/term_ui as ui
import extra/tui { Key, Style }
import ./app { App }
import ./boat { Command, tick }
import ./cards
import ./chart
import ./debrief { Step }
import ./debrief_screen
import ./instruments { panel_rows }
import ./styles { faint, highlighted }

const sailing_help = "←→ steer  ↑ trim in  ↓ ease  space tack  p pause"
const pause_help = " Paused.  p sail on  r retire  g again  q quit "

// The gauges and the cards need this much room.
pub const min_columns = 60
const min_rows = 16

// The race makes up for a late frame by at most this many ticks, so that it doesn't leap ahead
// after the program has been suspended.
const max_ticks_per_frame = 6

const alarm = Style { color: :white, background: :red, bold: true }

// This runs again after every key or timer, so change the game only inside a handler. Asking for
// advice is safe anywhere, since it only remembers the answer.
pub fn show(edit app: App) {
  ui.with_size((columns, rows) => {
    is_too_small = columns < min_columns or rows < min_rows
    ui.intercept_keys(
      event => event is :key(key, :plain | :shift) and press(edit app, key, is_too_small)
    )
    if is_too_small {
      ui.text(
        "The race waits for a terminal of {min_columns} by {min_rows} or more. Press q to quit."
      )
      return
    }

    if app.phase is :sailing { keep_time(edit app) }
    if app.debrief is some(debrief) {
      debrief_screen.show(debrief, app.race, app.race_index + 1, app.logbook, rows)
    } else {
      show_race(edit app)
      cards.show(app)
    }

    ui.label(key_help(app, is_too_small), style: faint)
  })
}

// Runs the ticks that are due, which are several if the terminal is slow. `sailed_until` is
// forgotten whenever a frame doesn't call this, so a pause is never made up for.
fn keep_time(edit app: App) {
  ui.with_state(
    "clock",
    "race",
    ui.elapsed(),
    bytes.try_decode<Duration>,
    bytes.encode_to<Duration>,
    (edit sailed_until) => {
      if ui.every("tick", tick) {
        due = (ui.elapsed() - sailed_until).ms() / tick.ms()
        sailed_until += tick * due
        for _ in 0..min(due, max_ticks_per_frame) { app.advance() }
      }
    },
  )
}

fn show_race(edit app: App) {
  ui.styled_text(instruments.header(app.race, app.race_index + 1), wraps: false)
  ui.canvas((edit frame) => chart.draw(edit frame, app.race, app.wakes))
  message_line(edit app)
  ui.canvas(
    height: :fixed(panel_rows),
    (edit frame) => instruments.draw_panel(edit frame, app.race),
  )
}

// q is beside the sailing keys, so it waits until the boats are still. Otherwise a slip of a finger
// could end the series.
fn can_quit(app: App, is_too_small: Bool) -> Bool { app.phase is not :sailing or is_too_small }

fn key_help(app: App, is_too_small: Bool) -> Text {
  keys: Text = if app.phase is :results { results_help(app) } else { sailing_help }
  if can_quit(app, is_too_small) { "{keys}  q quit" } else { keys }
}

fn results_help(app: App) -> Text {
  debrief_keys = if app.debrief is none { "v debrief" } else { "←→ rival  ↑↓ leg  v back" }
  next = if app.series.is_over() { "new series" } else { "next race" }
  "{debrief_keys}  g again  Enter {next}"
}

// A pause covers none of the water, so that the player can study it.
fn message_line(edit app: App) {
  match app.phase {
    :briefing | :results => ui.label("")
    :paused => ui.label(pause_help, style: highlighted)
    :sailing => {
      advice = app.advice()
      ui.label(advice.text(), style: if advice.is_urgent() { alarm } else { Style {} })
    }
  }
}

table command_for(key: Key) -> Command? {
  :left or :char('a')      => :steer_left
  :right or :char('d')     => :steer_right
  :up or :char('w')        => :trim_in
  :down or :char('s')      => :ease
  :char(' ') or :char('t') => :tack
  else                     => none
}

table step_for(key: Key) -> Step? {
  :left or :char('a')  => :previous_rival
  :right or :char('d') => :next_rival
  :up or :char('w')    => :previous_leg
  :down or :char('s')  => :next_leg
  else                 => none
}

// Returns false if the key means nothing.
fn press(edit app: App, typed: Key, is_too_small: Bool) -> Bool {
  // Caps Lock shouldn't cost anyone a race.
  key: Key = if typed is :char(letter) { :char(letter.lower_ascii()) } else { typed }
  match key {
    :char('q') => if can_quit(app, is_too_small) { ui.quit() }
    :char('p') => app.toggle_pause()
    :char('r') => app.retire()
    :char('g') => app.go_again()
    :char('v') => app.toggle_debrief()
    :enter => app.proceed()
    _ if app.debrief is not none => app.browse_debrief(step_for(key) else return false)
    else => app.command(command_for(key) else return false)
  }

  true
}
