// The game on a screen with no terminal, for tests and scripts to type into and to read.
//
// It isn't a .tests file, because a script can't import one.
import extra/term_ui as ui
import extra/tui { Frame, Run }
import /src/app { App }
import /src/boat { Boat, tick }
import /src/crew { player }
import /src/instruments { panel_rows }
import /src/view

pub const left = "\x1b[D"
pub const right = "\x1b[C"
pub const up = "\x1b[A"
pub const down = "\x1b[B"
pub const enter = "\r"

// The columns and rows of the smallest terminal that shows the race.
pub const smallest = (60, 16)

// Keys, each with the time on the header's clock at which it's pressed.
pub type Script = List<(Duration, Text)>

// The whole screen, with its colors.
pub type Picture = List<List<Run>>

pub data Game { app: App, session: ui.Session }

pub fn Game.showing(take app: App, size: (Int, Int) = (80, 24)) -> Game {
  var game = Game { app, session: ui.Session.new(size) }
  _ = game.frame()
  game
}

pub fn Game.at_briefing(seed: Int = 1, size: (Int, Int) = (80, 24)) -> Game {
  Game.showing(App.new(seed), size)
}

pub fn Game.at_countdown(seed: Int = 1, size: (Int, Int) = (80, 24)) -> Game {
  var game = Game.at_briefing(seed, size)
  game.type_keys(enter)
  game
}

// Runs the view, which handles any keys and ticks that are due.
fn Game.frame(edit self) -> Frame {
  @session.render((edit provider) => with ui.View = edit provider { view.show(edit @app) })
}

pub fn Game.type_keys(edit self, keys: Str) {
  @session.send_keys(keys)
  _ = @frame()
}

// Lets real time pass, and draws a frame at each tick.
pub fn Game.wait(edit self, time: Duration) {
  for _ in 0..time / tick {
    @session.advance(tick)
    _ = @frame()
  }
}

// Sails on until the clock says `until`, and presses the keys that fall due before then. It draws
// only at a key, so it's much quicker than waiting.
pub fn Game.play(edit self, script: Script, until: Duration) {
  while @app.race.clock < until {
    if @app.phase is not :sailing { panic("the race stopped at {@app.race.clock}") }
    for (moment, keys) in script {
      if moment == @app.race.clock { @type_keys(keys) }
    }

    @app.advance()
  }
}

// Retires at once, from a briefing or in a race, and waits for the results.
pub fn Game.sit_out_race(edit self) {
  @type_keys(enter + "pr")
  while @app.phase is :sailing { @app.advance() }
}

pub fn Game.boat(self) -> Boat { @app.race.entries[player].boat }

pub fn Game.screen(edit self) -> Text { @frame().text() }

pub fn Game.picture(edit self) -> Picture { @frame().runs() }

// The screen's rows, with one space between their words.
pub fn Game.rows(edit self) -> List<Text> {
  @screen().lines().map(line => line.words().list().join(" "))
}

// The middle of the header: what the player has to do next, or the debrief's leg.
pub fn Game.title(edit self) -> Text { copy @screen().split_text("   ").list()[1] }

// What's between a card's sides, however it's wrapped.
pub fn Game.card(edit self) -> Text {
  screen = @screen()
  rows = screen.lines().filter_map(line => line.split_text("│").get(1))
  rows.flat_map(row => row.words().list()).join(" ")
}

pub fn Game.card_has(edit self, phrases: [Str]) -> Bool {
  card = @card()
  phrases.all(phrase => card.contains(phrase))
}

// The words that follow a label in the debrief's table.
pub fn Game.cells(edit self, label: Str) -> Text {
  row = @rows().first_where(row => row.starts_with("{label} ")) else panic("there's no {label}")
  row.trim_prefix("{label} ")
}

// The line under the water.
pub fn Game.advice(edit self) -> Text {
  lines = @screen().lines().map(line => copy line)
  copy lines[lines.size - panel_rows - 2]
}

pub fn Game.bottom_row(edit self) -> Text {
  @screen().lines().last() else panic("there's a screen")
}
