// Checks that keys cost about the same whatever the coach is saying.
//
// This is a script because a test's clocks are simulated. It runs the view with no terminal, so it
// needn't wait for a race to reach each scene.
import random
import unix { Process }
import extra/term_ui as ui
import /src/app { App }
import /src/view

type Game { app: App, session: ui.Session }

// Returns the screen.
fn Game.type_keys(edit self, keys: Str) -> Text {
  @session.send_keys(keys)
  @session.render((edit provider) => with ui.View = edit provider { view.show(edit @app) }).text()
}

// Keys, each with the time on the header's clock at which it's pressed.
type Script = List<(Duration, Text)>

data Scene { seed: Int, script: Script, clock: Duration, advice: Text }

fn Game.at(scene: Scene) -> Game {
  var game = Game { app: App.new(scene.seed), session: ui.Session.new((80, 24)) }
  _ = game.type_keys("\r")
  while game.app.race.clock < scene.clock {
    for (time, keys) in scene.script {
      if time == game.app.race.clock { _ = game.type_keys(keys) }
    }

    game.app.advance()
  }

  if not game.type_keys("").contains("\n{scene.advice}\n") { panic("no {scene.advice}") }
  game
}

// The processor's time, in microseconds for each key.
fn cost_of(keys: Str, scene: Scene) -> Int {
  var game = Game.at(scene)
  start = Process.read_clock(:thread)
  if not game.type_keys(keys + "p").contains("Paused.") { panic("p was dropped") }
  (Process.read_clock(:thread) - start) / 1000 / keys.size
}

fn expect_to_be_cheap(keys: Str, scene: Scene) {
  cost = cost_of(keys, scene)
  usual = cost_of("s".repeat(200), flapping)
  if cost > 2 * usual {
    panic("{keys[..6]}… took {cost} µs a key at \"{scene.advice}\", and {usual} is usual")
  }
}

const to_mark_2: Script = [
  (0s - 5s, "www"),
  (13s, " "),
  (46s, " "),
  (58s, "aaaaaasss"),
  (59s, "aaaaaass"),
  (60s, "aaaaaass"),
  (61s, "aaaaaas"),
  (102s, "aaa"),
]

// The coach has no tack to try here.
const flapping = Scene {
  seed: 7,
  script: [],
  clock: 1s,
  advice: "Your sail is flapping. Press ↑ to trim it in.",
}

const headed = Scene {
  seed: 7,
  script: [(0s - 9s, "www")],
  clock: 1s,
  advice: "The wind has swung against you. The other tack gains more.",
}

const on_the_wrong_tack = Scene {
  seed: 303,
  script: [(0s - 5s, "www"), (13s, " "), (46s, " "), (53_600ms, " ")],
  clock: 54_500ms,
  advice: "You can get there on the other tack. Press space.",
}

const in_bad_air = Scene {
  seed: 303,
  script: to_mark_2,
  clock: 85s,
  advice: "You're in another boat's wind shadow. Tack or steer clear.",
}

const in_irons = Scene {
  seed: 303,
  script: [(0s - 5s, "www"), (13s, " "), (20s, "aaaaaa")],
  clock: 20_500ms,
  advice: "You're pointing into the wind. Steer away, or press space.",
}

const ashore = Scene {
  seed: 303,
  script: to_mark_2,
  clock: 126s,
  advice: "You're scraping along the shore. Tack or steer away.",
}

const ashore_past_a_mark = Scene {
  seed: 303,
  script: to_mark_2 + [(127s, "aaaaaa")],
  clock: 129s,
  advice: "You're scraping along the shore. Steer away.",
}

fn main() {
  // Keys that change nothing, or undo each other, leave the advice on the screen.
  for scene in [headed, on_the_wrong_tack, in_bad_air, in_irons, ashore, ashore_past_a_mark] {
    for pair in ["sw", "ad", "  "] { expect_to_be_cheap(pair.repeat(150), scene) }
  }

  expect_to_be_cheap("w".repeat(3000), headed)
  expect_to_be_cheap("s".repeat(3000), in_bad_air)

  // At the shore, no key changes the subject, so this has the most tacks to try.
  var rng = random.new(1), jumble = ""
  for _ in 0..3000 { jumble.push("adws "[rng.below(5)]) }
  expect_to_be_cheap(jumble, ashore)
}
