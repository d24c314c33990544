// Checks that keys cost about the same whatever the coach is saying.
//
// This is a script because a test's clocks are simulated. It runs the view with no terminal, so it
// needn't wait for a race to reach each scene.
import random
import unix { Process }
import ./game { Game, Script }
import ./races { beat_to_mark_1, run_to_mark_2 }

data Scene { seed: Int, script: Script, clock: Duration, advice: Text }

fn game_at(scene: Scene) -> Game {
  var game = Game.at_countdown(scene.seed)
  game.play(scene.script, until: scene.clock)
  if game.advice() != scene.advice { panic("no {scene.advice}") }
  game
}

// The processor's time, in microseconds for each key.
fn cost_of(keys: Str, scene: Scene) -> Int {
  var game = game_at(scene)
  start = Process.read_clock(:thread)
  game.type_keys(keys + "p")
  elapsed = Process.read_clock(:thread) - start
  if not game.screen().contains("Paused.") { panic("p was dropped") }
  elapsed / 1000 / keys.size
}

fn expect_to_be_cheap(keys: Str, scene: Scene) {
  cost = cost_of(keys, scene)
  usual = cost_of("s".repeat(200), flapping)
  if cost > 2 * usual {
    panic("{keys[..6]}… took {cost} µs a key at \"{scene.advice}\", and {usual} is usual")
  }
}

// The coach has no tack to try here.
const flapping = Scene {
  seed: 7,
  script: [],
  clock: 1s,
  advice: "Your sail is flapping. Press ↑ to trim it in.",
}

const headed = Scene {
  seed: 7,
  script: [(0s - 9s, "www")],
  clock: 1s,
  advice: "The wind has swung against you. The other tack gains more.",
}

const on_the_wrong_tack = Scene {
  seed: 303,
  script: beat_to_mark_1 + [(53_600ms, " ")],
  clock: 54_500ms,
  advice: "You can get there on the other tack. Press space.",
}

const in_bad_air = Scene {
  seed: 303,
  script: run_to_mark_2,
  clock: 85s,
  advice: "You're in another boat's wind shadow. Tack or steer clear.",
}

const in_irons = Scene {
  seed: 303,
  script: [(0s - 5s, "www"), (13s, " "), (20s, "aaaaaa")],
  clock: 20_500ms,
  advice: "You're pointing into the wind. Steer away, or press space.",
}

const ashore = Scene {
  seed: 303,
  script: run_to_mark_2,
  clock: 126s,
  advice: "You're scraping along the shore. Tack or steer away.",
}

const ashore_past_a_mark = Scene {
  seed: 303,
  script: run_to_mark_2 + [(127s, "aaaaaa")],
  clock: 129s,
  advice: "You're scraping along the shore. Steer away.",
}

fn main() {
  // Keys that change nothing, or undo each other, leave the advice on the screen.
  for scene in [headed, on_the_wrong_tack, in_bad_air, in_irons, ashore, ashore_past_a_mark] {
    for pair in ["sw", "ad", "  "] { expect_to_be_cheap(pair.repeat(150), scene) }
  }

  expect_to_be_cheap("w".repeat(3000), headed)
  expect_to_be_cheap("s".repeat(3000), in_bad_air)

  // At the shore, no key changes the subject, so this has the most tacks to try.
  var rng = random.new(1), jumble = ""
  for _ in 0..3000 { jumble.push("adws "[rng.below(5)]) }
  expect_to_be_cheap(jumble, ashore)
}
