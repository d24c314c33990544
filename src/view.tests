// What each key does, and what the screen says of the keys.
import /test/game { Game, down, enter, left, right, smallest, up }
import ./crew { player }
import ./geometry { turned }

type Input =
  | left
  | right
  | up
  | down
  | tack
  | pause
  | retire
  | again
  | proceed
  | debrief
  | resize(u8, u8)

type Inputs = List<Input> where it.size <= 12

fn Game.give(edit self, input: Input) {
  match input {
    :left => @type_keys(left)
    :right => @type_keys(right)
    :up => @type_keys(up)
    :down => @type_keys(down)
    :tack => @type_keys(" ")
    :pause => @type_keys("p")
    :retire => @type_keys("r")
    :again => @type_keys("g")
    :proceed => @type_keys(enter)
    :debrief => @type_keys("v")
    :resize(columns, rows) => @session.resize((Int(columns) / 2, Int(rows) / 6))
  }
}

test "single keys steer" {
  (key, turn) = each((left, -5), ("a", -5), (right, 5), ("D", 5))
  var game = Game.at_countdown()
  before = game.boat().heading
  game.type_keys(key)
  expect game.boat().aim() == turned(before, turn)
}

test "a single key tacks, to the same angle on the other side of the boat's own wind" {
  var game = Game.at_countdown()
  wind_from = game.app.race.air_for(player).from
  angle = boat.wind_angle(game.boat().heading, wind_from)
  game.type_keys(each(" ", "t"))
  expect game.boat().aim() == turned(wind_from, angle)
}

test "single keys trim the sail" {
  (key, notches) = each((up, -1), ("w", -1), (down, 1), ("s", 1))
  var game = Game.at_countdown()
  before = game.boat().sheet
  game.type_keys(key)
  expect game.boat().sheet == before + notches
}

test "r retires only during a pause" {
  var game = Game.at_countdown()
  game.type_keys("r")
  expect game.app.race.entries[player].status is :racing
  game.type_keys("pr")
  expect game.app.race.entries[player].status is :retired
}

test "a terminal that's too small says what it needs, and the keys still work there" {
  var game = Game.at_briefing(seed: 7, size: each((59, 16), (60, 15)))
  expect game.screen().words().list().join(" ")
    == "The race waits for a terminal of 60 by 16 or more. Press q to quit."

  game.type_keys(enter + "www")
  game.wait(3s)
  game.session.resize(smallest)
  expect game.screen().starts_with(" Gun in 15 ") and game.screen().contains(" out  good")
}

test "any keys at any size leave a screen that can be drawn" (inputs: Inputs) {
  set_time_limit(120s)
  var game = Game.at_countdown()
  if each(false, true) {
    game.sit_out_race()
    game.type_keys("v")
  }

  for input in inputs {
    game.give(input)
    game.wait(tick)
  }

  game.session.resize((80, 24))
  expect game.bottom_row().ends_with(if game.app.phase is :sailing { "p pause" } else { "q quit" })
}

test "the pause line and the bottom row give all of their keys on the smallest terminal" {
  var game = Game.at_briefing(size: smallest)
  for next in ["next race", "next race", "new series"] {
    game.type_keys(enter + "p")
    expect game.screen().lines().has(" Paused.  p sail on  r retire  g again  q quit")
    game.type_keys("g")
    game.sit_out_race()
    expect game.bottom_row() == "v debrief  g again  Enter {next}  q quit"
    game.type_keys("v")
    expect game.bottom_row() == "←→ rival  ↑↓ leg  v back  g again  Enter {next}  q quit"
    game.type_keys(enter)
  }
}

test "q does nothing in the countdown, in a race or while the rivals finish, but quits in a pause" {
  var game = Game.at_briefing(), untouched = Game.at_briefing()
  q = each("q", "Q")
  for (keys, ticks) in [(enter, 20), (" ", 400), ("pr", 2)] {
    game.type_keys(keys)
    untouched.type_keys(keys)
    for _ in 0..ticks {
      game.app.advance()
      untouched.app.advance()
    }

    game.type_keys(q.repeat(6))
    expect not game.session.has_quit()
    game.wait(100ms)
    untouched.wait(100ms)
    expect game.picture() == untouched.picture()
    expect game.bottom_row() == "←→ steer  ↑ trim in  ↓ ease  space tack  p pause"
  }

  expect game.advice() == "The others are finishing, speeded up."
  game.type_keys("p")
  expect game.advice().contains("q quit") and game.bottom_row().ends_with("p pause  q quit")
  game.type_keys(q)
  expect game.session.has_quit()
}

test "q quits a race at once on a terminal that's too small, and not once it has grown again" {
  var game = Game.at_countdown()
  game.session.resize(each((40, 10), (59, 24), (80, 15), (1, 1), (0, 0)))
  if each(false, true) { _ = game.screen() }
  grows = each(false, true)
  if grows { game.session.resize(smallest) }
  game.type_keys("q")
  expect game.session.has_quit() == not grows
}

test "while the boats are moving, no character that's typed ends the race or the program" {
  set_time_limit(120s)
  var game = Game.at_briefing(size: smallest)
  game.type_keys(enter + each("", "pr"))
  status = game.app.race.entries[player].status
  for letter in 32..127 {
    game.type_keys("{Char(u8(letter))}")
    if game.app.phase is :paused { game.type_keys(enter) }
    expect not game.session.has_quit()
    expect game.app.phase is :sailing and game.app.race.entries[player].status == status
  }
}

test "q quits wherever the boats are still, and the bottom row names it just there" (
  inputs: Inputs,
) {
  set_time_limit(120s)
  var game = Game.at_countdown()
  if each(false, true) { game.sit_out_race() }
  for input in inputs {
    game.give(input)
    game.wait(tick)
  }

  game.session.resize((80, 24))
  is_named = game.bottom_row().ends_with("q quit")
  game.type_keys("q")
  expect game.session.has_quit() == is_named
  expect is_named == (game.app.phase is :briefing | :paused | :results)
}
