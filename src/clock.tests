// When the race moves, and that it then keeps real time.
import /test/game { Game, enter, left, up }
import ./boat { tick }
import ./race

test "the race moves in real time" {
  var game = Game.at_countdown()
  game.wait(1s)
  expect game.app.race.clock == 1s - race.countdown
}

test "the race keeps real time on a terminal that takes 100 ms to draw a frame" {
  var game = Game.at_countdown()
  for _ in 0..20 {
    game.session.advance(100ms)
    _ = game.screen()
  }

  expect game.app.race.clock == 2s - race.countdown
}

type FrameMs = Int where 1 <= it <= 250
type Spell = frame(FrameMs) | pause(u16) | shrink(u16)
type Spells = List<Spell> where it.size <= 30

test "the clock counts the time spent sailing, however unevenly the frames come" (spells: Spells) {
  set_time_limit(120s)
  var game = Game.at_countdown(), sailed = 0s, breaks = 0
  for spell in spells {
    match spell {
      :frame(ms) => {
        game.session.advance(1ms * ms)
        sailed += 1ms * ms
      }
      :pause(ms) => {
        game.type_keys("p")
        game.session.advance(1ms * Int(ms))
        game.type_keys("p")
        breaks += 1
      }
      :shrink(ms) => {
        game.session.resize((40, 10))
        _ = game.screen()
        game.session.advance(1ms * Int(ms))
        game.session.resize((80, 24))
        breaks += 1
      }
    }

    // It's never ahead. It may lag by the time since the last beat, and by the part of a tick that
    // was left over at that beat. A break loses only that much.
    _ = game.screen()
    behind_by = sailed - (game.app.race.clock + race.countdown)
    expect 0s <= behind_by < tick * 2 * (breaks + 1)
  }
}

test "the race doesn't leap ahead after the program has been suspended" {
  var game = Game.at_countdown()
  game.session.advance(1m)
  _ = game.screen()
  game.wait(1s)
  expect game.app.race.clock == 1300ms - race.countdown
}

test "nothing moves during a pause, and the race goes on after it" {
  var game = Game.at_countdown()
  game.type_keys("p")
  (before, entries) = (game.screen(), game.app.race.entries)
  game.type_keys(left + up)
  game.wait(1s)
  expect game.screen() == before and game.app.race.entries == entries

  game.type_keys("p")
  game.wait(100ms)
  expect game.app.race.clock == 100ms - race.countdown
}

test "Enter also ends a pause" {
  var game = Game.at_countdown(seed: 7)
  game.type_keys("P")
  game.wait(2s)
  expect game.advice().starts_with(" Paused. ") and game.screen().starts_with(" Gun in 15 ")

  game.type_keys(enter)
  game.wait(1s)
  expect game.screen().starts_with(" Gun in 14 ") and not game.screen().contains("Paused.")
  expect game.bottom_row() == "←→ steer  ↑ trim in  ↓ ease  space tack  p pause"
}

test "the clock waits for the briefing to be read" {
  var game = Game.at_briefing()
  game.wait(200ms)
  expect game.screen().contains("Race 1 of 3: Up and Back")
    and game.screen().contains("1, 2 to port")
  expect game.app.race.clock == 0s - race.countdown
}

test "the race waits while the terminal is too small" {
  var game = Game.at_countdown()
  game.session.resize(each((59, 24), (80, 15), (1, 1)))
  _ = game.screen()
  game.wait(500ms)
  expect game.app.race.clock == 0s - race.countdown

  game.session.resize((60, 16))
  expect game.screen().contains("p pause") and game.screen().contains("6@ ")
  game.wait(100ms)
  expect game.app.race.clock == 100ms - race.countdown
}
