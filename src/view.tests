// A Session runs the view with no terminal.
import ./crew { player }
import ./geometry { turned }
import ./race

const left = "\x1b[D"
const right = "\x1b[C"
const up = "\x1b[A"
const down = "\x1b[B"

type Game { app: App, session: ui.Session }

fn Game.new(size: (Int, Int) = (80, 24)) -> Game {
  var game = Game { app: App.new(1), session: ui.Session.new(size) }
  _ = game.screen()
  game
}

fn Game.screen(edit self) -> Text {
  @session.render((edit provider) => with ui.View = edit provider { show(edit @app) }).text()
}

fn Game.type_keys(edit self, keys: Str) {
  @session.send_keys(keys)
  _ = @screen()
}

fn Game.wait(edit self, time: Duration) {
  for _ in 0..time.ms() / tick.ms() {
    @session.advance(tick)
    _ = @screen()
  }
}

fn Game.boat(self) -> boat.Boat { @app.race.entries[player].boat }

test "the race moves in real time" {
  var game = Game.new()
  game.wait(1s)
  expect game.app.race.clock == 1s - race.countdown
}

test "single keys steer" {
  (key, turn) = each((left, -5), ("a", -5), (right, 5), ("D", 5))
  var game = Game.new()
  before = game.boat().heading
  game.type_keys(key)
  expect game.boat().aim() == turned(before, turn)
}

test "a single key tacks, to the same angle on the other side of the boat's own wind" {
  var game = Game.new()
  wind_from = game.app.race.air_for(player).from
  angle = boat.wind_angle(game.boat().heading, wind_from)
  game.type_keys(each(" ", "t"))
  expect game.boat().aim() == turned(wind_from, angle)
}

test "single keys trim the sail" {
  (key, notches) = each((up, -1), ("w", -1), (down, 1), ("s", 1))
  var game = Game.new()
  before = game.boat().sheet
  game.type_keys(key)
  expect game.boat().sheet == before + notches
}

test "nothing moves during a pause, and the race goes on after it" {
  var game = Game.new()
  game.type_keys("p")
  (before, entries) = (game.screen(), game.app.race.entries)
  game.type_keys(left + up)
  game.wait(1s)
  expect game.screen() == before and game.app.race.entries == entries

  game.type_keys("p")
  game.wait(100ms)
  expect game.app.race.clock == 100ms - race.countdown
}
