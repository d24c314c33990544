// Going again: where g works, and that it leaves nothing of the earlier try.
import /test/game { Game, Picture, down, enter, left, right, up }
import ./app { App, hand_over, sail_race, take_back_helm }
import ./boat { Command }
import ./crew { player }
import ./race
import ./stand_in { autopilot, key_to_steer, press }

// Begins the race that's being briefed, and steers and tacks until the clock says `until`.
fn Game.sail_about(edit self, until: Duration) {
  @type_keys(enter + up + up)
  while @app.race.clock < until {
    for keys in [left, " ", right + right] {
      for _ in 0..100 { @app.advance() }
      @type_keys(keys)
    }
  }
}

type Wait = Int where 0 <= it <= 400  // ticks
type Presses = List<(Wait, Command)> where it.size <= 8

table key_for(command: Command) -> Str {
  :steer_left  => "a"
  :steer_right => "d"
  :trim_in     => "w"
  :ease        => "s"
  :tack        => " "
}

// Sails the race that's being briefed with these keys, and then retires and opens the debrief.
// Returns what the screen showed along the way.
fn Game.sail_try(edit self, presses: Presses) -> List<Picture> {
  var seen: List<Picture> = [@picture()]
  @type_keys(enter)
  for (wait, command) in presses {
    for _ in 0..wait { @app.advance() }
    @type_keys(key_for(command))
    seen.push(@picture())
  }

  @sit_out_race()
  seen.push(@picture())
  @type_keys("v")
  seen + [@picture()]
}

// Rounds mark 1 on the autopilot, and then steers for the nearest rival until that costs a penalty.
fn App.foul_after_first_mark(edit self) {
  @proceed()
  hand_over(edit self, autopilot)
  while @race.entries[player].progress.marks_rounded == 0 { @advance() }

  // Any sooner, the chase would lead back around the mark, and lose the rounding.
  for _ in 0..200 { @advance() }
  take_back_helm(edit self)
  while not @race.entries[player].is_penalized(@race.clock) {
    expect @race.clock < 2m
    boat = @race.entries[player].boat
    others = @race.entries[1..].map(entry => entry.boat.place)
    target = others.min_by(place => boat.place.distance_to(place)) else panic("there are rivals")
    press(edit self, key_to_steer(@race, boat.place.bearing_to(target)))
    @advance()
  }
}

test "g returns to the briefing, and the series goes on as if the try had never been" {
  set_time_limit(120s)
  var game = Game.at_briefing(seed: 7), direct = Game.at_briefing(seed: 7)
  first = game.picture()
  game.sail_about(until: 30s)
  game.type_keys("pg")
  expect game.picture() == first

  game.sit_out_race()
  expect game.card_has(["Ada 2:09.9", "Cy 2:11.9", "Bo 2:13.7", "Dee 2:23.5", "Eli 2:32.6"])
  game.type_keys("v")
  labels = ["Start", "Penalties", "Head to wind", "Trim", "Bad air", "Gusts", "Route", "Time"]
  expect labels.map(label => game.cells(label).trim_prefix("retired ") + " ").join("")
    == "2.1 0.0 3.1 2.6 6.0 -8.2 124.3 129.9 "
  expect game.picture().all(row => row.all(run => run.style.color != crew.sailors[player].color))

  direct.sit_out_race()
  direct.type_keys("v")
  expect game.picture() == direct.picture()

  game.type_keys(enter)
  second = game.picture()
  expect game.screen().contains("Race 2 of 3: The Triangle")
  for until in [0s, 15s, 45s] {
    game.sail_about(until)
    game.type_keys("pg")
    expect game.picture() == second
  }

  game.sit_out_race()
  expect game.card_has([
    "1 Cy 2:13.4 2 1 3 ",
    "2 Bo 2:21.3 3 2 5 ",
    "3 Ada 2:26.3 1 4 5 ",
    "4 Dee 2:24.0 4 3 7 ",
    "5 Eli 2:31.0 5 5 10 ",
    "6 You retired 7 7 14 ",
  ])

  game.type_keys(enter)
  game.sit_out_race()
  expect game.card_has(["Dee 2:57.1", "Bo 3:00.5", "Ada 3:06.0", "Cy 3:11.9", "Eli 3:17.4"])
}

test "g does nothing at a briefing, in the countdown, in a race or while the rivals finish" {
  var game = Game.at_briefing(), untouched = Game.at_briefing()
  for (keys, ticks) in [("", 0), (enter, 20), (" ", 400), ("pr", 2)] {
    game.type_keys(keys)
    untouched.type_keys(keys)
    for _ in 0..ticks {
      game.app.advance()
      untouched.app.advance()
    }

    game.type_keys("gG")
    expect game.picture() == untouched.picture()
    expect game.app.race.entries == untouched.app.race.entries
  }

  expect game.screen().contains("The others are finishing")
}

test "g works in any pause, at the results and in the debrief, with or without Caps Lock" {
  (keys, ticks, then) = each(
    (enter, 0, "p"),
    (enter, 400, "p"),
    (enter + "pr", 2, "p"),
    (enter + "pr", 100, ""),
    (enter + "pr", 100, "v" + down + right),
  )
  var game = Game.at_briefing()
  briefing = game.picture()
  game.type_keys(keys)
  for _ in 0..ticks { game.app.advance() }
  game.type_keys(then + each("g", "G"))
  expect game.picture() == briefing and game.app.series.outcomes.is_empty()
}

test "g after the last race takes back only that race, and the next series is the same" (
  seed: Int,
) {
  set_time_limit(120s)
  var game = Game.at_briefing(seed: seed)
  for _ in 0..2 {
    game.sit_out_race()
    game.type_keys(enter)
  }

  (briefing, standing) = (game.picture(), game.app.series)
  game.sit_out_race()
  results = game.picture()
  var direct = Game.showing(game.app)
  game.type_keys("vg")
  expect game.screen().contains("Race 3 of 3: Second Chance")
  expect game.picture() == briefing and game.app.series == standing

  game.sit_out_race()
  expect game.picture() == results
  game.type_keys(enter)
  direct.type_keys(enter)
  expect game.screen().contains("Race 1 of 3") and game.picture() == direct.picture()
}

test "another try keeps its own time, even if p, g and Enter all come within one frame" {
  var game = Game.at_countdown(), first_try = Game.at_countdown()
  game.wait(1s)
  game.session.advance(each(0ms, 30ms, 49ms, 280ms))
  game.type_keys("pg" + enter)
  for _ in 0..30 {
    expect game.app.race.clock == first_try.app.race.clock
    game.session.advance(10ms)
    first_try.session.advance(10ms)
    expect game.screen() == first_try.screen()
  }
}

test "the same keys at the same moments give the same race, whatever was tried in between" (
  seed: Int,
  presses: Presses,
  others: Presses,
) {
  set_time_limit(120s)
  var game = Game.at_briefing(seed: seed), direct = Game.at_briefing(seed: seed)
  for _ in 1..=3 {
    _ = game.sail_try(others)
    game.type_keys("g")
    expect game.sail_try(presses) == direct.sail_try(presses)
    expect game.app.race.entries == direct.app.race.entries and game.app.series == direct.app.series
    game.type_keys(enter)
    direct.type_keys(enter)
  }
}

test "no rounding or penalty is left over when the player goes again" {
  var game = Game.at_briefing(seed: 7)
  game.app.foul_after_first_mark()
  expect game.screen().contains("Penalty for touching ")
  expect game.app.race.entries[player].progress.marks_rounded == 1

  game.type_keys("pG" + enter)
  screen = game.screen()
  expect screen.starts_with(" Gun in 15   Stay behind the line ")
  expect not screen.lower_ascii().contains("penalty") and game.app.wakes.ripples.is_empty()
  expect game.app.race.entries.all(entry => entry.last_foul is none)

  game.wait(1s)
  expect game.app.race.clock == 1s - race.countdown

  hand_over(edit game.app, autopilot)
  while not game.app.race.entries[player].progress.has_started { game.app.advance() }
  expect game.screen().contains("Leave mark 1 to port")
}

test "a player who has finished can go again, and only the new try is scored and debriefed" {
  set_time_limit(120s)
  var game = Game.at_briefing(seed: 7), direct = Game.at_briefing(seed: 7)
  game.app.proceed()
  hand_over(edit game.app, autopilot)
  while game.app.race.entries[player].status is :racing { game.app.advance() }
  expect game.app.phase is :sailing
  if each(false, true) { game.app.toggle_pause() } else { game.sit_out_race() }
  game.app.go_again()
  expect game.app.phase is :briefing

  sail_race(edit game, give_up_at: 70s)
  sail_race(edit direct, give_up_at: 70s)
  expect game.app.series == direct.app.series and game.app.logbook == direct.app.logbook
}
