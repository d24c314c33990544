// What the header tells the player to do, and the chart's word at the gun, which has to agree.
import /test/game { Game, Script, left, up }
import /test/races { wide_rounding }
import ./boat { tick }
import ./course { courses }
import ./crew { player }
import ./geometry { at_meters }
import ./instruments { header, moments_of }
import ./race {
  Race, close_hauled_at, credit_track, move_player, race_between, race_on_last_leg, set_clock,
}

// What the header tells the player to do.
fn Race.orders(self) -> Text { header(self, 1)[1].text.trim() }

// What the chart has in white on red, and in black on green.
fn Game.signals(edit self) -> (Text, Text) {
  runs = @picture().flat_map(row => row)
  red = runs.filter(run => run.style.background == :rgb(215, 0, 0))
  green = runs.filter(run => run.style.background == :rgb(130, 255, 130) and run.style.bold)
  expect red.all(run => run.style.color == :rgb(255, 255, 255))
  expect green.all(run => run.style.color == :rgb(0, 0, 0))
  (red.map(run => run.text).join(""), green.map(run => run.text).join(""))
}

// The header's orders in the 2 seconds after the gun, each with the chart's word, as they change.
fn calls_after_gun(seed: Int, script: Script) -> List<Text> {
  var game = Game.at_countdown(seed), calls = List<Text>()
  for ticks in 0..2s / tick {
    game.play(script, until: tick * ticks)
    (red, green) = game.signals()
    calls.push("{game.title()}:{red}{green}")
  }

  calls.dedup()
  calls
}

test "the header sends a player who is over the line early back behind it" {
  var game = Game.at_countdown(seed: 7, size: each((80, 24), (60, 16)))
  game.type_keys(up + up + up)
  game.wait(5s)
  expect game.screen().starts_with(" Gun in 10   Stay behind the line ")
  game.wait(8s)
  expect game.screen().starts_with(" Gun in 2   Go back behind the line ")
  game.wait(7s)
  expect game.screen().starts_with(" 0:05   Go back behind the line ")
}

test "the header sends a player who passed outside the line back, and then on again" {
  var race = race_between([close_hauled_at(at_meters(190, 90))])
  for (x, y, orders) in [
    (180, 90, "Go back behind the line"),
    (190, 90, "Go! Cross the line"),
    (190, 50, "Go! Cross the line"),
    (180, 50, "Leave mark 1 to port (left)"),
  ] {
    move_player(edit race, x, y)
    expect race.orders() == orders
  }
}

// In meters, on the line at x = 186 or to either side of it, and from shore to shore.
type NearLine = Int where 183 <= it <= 189
type Northing = Int where 0 <= it <= 110
type Seconds = Int where 0 <= it <= 6

test "the header says to go back exactly when the player has to, wherever they sail" (
  legs: List<(NearLine, Northing, Seconds)>,
) {
  var race = Race.new(courses[each(0..courses.size)], 1)
  for (x, y, seconds) in legs {
    move_player(edit race, x, y)
    set_clock(edit race, race.clock + 1s * seconds)
    if race.entries[player].progress.has_started {
      expect race.orders().starts_with("Leave mark 1 to ")
    } else if x < 186 {
      expect race.orders() == "Go back behind the line"
    } else {
      expect race.orders()
        == if race.clock < 0s { "Stay behind the line" } else { "Go! Cross the line" }
    }
  }

  race.retire(player)
  expect race.orders() == "Retired"
}

test "for 2 seconds after the gun, the chart says BACK to a player who is over, or else GO" {
  (keys, red, green) = each((up + up + up, " BACK ", ""), ("", "", " GO "))
  var game = Game.at_countdown(seed: 7, size: each((80, 24), (60, 16), (120, 40)))
  game.type_keys(keys)
  while game.app.race.clock < 0s - tick { game.app.advance() }
  expect game.signals() == ("", "")

  for ticks in 0..40 {
    game.wait(tick)
    expect game.screen().starts_with(" 0:0{ticks / 20} ")
    expect game.signals() == (red, green)
  }

  game.wait(tick)
  expect game.screen().starts_with(" 0:02 ") and game.signals() == ("", "")
}

test "the chart's word follows the header, as a boat starts, misses the line or dips back" {
  (go, back) = ("Go! Cross the line: GO ", "Go back behind the line: BACK ")
  trim = up + up + up
  expect calls_after_gun(7, [(0s - 9s, trim)]) == [go, "Leave mark 1 to port (left): GO "]
  expect calls_after_gun(3, [(0s - 15s, left + left), (0s - 9s, trim)]) == [go, back]

  turning_back = List.filled_by(4, step => (250ms * step - 1500ms, left.repeat(6)))
  expect calls_after_gun(7, [(0s - 15s, trim)] + turning_back) == [back, go]
}

test "BACK stays during a pause, and goes when the player retires" {
  var game = Game.at_countdown(seed: 7)
  game.type_keys(up + up + up)
  while not game.app.race.gun_has_fired() { game.app.advance() }
  game.type_keys("p")
  expect game.signals() == (" BACK ", "")
  game.type_keys("r")
  expect game.screen().starts_with(" 0:00   Retired ") and game.signals() == ("", " GO ")
}

test "the header names the side that counts" {
  index = each(0..courses.size)
  for race in moments_of(index) {
    if race.goal(player) is :round(mark) {
      side = if mark.leave_to is :port { "port (left)" } else { "starboard (right)" }
      expect header(race, index + 1)
        .any(part => part.text.ends_with("mark {mark.number} to {side}"))
    }
  }
}

test "the line makes no difference to the header on the run to mark 2" {
  var race = race_between([close_hauled_at(at_meters(20, 50))])
  credit_track(edit race, player, [(190, 50), (180, 50), (20, 60), (20, 50)])
  for x in [180, 190] {
    move_player(edit race, x, 50)
    expect race.orders() == "Leave mark 2 to port (left)"
  }
}

test "the header sends a player who has missed the finish line back behind it" {
  var game = Game.at_countdown(1012, each((80, 24), (60, 16)))
  turning_back = [216s, 217s, 218s, 219s].map(moment => (moment, "a".repeat(6)))
  script = wide_rounding + [(205s, " ")] + turning_back
  for (moment, task) in [
    (193s, "Cross the finish line"),
    (209s, "Go back behind the finish line"),
    (225s, "Go back behind the finish line"),
    (235s, "Cross the finish line"),
  ] {
    game.play(script, until: moment)
    expect game.title() == task and game.app.race.entries[player].status is :racing
  }
}

test "the header sends a player back from the far side of the finish, wherever they sail" (
  legs: List<(NearLine, Northing)>,
) {
  course = courses[each(0..courses.size)]
  var race = race_on_last_leg(course)
  for (x, y) in legs {
    told = race.orders()
    move_player(edit race, x, y)
    if race.entries[player].progress.has_finished {
      expect told == "Cross the finish line"
      return
    }

    is_on_far_side = if course.name == "Second Chance" { x > 186 } else { x < 186 }
    expect race.orders()
      == if is_on_far_side { "Go back behind the finish line" } else { "Cross the finish line" }
  }
}

test "Second Chance finishes eastward, and its header says so in full at 60 columns" {
  var race = race_on_last_leg(courses[2])
  for (x, y, orders) in [
    (180, 90, "Cross the finish line"),
    (190, 90, "Go back behind the finish line"),
    (190, 50, "Go back behind the finish line"),
    (180, 50, "Cross the finish line"),
    (190, 50, "Finished"),
  ] {
    move_player(edit race, x, y)
    row = header(race, 3).map(part => part.text).join("")
    expect race.orders() == orders and row.first_bytes(59).contains(orders)
  }
}
