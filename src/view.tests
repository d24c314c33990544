import /test/game { Game, Picture, Script, down, enter, left, right, smallest, up }
import ./crew { player }
import ./geometry { turned }
import ./race

test "the race moves in real time" {
  var game = Game.at_countdown()
  game.wait(1s)
  expect game.app.race.clock == 1s - race.countdown
}

test "single keys steer" {
  (key, turn) = each((left, -5), ("a", -5), (right, 5), ("D", 5))
  var game = Game.at_countdown()
  before = game.boat().heading
  game.type_keys(key)
  expect game.boat().aim() == turned(before, turn)
}

test "a single key tacks, to the same angle on the other side of the boat's own wind" {
  var game = Game.at_countdown()
  wind_from = game.app.race.air_for(player).from
  angle = boat.wind_angle(game.boat().heading, wind_from)
  game.type_keys(each(" ", "t"))
  expect game.boat().aim() == turned(wind_from, angle)
}

test "single keys trim the sail" {
  (key, notches) = each((up, -1), ("w", -1), (down, 1), ("s", 1))
  var game = Game.at_countdown()
  before = game.boat().sheet
  game.type_keys(key)
  expect game.boat().sheet == before + notches
}

test "nothing moves during a pause, and the race goes on after it" {
  var game = Game.at_countdown()
  game.type_keys("p")
  (before, entries) = (game.screen(), game.app.race.entries)
  game.type_keys(left + up)
  game.wait(1s)
  expect game.screen() == before and game.app.race.entries == entries

  game.type_keys("p")
  game.wait(100ms)
  expect game.app.race.clock == 100ms - race.countdown
}

test "Enter also ends a pause" {
  var game = Game.at_countdown(seed: 7)
  game.type_keys("P")
  game.wait(2s)
  expect game.advice().starts_with(" Paused. ") and game.screen().starts_with(" Gun in 15 ")

  game.type_keys(enter)
  game.wait(1s)
  expect game.screen().starts_with(" Gun in 14 ") and not game.screen().contains("Paused.")
  expect game.bottom_row() == "←→ steer  ↑ trim in  ↓ ease  space tack  p pause"
}

test "the clock waits for the briefing to be read" {
  var game = Game.at_briefing()
  game.wait(200ms)
  expect game.screen().contains("Race 1 of 3: Up and Back")
    and game.screen().contains("1, 2 to port")
  expect game.app.race.clock == 0s - race.countdown
}

const first_briefing = [
  "You are the yellow boat, @. Dots show your aim.",
  "The wind is from the left. To sail against it, zigzag at 45°, and press space to change tack.",
  "Keep the sail's ● on the ○ of its gauge. Dark water is a gust. Pale haze is bad air.",
  "Give way if you're on port tack, tacking, behind or to windward. Touching then costs a penalty.",
  "Cross the dotted line after the gun. Leave marks 1, 2 to port (left).",
  "Finish across the same line. Press Enter to begin the countdown.",
].join(" ")

test "the first briefing leaves the line, the marks and the player in view at 80 by 24" {
  var game = Game.at_briefing(seed: 7)
  screen = game.screen()
  expect game.card() == first_briefing

  rows = screen.lines().map(line => line.pad_end(80).char_list())
  expect rows[5][61] == '▲' and rows[15][61] == '▲'
  expect rows[6..15].all(row => row[61] is '⠁'..='⣿')
  expect rows[9][9] == '1' and rows[9][73] == '2' and rows[5][70..72] == ['↙', '@']
}

// The rows of the screen that have the water, a character for each column.
fn Game.water(edit self) -> List<List<Char>> {
  rows = @screen().lines().map(line => line.char_list())
  copy rows[1..rows.size - panel_rows - 2]
}

type Landmark = line | mark | own_boat

// What the countdown's first screen shows, and the briefing before it didn't.
fn hidden_by_briefing(app: App, size: (Int, Int)) -> Set<Landmark> {
  var game = Game.showing(app, size)
  covered = game.water()
  game.type_keys(enter)
  open = game.water()

  top = open.find_where(row => row.has('▲')) else panic("the line has ends")
  bottom = open.find_last_where(row => row.has('▲')) else panic("the line has ends")
  line_column = open[top].find('▲')
  var seen = Set<Landmark>(), hidden = Set<Landmark>()
  for row, glyphs in open {
    for column, glyph in glyphs {
      // The countdown's 15 isn't a mark.
      landmark: Landmark = if column == line_column and top <= row <= bottom {
        :line
      } else if glyph is '1'..='3' and glyphs.get(column + 1) != '5' {
        :mark
      } else if glyph == '@' or glyphs.get(column + 1) == '@' {
        :own_boat
      } else {
        continue
      }

      seen.add(landmark)
      if covered[row].get(column) != glyph { hidden.add(landmark) }
    }
  }

  expect top < bottom and seen == Set.of(Landmark.all)
  hidden
}

type SpareColumns = Int where 0 <= it <= 120
type SpareRows = Int where 0 <= it <= 40

test "at 80 by 24 or more, the first briefing is whole and hides nothing that it names" (
  seed: Int,
  columns: SpareColumns,
  rows: SpareRows,
) {
  set_time_limit(120s)
  size = (80 + columns, 24 + rows)
  var game = Game.at_briefing(seed, size)
  expect game.card() == first_briefing
  expect hidden_by_briefing(game.app, size).keys() == []
}

test "no briefing of the series hides the line or the player" {
  set_time_limit(120s)
  var game = Game.at_briefing()
  for _ in 0..each(0..3) {
    game.sit_out_race()
    game.type_keys(enter)
  }

  for columns in 80..=100 {
    for rows in [24, 25, 40] {
      hidden = hidden_by_briefing(game.app, (columns, rows))
      expect not hidden.has(:line) and not hidden.has(:own_boat)
    }
  }
}

test "the first briefing is whole on a small terminal" {
  var game = Game.at_briefing(size: (each(60, 61, 79, 80), each(16, 17, 23)))
  screen = game.screen()
  expect game.card() == first_briefing
  expect screen.contains("╭ Race 1 of 3: Up and Back ") and screen.contains("╯")
}

test "r retires only during a pause" {
  var game = Game.at_countdown()
  game.type_keys("r")
  expect game.app.race.entries[player].status is :racing
  game.type_keys("pr")
  expect game.app.race.entries[player].status is :retired
}

test "three races make a series, and then a new one begins" {
  set_time_limit(120s)
  var game = Game.at_briefing()
  for number in 1..=3 {
    expect game.screen().contains("Race {number} of 3")
    game.type_keys(enter + "pr")
    game.wait(5s)
    row = game.screen().lines().first_where(line => line.contains("6  You"))
      else panic("You aren't last")
    expect row.contains("retired") and row.contains(" {7 * number} ")
    expect game.screen().contains("wins the series") == (number == 3)
    game.type_keys(enter)
  }

  expect game.screen().contains("Race 1 of 3") and game.app.series.outcomes.is_empty()
}

test "the standings add up over a series that the player sits out" {
  var game = Game.at_briefing(seed: 7)
  for keys in [enter, ""] {
    game.sit_out_race()
    game.type_keys(keys)
  }

  expect game.card_has([
    "1 Cy 2:13.4 2 1 3 ",
    "2 Bo 2:21.3 3 2 5 ",
    "3 Ada 2:26.3 1 4 5 ",
    "4 Dee 2:24.0 4 3 7 ",
    "5 Eli 2:31.0 5 5 10 ",
    "6 You retired 7 7 14 ",
  ])

  game.type_keys(enter)
  game.sit_out_race()
  expect game.card_has([
    "Bo wins the series. You are 6th.",
    "1 Bo 3:00.5 3 2 2 7 ",
    "2 Cy 3:11.9 2 1 4 7 ",
    "3 Dee 2:57.1 4 3 1 8 ",
    "4 Ada 3:06.0 1 4 3 8 ",
    "5 Eli 3:17.4 5 5 5 15 ",
    "6 You retired 7 7 7 21 ",
  ])
}

test "the race waits while the terminal is too small" {
  var game = Game.at_countdown()
  game.session.resize(each((59, 24), (80, 15), (1, 1)))
  _ = game.screen()
  game.wait(500ms)
  expect game.app.race.clock == 0s - race.countdown

  game.session.resize((60, 16))
  expect game.screen().contains("p pause") and game.screen().contains("6@ ")
  game.wait(100ms)
  expect game.app.race.clock == 100ms - race.countdown
}

test "a terminal that's too small says what it needs, and the keys still work there" {
  var game = Game.at_briefing(seed: 7, size: each((59, 16), (60, 15)))
  expect game.screen().words().list().join(" ")
    == "The race waits for a terminal of 60 by 16 or more. Press q to quit."

  game.type_keys(enter + "www")
  game.wait(3s)
  game.session.resize(smallest)
  expect game.screen().starts_with(" Gun in 15 ") and game.screen().contains(" out  good")
}

type Input =
  | left
  | right
  | up
  | down
  | tack
  | pause
  | retire
  | again
  | proceed
  | debrief
  | resize(u8, u8)

type Inputs = List<Input> where it.size <= 12

fn Game.give(edit self, input: Input) {
  match input {
    :left => @type_keys(left)
    :right => @type_keys(right)
    :up => @type_keys(up)
    :down => @type_keys(down)
    :tack => @type_keys(" ")
    :pause => @type_keys("p")
    :retire => @type_keys("r")
    :again => @type_keys("g")
    :proceed => @type_keys(enter)
    :debrief => @type_keys("v")
    :resize(columns, rows) => @session.resize((Int(columns) / 2, Int(rows) / 6))
  }
}

test "any keys at any size leave a screen that can be drawn" (inputs: Inputs) {
  set_time_limit(120s)
  var game = Game.at_countdown()
  if each(false, true) {
    game.sit_out_race()
    game.type_keys("v")
  }

  for input in inputs {
    game.give(input)
    game.wait(tick)
  }

  game.session.resize((80, 24))
  expect game.bottom_row().ends_with(if game.app.phase is :sailing { "p pause" } else { "q quit" })
}

test "the race keeps real time on a terminal that takes 100 ms to draw a frame" {
  var game = Game.at_countdown()
  for _ in 0..20 {
    game.session.advance(100ms)
    _ = game.screen()
  }

  expect game.app.race.clock == 2s - race.countdown
}

type FrameMs = Int where 1 <= it <= 250
type Spell = frame(FrameMs) | pause(u16) | shrink(u16)
type Spells = List<Spell> where it.size <= 30

test "the clock counts the time spent sailing, however unevenly the frames come" (spells: Spells) {
  set_time_limit(120s)
  var game = Game.at_countdown(), sailed = 0s, breaks = 0
  for spell in spells {
    match spell {
      :frame(ms) => {
        game.session.advance(1ms * ms)
        sailed += 1ms * ms
      }
      :pause(ms) => {
        game.type_keys("p")
        game.session.advance(1ms * Int(ms))
        game.type_keys("p")
        breaks += 1
      }
      :shrink(ms) => {
        game.session.resize((40, 10))
        _ = game.screen()
        game.session.advance(1ms * Int(ms))
        game.session.resize((80, 24))
        breaks += 1
      }
    }

    // It's never ahead. It may lag by the time since the last beat, and by the part of a tick that
    // was left over at that beat. A break loses only that much.
    _ = game.screen()
    behind_by = sailed - (game.app.race.clock + race.countdown)
    expect 0s <= behind_by < tick * 2 * (breaks + 1)
  }
}

test "the race doesn't leap ahead after the program has been suspended" {
  var game = Game.at_countdown()
  game.session.advance(1m)
  _ = game.screen()
  game.wait(1s)
  expect game.app.race.clock == 1300ms - race.countdown
}

test "the pause line and the bottom row give all of their keys on the smallest terminal" {
  var game = Game.at_briefing(size: smallest)
  for next in ["next race", "next race", "new series"] {
    game.type_keys(enter + "p")
    expect game.screen().lines().has(" Paused.  p sail on  r retire  g again  q quit")
    game.type_keys("g")
    game.sit_out_race()
    expect game.bottom_row() == "v debrief  g again  Enter {next}  q quit"
    game.type_keys("v")
    expect game.bottom_row() == "←→ rival  ↑↓ leg  v back  g again  Enter {next}  q quit"
    game.type_keys(enter)
  }
}

test "q does nothing in the countdown, in a race or while the rivals finish, but quits in a pause" {
  var game = Game.at_briefing(), untouched = Game.at_briefing()
  q = each("q", "Q")
  for (keys, ticks) in [(enter, 20), (" ", 400), ("pr", 2)] {
    game.type_keys(keys)
    untouched.type_keys(keys)
    for _ in 0..ticks {
      game.app.advance()
      untouched.app.advance()
    }

    game.type_keys(q.repeat(6))
    expect not game.session.has_quit()
    game.wait(100ms)
    untouched.wait(100ms)
    expect game.picture() == untouched.picture()
    expect game.bottom_row() == "←→ steer  ↑ trim in  ↓ ease  space tack  p pause"
  }

  expect game.advice() == "The others are finishing, speeded up."
  game.type_keys("p")
  expect game.advice().contains("q quit") and game.bottom_row().ends_with("p pause  q quit")
  game.type_keys(q)
  expect game.session.has_quit()
}

test "q quits a race at once on a terminal that's too small, and not once it has grown again" {
  var game = Game.at_countdown()
  game.session.resize(each((40, 10), (59, 24), (80, 15), (1, 1), (0, 0)))
  if each(false, true) { _ = game.screen() }
  grows = each(false, true)
  if grows { game.session.resize(smallest) }
  game.type_keys("q")
  expect game.session.has_quit() == not grows
}

test "while the boats are moving, no character that's typed ends the race or the program" {
  set_time_limit(120s)
  var game = Game.at_briefing(size: smallest)
  game.type_keys(enter + each("", "pr"))
  status = game.app.race.entries[player].status
  for letter in 32..127 {
    game.type_keys("{Char(u8(letter))}")
    if game.app.phase is :paused { game.type_keys(enter) }
    expect not game.session.has_quit()
    expect game.app.phase is :sailing and game.app.race.entries[player].status == status
  }
}

test "q quits wherever the boats are still, and the bottom row names it just there" (
  inputs: Inputs,
) {
  set_time_limit(120s)
  var game = Game.at_countdown()
  if each(false, true) { game.sit_out_race() }
  for input in inputs {
    game.give(input)
    game.wait(tick)
  }

  game.session.resize((80, 24))
  is_named = game.bottom_row().ends_with("q quit")
  game.type_keys("q")
  expect game.session.has_quit() == is_named
  expect is_named == (game.app.phase is :briefing | :paused | :results)
}

test "places go by the exact time, even when two times print alike" {
  var game = Game.at_briefing(seed: 30)
  game.sit_out_race()
  expect game.card_has([
    "1 Cy 2:03.2 1 ",
    "2 Bo 2:14.6 2 ",
    "3 Eli 2:23.7 3 ",
    "4 Dee 2:23.7 4 ",
    "5 Ada 2:27.8 5 ",
  ])
}
