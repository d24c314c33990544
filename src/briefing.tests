// The card before each race: what it says, and what it leaves in view.
import /test/game { Game, enter }
import ./app { App }
import ./geometry { at_meters }
import ./instruments { panel_rows }
import ./wind

const first_briefing = [
  "You are the yellow boat, @. Dots show your aim.",
  "The wind is from the left. To sail against it, zigzag at 45°, and press space to change tack.",
  "Keep the sail's ● on the ○ of its gauge. Dark water is a gust. Pale haze is bad air.",
  "Give way if you're on port tack, tacking, behind or to windward. Touching then costs a penalty.",
  "Cross the dotted line after the gun. Leave marks 1, 2 to port (left).",
  "Finish across the same line. Press Enter to begin the countdown.",
].join(" ")

// The rows of the screen that have the water, a character for each column.
fn Game.water(edit self) -> List<List<Char>> {
  rows = @screen().lines().map(line => line.char_list())
  copy rows[1..rows.size - panel_rows - 2]
}

type Landmark = line | mark | own_boat

// What the countdown's first screen shows, and the briefing before it didn't.
fn hidden_by_briefing(app: App, size: (Int, Int)) -> Set<Landmark> {
  var game = Game.showing(app, size)
  covered = game.water()
  game.type_keys(enter)
  open = game.water()

  top = open.find_where(row => row.has('▲')) else panic("the line has ends")
  bottom = open.find_last_where(row => row.has('▲')) else panic("the line has ends")
  line_column = open[top].find('▲')
  var seen = Set<Landmark>(), hidden = Set<Landmark>()
  for row, glyphs in open {
    for column, glyph in glyphs {
      // The countdown's 15 isn't a mark.
      landmark: Landmark = if column == line_column and top <= row <= bottom {
        :line
      } else if glyph is '1'..='3' and glyphs.get(column + 1) != '5' {
        :mark
      } else if glyph == '@' or glyphs.get(column + 1) == '@' {
        :own_boat
      } else {
        continue
      }

      seen.add(landmark)
      if covered[row].get(column) != glyph { hidden.add(landmark) }
    }
  }

  expect top < bottom and seen == Set.of(Landmark.all)
  hidden
}

test "the first briefing leaves the line, the marks and the player in view at 80 by 24" {
  var game = Game.at_briefing(seed: 7)
  screen = game.screen()
  expect game.card() == first_briefing

  rows = screen.lines().map(line => line.pad_end(80).char_list())
  expect rows[5][61] == '▲' and rows[15][61] == '▲'
  expect rows[6..15].all(row => row[61] is '⠁'..='⣿')
  expect rows[9][9] == '1' and rows[9][73] == '2' and rows[5][70..72] == ['↙', '@']
}

type SpareColumns = Int where 0 <= it <= 120
type SpareRows = Int where 0 <= it <= 40

test "at 80 by 24 or more, the first briefing is whole and hides nothing that it names" (
  seed: Int,
  columns: SpareColumns,
  rows: SpareRows,
) {
  set_time_limit(120s)
  size = (80 + columns, 24 + rows)
  var game = Game.at_briefing(seed, size)
  expect game.card() == first_briefing
  expect hidden_by_briefing(game.app, size).keys() == []
}

test "no briefing of the series hides the line or the player" {
  set_time_limit(120s)
  var game = Game.at_briefing()
  for _ in 0..each(0..3) {
    game.sit_out_race()
    game.type_keys(enter)
  }

  for columns in 80..=100 {
    for rows in [24, 25, 40] {
      hidden = hidden_by_briefing(game.app, (columns, rows))
      expect not hidden.has(:line) and not hidden.has(:own_boat)
    }
  }
}

test "the first briefing is whole on a small terminal" {
  var game = Game.at_briefing(size: (each(60, 61, 79, 80), each(16, 17, 23)))
  screen = game.screen()
  expect game.card() == first_briefing
  expect screen.contains("╭ Race 1 of 3: Up and Back ") and screen.contains("╯")
}

test "each race has its own weather, and a briefing that names its side" {
  var game = Game.at_briefing(), winds = List<List<wind.Air>>()
  for marks in [
    "1, 2 to port (left)",
    "1, 2, 3 to port (left)",
    "1, 2, 3, 1 to starboard\n(right)",
  ] {
    screen = game.screen()
    card = screen.lines().filter_map(line => line.split_text("│").get(1)).map(row => row.trim())
    expect card.join("\n").contains("Leave marks {marks}.")
    across = List.filled_by(24, x => game.app.race.weather.clean_air_at(at_meters(10 * x, 55)))
    expect not winds.has(across)
    winds.push(across)
    game.sit_out_race()
    game.app.proceed()
  }
}
