// These tests read the debrief's table and chart back from the screen.
import extra/tui { Color }
import /test/game { Game, smallest }
import ./app { hand_over, rivals_of, sail_race }
import ./course { Course, courses }
import ./geometry { Point, lake_height, lake_width, meter }
import ./rival { advance_with_rivals }
import ./stand_in { autopilot }

// The debrief's chart, as it's read back from the screen.
data Drawn { rows: List<List<(Char, Color)>> }

fn Game.chart(edit self) -> Drawn {
  rows = @picture().map(runs => {
    water = runs.filter(run => run.style.background == :rgb(24, 106, 180))
    water.flat_map(run => run.text.char_list().map(glyph => (glyph, run.style.color)))
  })

  Drawn { rows: rows.filter(row => not row.is_empty()) }
}

// Its row and column.
fn Drawn.cell_of(self, place: Point) -> (Int, Int) {
  (
    (lake_height - place.y) * @rows.size / (lake_height + 1),
    place.x * @rows[0].size / (lake_width + 1),
  )
}

// Every cell has to show the line, a mark, a boat that sailed there, or else nothing.
fn Drawn.expect_to_show(self, laid: Course, tracks: [(Color, List<Point>)]) {
  (top, bottom) = (@cell_of(laid.start.right), @cell_of(laid.start.left))
  sailed = tracks.map(((color, places)) => (color, Set.of(places.map(place => @cell_of(place)))))
  for row, cells in @rows {
    for column, (glyph, color) in cells {
      colors = sailed.filter(track => track.1.has((row, column))).map(track => track.0)
      if laid.marks.first_where(mark => @cell_of(mark.place) == (row, column)) is some(buoy) {
        expect "{glyph}" == "{buoy.number}"
      } else if column == top.1 and top.0 <= row <= bottom.0 {
        expect if row == top.0 or row == bottom.0 { glyph == '▲' } else { glyph is '⠁'..='⣿' }
      } else if colors.is_empty() {
        expect glyph == ' '
      } else {
        expect glyph is '⠁'..='⣿' and colors.has(color)
      }
    }
  }
}

// The eight rows of the debrief's table as they're printed, each with its three figures in tenths.
fn Game.printed_table(edit self) -> List<List<Int>> {
  lines = @screen().lines().map(line => copy line)
  top = lines.find_where(line => line.starts_with("Start ")) else panic("there's no table")
  lines[top..top + 8].map(line => {
    line.words()
      .list()
      .last_items(3)
      .map(word => word.replace(".", "").to_int() else panic("{line}"))
  })
}

// Goes once through the whole race and each leg, against the rival that the debrief is on.
fn Game.expect_to_add_up(edit self, rival_id: Int) {
  var tables = List<List<List<Int>>>()
  for _ in 0..=@app.race.course.leg_count() {
    tables.push(@printed_table())
    @app.browse_debrief(:next_leg)
  }

  for rows in tables {
    for row in rows { expect row[2] == row[0] - row[1] }
    for column in 0..3 { expect rows[..7].sum(row => row[column]) == rows[7][column] }
  }

  for index, row in tables[0] {
    for column, figure in row { expect tables[1..].sum(leg => leg[index][column]) == figure }
  }

  for column, id in [player, rival_id] {
    tenths = tables[0][7][column]
    expect @app.race.entries[id].status is :finished(time)
      and words.finish_time(time) == "{tenths / 600}:{(tenths / 10 % 60).zero_pad(2)}.{tenths % 10}"
  }
}

test "a player who rounds two marks and retires has two legs, and a track that ends there" {
  set_time_limit(120s)
  var game = Game.at_briefing()
  for _ in 0..2 {
    sail_race(edit game)
    game.app.proceed()
  }

  // The same race is sailed beside the game, to see which leg each boat was on at each place.
  game.app.proceed()
  hand_over(edit game.app, autopilot)
  var model = copy game.app.race, helms = rivals_of(game.app), sailed = List<(Int, Int, Point)>()
  while not model.is_over() {
    if model.entries[player].boat.place.x > 110 * meter
        and model.entries[player].progress.marks_rounded == 2 {
      model.retire(player)
    } else {
      game.app.advance()
    }

    (before, counts) = (model.entries, model.gun_has_fired())
    advance_with_rivals(edit model, edit helms)
    for id, was in before {
      if counts and was.status is :racing {
        sailed.push((id, was.progress.marks_rounded + 1, model.entries[id].boat.place))
      }
    }
  }

  game.sit_out_race()
  game.app.toggle_debrief()
  for leg in 0..=5 {
    game.session.resize((80, 24))
    (screen, was_completed) = (game.screen(), leg is 1 | 2)
    time_row = screen.lines().first_where(line => line.starts_with("Time")) else panic("no table")
    expect screen.count("retired") == if was_completed { 0 } else { 8 }
    expect time_row.words().count() == if was_completed { 4 } else { 3 }
    expect screen.contains(" lost to ") == was_completed

    tracks = [player, model.order()[0]].map(id => {
      spots = sailed.filter(spot => spot.0 == id and (leg == 0 or spot.1 == leg))
      (sailors[id].color, spots.map(spot => spot.2))
    })

    for size in [(80, 24), (81, 25), (80, 60), (200, 24), (200, 60)] {
      game.session.resize(size)
      drawn = game.chart()
      drawn.expect_to_show(courses[2], tracks)
      (row, column) = drawn.cell_of(model.entries[player].boat.place)
      if leg is 0 | 3 { expect drawn.rows[row][column].1 == sailors[player].color }
    }

    game.app.browse_debrief(:next_leg)
  }
}

test "the debrief adds up as it's printed, against every rival" (seed: Int) {
  set_time_limit(120s)
  var game = Game.at_briefing(seed, smallest)
  for _ in courses {
    sail_race(edit game)
    game.app.toggle_debrief()
    for id in game.app.race.order().filter(id => id != player) {
      game.expect_to_add_up(id)
      game.app.browse_debrief(:next_rival)
    }

    game.app.proceed()
  }
}

test "an hour adrift doesn't spoil the table, or the next try" {
  set_time_limit(120s)
  var game = Game.at_briefing(seed: 7)
  game.app.proceed()
  while game.app.race.clock < 1h { game.app.advance() }
  sail_race(edit game, give_up_at: 2h)
  game.app.toggle_debrief()
  for size in [smallest, (80, 24)] {
    game.session.resize(size)
    game.expect_to_add_up(game.app.race.order()[0])
    expect game.printed_table()[7][0] > 36_000 and not game.screen().contains("…")
  }

  var fresh = Game.at_briefing(seed: 7)
  game.app.go_again()
  expect game.screen() == fresh.screen() and game.app.logbook == fresh.app.logbook
}
