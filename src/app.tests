import extra/tui { Color }
import /test/game { Game, enter, smallest }
import ./course { Course, Mark }
import ./geometry { Point, lake_height, lake_width, meter }
import ./stand_in {
  CourseIndex, autopilot, key_to_follow, key_to_steer, key_to_trim, press, stubborn_helm,
}
import ./wind
import ./words

pub fn app_at_countdown(laid: Course, seed: Int) -> App {
  App { ..App.new(seed), race: Race.new(laid, seed), phase: :sailing }
}

pub fn rivals_of(app: App) -> List<Rival> { app.rivals }

pub fn tip_taken_at(app: App) -> Duration? { app.tip_taken_at }

// Has `helm` press the player's keys, until it's taken back or the try ends.
pub fn hand_over(edit app: App, helm: Rival) { app.rivals.push(helm) }

pub fn take_back_helm(edit app: App) { app.rivals.retain(helm => helm.id != player) }

// Sails the race that's being briefed on the autopilot, which retires if it's still racing at
// `give_up_at`.
pub fn sail_race(edit game: Game, give_up_at: Duration = 10m) {
  game.app.proceed()
  hand_over(edit game.app, autopilot)
  while game.app.phase is :sailing {
    if game.app.race.clock == give_up_at { game.sit_out_race() } else { game.app.advance() }
  }
}

test "a player is led around each course, and told who won the series" {
  set_time_limit(120s)
  var game = Game.at_briefing()
  for course in courses {
    game.app.proceed()
    hand_over(edit game.app, autopilot)
    var screens = List<Text>()
    while game.app.phase is :sailing {
      screens.push(game.screen())
      for _ in 0..60 { game.app.advance() }
    }

    tasks = course.marks.map(mark => "Leave mark {mark.number} to {mark.leave_to.name}")
    for task in tasks + ["Cross the finish line"] {
      expect screens.any(screen => screen.contains(task))
    }

    expect game.app.race.entries.all(entry => entry.status is :finished(_))
    if not game.app.series.is_over() {
      expect game.screen().contains("You finished ")
      game.app.proceed()
    }
  }

  winner = crew.sailors[game.app.series.standings()[0]]
  expect game.screen().contains("{winner.name} wins the series. You are ")
}

test "a player who wins every race wins the series" {
  var series = Series.new()
  for _ in courses {
    series.record(race.boat_ids().map(id => race.Status.finished(2m + 1s * id)))
  }

  var game = Game.showing(App { ..App.new(1), series, race_index: race_count - 1, phase: :results })
  expect game.screen().contains("You win the series!")
}

// Every boat's place in each race, by number, where 0 stands for a retirement.
fn results_after(races: [[Int; 6]]) -> Game {
  var series = Series.new()
  for places in races {
    series.record(race.boat_ids().map(id => {
      if places[id] == 0 { race.Status.retired } else { :finished(2m + 1s * places[id]) }
    }))
  }

  Game.showing(App { ..App.new(1), series, race_index: races.size - 1, phase: :results })
}

test "the results give the player's place in the race that has just ended" {
  var game = results_after([[1, 2, 3, 4, 5, 6], [3, 1, 2, 4, 5, 6]])
  expect game.screen().contains("You finished 3rd.")
}

test "the results give each boat's points for each race, and their total" {
  var game = results_after([[1, 2, 3, 4, 5, 6], [3, 1, 2, 0, 4, 5], [6, 5, 1, 2, 3, 4]])
  rows = game.screen().lines().filter(line => line.contains("retired")).map(line => {
    line.split_text("│").list()[1].words().filter(word => word != "retired").join(" ")
  })

  expect rows == [
    "1 Bo 3 2 1 6", "2 Ada 2 1 5 8", "3 You 1 3 6 10", "4 Dee 5 4 3 12", "5 Cy 4 7 2 13",
    "6 Eli 6 5 4 15",
  ]
  expect game.screen().contains("Bo wins the series. You are 3rd.")
}

test "the results give each rival's own time, in the order of the finish" {
  var game = Game.at_briefing()
  game.sit_out_race()
  screen = game.screen()
  for index, id in game.app.race.order() {
    if game.app.race.entries[id].status is :finished(time) {
      row =
        "{index + 1}  {crew.sailors[id].name.pad_end(6)}   {words.finish_time(time)}   {index + 1} "
      expect screen.contains(row)
    }
  }
}

test "each race has its own weather, and a briefing that names its side" {
  var game = Game.at_briefing(), winds = List<List<wind.Air>>()
  for marks in [
    "1, 2 to port (left)",
    "1, 2, 3 to port (left)",
    "1, 2, 3, 1 to starboard\n(right)",
  ] {
    screen = game.screen()
    card = screen.lines().filter_map(line => line.split_text("│").get(1)).map(row => row.trim())
    expect card.join("\n").contains("Leave marks {marks}.")
    across =
      List.filled_by(24, x => game.app.race.weather.clean_air_at(geometry.at_meters(10 * x, 55)))
    expect not winds.has(across)
    winds.push(across)
    game.sit_out_race()
    game.app.proceed()
  }
}

// The claims about fair play are about one turn and one tick. This is about how the game deals
// them, so its model spells out the tick, and mustn't call `advance_with_rivals`.
test "in each race, every rival gets one turn a tick, and nobody presses the player's keys" {
  set_time_limit(120s)
  var game = Game.at_briefing()
  for _ in courses {
    game.app.proceed()
    var model = copy game.app.race, rivals = crew.rivals
    while not model.is_over() {
      expect model.clock < 5m
      if model.clock == 90s {
        expect game.app.race.entries == model.entries
        model.retire(player)
        game.sit_out_race()
      }

      if model.clock < 90s { game.app.advance() }
      for edit rival in rivals { rival.sail(edit model) }
      model.advance()
    }

    expect game.app.race.entries == model.entries
    game.app.proceed()
  }
}

// The debrief's chart, as it's read back from the screen.
data Drawn { rows: List<List<(Char, Color)>> }

fn Game.chart(edit self) -> Drawn {
  rows = @picture().map(runs => {
    water = runs.filter(run => run.style.background == :rgb(24, 106, 180))
    water.flat_map(run => run.text.char_list().map(glyph => (glyph, run.style.color)))
  })

  Drawn { rows: rows.filter(row => not row.is_empty()) }
}

// Its row and column.
fn Drawn.cell_of(self, place: Point) -> (Int, Int) {
  (
    (lake_height - place.y) * @rows.size / (lake_height + 1),
    place.x * @rows[0].size / (lake_width + 1),
  )
}

// Every cell has to show the line, a mark, a boat that sailed there, or else nothing.
fn Drawn.expect_to_show(self, laid: course.Course, tracks: [(Color, List<Point>)]) {
  (top, bottom) = (@cell_of(laid.start.right), @cell_of(laid.start.left))
  sailed = tracks.map(((color, places)) => (color, Set.of(places.map(place => @cell_of(place)))))
  for row, cells in @rows {
    for column, (glyph, color) in cells {
      colors = sailed.filter(track => track.1.has((row, column))).map(track => track.0)
      if laid.marks.first_where(mark => @cell_of(mark.place) == (row, column)) is some(buoy) {
        expect "{glyph}" == "{buoy.number}"
      } else if column == top.1 and top.0 <= row <= bottom.0 {
        expect if row == top.0 or row == bottom.0 { glyph == '▲' } else { glyph is '⠁'..='⣿' }
      } else if colors.is_empty() {
        expect glyph == ' '
      } else {
        expect glyph is '⠁'..='⣿' and colors.has(color)
      }
    }
  }
}

test "a player who rounds two marks and retires has two legs, and a track that ends there" {
  set_time_limit(120s)
  var game = Game.at_briefing()
  for _ in 0..2 {
    sail_race(edit game)
    game.app.proceed()
  }

  // The same race is sailed beside the game, to see which leg each boat was on at each place.
  game.app.proceed()
  hand_over(edit game.app, autopilot)
  var model = copy game.app.race, helms = copy game.app.rivals, sailed = List<(Int, Int, Point)>()
  while not model.is_over() {
    if model.entries[player].boat.place.x > 110 * geometry.meter
        and model.entries[player].progress.marks_rounded == 2 {
      model.retire(player)
    } else {
      game.app.advance()
    }

    (before, counts) = (model.entries, model.gun_has_fired())
    advance_with_rivals(edit model, edit helms)
    for id, was in before {
      if counts and was.status is :racing {
        sailed.push((id, was.progress.marks_rounded + 1, model.entries[id].boat.place))
      }
    }
  }

  game.sit_out_race()
  game.app.toggle_debrief()
  for leg in 0..=5 {
    game.session.resize((80, 24))
    (screen, was_completed) = (game.screen(), leg is 1 | 2)
    time_row = screen.lines().first_where(line => line.starts_with("Time")) else panic("no table")
    expect screen.count("retired") == if was_completed { 0 } else { 8 }
    expect time_row.words().count() == if was_completed { 4 } else { 3 }
    expect screen.contains(" lost to ") == was_completed

    tracks = [player, model.order()[0]].map(id => {
      spots = sailed.filter(spot => spot.0 == id and (leg == 0 or spot.1 == leg))
      (crew.sailors[id].color, spots.map(spot => spot.2))
    })

    for size in [(80, 24), (81, 25), (80, 60), (200, 24), (200, 60)] {
      game.session.resize(size)
      drawn = game.chart()
      drawn.expect_to_show(courses[2], tracks)
      (row, column) = drawn.cell_of(model.entries[player].boat.place)
      if leg is 0 | 3 {
        expect drawn.rows[row][column].1 == crew.sailors[player].color
      }
    }

    game.app.browse_debrief(:next_leg)
  }
}

// The eight rows of the debrief's table as they're printed, each with its three figures in tenths.
fn Game.printed_table(edit self) -> List<List<Int>> {
  lines = @screen().lines().map(line => copy line)
  top = lines.find_where(line => line.starts_with("Start ")) else panic("there's no table")
  lines[top..top + 8].map(line => {
    line.words()
      .list()
      .last_items(3)
      .map(word => word.replace(".", "").to_int() else panic("{line}"))
  })
}

// Goes once through the whole race and each leg, against the rival that the debrief is on.
fn Game.expect_to_add_up(edit self, rival_id: Int) {
  var tables = List<List<List<Int>>>()
  for _ in 0..=@app.race.course.leg_count() {
    tables.push(@printed_table())
    @app.browse_debrief(:next_leg)
  }

  for rows in tables {
    for row in rows { expect row[2] == row[0] - row[1] }
    for column in 0..3 { expect rows[..7].sum(row => row[column]) == rows[7][column] }
  }

  for index, row in tables[0] {
    for column, figure in row { expect tables[1..].sum(leg => leg[index][column]) == figure }
  }

  for column, id in [player, rival_id] {
    tenths = tables[0][7][column]
    expect @app.race.entries[id].status is :finished(time)
      and words.finish_time(time) == "{tenths / 600}:{(tenths / 10 % 60).zero_pad(2)}.{tenths % 10}"
  }
}

test "the debrief adds up as it's printed, against every rival" (seed: Int) {
  set_time_limit(120s)
  var game = Game.at_briefing(seed, smallest)
  for _ in courses {
    sail_race(edit game)
    game.app.toggle_debrief()
    for id in game.app.race.order().filter(id => id != player) {
      game.expect_to_add_up(id)
      game.app.browse_debrief(:next_rival)
    }

    game.app.proceed()
  }
}

test "an hour adrift doesn't spoil the table, or the next try" {
  set_time_limit(120s)
  var game = Game.at_briefing(seed: 7)
  game.app.proceed()
  while game.app.race.clock < 1h { game.app.advance() }
  sail_race(edit game, give_up_at: 2h)
  game.app.toggle_debrief()
  for size in [smallest, (80, 24)] {
    game.session.resize(size)
    game.expect_to_add_up(game.app.race.order()[0])
    expect game.printed_table()[7][0] > 36_000 and not game.screen().contains("…")
  }

  var fresh = Game.at_briefing(seed: 7)
  game.app.go_again()
  expect game.screen() == fresh.screen() and game.app.logbook == fresh.app.logbook
}

// Rounds mark 1 on the autopilot, and then steers for the nearest rival until that costs a penalty.
fn App.foul_after_first_mark(edit self) {
  @proceed()
  hand_over(edit self, autopilot)
  while @race.entries[player].progress.marks_rounded == 0 { @advance() }

  // Any sooner, the chase would lead back around the mark, and lose the rounding.
  for _ in 0..200 { @advance() }
  take_back_helm(edit self)
  while not @race.entries[player].is_penalized(@race.clock) {
    expect @race.clock < 2m
    boat = @race.entries[player].boat
    others = @race.entries[1..].map(entry => entry.boat.place)
    target = others.min_by(place => boat.place.distance_to(place)) else panic("there are rivals")
    turn = geometry.turn_between(boat.aim(), boat.place.bearing_to(target))
    @command(if turn < 0 { :steer_left } else { :steer_right })
    @advance()
  }
}

test "no rounding or penalty is left over when the player goes again" {
  var game = Game.at_briefing(seed: 7)
  game.app.foul_after_first_mark()
  expect game.screen().contains("Penalty for touching ")
  expect game.app.race.entries[player].progress.marks_rounded == 1

  game.type_keys("pG" + enter)
  screen = game.screen()
  expect screen.starts_with(" Gun in 15   Stay behind the line ")
  expect not screen.lower_ascii().contains("penalty") and game.app.wakes.ripples.is_empty()
  expect game.app.race.entries.all(entry => entry.last_foul is none)

  game.wait(1s)
  expect game.app.race.clock == 1s - race.countdown

  hand_over(edit game.app, autopilot)
  while not game.app.race.entries[player].progress.has_started { game.app.advance() }
  expect game.screen().contains("Leave mark 1 to port")
}

test "a player who has finished can go again, and only the new try is scored and debriefed" {
  set_time_limit(120s)
  var game = Game.at_briefing(seed: 7), direct = Game.at_briefing(seed: 7)
  game.app.proceed()
  hand_over(edit game.app, autopilot)
  while game.app.race.entries[player].status is :racing { game.app.advance() }
  expect game.app.phase is :sailing
  if each(false, true) { game.app.toggle_pause() } else { game.sit_out_race() }
  game.app.go_again()
  expect game.app.phase is :briefing

  sail_race(edit game, give_up_at: 70s)
  sail_race(edit direct, give_up_at: 70s)
  expect game.app.series == direct.app.series and game.app.logbook == direct.app.logbook
}
