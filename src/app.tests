import /test/game { Game, enter, smallest }
import ./course { Course, Mark }
import ./geometry { Point, lake_height, lake_width, meter }
import ./stand_in {
  CourseIndex, autopilot, key_to_follow, key_to_steer, key_to_trim, press, stubborn_helm,
}
import ./wind
import ./words

pub fn app_at_countdown(laid: Course, seed: Int) -> App {
  App { ..App.new(seed), race: Race.new(laid, seed), phase: :sailing }
}

pub fn rivals_of(app: App) -> List<Rival> { app.rivals }

pub fn tip_taken_at(app: App) -> Duration? { app.tip_taken_at }

// Has `helm` press the player's keys, until it's taken back or the try ends.
pub fn hand_over(edit app: App, helm: Rival) { app.rivals.push(helm) }

pub fn take_back_helm(edit app: App) { app.rivals.retain(helm => helm.id != player) }

// Sails the race that's being briefed on the autopilot, which retires if it's still racing at
// `give_up_at`.
pub fn sail_race(edit game: Game, give_up_at: Duration = 10m) {
  game.app.proceed()
  hand_over(edit game.app, autopilot)
  while game.app.phase is :sailing {
    if game.app.race.clock == give_up_at { game.sit_out_race() } else { game.app.advance() }
  }
}

test "a player is led around each course, and told who won the series" {
  set_time_limit(120s)
  var game = Game.at_briefing()
  for course in courses {
    game.app.proceed()
    hand_over(edit game.app, autopilot)
    var screens = List<Text>()
    while game.app.phase is :sailing {
      screens.push(game.screen())
      for _ in 0..60 { game.app.advance() }
    }

    tasks = course.marks.map(mark => "Leave mark {mark.number} to {mark.leave_to.name}")
    for task in tasks + ["Cross the finish line"] {
      expect screens.any(screen => screen.contains(task))
    }

    expect game.app.race.entries.all(entry => entry.status is :finished(_))
    if not game.app.series.is_over() {
      expect game.screen().contains("You finished ")
      game.app.proceed()
    }
  }

  winner = crew.sailors[game.app.series.standings()[0]]
  expect game.screen().contains("{winner.name} wins the series. You are ")
}

test "a player who wins every race wins the series" {
  var series = Series.new()
  for _ in courses {
    series.record(race.boat_ids().map(id => race.Status.finished(2m + 1s * id)))
  }

  var game = Game.showing(App { ..App.new(1), series, race_index: race_count - 1, phase: :results })
  expect game.screen().contains("You win the series!")
}

// Every boat's place in each race, by number, where 0 stands for a retirement.
fn results_after(races: [[Int; 6]]) -> Game {
  var series = Series.new()
  for places in races {
    series.record(race.boat_ids().map(id => {
      if places[id] == 0 { race.Status.retired } else { :finished(2m + 1s * places[id]) }
    }))
  }

  Game.showing(App { ..App.new(1), series, race_index: races.size - 1, phase: :results })
}

test "the results give the player's place in the race that has just ended" {
  var game = results_after([[1, 2, 3, 4, 5, 6], [3, 1, 2, 4, 5, 6]])
  expect game.screen().contains("You finished 3rd.")
}

test "the results give each boat's points for each race, and their total" {
  var game = results_after([[1, 2, 3, 4, 5, 6], [3, 1, 2, 0, 4, 5], [6, 5, 1, 2, 3, 4]])
  rows = game.screen().lines().filter(line => line.contains("retired")).map(line => {
    line.split_text("│").list()[1].words().filter(word => word != "retired").join(" ")
  })

  expect rows == [
    "1 Bo 3 2 1 6", "2 Ada 2 1 5 8", "3 You 1 3 6 10", "4 Dee 5 4 3 12", "5 Cy 4 7 2 13",
    "6 Eli 6 5 4 15",
  ]
  expect game.screen().contains("Bo wins the series. You are 3rd.")
}

test "the results give each rival's own time, in the order of the finish" {
  var game = Game.at_briefing()
  game.sit_out_race()
  screen = game.screen()
  for index, id in game.app.race.order() {
    if game.app.race.entries[id].status is :finished(time) {
      row =
        "{index + 1}  {crew.sailors[id].name.pad_end(6)}   {words.finish_time(time)}   {index + 1} "
      expect screen.contains(row)
    }
  }
}

test "each race has its own weather, and a briefing that names its side" {
  var game = Game.at_briefing(), winds = List<List<wind.Air>>()
  for marks in [
    "1, 2 to port (left)",
    "1, 2, 3 to port (left)",
    "1, 2, 3, 1 to starboard\n(right)",
  ] {
    screen = game.screen()
    card = screen.lines().filter_map(line => line.split_text("│").get(1)).map(row => row.trim())
    expect card.join("\n").contains("Leave marks {marks}.")
    across =
      List.filled_by(24, x => game.app.race.weather.clean_air_at(geometry.at_meters(10 * x, 55)))
    expect not winds.has(across)
    winds.push(across)
    game.sit_out_race()
    game.app.proceed()
  }
}

// The claims about fair play are about one turn and one tick. This is about how the game deals
// them, so its model spells out the tick, and mustn't call `advance_with_rivals`.
test "in each race, every rival gets one turn a tick, and nobody presses the player's keys" {
  set_time_limit(120s)
  var game = Game.at_briefing()
  for _ in courses {
    game.app.proceed()
    var model = copy game.app.race, rivals = crew.rivals
    while not model.is_over() {
      expect model.clock < 5m
      if model.clock == 90s {
        expect game.app.race.entries == model.entries
        model.retire(player)
        game.sit_out_race()
      }

      if model.clock < 90s { game.app.advance() }
      for edit rival in rivals { rival.sail(edit model) }
      model.advance()
    }

    expect game.app.race.entries == model.entries
    game.app.proceed()
  }
}
