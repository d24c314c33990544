// A series as the player sees it, on the card that follows each race.
import /test/game { Game, enter }
import ./app { app_at_results, hand_over }
import ./crew
import ./stand_in { autopilot }
import ./words

// Every boat's place in each race, by number, where 0 stands for a retirement.
fn results_after(races: [[Int; 6]]) -> Game {
  var series = Series.new()
  for places in races {
    series.record(boat_ids().map(id => {
      if places[id] == 0 { Status.retired } else { :finished(2m + 1s * places[id]) }
    }))
  }

  Game.showing(app_at_results(series))
}

test "three races make a series, and then a new one begins" {
  set_time_limit(120s)
  var game = Game.at_briefing()
  for number in 1..=3 {
    expect game.screen().contains("Race {number} of 3")
    game.type_keys(enter + "pr")
    game.wait(5s)
    row = game.screen().lines().first_where(line => line.contains("6  You"))
      else panic("You aren't last")
    expect row.contains("retired") and row.contains(" {7 * number} ")
    expect game.screen().contains("wins the series") == (number == 3)
    game.type_keys(enter)
  }

  expect game.screen().contains("Race 1 of 3") and game.app.series.outcomes.is_empty()
}

test "the standings add up over a series that the player sits out" {
  var game = Game.at_briefing(seed: 7)
  for keys in [enter, ""] {
    game.sit_out_race()
    game.type_keys(keys)
  }

  expect game.card_has([
    "1 Cy 2:13.4 2 1 3 ",
    "2 Bo 2:21.3 3 2 5 ",
    "3 Ada 2:26.3 1 4 5 ",
    "4 Dee 2:24.0 4 3 7 ",
    "5 Eli 2:31.0 5 5 10 ",
    "6 You retired 7 7 14 ",
  ])

  game.type_keys(enter)
  game.sit_out_race()
  expect game.card_has([
    "Bo wins the series. You are 6th.",
    "1 Bo 3:00.5 3 2 2 7 ",
    "2 Cy 3:11.9 2 1 4 7 ",
    "3 Dee 2:57.1 4 3 1 8 ",
    "4 Ada 3:06.0 1 4 3 8 ",
    "5 Eli 3:17.4 5 5 5 15 ",
    "6 You retired 7 7 7 21 ",
  ])
}

test "a player is led around each course, and told who won the series" {
  set_time_limit(120s)
  var game = Game.at_briefing()
  for course in courses {
    game.app.proceed()
    hand_over(edit game.app, autopilot)
    var screens = List<Text>()
    while game.app.phase is :sailing {
      screens.push(game.screen())
      for _ in 0..60 { game.app.advance() }
    }

    tasks = course.marks.map(mark => "Leave mark {mark.number} to {mark.leave_to.name}")
    for task in tasks + ["Cross the finish line"] {
      expect screens.any(screen => screen.contains(task))
    }

    expect game.app.race.entries.all(entry => entry.status is :finished(_))
    if not game.app.series.is_over() {
      expect game.screen().contains("You finished ")
      game.app.proceed()
    }
  }

  winner = crew.sailors[game.app.series.standings()[0]]
  expect game.screen().contains("{winner.name} wins the series. You are ")
}

test "a player who wins every race wins the series" {
  var game = results_after(courses.map(_ => [1, 2, 3, 4, 5, 6]))
  expect game.screen().contains("You win the series!")
}

test "the results give the player's place in the race that has just ended" {
  var game = results_after([[1, 2, 3, 4, 5, 6], [3, 1, 2, 4, 5, 6]])
  expect game.screen().contains("You finished 3rd.")
}

test "the results give each boat's points for each race, and their total" {
  var game = results_after([[1, 2, 3, 4, 5, 6], [3, 1, 2, 0, 4, 5], [6, 5, 1, 2, 3, 4]])
  rows = game.screen().lines().filter(line => line.contains("retired")).map(line => {
    line.split_text("│").list()[1].words().filter(word => word != "retired").join(" ")
  })

  expect rows == [
    "1 Bo 3 2 1 6", "2 Ada 2 1 5 8", "3 You 1 3 6 10", "4 Dee 5 4 3 12", "5 Cy 4 7 2 13",
    "6 Eli 6 5 4 15",
  ]
  expect game.screen().contains("Bo wins the series. You are 3rd.")
}

test "the results give each rival's own time, in the order of the finish" {
  var game = Game.at_briefing()
  game.sit_out_race()
  screen = game.screen()
  for index, id in game.app.race.order() {
    if game.app.race.entries[id].status is :finished(time) {
      row =
        "{index + 1}  {crew.sailors[id].name.pad_end(6)}   {words.finish_time(time)}   {index + 1} "
      expect screen.contains(row)
    }
  }
}

test "places go by the exact time, even when two times print alike" {
  var game = Game.at_briefing(seed: 30)
  game.sit_out_race()
  expect game.card_has([
    "1 Cy 2:03.2 1 ",
    "2 Bo 2:14.6 2 ",
    "3 Eli 2:23.7 3 ",
    "4 Dee 2:23.7 4 ",
    "5 Ada 2:27.8 5 ",
  ])
}
