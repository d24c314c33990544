import extra/term_ui as ui
import ./rival { Habits }
import ./view

const autopilot = Habits {
  upwind_angle: 45,
  downwind_angle: 150,
  patience: 30,
  gust_hunger: 100,
  reaction: 200ms,
  caution: 1s,
}

fn App.screen(edit self) -> Text {
  var session = ui.Session.new((80, 24))
  session.render((edit provider) => with ui.View = edit provider { view.show(edit self) }).text()
}

test "a player is led around each course, and told who won the series" {
  set_time_limit(120s)
  var app = App.new(1)
  for course in courses {
    app.proceed()
    app.rivals.push(Rival.new(player, autopilot))
    var screens = List<Text>()
    while app.phase is :sailing {
      screens.push(app.screen())
      for _ in 0..60 { app.advance() }
    }

    tasks = course.marks.map(mark => "Leave mark {mark.number} to {mark.leave_to.name}")
    for task in tasks + ["Cross the finish line"] {
      expect screens.any(screen => screen.contains(task))
    }

    expect app.race.entries.all(entry => entry.status is :finished(_))
    if not app.series.is_over() {
      expect app.screen().contains("You finished ")
      app.proceed()
    }
  }

  winner = crew.sailors[app.series.standings()[0]]
  expect app.screen().contains("{winner.name} wins the series. You are ")
}

test "a player who wins every race wins the series" {
  var series = Series.new()
  for _ in courses {
    series.record(race.boat_ids().map(id => race.Status.finished(2m + 1s * id)))
  }

  var app = App { ..App.new(1), series, race_index: race_count - 1, phase: :results }
  expect app.screen().contains("You win the series!")
}
