// The cards that cover the water while the race isn't running.
import extra/term_ui as ui
import extra/tui { Style }
import ./app { App }
import ./crew { player, sailors }
import ./race { BoatId }
import ./series { points, race_count }
import ./words

const primer = [
  "You are the yellow boat, @. The dots show where you point.",
  "The wind blows from the left, and you can't sail into it.",
  "Zigzag at 45° to it, and press space to change sides.",
  "Pull the sail in to go upwind, and ease it as you turn away.",
  "Dark water is a gust. The haze behind a boat is bad air.",
  "Cross the dotted line after the gun, and not before.",
]

pub fn show(app: App) {
  match app.phase {
    :sailing => {}
    :briefing => briefing(app)
    :paused => card("Paused", "p sail on   r retire from this race   q quit", :top_left, () => {})
    :results => results(app)
  }
}

fn card(title: Str, prompt: Str, placement: ui.Placement, body: fn()) {
  ui.overlay(placement, () => ui.panel(title, padding: (1, 0), () => {
    body()
    ui.label(prompt, style: Style { bold: true })
  }))
}

fn briefing(app: App) {
  course = app.race.course
  numbers = course.marks.map(mark => "{mark.number}").join(", ")
  title = "Race {app.race_index + 1} of {race_count}: {course.name}"
  card(title, "Press Enter to begin the countdown.", :center, () => {
    if app.race_index == 0 {
      for line in primer { ui.label(line) }
      ui.label("")
    }

    ui.label("Leave marks {numbers} to {words.side_name(course.marks[0].leave_to)}.")
    ui.label("Then finish across the line where you started.")
    ui.label("")
  })
}

fn results(app: App) {
  series = app.series
  next = if series.is_over() { "a new series" } else { "the next race" }
  card(
    "After race {series.outcomes.size} of {race_count}",
    "Press Enter for {next}.",
    :center,
    () => {
      ui.label(verdict(app), style: Style { bold: true })
      ui.label("")
      races = List.filled_by(race_count, index => "  R{index + 1}").join("")
      ui.label("   Boat  Last race{races}  Total", style: Style { dim: true })
      for index, id in series.standings() {
        ui.label(score_row(app, index + 1, id), style: Style { reverse: id == player })
      }

      ui.label("")
    },
  )
}

fn verdict(app: App) -> Text {
  standings = app.series.standings()
  if app.series.is_over() {
    if standings[0] == player { return "You win the series!" }
    place = 1 + (standings.find(player) else panic("every boat has a standing"))
    return "{sailors[standings[0]].name} wins the series. You are {words.ordinal(place)}."
  }

  if app.race.entries[player].status is :retired { return "You retired. The fewest points win." }
  "You finished {words.ordinal(points(app.series.outcomes[app.race_index], player))}. The fewest points win."
}

fn score_row(app: App, place: Int, id: BoatId) -> Text {
  time: Text = if app.race.entries[id].status is :finished(taken) {
    words.finish_time(taken)
  } else {
    "retired"
  }

  scores = app.series.outcomes.map(outcome => "{points(outcome, id)}".pad_start(4)).join("")
  total = "{app.series.total(id)}"
  name = sailors[id].name.pad_end(6)
  "{place}  {name}{time.pad_start(9)}{scores.pad_end(4 * race_count)}{total.pad_start(7)}"
}
