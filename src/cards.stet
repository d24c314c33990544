// The cards that cover the water before and after a race.
import extra/term_ui as ui
import extra/tui { Style }
import ./app { App }
import ./crew { player, sailors }
import ./race { BoatId }
import ./series { points, race_count }
import ./styles { faint, strong }
import ./words

// With longer lines, a briefing would cover the starting line on an 80-column screen.
const briefing_columns = 38

// With these, the first briefing takes all 16 rows of the smallest terminal.
const primer = [
  "You are the yellow boat, @. Dots show",
  "your aim. The wind is from the left.",
  "To sail against it, zigzag at 45°, and",
  "press space to change tack. Keep the",
  "sail's ● on the ○ of its gauge. Dark",
  "water is a gust. Pale haze is bad air.",
  "Give way if you're on port tack,",
  "tacking, behind or to windward.",
  "Touching then costs a penalty.",
]

pub fn show(app: App) {
  match app.phase {
    :sailing | :paused => {}
    :briefing => briefing(app)
    :results => results(app)
  }
}

fn card(title: Str, prompt: Str, body: fn()) {
  ui.overlay(:center, () => ui.panel(title, padding: (1, 0), () => {
    body()
    ui.label(prompt, style: strong)
  }))
}

fn briefing(app: App) {
  course = app.race.course
  numbers = course.marks.map(mark => "{mark.number}").join(", ")
  side = words.side_name(course.marks[0].leave_to)
  title = "Race {app.race_index + 1} of {race_count}: {course.name}"
  card(title, "Press Enter to begin the countdown.", () => {
    if app.race_index == 0 {
      for line in primer { ui.label(line) }
      ui.label("")
    }

    ui.label("Cross the dotted line after the gun.")
    ui.text("Leave marks {numbers} to {side}.", width: :at_most(briefing_columns))
    ui.label("Finish across the same line.")
    if app.race_index > 0 { ui.label("") }
  })
}

fn results(app: App) {
  series = app.series
  next = if series.is_over() { "a new series" } else { "the next race" }
  card("After race {series.outcomes.size} of {race_count}", "Press Enter for {next}.", () => {
    ui.label(verdict(app), style: strong)
    ui.label("")
    races = List.filled_by(race_count, index => "  R{index + 1}").join("")
    ui.label("   Boat  Last race{races}  Total", style: faint)
    for index, id in series.standings() {
      ui.label(score_row(app, index + 1, id), style: Style { reverse: id == player })
    }

    ui.label("")
  })
}

fn verdict(app: App) -> Text {
  standings = app.series.standings()
  if app.series.is_over() {
    if standings[0] == player { return "You win the series!" }
    place = 1 + (standings.find(player) else panic("every boat has a standing"))
    return "{sailors[standings[0]].name} wins the series. You are {words.ordinal(place)}."
  }

  if app.race.entries[player].status is :retired { return "You retired. The fewest points win." }
  "You finished {words.ordinal(points(app.series.outcomes[app.race_index], player))}. The fewest points win."
}

fn score_row(app: App, place: Int, id: BoatId) -> Text {
  time: Text = if app.race.entries[id].status is :finished(taken) {
    words.finish_time(taken)
  } else {
    "retired"
  }

  scores = app.series.outcomes.map(outcome => "{points(outcome, id)}".pad_start(4)).join("")
  total = "{app.series.total(id)}"
  name = sailors[id].name.pad_end(6)
  "{place}  {name}{time.pad_start(9)}{scores.pad_end(4 * race_count)}{total.pad_start(7)}"
}
