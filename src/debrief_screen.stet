// The screen that compares the player's race with a rival's.
import extra/term_ui as ui
import extra/tui { Run, Style }
import ./causes { Cause, Figures }
import ./chart
import ./crew { player, sailors }
import ./debrief { Debrief }
import ./logbook { Logbook }
import ./race { BoatId, Race }
import ./styles { faint, header_row, name_tag, run, strong }
import ./words

const label_columns = 12
const figure_columns = 10

// On a shorter terminal, the table would leave too little room for a chart.
const min_rows_for_chart = 24

pub fn show(debrief: Debrief, race: Race, race_number: Int, logbook: Logbook, rows: Int) {
  (rival, stretch) = (debrief.rival(race), debrief.stretch(race.course))
  (my_log, their_log) = (logbook.logs[player], logbook.logs[rival])
  mine = my_log.figures(stretch)
  theirs = their_log.figures(stretch) else panic("every rival finishes")

  header = header_row("Debrief", debrief.title(race.course), race_number, race.course)
  ui.styled_text(header, wraps: false)
  if rows >= min_rows_for_chart {
    ui.canvas((edit frame) => {
      chart.draw_tracks(
        edit frame,
        race.course,
        my_log.places(stretch),
        rival,
        their_log.places(stretch),
      )
    })
  }

  ui.styled_text(headings(rival), wraps: false)
  for index, line in table_rows(mine, theirs) {
    ui.label(line, style: Style { bold: index == Cause.all.size })
  }

  ui.label(verdict(mine, theirs, sailors[rival].name), style: strong)
  ui.label("Route covers distance, angles and shifts.", style: faint)
  if rows < min_rows_for_chart { ui.spacer() }
}

fn headings(rival: BoatId) -> List<Run> {
  var runs: List<Run> = [run(" ".repeat(label_columns))]
  for id in [player, rival] {
    sailor = sailors[id]
    runs.push(run(" ".repeat(figure_columns - sailor.name.size)))
    runs.push(name_tag(sailor.name, sailor))
  }

  runs + [run("Gap".pad_start(figure_columns))]
}

// `mine` is none if the player retired before completing these legs.
fn table_rows(mine: Figures?, theirs: Figures) -> List<Text> {
  Cause.all.map(cause => table_row(cause.label, mine, theirs, figures => figures.spent_on(cause)))
    + [table_row("Time", mine, theirs, figures => figures.time)]
}

fn table_row(label: Str, mine: Figures?, theirs: Figures, pick: fn(Figures) -> Int) -> Text {
  (my_cell, gap_cell): (Text, Text) = if mine is some(own) {
    (words.tenths(pick(own)), words.signed_tenths(pick(own.minus(theirs))))
  } else {
    ("retired", "")
  }

  cells = [my_cell, words.tenths(pick(theirs)), gap_cell]
  label.pad_end(label_columns) + cells.map(cell => " {cell}".pad_start(figure_columns)).join("")
}

fn verdict(mine: Figures?, theirs: Figures, rival_name: Str) -> Text {
  own = mine else return ""
  gaps = own.minus(theirs)
  cause = gaps.worst_cause() else return "Nothing lost to {rival_name}"
  "Most lost to {cause.label.lower_ascii()}: {words.tenths(gaps.spent_on(cause))} s"
}

const adas_race = Figures.new([10, 0, 20, 20, 60, -75, 1210])

test "the table gives both boats' figures and the gaps, and a tie goes to the earlier row" {
  mine = Figures.new([40, 30, 20, 10, 90, -50, 1200])
  expect table_rows(mine, adas_race) == [
    "Start              4.0       1.0      +3.0",
    "Penalties          3.0       0.0      +3.0",
    "Head to wind       2.0       2.0       0.0",
    "Trim               1.0       2.0      -1.0",
    "Bad air            9.0       6.0      +3.0",
    "Gusts             -5.0      -7.5      +2.5",
    "Route            120.0     121.0      -1.0",
    "Time             134.0     124.5      +9.5",
  ]
  expect verdict(mine, adas_race, "Ada") == "Most lost to start: 3.0 s"
}

fn verdict_against_ada(mine: [Int; 7]) -> Text { verdict(Figures.new(mine), adas_race, "Ada") }

test verdict_against_ada {
  [10, 0, 20, 20, 143, -75, 1000] => "Most lost to bad air: 8.3 s"
  [10, 0, 20, 20, 60, -74, 1210]  => "Most lost to gusts: 0.1 s"
  [11, 0, 20, 20, 60, -75, 1212]  => "Most lost to route: 0.2 s"
  [10, 0, 20, 20, 60, -75, 1210]  => "Nothing lost to Ada"
  [9, 0, 19, 19, 59, -76, 1209]   => "Nothing lost to Ada"
}
