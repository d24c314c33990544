// The rows of readings above and below the water.
import extra/tui { Color, Frame, Run, Style }
import ./boat { Boat, tack_of, wind_angle }
import ./chart { arrow }
import ./condition { condition_of }
import ./crew { player, sailors }
import ./curve { ideal_sheet, max_sheet }
import ./geometry { Turn, turn_between, turned }
import ./race { BoatId, Race }
import ./styles { faint, header_row, name_tag, run, strong }
import ./wind { Air, prevailing }
import ./words

pub const panel_rows = 3
const gauge_columns = 37
const bar_columns = 12

// A boat's entry in the fleet list needs this many columns for its name, speed and reason.
const full_entry_columns = 19

// The terminal's own colors, which suit a light background as well as a dark one.
const good = Style { color: :green }
const bad = Style { color: :red }

pub fn header(race: Race, race_number: Int) -> List<Run> {
  clock: Text = if race.gun_has_fired() {
    words.minutes_and_seconds(race.clock.seconds())
  } else {
    "Gun in {race.seconds_to_gun()}"
  }

  header_row(clock, next_task(race), race_number, race.course)
}

fn next_task(race: Race) -> Text {
  // It never says to cross the finish line from the side where that doesn't count.
  spec entry = race.entries[player]
  spec is_finishing = entry.status is not :retired and race.goal(player) is :finish
  spec is_on_far_side = race.course.finish.has_on_far_side(entry.boat.place)
  claim (result == "Cross the finish line") == (is_finishing and not is_on_far_side)
  claim (result == "Go back behind the finish line") == (is_finishing and is_on_far_side)

  if race.entries[player].status is :retired { return "Retired" }
  match race.goal(player) {
    :start if race.has_to_go_back(player) => "Go back behind the line"
    :start => if race.gun_has_fired() { "Go! Cross the line" } else { "Stay behind the line" }
    :round(mark) => "Leave mark {mark.number} to {words.side_name(mark.leave_to)}"
    :finish if race.course.finish.has_on_far_side(race.entries[player].boat.place) =>
      "Go back behind the finish line"
    :finish => "Cross the finish line"
    :done => "Finished"
  }
}

// The player's gauges, and the fleet in two columns beside them.
pub fn draw_panel(edit frame: Frame, race: Race) {
  if race.entries[player].status is :racing {
    (boat, air) = (race.entries[player].boat, race.air_for(player))
    for row, gauge in [speed_gauge(boat, air), sail_gauge(boat, air), wind_gauge(boat, air)] {
      frame.put_row(0, row, gauge)
    }
  }

  width = min((frame.columns - gauge_columns - 1) / 2, 25)
  if width <= 0 { return }
  for index, id in race.order() {
    var entry = Frame.new((width, 1))
    entry.put_row(0, 0, fleet_entry(race, index + 1, id, is_brief: width < full_entry_columns))
    frame.put_frame(gauge_columns + index / panel_rows * (width + 1), index % panel_rows, entry)
  }
}

// It's none if no speed is possible, and over 100 while a boat coasts from a faster angle or a
// gust.
fn percent_of_best(boat: Boat, air: Air) -> Int? {
  spec possible = boat.best_possible_speed(air)
  claim (result is none) == (possible == 0)

  // It's right to the nearest percent.
  claim if result is some(percent) {
    2 * (percent * possible - 100 * boat.ground_speed()).abs() <= possible
  }

  best = boat.best_possible_speed(air)
  if best == 0 { none } else { (boat.ground_speed() * 100 + best / 2) / best }
}

fn speed_gauge(boat: Boat, air: Air) -> List<Run> {
  percent = percent_of_best(boat, air)
  filled = if percent is some(share) { min(share, 100) * bar_columns / 100 } else { 0 }
  color: Color = if filled >= bar_columns - 1 {
    :green
  } else if filled >= bar_columns * 2 / 3 {
    :yellow
  } else {
    :red
  }

  reading: Text = if percent is some(share) { "{share}%" } else { "--" }
  [
    run("Speed ", faint),
    run("█".repeat(filled), Style { color }),
    run("·".repeat(bar_columns - filled), faint),
    run(reading.pad_start(5), strong),
    run(" {words.knots(boat.ground_speed())}/{words.knots(boat.best_possible_speed(air))} kn"),
  ]
}

// The dot is the sail, and the ring is where it should be.
fn sail_gauge(boat: Boat, air: Air) -> List<Run> {
  ideal = ideal_sheet(wind_angle(boat.heading, air.from))
  style = if boat.sheet == ideal { good } else { bad }
  notches = List.filled_by(max_sheet + 1, notch => {
    if notch == boat.sheet {
      run("●", style)
    } else if notch == ideal {
      run("○", good)
    } else {
      run("─", faint)
    }
  })

  hint = if boat.sheet > ideal {
    "↑ trim in"
  } else if boat.sheet < ideal {
    "↓ ease"
  } else {
    "good"
  }

  [run("Sail  in ", faint)] + notches + [run(" out  ", faint), run(hint, style)]
}

fn wind_gauge(boat: Boat, air: Air) -> List<Run> {
  [
    run("Wind  ", faint),
    run("{arrow(turned(air.from, 180))} {words.knots(air.speed())} kn  "),
    run("{wind_angle(boat.heading, air.from)}°", strong),
    run(" {tack_of(boat.heading, air.from).name}"),
    run(shift_reading(turn_between(prevailing, air.from))),
  ]
}

// A wind that has swung clockwise has gone to the right, for someone who faces it.
fn shift_reading(shift: Turn) -> Text {
  if shift > 0 { " R{shift}°" } else if shift < 0 { " L{-shift}°" } else { "" }
}

// A brief entry has the sailor's badge for a name, and a reason takes the place of its speed.
fn fleet_entry(race: Race, place: Int, id: BoatId, is_brief: Bool) -> List<Run> {
  (entry, sailor) = (race.entries[id], sailors[id])
  title: Text = if is_brief { "{place}{sailor.badge}" } else { "{place} {sailor.name.pad_end(3)}" }
  name = name_tag(title, sailor)

  match entry.status {
    :finished(time) => [name, run(" {words.finish_time(time)}", strong)]
    :retired => [name, run(" retired", faint)]
    :racing => {
      speed = run("{words.knots(entry.boat.ground_speed()).pad_start(5)} ")
      why = condition_of(race, id) else return [name, speed]
      reason = run(why.label, if why.is_good { good } else { bad })
      [name, if is_brief { run(" ") } else { speed }, reason]
    }
  }
}

fn reading(speed: Size, heading: Int, shadow: Int) -> Text {
  boat = Boat.new(geometry.at_meters(50, 50), heading, speed, sheet: 0)
  air = Air { from: 270, clean_speed: 10 * curve.knot, shadow }
  speed_gauge(boat, air).map(part => part.text).join("")
}

// At 90 degrees to a wind of 10 knots, the curve gives 7.65 knots.
test reading {
  3932, 180, 0  => "Speed ████████████ 100% 7.6/7.6 kn"
  1966, 180, 0  => "Speed ██████······  50% 3.8/7.6 kn"
  1966, 180, 30 => "Speed ██████······  50% 3.8/7.6 kn"
  4325, 180, 0  => "Speed ████████████ 110% 8.4/7.6 kn"
  1028, 270, 0  => "Speed ············   -- 2.0/0.0 kn"
}
