// One line of advice for the player, about whatever matters most.
import ./boat { Boat, tack_of, wind_angle }
import ./condition { Condition, condition_of }
import ./course { Gate, courses }
import ./crew { player, sailors }
import ./curve { best_upwind_angle, max_sheet }
import ./geometry { Bearing, lake_width, turn_between }
import ./pilot
import ./race { Race }
import ./right_of_way { closest_approach, contact_distance }
import ./rival { Rival }
import ./trial { holding_time, tack_leads_to }

const warning_time = 3s

// A boat that points this many degrees from where it should is told which way to steer.
const off_course = 35

const missing_the_line = "On this heading you'll miss the line. Aim between the ▲s."

// Why the coach says to tack, when that's all of its advice.
pub type Tip = gets_there | gains_more

// A tack is only one of the ways out of these.
pub type Trouble = bad_air | ashore | in_irons

// Advice that offers a tack has a case of its own, so that the tack gets tried first. A remark or a
// warning must never offer one.
pub type Advice =
  | silence
  | remark(Text)
  | warning(Text)
  | tip(Tip)
  | trouble_with_tack(Trouble)
  | trouble(Trouble)

pub fn Advice.text(self) -> Str {
  match self {
    :silence => ""
    :remark(text) | :warning(text) => text
    :tip(:gets_there) => "You can get there on the other tack. Press space."
    :tip(:gains_more) => "The wind has swung against you. The other tack gains more."
    :trouble_with_tack(:bad_air) => "You're in another boat's wind shadow. Tack or steer clear."
    :trouble_with_tack(:ashore) => "You're scraping along the shore. Tack or steer away."
    :trouble_with_tack(:in_irons) => "You're pointing into the wind. Steer away, or press space."
    :trouble(:bad_air) => "You're in another boat's wind shadow."
    :trouble(:ashore) => "You're scraping along the shore. Steer away."
    :trouble(:in_irons) => "You're pointing into the wind. Steer away."
  }
}

pub fn Advice.is_urgent(self) -> Bool {
  match self {
    :warning(_) => true
    :trouble_with_tack(trouble) | :trouble(trouble) => trouble is :ashore | :in_irons
    :silence | :remark(_) | :tip(_) => false
  }
}

// `tip_taken_at` is the time of the player's last tack, if that was on a tip.
pub fn advice(race: Race, rivals: [Rival], tip_taken_at: Duration? = none) -> Advice {
  first = first_thought(race)
  is_too_soon = tip_taken_at is some(time) and race.clock <= time + holding_time
  match first {
    // Nothing takes the place of a tip that's held back, since "Steer left" or "Tack or steer
    // clear" would lead into the same turn.
    :tip(tip) if is_too_soon or tip_misleads(tip, race, rivals) => :silence
    :trouble_with_tack(trouble) if tack_costs_rounding(race, rivals) => :trouble(trouble)
    else => first
  }
}

fn tack_costs_rounding(race: Race, rivals: [Rival]) -> Bool {
  tack_leads_to(race, rivals, trial => trial.has_lost_rounding)
}

// One trial looks for both mishaps, since a trial is costly.
fn tip_misleads(tip: Tip, race: Race, rivals: [Rival]) -> Bool {
  tack_leads_to(
    race,
    rivals,
    trial => trial.has_lost_rounding or calls_for_tack_back(trial.race, tip),
  )
}

// Getting there matters more than a shift, so a header on the tack that gets there doesn't make the
// tip a bad one.
fn calls_for_tack_back(race: Race, obeyed: Tip) -> Bool {
  first_thought(race) is :tip(next) and (next == obeyed or next is :gets_there)
}

// What this moment calls for, with no thought of where a tack would lead.
fn first_thought(race: Race) -> Advice {
  if race.entries[player].status is not :racing {
    return :remark("The others are finishing, speeded up.")
  }

  if rules_warning(race) is some(text) { return :warning(text) }

  condition = condition_of(race, player)
  cure: Advice = if condition is some(known) { remedy(known) } else { :silence }
  if cure.is_urgent() { return cure }
  if not race.gun_has_fired() { return :remark(timing(race)) }
  if navigation(race) is some(way_to_go) { return way_to_go }

  // A shift is no reason to change course for a boat that can sail straight to where it's going.
  if condition is some(:lifted | :headed)
      and not lies_upwind(way_on(race), race.air_for(player).from) {
    return :silence
  }

  cure
}

fn rules_warning(race: Race) -> Text? {
  entry = race.entries[player]
  if entry.is_penalized(race.clock) and entry.last_foul is some(foul) {
    return "Penalty for touching {sailors[foul.against].name}: {foul.rule.reason}."
  }

  for other in race.neighbors(player) {
    gap = closest_approach(entry.boat, entry.boat.aim(), race.entries[other].boat, warning_time)
    if gap < contact_distance * 3 / 2 and race.duty(player, other) is some(rule) {
      return "Keep clear of {sailors[other].name}: {rule.reason}."
    }
  }

  none
}

fn timing(race: Race) -> Text {
  (boat, line) = (race.entries[player].boat, race.course.start)
  distance = boat.place.offset_to(line.left, facing: line.forward()).ahead
  closing_speed =
    boat.place.offset_to(boat.place.moved(boat.heading, boat.speed), facing: line.forward()).ahead
  if closing_speed <= 0 { return "You aren't nearing the line." }
  if not aims_through(line, boat) { return missing_the_line }

  // A key is named only if it would help. Easing a sail that's too tight speeds the boat up.
  slack = boat.notches_too_far_out(race.air_for(player))
  late_by = (1s * distance / closing_speed + race.clock).ms().floor_div(1000)
  if late_by < 0 {
    hint = if slack >= 0 and boat.sheet < max_sheet { " Press ↓ to slow down." } else { "" }
    return "At this speed you'll be {-late_by} s early.{hint}"
  }

  if late_by > 1 {
    hint = if slack > 0 { " Press ↑ to speed up." } else { "" }
    return "At this speed you'll be {late_by} s late.{hint}"
  }

  "At this speed you'll reach the line just after the gun."
}

fn aims_through(line: Gate, boat: Boat) -> Bool {
  line.is_passed(boat.place, boat.place.moved(boat.aim(), lake_width))
}

fn navigation(race: Race) -> Advice? {
  boat = race.entries[player].boat
  if race.next_line(player) is some(line) {
    // Any part of a line will do.
    if aims_through(line, boat) { return none }
    if pilot.misses_line(line, boat.place, boat.aim()) { return :remark(missing_the_line) }
  }

  directions(boat.aim(), way_on(race), race.air_for(player).from)
}

// The way that the player has to go, whatever the wind is doing.
fn way_on(race: Race) -> Bearing {
  entry = race.entries[player]
  waypoint = pilot.waypoint(entry.boat.place, entry.progress, race.course)
    else panic("a boat that's racing has somewhere to go")
  waypoint.bearing
}

// Whether a boat has to zigzag to go this way.
fn lies_upwind(way: Bearing, wind_from: Bearing) -> Bool {
  wind_angle(way, wind_from) < best_upwind_angle
}

// There are none while the boat is making fair progress toward `wanted`.
fn directions(heading: Bearing, wanted: Bearing, wind_from: Bearing) -> Advice? {
  angle = wind_angle(heading, wind_from)
  if lies_upwind(wanted, wind_from) {
    return if angle > best_upwind_angle + 20 {
      :remark("Your way lies upwind. Steer up to 45° from the wind.")
    } else {
      none
    }
  }

  turn = turn_between(heading, wanted)
  is_other_tack = tack_of(wanted, wind_from) != tack_of(heading, wind_from)
  if is_other_tack and angle < 90 and wind_angle(wanted, wind_from) < 70 {
    return :tip(:gets_there)
  }

  if turn.abs() < off_course { return none }
  if turn < 0 {
    :remark("Steer left ← to get there.")
  } else {
    :remark("Steer right → to get there.")
  }
}

table remedy(condition: Condition) -> Advice {
  :penalty   => :silence  // `rules_warning` explains it, since that knows the foul.
  :no_start  => :warning("You haven't started. Go back behind the line, and recross.")
  :wrong_way => :warning("Wrong side! Go back around the mark, then follow the arc.")
  :waiting   => :silence
  :ashore    => :trouble_with_tack(:ashore)
  :tacking   => :silence
  :in_irons  => :trouble_with_tack(:in_irons)
  :flapping  => :remark("Your sail is flapping. Press ↑ to trim it in.")
  :stalled   => :remark("Your sail is too tight. Press ↓ to ease it.")
  :bad_air   => :trouble_with_tack(:bad_air)
  :pinching  => :remark("You're too close to the wind. Steer away from it, to 45°.")
  :gust      => :remark("A gust! Stay in the dark water.")
  :lifted    => :remark("The wind has swung your way. Steer up to 45°. Don't tack.")
  :headed    => :tip(:gains_more)
}

test directions {
  225, 280, 270 => none
  180, 280, 270 => :remark("Your way lies upwind. Steer up to 45° from the wind.")
  225, 316, 270 => :tip(:gets_there)
  225, 100, 270 => :remark("Steer left ← to get there.")
  20, 90, 270   => :remark("Steer right → to get there.")
  120, 90, 270  => none
}

test "a player who trims in too soon is told that they're over the line" {
  var race = Race.new(courses[0], 1)
  for id in 1..race.entries.size { race.retire(id) }
  expect advice(race, []).text().ends_with("late. Press ↑ to speed up.")

  for _ in 0..3 { race.command(player, :trim_in) }
  while not race.gun_has_fired() { race.advance() }
  expect advice(race, []) == remedy(:no_start) and advice(race, []).is_urgent()
}

test "a player who tacks into the fleet is warned, and then told why they're penalized" {
  // With this seed the player is at the south end of the row, so port tack leads into the others.
  var race = Race.new(courses[0], 3), told = List<Text>()
  race.command(player, :tack)
  for _ in 0..160 {
    race.advance()
    if advice(race, []).is_urgent() { told.push(advice(race, []).text()) }
  }

  expect told[0].starts_with("Keep clear of ")
  expect told.any(text => text.starts_with("Penalty for touching "))
}
