// Why a boat is going as fast or as slowly as it is. The same words explain every boat.
import ./boat { Boat, tack_of, wind_angle }
import ./curve { best_upwind_angle, no_go_angle }
import ./geometry { turn_between }
import ./race { BoatId, Race }
import ./wind { Air, prevailing }

// Less than these, in percent, is neither drawn nor named.
pub const noticeable_gust = 12
pub const noticeable_shadow = 8

const noticeable_shift = 6  // degrees

// In order of importance. The narrowest fleet list has room for 8 letters.
pub table Condition | label: Str | is_good: Bool {
  penalty           | "penalty"  | false
  no_start          | "no start" | false
  wrong_way         | "astray"   | false
  waiting           | "waiting"  | true
  ashore            | "ashore"   | false
  tacking           | "turning"  | false
  in_irons          | "in irons" | false
  flapping          | "flapping" | false
  stalled           | "too taut" | false
  bad_air           | "bad air"  | false
  pinching          | "pinching" | false
  gust              | "gust"     | true
  lifted            | "lifted"   | true
  headed            | "headed"   | false
}

// The one that matters most, or none if the boat is sailing well in ordinary wind.
pub fn condition_of(race: Race, id: BoatId) -> Condition? {
  entry = race.entries[id]
  if entry.is_penalized(race.clock) { return :penalty }
  if race.has_to_go_back(id) { return :no_start }
  if entry.progress.wrong_way_turns > 0 { return :wrong_way }

  // Before the gun, a flapping sail is how a boat keeps from being early.
  condition = sailing_condition(entry.boat, race.air_for(id))
  if condition == :flapping and not race.gun_has_fired() { :waiting } else { condition }
}

fn sailing_condition(boat: Boat, air: Air) -> Condition? {
  angle = wind_angle(boat.heading, air.from)
  if boat.place.distance_to_shore() == 0 { return :ashore }
  if boat.is_tacking() or tack_of(boat.aim(), air.from) != tack_of(boat.heading, air.from) {
    return :tacking
  }

  if angle <= no_go_angle { return :in_irons }

  // One notch costs less than a shadow does.
  error = boat.notches_too_far_out(air)
  if error.abs() < 2 and air.shadow >= noticeable_shadow { return :bad_air }
  if error != 0 {
    return if error > 0 { :flapping } else { :stalled }
  }

  if angle < best_upwind_angle - 5 { return :pinching }
  if air.gust() >= noticeable_gust { return :gust }

  // A wind that swings clockwise lets a boat on starboard tack point nearer to the windward mark.
  shift = turn_between(prevailing, air.from)
  if angle > best_upwind_angle + 20 or shift.abs() < noticeable_shift { return none }
  if (shift > 0) == (tack_of(boat.heading, air.from) is :starboard) { :lifted } else { :headed }
}

fn explain(heading: Int, sheet: Int, wind_from: Int, gust: Int, shadow: Int) -> Condition? {
  air = Air { from: wind_from, clean_speed: wind.base_speed * (100 + gust) / 100, shadow }
  sailing_condition(Boat.new(geometry.at_meters(50, 50), heading, 0, sheet), air)
}

test explain {
  225, 0, 270, 0, 0   => none
  260, 0, 270, 0, 0   => :in_irons
  235, 0, 270, 0, 0   => :pinching
  225, 1, 270, 0, 0   => :flapping
  90, 0, 270, 0, 20   => :stalled
  225, 1, 270, 30, 20 => :bad_air
  225, 0, 270, 30, 0  => :gust
  235, 0, 280, 0, 0   => :lifted
  325, 0, 280, 0, 0   => :headed
  305, 0, 260, 0, 0   => :lifted
  180, 3, 260, 0, 0   => :flapping
  170, 3, 260, 0, 0   => none
}
