// What stands in for the player in a test: a helm that sails a whole race, or the keys of one tick.
import ./app { App }
import ./boat { Command, heading_on, tack_of, wind_angle }
import ./course { Course, courses }
import ./crew { player }
import ./geometry { Bearing, turn_between }
import ./pilot
import ./race { BoatId, Race, boat_ids }
import ./rival { Habits, Rival }

pub type CourseIndex = Int where 0 <= it < courses.size

// Tests with a fixed seed were found with these very habits. After a change to any, such a test may
// sail another race, and still pass without meeting what it was written for.
pub const usual_habits = Habits {
  upwind_angle: 45,
  downwind_angle: 150,
  patience: 30,
  gust_hunger: 100,
  reaction: 200ms,
  caution: 1s,
}

// Use this one unless the test needs what another does differently.
pub const autopilot = Rival.new(player, usual_habits)

// It holds its tack through headers and past gusts, so the coach has tips to give it.
pub const stubborn_helm =
  Rival.new(player, Habits { ..usual_habits, upwind_angle: 47, patience: 60, gust_hunger: 0 })

// It starts late and trails the fleet, so it meets plenty of bad air.
pub const slow_helm = Rival.new(player, Habits {
  ..usual_habits,
  patience: 60,
  gust_hunger: 0,
  reaction: 900ms,
  caution: 4s,
})

// It runs nearly dead downwind, across the tracks of the rivals who zigzag.
pub const challenger = Rival.new(player, Habits { ..usual_habits, downwind_angle: 178 })

// A new race, from which every other boat has retired.
pub fn race_alone(course: Course, seed: Int, id: BoatId = player) -> Race {
  var race = Race.new(course, seed)
  for other in boat_ids() {
    if other != id { race.retire(other) }
  }

  race
}

// There's none if the player's aim is within one press of `heading`.
pub fn key_to_steer(race: Race, heading: Bearing) -> Command? {
  turn = turn_between(race.entries[player].boat.aim(), heading)
  if turn.abs() < 5 { none } else if turn < 0 { :steer_left } else { :steer_right }
}

// Steers around `route`. Going upwind, it holds its tack until the other one will get it there.
pub fn key_to_follow(race: Race, route: Course) -> Command? {
  (entry, wind_from) = (race.entries[player], race.air_for(player).from)
  way = try pilot.waypoint(entry.boat.place, entry.progress, route)
  if wind_angle(way.bearing, wind_from) >= 45 { return key_to_steer(race, way.bearing) }
  key_to_steer(race, heading_on(tack_of(entry.boat.aim(), wind_from), 45, wind_from))
}

// There's none if the player's sail is right.
pub fn key_to_trim(race: Race) -> Command? {
  slack = race.entries[player].boat.notches_too_far_out(race.air_for(player))
  if slack == 0 { none } else if slack > 0 { :trim_in } else { :ease }
}

pub fn steer(edit race: Race, heading: Bearing) {
  if key_to_steer(race, heading) is some(key) { race.command(player, key) }
}

pub fn trim(edit race: Race) {
  if key_to_trim(race) is some(key) { race.command(player, key) }
}

// A key for the whole game has to go through the app, which remembers a tack.
pub fn press(edit app: App, key: Command?) {
  if key is some(command) { app.command(command) }
}
