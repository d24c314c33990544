// Which of two boats has to keep clear of the other.
import ./boat { Boat, Side, tack_of }
import ./geometry { Bearing, Point, meter }
import ./wind

// Boats that come this close have touched.
pub const contact_distance = 3 * meter

// `reason` is said to the boat that has to give way.
pub table Rule | reason: Str {
  tacking      | "you've only just tacked"
  port_tack    | "you're on port tack"
  astern       | "you're coming from behind"
  windward     | "you're to windward"
}

// One of two boats that meet. A gust turns the wind, so its tack goes by the wind at the boat
// itself, as on its gauge.
pub data Party { boat: Boat, tack: Side }

// The rule that makes `this` keep clear of `that`, if it has to. `wind_from` is the wind outside
// the gusts, which both have to agree on to tell which is to windward.
pub fn duty(this: Party, that: Party, wind_from: Bearing) -> Rule? {
  // Nobody wins right of way by tacking under another boat's bow.
  claim if this.boat.is_tacking() and not that.boat.is_tacking() { result == Rule.tacking }

  // Between boats that have settled on their tacks, starboard has right of way over port.
  claim if not this.boat.is_tacking() and not that.boat.is_tacking() and this.tack != that.tack {
    result == if this.tack is :port { some(Rule.port_tack) } else { none }
  }

  (boat, other) = (this.boat, that.boat)
  if boat.is_tacking() != other.is_tacking() {
    return if boat.is_tacking() { :tacking } else { none }
  }

  if this.tack != that.tack {
    return if this.tack is :port { :port_tack } else { none }
  }

  if is_astern(boat, other) != is_astern(other, boat) {
    return if is_astern(boat, other) { :astern } else { none }
  }

  if windwardness(boat.place, wind_from) > windwardness(other.place, wind_from) {
    :windward
  } else {
    none
  }
}

// Astern is anywhere within 45 degrees of the other boat's wake.
fn is_astern(boat: Boat, other: Boat) -> Bool {
  offset = other.place.offset_to(boat.place, facing: other.heading)
  -offset.ahead > offset.right.abs()
}

// The coordinates settle a tie, so that two boats are never level.
fn windwardness(place: Point, wind_from: Bearing) -> (Int, Int, Int) {
  (Point { x: 0, y: 0 }.offset_to(place, facing: wind_from).ahead, place.x, place.y)
}

// Two boats never both have to give way, and one of them does unless they're in the very same spot.
pub fn exactly_one_gives_way(first: Party, second: Party, wind_from: Bearing) -> Bool {
  claim result

  first_must = duty(first, second, wind_from) is not none
  second_must = duty(second, first, wind_from) is not none
  first_must != second_must or (first.boat.place == second.boat.place and not first_must)
}

// How near `boat` would come to `other` in this time, if it sailed on `heading`.
pub fn closest_approach(boat: Boat, heading: Bearing, other: Boat, time: Duration) -> Int {
  var closest = Int.max_value()
  for ms in 250..=time.ms() by 250 {
    place = boat.place.moved(heading, boat.speed * ms / 1000)
    closest =
      min(closest, place.distance_to(other.place.moved(other.heading, other.speed * ms / 1000)))
  }

  closest
}

fn sailing(x: Int, y: Int, heading: Bearing) -> Boat {
  Boat.new(geometry.at_meters(x, y), heading, speed: 4 * meter, sheet: 0)
}

fn duty_in_a_westerly(boat: Boat, other: Boat) -> Rule? {
  duty(
    Party { boat, tack: tack_of(boat.heading, 270) },
    Party { boat: other, tack: tack_of(other.heading, 270) },
    270,
  )
}

test "port gives way to starboard, a boat astern to one ahead, and windward to leeward" {
  (giver, holder, rule) = each(
    (sailing(50, 48, 315), sailing(50, 50, 225), Rule.port_tack),
    (sailing(48, 50, 90), sailing(50, 50, 90), Rule.astern),
    (sailing(52, 52, 225), sailing(50, 50, 225), Rule.astern),
    (sailing(48, 52, 225), sailing(50, 50, 225), Rule.windward),
  )
  expect duty_in_a_westerly(giver, holder) == rule and duty_in_a_westerly(holder, giver) is none
}

test "a boat is astern only within 45 degrees of the other's wake" {
  leader = sailing(50, 50, 90)
  expect duty_in_a_westerly(sailing(40, each(41, 59), 90), leader) == :astern
  expect duty_in_a_westerly(sailing(40, each(39, 61), 90), leader) == :windward
}

test "a boat that has just tacked onto starboard has to wait for its rights" {
  air = wind.Air { from: 270, clean_speed: 7 * meter }
  var tacker = sailing(50, 50, 315)
  tacker.obey(:tack, air.from)
  for _ in 0..20 { tacker.sail(air) }
  expect tacker.heading == 225 and duty_in_a_westerly(tacker, sailing(50, 40, 315)) == :tacking

  for _ in 0..20 { tacker.sail(air) }
  expect duty_in_a_westerly(tacker, sailing(50, 40, 315)) is none
}

test "boats come close only if they'd reach the same water at the same time" {
  (port, starboard) = (sailing(50, 44, 315), sailing(50, 56, 225))
  expect closest_approach(port, 315, starboard, 3s) < contact_distance
  expect closest_approach(port, 315, starboard, 1s) > contact_distance
  expect closest_approach(port, 315, sailing(42, 48, 225), 3s) > contact_distance
}
