// Which of two boats has to keep clear of the other.
import ./boat { Boat, tack_of }
import ./geometry { Bearing, Point, meter }
import ./wind

// Boats that come this close have touched.
pub const contact_distance = 3 * meter

// `reason` is said to the boat that has to give way.
pub table Rule | reason: Str {
  tacking      | "you've only just tacked"
  port_tack    | "you're on port tack"
  astern       | "you're coming from behind"
  windward     | "you're to windward"
}

// The rule that makes `boat` keep clear of `other`, if it has to.
pub fn duty(boat: Boat, other: Boat, wind_from: Bearing) -> Rule? {
  // Nobody wins right of way by tacking under another boat's bow.
  claim if boat.is_tacking() and not other.is_tacking() { result == Rule.tacking }

  // Between boats that have settled on their tacks, starboard has right of way over port.
  claim if not boat.is_tacking()
      and not other.is_tacking()
      and tack_of(boat.heading, wind_from) != tack_of(other.heading, wind_from) {
    result == if tack_of(boat.heading, wind_from) is :port { some(Rule.port_tack) } else { none }
  }

  if boat.is_tacking() != other.is_tacking() {
    return if boat.is_tacking() { :tacking } else { none }
  }

  tack = tack_of(boat.heading, wind_from)
  if tack != tack_of(other.heading, wind_from) {
    return if tack is :port { :port_tack } else { none }
  }

  if is_astern(boat, other) != is_astern(other, boat) {
    return if is_astern(boat, other) { :astern } else { none }
  }

  if windwardness(boat.place, wind_from) > windwardness(other.place, wind_from) {
    :windward
  } else {
    none
  }
}

// Astern is anywhere within 45 degrees of the other boat's wake.
fn is_astern(boat: Boat, other: Boat) -> Bool {
  offset = other.place.offset_to(boat.place, facing: other.heading)
  -offset.ahead > offset.right.abs()
}

// The coordinates settle a tie, so that two boats are never level.
fn windwardness(place: Point, wind_from: Bearing) -> (Int, Int, Int) {
  (Point { x: 0, y: 0 }.offset_to(place, facing: wind_from).ahead, place.x, place.y)
}

// Two boats never both have to give way, and one of them does unless they're in the very same spot.
pub fn exactly_one_gives_way(first: Boat, second: Boat, wind_from: Bearing) -> Bool {
  claim result

  first_must = duty(first, second, wind_from) is not none
  second_must = duty(second, first, wind_from) is not none
  first_must != second_must or (first.place == second.place and not first_must)
}

// How near `boat` would come to `other` in this time, if it sailed on `heading`.
pub fn closest_approach(boat: Boat, heading: Bearing, other: Boat, time: Duration) -> Int {
  var closest = Int.max_value()
  for ms in 250..=time.ms() by 250 {
    place = boat.place.moved(heading, boat.speed * ms / 1000)
    closest =
      min(closest, place.distance_to(other.place.moved(other.heading, other.speed * ms / 1000)))
  }

  closest
}

fn sailing(x: Int, y: Int, heading: Bearing) -> Boat {
  Boat.new(geometry.at_meters(x, y), heading, speed: 4 * meter, sheet: 0)
}

test "port gives way to starboard, a boat astern to one ahead, and windward to leeward" {
  (giver, holder, rule) = each(
    (sailing(50, 48, 315), sailing(50, 50, 225), Rule.port_tack),
    (sailing(48, 50, 90), sailing(50, 50, 90), Rule.astern),
    (sailing(52, 52, 225), sailing(50, 50, 225), Rule.astern),
    (sailing(48, 52, 225), sailing(50, 50, 225), Rule.windward),
  )
  expect duty(giver, holder, 270) == rule and duty(holder, giver, 270) is none
}

test "a boat that has just tacked onto starboard has to wait for its rights" {
  air = wind.Air { from: 270, clean_speed: 7 * meter }
  var tacker = sailing(50, 50, 315)
  tacker.obey(:tack, air.from)
  for _ in 0..20 { tacker.sail(air) }
  expect tacker.heading == 225 and duty(tacker, sailing(50, 40, 315), air.from) == :tacking

  for _ in 0..20 { tacker.sail(air) }
  expect duty(tacker, sailing(50, 40, 315), air.from) is none
}

test "boats come close only if they'd reach the same water at the same time" {
  (port, starboard) = (sailing(50, 44, 315), sailing(50, 56, 225))
  expect closest_approach(port, 315, starboard, 3s) < contact_distance
  expect closest_approach(port, 315, starboard, 1s) > contact_distance
  expect closest_approach(port, 315, sailing(42, 48, 225), 3s) > contact_distance
}
