// Where a rival has to go to sail the course, whatever the wind is doing.
import ./course { Gate, Mark }
import ./geometry { Bearing, Point, meter, nearest, turn_between, turned }
import ./progress { Goal }

const rounding_radius = 6 * meter

// A boat is still leaving a buoy until it's this far from it.
const leaving_distance = 20 * meter

// How far inside a line's ends a rival aims to cross it.
const line_margin = 8 * meter

pub data Waypoint { bearing: Bearing, distance: Int }

// A boat that has finished has none.
pub fn waypoint(place: Point, goal: Goal, start: Gate, finish: Gate) -> Waypoint? {
  match goal {
    :start => across(start, place)
    :round(mark) => around(mark, place)
    :finish => across(finish, place)
    :done => none
  }
}

// Follows the tangent to a circle around the buoy, and then the circle. From anywhere at all, that
// leads through the mark's gate the correct way, and unwinds a wrong rounding as it goes.
fn around(mark: Mark, place: Point) -> Waypoint {
  distance = place.distance_to(mark.place)
  aim_off = if distance > rounding_radius {
    nearest((F64(rounding_radius) / F64(distance)).asin().to_degrees())
  } else {
    90
  }

  bearing =
    turned(place.bearing_to(mark.place), if mark.leave_to is :port { aim_off } else { -aim_off })
  Waypoint { bearing, distance }
}

// Whether this heading would soon take a boat past the buoy on the wrong side.
pub fn spoils_rounding(mark: Mark, place: Point, heading: Bearing) -> Bool {
  buoy = place.offset_to(mark.place, facing: heading)
  room = if mark.leave_to is :port { -buoy.right } else { buoy.right }
  place.is_within(2 * rounding_radius, mark.place) and buoy.ahead > -meter and room < meter
}

// Whether this heading would carry a boat on around a buoy that it should be leaving for `next`.
pub fn overdoes_rounding(mark: Mark, place: Point, heading: Bearing, next: Waypoint) -> Bool {
  turn = turn_between(next.bearing, heading)
  too_far_by = if mark.leave_to is :port { -turn } else { turn }
  place.is_within(leaving_distance, mark.place) and too_far_by > 60
}

// Heads for the nearest safe part of the line, or back behind it if the boat is on the wrong side.
fn across(line: Gate, place: Point) -> Waypoint {
  along_line = line.left.bearing_to(line.right)
  abreast = line.left.offset_to(place, facing: along_line).ahead
  crossing = line.left.moved(
    along_line,
    abreast.clamp(line_margin, line.left.distance_to(line.right) - line_margin),
  )
  target =
    crossing.moved(line.forward(), if line.is_behind(place) { -8 * meter } else { 2 * meter })
  Waypoint { bearing: place.bearing_to(target), distance: place.distance_to(target) }
}
