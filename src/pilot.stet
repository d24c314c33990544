// Where a rival has to go to sail the course, whatever the wind is doing.
import ./course { Course, Gate, Mark }
import ./geometry { Bearing, Point, meter, nearest, turn_between, turned }
import ./progress { Progress }

const rounding_radius = 6 * meter

// A boat is still leaving a buoy until it's this far from it.
const leaving_distance = 20 * meter

// How far inside a line's ends a rival aims to cross it.
const line_margin = 8 * meter

// How far ahead a rival looks to see whether it will miss a line.
const line_lookahead = 30 * meter

pub data Waypoint { bearing: Bearing, distance: Int }

// A boat that has finished has none.
pub fn waypoint(place: Point, progress: Progress, course: Course) -> Waypoint? {
  next = match progress.goal(course) {
    :start => across(course.start, place)
    :round(mark) => around(mark, place)
    :finish => across(course.finish, place)
    :done => return none
  }

  last_mark = course.marks.get(progress.marks_rounded - 1) else return next
  leaving(last_mark, place, next)
}

// A mark counts halfway through the turn around it. A boat finishes that turn before it heads for
// `next`, since cutting back inside the buoy would undo the rounding.
fn leaving(mark: Mark, place: Point, next: Waypoint) -> Waypoint {
  is_turning = mark.gate().has_on_far_side(place)
    and mark.place.offset_to(place, facing: mark.outward).ahead > 0
  circle = around(mark, place)
  if is_turning and turn_around(mark, circle.bearing, next.bearing) > 0 { circle } else { next }
}

// The turn between two bearings, which is positive the way that a boat turns around this mark.
fn turn_around(mark: Mark, from: Bearing, to: Bearing) -> Int {
  turn = turn_between(from, to)
  if mark.leave_to is :port { -turn } else { turn }
}

// Follows the tangent to a circle around the buoy, and then the circle. From anywhere at all, that
// leads through the mark's gate the correct way, and unwinds a wrong rounding as it goes.
fn around(mark: Mark, place: Point) -> Waypoint {
  distance = place.distance_to(mark.place)
  aim_off = if distance > rounding_radius {
    nearest((F64(rounding_radius) / F64(distance)).asin().to_degrees())
  } else {
    90
  }

  bearing =
    turned(place.bearing_to(mark.place), if mark.leave_to is :port { aim_off } else { -aim_off })
  Waypoint { bearing, distance }
}

// Whether this heading would soon take a boat past the buoy on the wrong side.
pub fn spoils_rounding(mark: Mark, place: Point, heading: Bearing) -> Bool {
  buoy = place.offset_to(mark.place, facing: heading)
  room = if mark.leave_to is :port { -buoy.right } else { buoy.right }
  place.is_within(2 * rounding_radius, mark.place) and buoy.ahead > -meter and room < meter
}

// Whether this heading would carry a boat on around a buoy that it should be leaving for `next`.
pub fn overdoes_rounding(mark: Mark, place: Point, heading: Bearing, next: Waypoint) -> Bool {
  place.is_within(leaving_distance, mark.place) and turn_around(mark, next.bearing, heading) > 60
}

// Whether this heading would soon take a boat past the line outside its ends, or nearly so.
pub fn misses_line(line: Gate, place: Point, heading: Bearing) -> Bool {
  along_line = line.left.bearing_to(line.right)
  safe_part = Gate {
    left: line.left.moved(along_line, meter),
    right: line.right.moved(along_line, -meter),
  }

  ahead = place.moved(heading, line_lookahead)
  not line.has_on_far_side(place)
    and line.has_on_far_side(ahead)
    and not safe_part.is_passed(place, ahead)
}

// Heads for the nearest safe part of the line, or back behind it if the boat is on the wrong side.
fn across(line: Gate, place: Point) -> Waypoint {
  along_line = line.left.bearing_to(line.right)
  abreast = line.left.offset_to(place, facing: along_line).ahead
  crossing = line.left.moved(
    along_line,
    abreast.clamp(line_margin, line.left.distance_to(line.right) - line_margin),
  )
  target =
    crossing.moved(line.forward(), if line.has_on_far_side(place) { -8 * meter } else { 2 * meter })
  Waypoint { bearing: place.bearing_to(target), distance: place.distance_to(target) }
}
