// The courses, and the gates that a boat has to pass through to sail one.
import ./boat { Side }
import ./geometry { Bearing, Point, at_meters, lake_height, lake_width, turned }

// A boat passes forward through a gate by going between its ends with `left` on its left.
pub data Gate { left: Point, right: Point }

// `outward` points away from the buoy, through the middle of the turn around it.
pub data Mark { number: Int, place: Point, leave_to: Side, outward: Bearing }

pub data Course { name: Text, start: Gate, marks: List<Mark>, finish: Gate }

// A leg ends at each mark, and the last one at the finish.
pub fn Course.leg_count(self) -> Size { @marks.size + 1 }

// This is positive if `place` is on the left of someone going from `from` to `to`, and negative if
// it's on their right.
fn leftness(place: Point, from: Point, to: Point) -> Int {
  (to.x - from.x) * (place.y - from.y) - (to.y - from.y) * (place.x - from.x)
}

// The far side is where passing forward leads, and takes in the water beyond the gate's ends.
pub fn Gate.has_on_far_side(self, place: Point) -> Bool { leftness(place, @left, @right) > 0 }

pub fn Gate.is_passed(self, from: Point, to: Point) -> Bool {
  not @has_on_far_side(from)
    and @has_on_far_side(to)
    and leftness(@left, from, to) > 0
    and leftness(@right, from, to) < 0
}

pub fn Gate.middle(self) -> Point {
  Point { x: (@left.x + @right.x) / 2, y: (@left.y + @right.y) / 2 }
}

pub fn Gate.forward(self) -> Bearing { turned(@left.bearing_to(@right), -90) }

// A mark's gate runs from the buoy to beyond the shore, so a rounding may be as wide as it likes.
pub fn Mark.gate(self) -> Gate {
  ashore = @place.moved(@outward, lake_width + lake_height)
  match @leave_to {
    :port => Gate { left: @place, right: ashore }
    :starboard => Gate { left: ashore, right: @place }
  }
}

// Every race starts westward across this line, and finishes across it one way or the other.
pub const line = Gate { left: at_meters(186, 24), right: at_meters(186, 80) }
const line_from_the_west = Gate { left: line.right, right: line.left }

// The claims about starts all go by `is_passed`, so this says what it means on the water.
pub proof fn passing_the_line_is_crossing_it_westward(from: Point, to: Point) {
  require from.distance_to_shore() >= 0, to.distance_to_shore() >= 0

  spec goes_west = to.x < line.left.x <= from.x
  spec (south, north) = (min(from.y, to.y), max(from.y, to.y))

  claim if line.is_passed(from, to) { goes_west and north > line.left.y and south < line.right.y }
  claim if goes_west and south > line.left.y and north < line.right.y { line.is_passed(from, to) }
}

// Each buoy is a number and a place.
fn lay_course(name: Str, leave_to: Side, buoys: [(Int, Point)], finish: Gate) -> Course {
  route = [line.middle()] + buoys.map(buoy => buoy.1) + [finish.middle()]
  var marks = List<Mark>()
  for index, (number, place) in buoys {
    (arriving, leaving) = (route[index].bearing_to(place), place.bearing_to(route[index + 2]))
    outward = match leave_to {
      :port => turned(arriving, 90 - (arriving - leaving).floor_mod(360) / 2)
      :starboard => turned(arriving, (leaving - arriving).floor_mod(360) / 2 - 90)
    }

    marks.push(Mark { number, place, leave_to, outward })
  }

  Course { name, start: line, marks, finish }
}

// The races of a series, in order.
pub const courses: List<Course> = [
  lay_course("Up and Back", :port, [(1, at_meters(28, 55)), (2, at_meters(220, 55))], line),
  lay_course(
    "The Triangle",
    :port,
    [(1, at_meters(28, 72)), (2, at_meters(92, 16)), (3, at_meters(220, 42))],
    line,
  ),
  lay_course(
    "Second Chance",
    :starboard,
    [
      (1, at_meters(28, 42)),
      (2, at_meters(72, 94)),
      (3, at_meters(136, 62)),
      (1, at_meters(28, 42)),
    ],
    line_from_the_west,
  ),
]

test "a gate is passed only forward, and between its ends" {
  expect line.forward() == 270
  expect line.is_passed(at_meters(187, 50), at_meters(185, 50))
  expect not line.is_passed(at_meters(185, 50), at_meters(187, 50))
  expect not line.is_passed(at_meters(187, 23), at_meters(185, 23))
  expect not line.is_passed(at_meters(187, 81), at_meters(185, 81))
}

test "a boat that stops exactly on a gate passes it once" {
  expect not line.is_passed(at_meters(187, 50), at_meters(186, 50))
  expect line.is_passed(at_meters(186, 50), at_meters(185, 50))
}

test "there's room to round every mark, and its gate points away from the course" {
  course = courses[each(0..courses.size)]
  for mark in course.marks {
    expect mark.place.distance_to_shore() >= 15 * geometry.meter
    outside = mark.place.moved(mark.outward, geometry.meter)
    center = at_meters(100, 55)
    expect outside.distance_to(center) > mark.place.distance_to(center)
  }
}

test "no boat can sail around the far end of a mark's gate" {
  for mark in courses[each(0..courses.size)].marks {
    gate = mark.gate()
    expect [gate.left, gate.right].any(end => end.distance_to_shore() < 0)
  }
}

// Otherwise one tick could pass both, and it would matter which came first.
test "a mark's gate doesn't cross the next mark's" {
  gates = courses[each(0..courses.size)].marks.map(mark => mark.gate())
  for index in 1..gates.size {
    (last, next) = (gates[index - 1], gates[index])
    expect not next.is_passed(last.left, last.right) and not next.is_passed(last.right, last.left)
  }
}
