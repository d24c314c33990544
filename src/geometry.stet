// Places and directions on the water. Lengths are whole millimeters and angles are whole degrees,
// so that the race's rules are exact.

pub const meter = 1000

// Degrees clockwise from north, which is the top of the screen.
pub type Bearing = Int where 0 <= it < 360

// A change of direction by the shorter way. It's positive to the right.
pub type Turn = Int where -180 < it <= 180

// x grows to the east, and y to the north.
pub data Point { x: Int, y: Int }

// Where something lies for someone who faces along a bearing.
pub data Offset { ahead: Int, right: Int }

const sine_scale = 100_000

const sines: List<Int> =
  List.filled_by(360, degrees => nearest(F64(degrees).to_radians().sin() * F64(sine_scale)))

pub fn nearest(number: F64) -> Int { number.round().to_int() else panic("the number is finite") }

pub fn turned(bearing: Bearing, degrees: Int) -> Bearing { (bearing + degrees).floor_mod(360) }

pub fn turn_between(from: Bearing, to: Bearing) -> Turn {
  claim turned(from, result) == to

  clockwise = (to - from).floor_mod(360)
  if clockwise > 180 { clockwise - 360 } else { clockwise }
}

pub fn at_meters(x: Int, y: Int) -> Point { Point { x: x * meter, y: y * meter } }

pub fn Point.moved(self, bearing: Bearing, distance: Int) -> Point {
  Point {
    x: @x + distance * sines[bearing] / sine_scale,
    y: @y + distance * sines[turned(bearing, 90)] / sine_scale,
  }
}

pub fn Point.offset_to(self, other: Point, facing: Bearing) -> Offset {
  (east, north) = (other.x - @x, other.y - @y)
  (sine, cosine) = (sines[facing], sines[turned(facing, 90)])
  Offset {
    ahead: (east * sine + north * cosine) / sine_scale,
    right: (east * cosine - north * sine) / sine_scale,
  }
}

pub fn Point.squared_distance_to(self, other: Point) -> Int {
  (other.x - @x) * (other.x - @x) + (other.y - @y) * (other.y - @y)
}

pub fn Point.distance_to(self, other: Point) -> Int {
  nearest(F64(@squared_distance_to(other)).sqrt())
}

pub fn Point.is_within(self, distance: Int, other: Point) -> Bool {
  @squared_distance_to(other) < distance * distance
}

pub fn Point.bearing_to(self, other: Point) -> Bearing {
  turned(0, nearest(F64(other.x - @x).atan2(F64(other.y - @y)).to_degrees()))
}

// All the racing is on one rectangular lake, whose southwest corner is (0, 0).
pub const lake_width = 240 * meter
pub const lake_height = 110 * meter

// This is negative on land.
pub fn Point.distance_to_shore(self) -> Int {
  min(min(@x, lake_width - @x), min(@y, lake_height - @y))
}

test turn_between {
  350, 10 => 20
  10, 350 => -20
  0, 180  => 180
  180, 0  => 180
}

test "north is up and east is right" {
  origin = at_meters(0, 0)
  expect origin.moved(0, 5 * meter) == at_meters(0, 5)
  expect origin.moved(90, 5 * meter) == at_meters(5, 0)
  expect origin.offset_to(at_meters(-4, 3), 270) == Offset { ahead: 4 * meter, right: 3 * meter }
}

test "a move can be measured back" {
  bearing = each(0..360)
  start = at_meters(20, 30)
  end = start.moved(bearing, 50 * meter)
  expect start.bearing_to(end) == bearing
  expect (start.distance_to(end) - 50 * meter).abs() <= 2
}
