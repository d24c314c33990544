// The speed curve that every boat obeys, and what the sail's trim does to it.

// Speeds are in millimeters a second.
pub const knot = 514

// Degrees between the bow and the direction that the wind comes from.
pub type WindAngle = Int where 0 <= it <= 180

// How far the sail is let out, in notches. 0 is pulled right in.
pub const max_sheet = 8
pub type Sheet = Int where 0 <= it <= max_sheet

// A sail can't drive a boat at this angle or any closer to the wind.
pub const no_go_angle = 25

// The angles that gain the most ground toward the wind and away from it.
pub const best_upwind_angle = 45
pub const best_downwind_angle = 150

type Thousandths = Int where 0 <= it <= 1000
pub type Percent = Int where 0 <= it <= 100

// A boat's speed in thousandths of the wind's, at every fifth degree from 0 to 180.
const curve: [Thousandths; 37] = [
  0, 0, 0, 0, 0, 0, 230, 390, 490, 560, 595, 625,
  650, 675, 695, 715, 735, 750, 765, 775, 785, 790, 790, 785,
  775, 765, 750, 735, 715, 695, 670, 635, 605, 580, 560, 545,
  540,
]

fn share_of_wind(angle: WindAngle) -> Thousandths {
  (below, past) = (angle / 5, angle % 5)
  if past == 0 { return curve[below] }
  (curve[below] * (5 - past) + curve[below + 1] * past) / 5
}

pub table ideal_sheet(angle: WindAngle) -> Sheet {
  0..=54    => 0
  55..=69   => 1
  70..=84   => 2
  85..=99   => 3
  100..=114 => 4
  115..=129 => 5
  130..=144 => 6
  145..=164 => 7
  else      => 8
}

// A sail that's too far out flaps, and can stop the boat. One that's too far in only stalls.
pub table drive(notches_too_far_out: Int) -> Percent {
  0    => 100
  1    => 88
  2    => 66
  3    => 38
  4    => 15
  5..  => 0
  -1   => 92
  -2   => 80
  -3   => 68
  else => 55
}

// The speed that the gauge compares a boat with.
pub fn best_speed(angle: WindAngle, wind_speed: Size) -> Size {
  claim result <= wind_speed
  claim if angle <= no_go_angle { result == 0 }
  claim if angle > no_go_angle and wind_speed >= knot { result > 0 }

  wind_speed * share_of_wind(angle) / 1000
}

// The speed that a boat settles at if it holds this angle and trim.
pub fn settled_speed(angle: WindAngle, wind_speed: Size, sheet: Sheet) -> Size {
  claim result <= best_speed(angle, wind_speed)
  claim if sheet == ideal_sheet(angle) { result == best_speed(angle, wind_speed) }

  best_speed(angle, wind_speed) * drive(sheet - ideal_sheet(angle)) / 100
}

test "the advertised angles are the best ones upwind and downwind" {
  angles = List.filled_by(181, angle => angle)
  gains = angles.map(angle => F64(best_speed(angle, 14 * knot)) * F64(angle).to_radians().cos())
  expect gains.find_max_by(gain => gain) == best_upwind_angle
  expect gains.find_min_by(gain => gain) == best_downwind_angle
}

test "each notch away from the ideal trim is slower, or no faster" {
  angle = each(30..=180)
  speeds = List.filled_by(max_sheet + 1, sheet => settled_speed(angle, 14 * knot, sheet))
  ideal = ideal_sheet(angle)
  expect speeds[..=ideal].is_sorted() and speeds[ideal..].reversed().is_sorted()
  expect speeds.count(speed => speed == speeds[ideal]) == 1
}

test "letting the sail right out stops a boat that's sailing upwind" {
  expect settled_speed(best_upwind_angle, 14 * knot, max_sheet) == 0
}
