import ./curve { knot }
import ./geometry { at_meters }

const westerly = Air { from: 270, clean_speed: 14 * knot }

fn boat_heading(heading: Bearing) -> Boat {
  Boat.new(at_meters(120, 55), heading, 0, ideal_sheet(wind_angle(heading, westerly.from)))
}

fn Boat.sail_for(edit self, time: Duration, air: Air = westerly) {
  for _ in 0..time.ms() / tick.ms() { @sail(air) }
}

test "the right trim in clean air reaches the gauge's best speed" {
  var boat = boat_heading(each(0..360))
  boat.sail_for(12s)
  expect boat.speed == boat.best_possible_speed(westerly)
}

test "a boat covers the ground that its speed says" {
  var boat = boat_heading(90)
  boat.sail_for(12s)
  start = boat.place
  boat.sail_for(10s)
  expect (boat.place.x - start.x - 10 * boat.speed).abs() < 200 and boat.place.y == start.y
}

test "bad air shows on the gauge" {
  dirty = Air { ..westerly, shadow: 25 }
  var boat = boat_heading(225)
  boat.sail_for(12s, dirty)
  expect nearest_percent(boat.speed, boat.best_possible_speed(dirty)) == 75
}

fn nearest_percent(part: Int, whole: Int) -> Int { (part * 100 + whole / 2) / whole }

test turn_to_other_tack {
  225, 270 => 90  // A tack goes through the wind.
  320, 270 => -100
  120, 270 => -60  // A gybe goes away from it.
  60, 270  => 60
  265, 270 => 50  // It also gets a boat out of irons.
}

test "a tack costs speed, and ends on the other tack" {
  var boat = boat_heading(225)
  boat.sail_for(12s)
  full_speed = boat.speed
  boat.obey(:tack, westerly.from)
  boat.sail_for(750ms)
  expect boat.heading == 315 and tack_of(boat.heading, westerly.from) == :port
  expect full_speed / 2 < boat.speed < full_speed * 4 / 5
}

test "a boat that has stopped head to wind can steer out" {
  var boat = boat_heading(270)
  boat.sail_for(5s)
  expect boat.speed == 0
  for _ in 0..9 {
    boat.obey(:steer_left, westerly.from)
    boat.sail_for(100ms)
  }

  boat.sail_for(2s)
  expect boat.heading == 225 and boat.speed > 4 * knot
}

test "a held key doesn't leave the boat spinning" {
  var boat = boat_heading(180)
  for _ in 0..100 { boat.obey(:steer_right, westerly.from) }
  boat.sail_for(3s)
  expect boat.heading == 210
}

test "the sheet stops at each end" {
  var boat = boat_heading(180)
  for _ in 0..20 { boat.obey(:ease, westerly.from) }
  expect boat.sheet == max_sheet and boat.notches_too_far_out(westerly) == 5
  for _ in 0..20 { boat.obey(:trim_in, westerly.from) }
  expect boat.sheet == 0 and boat.notches_too_far_out(westerly) == -3
}

test "a boat that meets the shore slides along it" {
  var boat = Boat.new(at_meters(100, 1), 135, speed: 7 * knot, sheet: 6)
  boat.sail_for(5s)
  expect boat.place.y == 0 and boat.place.x > 110 * geometry.meter
}
