// One dinghy, and how it answers its keys and the wind. The player's and the rivals' are all this
// type, and it doesn't record who is sailing it.
import ./curve {
  Sheet, WindAngle, best_speed, best_upwind_angle, ideal_sheet, max_sheet, settled_speed,
}
import ./geometry { Bearing, Point, lake_height, lake_width, turn_between, turned }
import ./wind { Air }

// The race moves in steps of this length.
pub const tick = 50ms
const ticks_per_second = 1s / tick

pub const degrees_per_key = 5
const degrees_per_tick = 6

// A held key repeats faster than a boat turns. Presses beyond this much turning are dropped, so
// that the boat doesn't spin on after the key is let go.
const max_queued_turn = 30

// Each tick closes this fraction of the gap between a boat's speed and the one it would settle at.
const ticks_to_settle = 30

// A boat counts as tacking for this long after it turns through the wind.
const tacking_time = 1500ms

// All that a sailor can do. `tack` gybes if the boat is sailing downwind.
pub type Command = steer_left | steer_right | trim_in | ease | tack

// The side of a boat that the wind comes over, or that a mark is left on.
pub type Side = port | starboard

pub type Boat {
  pub readonly place: Point,
  pub readonly heading: Bearing,
  pub readonly speed: Size,
  pub readonly sheet: Sheet,
  // The degrees to the right that it has been told to turn, and hasn't yet.
  pub readonly queued_turn: Int = 0,
  // How much longer it counts as tacking or gybing.
  pub readonly tacking_for: Duration = 0s,
}
  claim @place.distance_to_shore() >= 0

pub fn Boat.new(place: Point, heading: Bearing, speed: Size, sheet: Sheet) -> Boat {
  require place.distance_to_shore() >= 0

  Boat { place, heading, speed, sheet }
}

pub fn wind_angle(heading: Bearing, wind_from: Bearing) -> WindAngle {
  turn_between(heading, wind_from).abs()
}

pub fn tack_of(heading: Bearing, wind_from: Bearing) -> Side {
  if turn_between(heading, wind_from) >= 0 { :starboard } else { :port }
}

pub fn heading_on(tack: Side, angle: WindAngle, wind_from: Bearing) -> Bearing {
  turned(wind_from, if tack is :starboard { -angle } else { angle })
}

pub fn Side.other(self) -> Side {
  if self is :port { :starboard } else { :port }
}

// Where it will point once it has finished turning.
pub fn Boat.aim(self) -> Bearing { turned(@heading, @queued_turn) }

pub fn Boat.is_tacking(self) -> Bool { @tacking_for > 0s }

// This is negative if the sail is too far in.
pub fn Boat.notches_too_far_out(self, air: Air) -> Int {
  @sheet - ideal_sheet(wind_angle(@heading, air.from))
}

// The best speed that's possible at this boat's angle, with perfect trim and no bad air.
pub fn Boat.best_possible_speed(self, air: Air) -> Size {
  best_speed(wind_angle(@heading, air.from), air.clean_speed)
}

// How fast it moves across the chart, which is less than its speed if it's pressed against the
// shore.
pub fn Boat.ground_speed(self) -> Size {
  claim if @place.distance_to_shore() > 0 { result == @speed }

  step = Point { x: 0, y: 0 }.moved(@heading, @speed)
  is_held_in_x = (@place.x == 0 and step.x < 0) or (@place.x == lake_width and step.x > 0)
  is_held_in_y = (@place.y == 0 and step.y < 0) or (@place.y == lake_height and step.y > 0)
  match (is_held_in_x, is_held_in_y) {
    (false, false) => @speed
    (true, false) => step.y.abs()
    (false, true) => step.x.abs()
    (true, true) => 0
  }
}

pub fn Boat.obey(edit self, command: Command, wind_from: Bearing) {
  // No key moves a boat or speeds it up. Only the wind does.
  claim @place == old @place and @speed == old @speed

  match command {
    :steer_left => if @queued_turn > -max_queued_turn { @queued_turn -= degrees_per_key }
    :steer_right => if @queued_turn < max_queued_turn { @queued_turn += degrees_per_key }
    :trim_in => if @sheet > 0 { @sheet -= 1 }
    :ease => if @sheet < max_sheet { @sheet += 1 }
    :tack => @queued_turn += turn_to_other_tack(@aim(), wind_from)
  }
}

// The boat as `obey` would leave it.
pub fn Boat.after_key(take self, command: Command, wind_from: Bearing) -> Boat {
  @obey(command, wind_from)
  self
}

// The boat comes out at the same angle to the wind, or close-hauled if it was pointing higher.
fn turn_to_other_tack(heading: Bearing, wind_from: Bearing) -> Int {
  angle = wind_angle(heading, wind_from)
  toward_wind = if angle <= 90 { angle + max(angle, best_upwind_angle) } else { 2 * (angle - 180) }
  if tack_of(heading, wind_from) is :starboard { toward_wind } else { -toward_wind }
}

// Sails for one tick. A boat that's serving a penalty lets its sail flap.
pub fn Boat.sail(edit self, air: Air, is_penalized: Bool = false) {
  // A boat only speeds up while it's below the gauge's best, and never past it.
  claim @speed <= max(old @speed, @best_possible_speed(air))

  // Holding a course with the right trim in clean air brings it nearer to that best in every tick,
  // until it's exactly there.
  claim if old @queued_turn == 0
      and @notches_too_far_out(air) == 0
      and air.shadow == 0
      and not is_penalized {
    (@speed - @best_possible_speed(air)).abs()
      <= max((old @speed - @best_possible_speed(air)).abs() - 1, 0)
  }

  // A penalty slows it in every tick, until it stops.
  claim if is_penalized { @speed <= max(old @speed - 1, 0) }

  // It goes where it points at the speed that the gauge shows, unless the shore is in the way.
  claim @place == (old @place).moved(@heading, @speed * tick.ms() / 1000)
    or @place.distance_to_shore() == 0

  turn = @queued_turn.clamp(-degrees_per_tick, degrees_per_tick)
  changes_tack = tack_of(turned(@heading, turn), air.from) != tack_of(@heading, air.from)
  @tacking_for = if changes_tack { tacking_time } else { max(@tacking_for - tick, 0s) }
  @heading = turned(@heading, turn)
  @queued_turn -= turn

  // The rudder is a brake, which takes a thousandth of the speed for each degree of turn.
  braked = @speed - @speed * turn.abs() / 1000
  driven = settled_speed(wind_angle(@heading, air.from), air.speed(), @sheet)
  @speed = approach(braked, if is_penalized { 0 } else { driven })

  // A boat that meets the shore slides along it.
  ahead = @place.moved(@heading, @speed / ticks_per_second)
  @place = Point { x: ahead.x.clamp(0, lake_width), y: ahead.y.clamp(0, lake_height) }
}

// What `sail` does, in a form that a claim can use.
pub fn Boat.after_sailing(take self, air: Air, is_penalized: Bool) -> Boat {
  @sail(air, is_penalized)
  self
}

fn approach(speed: Size, target: Size) -> Size {
  claim min(speed, target) <= result <= max(speed, target)
  claim result != speed or speed == target

  change = (target - speed).abs().ceil_div(ticks_to_settle)
  if target > speed { speed + change } else { speed - change }
}
