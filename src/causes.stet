// Where a boat's time goes, and the figures that a debrief prints for it. Nothing here knows whose
// boat it is.
import ./boat { Boat, wind_angle }
import ./curve { drive, no_go_angle }
import ./wind { Air, base_speed }

// In the order of the debrief's rows.
pub table Cause | label: Str {
  start         | "Start"
  penalties     | "Penalties"
  head_to_wind  | "Head to wind"
  trim          | "Trim"
  bad_air       | "Bad air"
  gusts         | "Gusts"
  route         | "Route"
}

// How a boat is sailing at one moment.
pub data Sailing { boat: Boat, air: Air, has_started: Bool, is_penalized: Bool }

// A moment is cut into this many parts, so that each cause's share is a whole number of them.
const all_parts = base_speed * 100 * 100

// The parts of the moment that go to each cause before Route, which gets whatever is left.
fn Sailing.shares(self) -> [Int; 6] {
  // No boat is blamed for a sail that's set right, or for a shadow that it isn't in.
  claim if @boat.notches_too_far_out(@air) == 0 { result[Int(Cause.trim)] == 0 }
  claim if @air.shadow == 0 { result[Int(Cause.bad_air)] == 0 }

  // No more is shared out than the moment has.
  claim result.sum() <= all_parts

  if not @has_started { return [all_parts, 0, 0, 0, 0, 0] }
  if @is_penalized { return [0, all_parts, 0, 0, 0, 0] }
  if wind_angle(@boat.heading, @air.from) <= no_go_angle { return [0, 0, all_parts, 0, 0, 0] }

  trim = @air.clean_speed * (100 - @air.shadow) * (100 - drive(@boat.notches_too_far_out(@air)))
  bad_air = @air.clean_speed * @air.shadow * 100
  gusts = all_parts - @air.clean_speed * 100 * 100
  [0, 0, 0, trim, bad_air, gusts]
}

// The exact time that has gone to each cause before Route, in parts of a microsecond. A race has no
// time limit, and an Int would overflow after a day and a half.
pub type Tally { parts: [i128; 6] = [0; 6] }

pub fn Tally.new() -> Tally { Tally {} }

pub fn Tally.add(edit self, sailing: Sailing, time: Duration) {
  for index, share in sailing.shares() { @parts[index] += i128(share) * time.micros() }
}

pub fn Tally.absorb(edit self, other: Tally) {
  for index, parts in other.parts { @parts[index] += parts }
}

// The figures of a leg that took this many tenths of a second.
pub fn Tally.figures(self, time: Int) -> Figures {
  claim result.time == time

  var tenths = [0; 7]
  for index, parts in @parts { tenths[index] = nearest_tenth(parts) }
  tenths[Int(Cause.route)] = time - tenths.sum()
  Figures { tenths, time }
}

fn nearest_tenth(parts: i128) -> Int {
  Int(parts.div_round(all_parts * 100_000, :half_up) else panic("the divisor is positive"))
}

// A column of the debrief's table, in tenths of a second.
pub type Figures { tenths: [Int; 7], pub readonly time: Int }
  // The causes add up to the time, in a column of gaps too.
  claim @tenths.sum() == @time

pub fn Figures.new(tenths: [Int; 7]) -> Figures { Figures { tenths, time: tenths.sum() } }

pub fn Figures.spent_on(self, cause: Cause) -> Int { @tenths[Int(cause)] }

pub fn Figures.plus(self, other: Figures) -> Figures {
  claim result.time == @time + other.time
  claim every cause: Cause {
    result.spent_on(cause) == @spent_on(cause) + other.spent_on(cause)
  }

  var tenths = copy @tenths
  for index, more in other.tenths { tenths[index] += more }
  Figures { tenths, time: @time + other.time }
}

pub fn Figures.minus(self, other: Figures) -> Figures {
  claim result.time == @time - other.time
  claim every cause: Cause {
    result.spent_on(cause) == @spent_on(cause) - other.spent_on(cause)
  }

  var tenths = copy @tenths
  for index, less in other.tenths { tenths[index] -= less }
  Figures { tenths, time: @time - other.time }
}

// The cause with the largest figure, if that's positive. A tie goes to the earlier one.
pub fn Figures.worst_cause(self) -> Cause? {
  claim if result is some(named) {
    @spent_on(named) > 0 and every other: Cause {
      if Int(other) < Int(named) {
        @spent_on(other) < @spent_on(named)
      } else {
        @spent_on(other) <= @spent_on(named)
      }
    }
  } else {
    every other: Cause { @spent_on(other) <= 0 }
  }

  // A boat that lost time is never told that it lost nothing.
  claim if @time > 0 { result is not none }

  var worst: Cause? = none, most = 0
  for cause in Cause.all {
    if @spent_on(cause) > most { (worst, most) = (cause, @spent_on(cause)) }
  }

  worst
}
