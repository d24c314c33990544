import ./curve { knot }
import ./geometry { at_meters }

const clean = Air { from: 270, clean_speed: 14 * knot }
const shadowed_gust = Air { from: 270, clean_speed: 35 * knot / 2, shadow: 40 }

// A boat that has started. Its sail should be right in, at any of the angles that are used here.
fn sailing_at(angle: Int, air: Air, sheet: Int) -> Sailing {
  boat = Boat.new(at_meters(50, 50), 270 - angle, 0, sheet)
  Sailing { boat, air, has_started: true, is_penalized: false }
}

fn Figures.column(self) -> List<Int> { Cause.all.map(cause => @spent_on(cause)) + [@time] }

fn figures_after(time: Duration, sailing: Sailing) -> List<Int> {
  var tally = Tally.new()
  tally.add(sailing, time)
  tally.figures(time / 100ms).column()
}

test "a moment is shared among trim, bad air, gusts and route" {
  expect figures_after(10s, sailing_at(45, shadowed_gust, 1)) == [0, 0, 0, 9, 50, -25, 66, 100]
  expect figures_after(10s, sailing_at(45, clean, 0)) == [0, 0, 0, 0, 0, 0, 100, 100]
}

test "a boat is head to wind at 25° or closer, on either tack" {
  expect figures_after(10s, sailing_at(each(25, 0, -25), shadowed_gust, 1))
    == [0, 0, 100, 0, 0, 0, 0, 100]
  expect figures_after(10s, sailing_at(each(26, -26), clean, 0)) == [0, 0, 0, 0, 0, 0, 100, 100]
}

test "the start comes before a penalty, and a penalty before all the rest" {
  penalized = Sailing { ..sailing_at(each(0, 45), shadowed_gust, 1), is_penalized: true }
  expect figures_after(10s, penalized) == [0, 100, 0, 0, 0, 0, 0, 100]

  late = Sailing { ..penalized, has_started: false, is_penalized: each(true, false) }
  expect figures_after(10s, late) == [100, 0, 0, 0, 0, 0, 0, 100]
}

test "a cause is rounded to the nearest tenth, a half away from zero, and route gets the rest" {
  // These are 0.018 for trim, 0.1 for bad air and -0.05 for gusts.
  expect figures_after(200ms, sailing_at(45, shadowed_gust, 1)) == [0, 0, 0, 0, 1, -1, 2, 2]
  expect figures_after(149ms, sailing_at(0, clean, 0)) == [0, 0, 1, 0, 0, 0, 0, 1]
  expect figures_after(150ms, sailing_at(0, clean, 0)) == [0, 0, 2, 0, 0, 0, -1, 1]
}

test "a year is tallied as exactly as ten seconds are" {
  (sailing, repeats) = (sailing_at(45, shadowed_gust, 1), 24h * 365 / 10s)
  expect figures_after(10s * repeats, sailing)
    == figures_after(10s, sailing).map(figure => figure * repeats)
}
