// How times, speeds and places are written on the screen.
import ./boat { Side }
import ./curve { knot }

pub fn minutes_and_seconds(seconds: Int) -> Text { "{seconds / 60}:{(seconds % 60).zero_pad(2)}" }

pub fn finish_time(time: Duration) -> Text {
  "{minutes_and_seconds(time.seconds())}.{time.ms() / 100 % 10}"
}

// A count of tenths of a second, as seconds.
pub fn tenths(count: Int) -> Text {
  sign = if count < 0 { "-" } else { "" }
  "{sign}{count.abs() / 10}.{count.abs() % 10}"
}

pub fn signed_tenths(count: Int) -> Text {
  if count > 0 { "+{tenths(count)}" } else { tenths(count) }
}

pub fn knots(speed: Size) -> Text { (F64(speed) / F64(knot)).to_fixed(1) }

// A fleet never has 21 boats.
pub table ordinal(place: Int) -> Text {
  1    => "1st"
  2    => "2nd"
  3    => "3rd"
  else => "{place}th"
}

pub table side_name(side: Side) -> Str {
  :port      => "port (left)"
  :starboard => "starboard (right)"
}

expect finish_time(125_470ms) == "2:05.4"
expect [-12, -5, 0, 5, 36000].map(signed_tenths) == ["-1.2", "-0.5", "0.0", "+0.5", "+3600.0"]
expect knots(3 * knot / 2) == "1.5"
