// A slow model of the logbook. It keeps every moment of one boat's race, in floats, and works out
// the legs only at the end.
import ./causes { Cause }
import ./curve { drive, ideal_sheet, knot }
import ./geometry { Point, turn_between }
import ./logbook { Log, Stretch }
import ./race { BoatId, Race }

// `passed` counts the marks and the finish, and `seconds` has the first six causes.
data Line { until: Duration, place: Point, passed: Int, seconds: List<F64> }

pub type Diary { id: BoatId, lines: List<Line> = [] }

pub fn Diary.new(id: BoatId) -> Diary { Diary { id } }

pub fn Diary.write(edit self, before: Race, after: Race) {
  (was, now, air) = (before.entries[@id], after.entries[@id], before.air_for(@id))
  if after.clock <= 0s or was.status is not :racing { return }

  angle = turn_between(now.boat.heading, air.from).abs()
  g = F64(air.clean_speed) / F64(14 * knot)
  s = F64(air.shadow) / 100.0
  d = F64(drive(now.boat.sheet - ideal_sheet(angle))) / 100.0
  is_serving = was.last_foul is some(foul) and after.clock <= foul.at + 3s
  shares: List<F64> = match [not was.progress.has_started, is_serving, angle <= 25].find(true) {
    some(first) => List.filled_by(6, row => if row == first { 1.0 } else { 0.0 })
    none => [0.0, 0.0, 0.0, g * (1.0 - s) * (1.0 - d), g * s, 1.0 - g]
  }

  (until, finishes) = if now.status is :finished(time) { (time, 1) } else { (after.clock, 0) }
  @lines.push(Line {
    until,
    place: now.boat.place,
    passed: now.progress.marks_rounded + finishes,
    seconds: shares.map(share => share * (until - before.clock).float_seconds()),
  })
}

pub fn Diary.expect_to_match(self, log: Log, leg_count: Size) {
  var from = 0, began = 0
  for leg in 0..leg_count {
    // The rounding that stood comes just after the last moment without it.
    rounding = @lines.find_last_where(line => line.passed <= leg).map(at => at + 1) else 0
    stretch = Stretch { first: leg, end: leg + 1 }
    lines = @lines[from..min(rounding + 1, @lines.size)]
    from += lines.size
    expect log.places(stretch) == lines.map(line => line.place)
    expect (log.figures(stretch) is none) == (rounding == @lines.size)

    figures = log.figures(stretch) else continue
    ended = @lines[rounding].until / 100ms
    expect figures.time == ended - began
    began = ended
    for row, cause in Cause.all[..6] {
      var exact = 0.0
      for line in lines { exact += line.seconds[row] }
      expect (F64(figures.spent_on(cause)) / 10.0 - exact).abs() < 0.050001
    }
  }
}
