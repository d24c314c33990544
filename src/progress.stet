// How much of the course a boat has sailed. It follows sailing's string rule: the boat's track,
// pulled tight, has to go around each mark in order and on the correct side. An extra lap the
// correct way around costs nothing.
import ./boat { Side }
import ./course { Course, Mark }
import ./geometry { Point }

pub type Progress {
  pub readonly has_started: Bool = false,
  pub readonly marks_rounded: Size = 0,
  // For each of those roundings, the extra laps that followed it and haven't been undone.
  laps: List<Size> = [],
  // How often it has gone around its next mark the wrong way, and not yet gone back.
  pub readonly wrong_way_turns: Size = 0,
  pub readonly has_finished: Bool = false,
}
  claim @laps.size == @marks_rounded

pub type Goal = start | round(Mark) | finish | done

pub fn Progress.new() -> Progress { Progress {} }

pub fn Progress.goal(self, course: Course) -> Goal {
  if @has_finished { return :done }
  if not @has_started { return :start }
  if course.marks.get(@marks_rounded) is some(mark) { :round(mark) } else { :finish }
}

pub fn Progress.legs_completed(self) -> Int {
  @marks_rounded + if @has_finished { 1 } else { 0 }
}

// Whether a boat that goes from `from` to `to` has the buoy on this side of it.
pub spec fn has_on_side(side: Side, buoy: Point, from: Point, to: Point) -> Bool {
  to_starboard = (buoy.x - from.x) * (to.y - from.y) - (buoy.y - from.y) * (to.x - from.x)
  if side is :starboard { to_starboard > 0 } else { to_starboard < 0 }
}

pub fn Progress.after_move(
  self,
  course: Course,
  from: Point,
  to: Point,
  gun_has_fired: Bool,
) -> Progress {
  // A boat starts by crossing the line after the gun.
  claim result.has_started
    == (@has_started or (not @has_finished and gun_has_fired and course.start.is_passed(from, to)))

  // Only the next mark can count, and only with its buoy on the correct side.
  claim if result.marks_rounded > @marks_rounded {
    @has_started
      and result.marks_rounded == @marks_rounded + 1
      and result.wrong_way_turns == @wrong_way_turns == 0
      and not @has_finished
      and not result.has_finished
      and course.marks.get(@marks_rounded) is some(mark)
      and mark.gate().is_passed(from, to)
      and has_on_side(mark.leave_to, mark.place, from, to)
  }

  // A fair rounding always counts.
  claim if @goal(course) is :round(mark) and mark.gate().is_passed(from, to) {
    result.marks_rounded == @marks_rounded + 1
      or @wrong_way_turns > 0
      or @is_undone(course, from, to)
  }

  // Each turn the wrong way around is remembered.
  claim if @goal(course) is :round(mark) and mark.gate().is_passed(to, from) {
    result.wrong_way_turns == @wrong_way_turns + 1 or @is_undone(course, from, to)
  }

  // They're forgotten only one at a time, as the boat goes back around the correct way.
  claim if result.wrong_way_turns < @wrong_way_turns {
    result.wrong_way_turns == @wrong_way_turns - 1
      and @goal(course) is :round(mark)
      and mark.gate().is_passed(from, to)
  }

  // A rounding is lost exactly when the boat goes back around that mark with no lap to undo.
  spec goes_back = @passes_last_mark(course, to, from)
  claim (result.marks_rounded < @marks_rounded) == (goes_back and @laps[@marks_rounded - 1] == 0)
  claim result.marks_rounded >= @marks_rounded - 1

  // Only the last rounding gains or loses a lap, and a new one has none.
  spec gained = if @passes_last_mark(course, from, to) { 1 } else if goes_back { -1 } else { 0 }
  claim every index, count in result.laps {
    count == (@laps.get(index) else 0) + if index == @marks_rounded - 1 { gained } else { 0 }
  }

  // Sailing anywhere else changes nothing.
  claim if gained == 0 and not @meets_goal(course, from, to) { result == self }

  // Nobody finishes with a mark left out.
  claim if result.has_finished and not @has_finished {
    @has_started and @marks_rounded >= course.marks.size and course.finish.is_passed(from, to)
  }

  var next = copy self
  if @is_undone(course, from, to) {
    next.marks_rounded -= 1
    _ = next.laps.pop()
    return next
  }

  if @passes_last_mark(course, from, to) { next.laps[@marks_rounded - 1] += 1 }
  if @passes_last_mark(course, to, from) { next.laps[@marks_rounded - 1] -= 1 }

  match @goal(course) {
    :done => {}
    :start => next.has_started = gun_has_fired and course.start.is_passed(from, to)
    :round(mark) => if mark.gate().is_passed(to, from) {
      next.wrong_way_turns += 1
    } else if mark.gate().is_passed(from, to) {
      if @wrong_way_turns > 0 {
        next.wrong_way_turns -= 1
      } else {
        next.marks_rounded += 1
        next.laps.push(0)
      }
    }
    :finish => next.has_finished = course.finish.is_passed(from, to)
  }

  next
}

// Whether the move counts as going the correct way around the last mark. Nothing counts there while
// the boat has a wrong-way turn to unwind at its next one.
fn Progress.passes_last_mark(self, course: Course, from: Point, to: Point) -> Bool {
  @has_started
    and not @has_finished
    and @wrong_way_turns == 0
    and course.marks.get(@marks_rounded - 1) is some(last)
    and last.gate().is_passed(from, to)
}

// Whether the move goes back around the last mark with no lap to undo, which takes the string off
// it again.
fn Progress.is_undone(self, course: Course, from: Point, to: Point) -> Bool {
  @passes_last_mark(course, to, from) and @laps[@marks_rounded - 1] == 0
}

// Nobody gains a mark by poking past it and coming straight back.
pub fn there_and_back_gains_nothing(
  progress: Progress,
  course: Course,
  here: Point,
  there: Point,
) -> Bool {
  require progress.has_started

  claim result

  out = progress.after_move(course, here, there, true)
  back = out.after_move(course, there, here, true)
  back.marks_rounded <= progress.marks_rounded
}

// Whether the move does something at the next mark or line.
spec fn Progress.meets_goal(self, course: Course, from: Point, to: Point) -> Bool {
  match @goal(course) {
    :start => course.start.is_passed(from, to)
    :round(mark) => mark.gate().is_passed(from, to) or mark.gate().is_passed(to, from)
    :finish => course.finish.is_passed(from, to)
    :done => false
  }
}

// A boat that laps its last mark, and then goes back around it by any route, is as it was.
pub fn undone_lap_changes_nothing(
  progress: Progress,
  course: Course,
  lap: (Point, Point),
  back: (Point, Point),
) -> Bool {
  claim if course.marks.get(progress.marks_rounded - 1) is some(last)
      and last.gate().is_passed(lap.0, lap.1)
      and last.gate().is_passed(back.1, back.0)
      and not progress.meets_goal(course, lap.0, lap.1)
      and not progress.meets_goal(course, back.0, back.1) {
    result
  }

  lapped = progress.after_move(course, lap.0, lap.1, true)
  lapped.after_move(course, back.0, back.1, true) == progress
}
