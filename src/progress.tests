import ./course { courses }
import ./geometry { at_meters, meter }

// Up and Back has its line at x = 186, and leaves (28, 55) and then (220, 55) to port.
const up_and_back = courses[0]
const off_the_line: List<(Int, Int)> = [(190, 50), (180, 50)]
const around_first: List<(Int, Int)> = [(20, 60), (20, 50)]
const around_second: List<(Int, Int)> = [(225, 50), (225, 60)]
const round_first = off_the_line + around_first
const lap_first: List<(Int, Int)> = [(40, 50), (40, 60), (20, 60), (20, 50)]

fn after_track(track: [(Int, Int)], gun_has_fired: Bool = true) -> Progress {
  places = track.map(((x, y)) => at_meters(x, y))
  var progress = Progress.new()
  for index in 1..places.size {
    progress = progress.after_move(up_and_back, places[index - 1], places[index], gun_has_fired)
  }

  progress
}

test "a boat that sails the course finishes" {
  expect after_track(off_the_line + around_first + around_second + [(180, 60)]).has_finished
}

test "crossing before the gun, or outside the line, isn't a start" {
  expect not after_track(off_the_line, gun_has_fired: false).has_started
  expect not after_track([(190, 90), (180, 90)]).has_started
}

test "a boat that was over early has to go back" {
  expect after_track([(180, 50)] + around_first) == Progress.new()
  expect after_track([(180, 50)] + off_the_line + around_first).marks_rounded == 1
}

test "cutting inside a mark doesn't count" {
  expect after_track(off_the_line + [(29, 60), (29, 50), (100, 50)]).marks_rounded == 0
}

test "a mark that's taken out of order doesn't count" {
  progress = after_track(off_the_line + around_second + [(180, 60)])
  expect progress.marks_rounded == 0 and not progress.has_finished
}

test "going around the wrong way has to be unwound first" {
  wrong_way = off_the_line + [(20, 50), (20, 60)]
  expect after_track(wrong_way) == Progress { has_started: true, wrong_way_turns: 1 }

  unwound = wrong_way + [(20, 50), (40, 50)]
  expect after_track(unwound) == Progress { has_started: true }
  expect after_track(unwound + [(40, 60)] + around_first).marks_rounded == 1
}

test "going back around a mark takes it away" {
  expect after_track(off_the_line + around_first + [(20, 60)]).marks_rounded == 0
}

test "going back around a mark undoes a lap of it, and leaves the rounding" {
  undone = round_first + lap_first + [(20, 60)]
  expect after_track(undone).marks_rounded == 1
  expect after_track(undone + [(40, 60), (40, 50)] + around_second + [(180, 60)]).has_finished
}

test "going back takes the mark away once there's no lap left to undo" {
  back_twice: List<(Int, Int)> = [(20, 60), (40, 60), (40, 50), (20, 50), (20, 60)]
  expect after_track(round_first + lap_first + back_twice).marks_rounded == 0
}

test "a lap protects no other rounding, and is still there when the next one is lost" {
  both = round_first + lap_first + around_second
  expect after_track(both).marks_rounded == 2
  expect after_track(both + [(225, 50)]).marks_rounded == 1
  expect after_track(both + [(225, 50), (20, 50), (20, 60)]).marks_rounded == 1
}

test "a lap never counts as another mark" {
  progress = after_track(round_first + lap_first + lap_first + lap_first + [(200, 50), (180, 50)])
  expect progress.marks_rounded == 1 and not progress.has_finished
}

test "a lap costs nothing, and needn't be undone" {
  lapped = round_first + lap_first
  expect after_track(lapped)
    is Progress { has_started: true, marks_rounded: 1, wrong_way_turns: 0, has_finished: false, .. }
  expect after_track(lapped + around_second + [(180, 60)]).has_finished
}

type Swing = Int where -80 <= it <= 80

// The model adds up the angle that the boat sweeps around the buoy, and knows nothing of gates.
test "a mark counts once the boat has swept around it the correct way" (swings: List<Swing>) {
  course = courses[each(0..courses.size)]
  for index, mark in course.marks {
    alone = Course { ..course, marks: course.marks[index..=index] }
    correct_way = if mark.leave_to is :port { -1 } else { 1 }
    var progress = Progress { has_started: true }, swept = -179
    var place = mark.place.moved(geometry.turned(mark.outward, swept * correct_way), 9 * meter)
    for swing in swings {
      // Odd angles keep the boat off the line itself, where rounding would decide.
      swept += swing * 2
      next = mark.place.moved(geometry.turned(mark.outward, swept * correct_way), 9 * meter)
      progress = progress.after_move(alone, place, next, true)
      place = next
      expect progress.marks_rounded == if swept > 0 { 1 } else { 0 }
    }
  }
}

// One full circle around a buoy, from the inside of the course. `spin` is 1 for the correct way,
// and -1 for the wrong way.
fn after_circle(take progress: Progress, course: Course, mark: Mark, spin: Int) -> Progress {
  clockwise = if mark.leave_to is :port { -spin } else { spin }
  places = [-180, -60, 60, 180].map(swept => {
    mark.place.moved(geometry.turned(mark.outward, swept * clockwise), 9 * meter)
  })

  for index in 1..places.size {
    progress = progress.after_move(course, places[index - 1], places[index], true)
  }

  progress
}

// Circles these buoys of Second Chance in turn, the wrong way if the number is negative.
fn rounded_by_circling(buoys: [Int]) -> Int {
  var progress = Progress { has_started: true }
  for buoy in buoys {
    progress = after_circle(progress, courses[2], courses[2].marks[buoy.abs() - 1], buoy.sign())
  }

  progress.marks_rounded
}

test "the two visits to buoy 1 on Second Chance have their own laps" {
  expect rounded_by_circling([1, 1, 2, 3, 1, -1]) == 3
  expect rounded_by_circling([1, 1, 2, 3, 1, -1, -3, -2, -1]) == 1
  expect rounded_by_circling([1, 2, 3, 1, 1, -1]) == 4
}

test "nothing counts at the last mark while there's a turn to unwind at the next" {
  expect rounded_by_circling([1, -2, -1]) == 1
  expect rounded_by_circling([1, -2, 1, 2, -1]) == 0
  expect rounded_by_circling([1, 1, -2, -1, 2, -1]) == 1
}

// Which mark to circle, counting on from the next one, so that the last one is -1.
type MarksOn = Int where -2 <= it <= 1

// Two circles in three go the correct way, so that a boat gets far along the course.
type Die = Int where 0 <= it < 3

// The model keeps the net turns that have counted at each mark, and knows nothing of gates.
test "a mark stays rounded while a turn around it is left" (circles: List<(MarksOn, Die)>) {
  course = courses[each(0..courses.size)]
  var progress = Progress { has_started: true }, turns = List.filled(course.marks.size, 0)
  for (marks_on, die) in circles {
    next = turns.count(net => net > 0)
    mark = course.marks[(next + marks_on).floor_mod(course.marks.size)]
    spin = if die < 2 { 1 } else { -1 }
    is_unwinding = turns.any(net => net < 0)
    if course.marks.get(next)?.number == mark.number {
      turns[next] += spin
    } else if course.marks.get(next - 1)?.number == mark.number and not is_unwinding {
      turns[next - 1] += spin
    }

    progress = after_circle(progress, course, mark, spin)
    expect progress.marks_rounded == turns.count(net => net > 0)
  }

  // Undoing it all, from the last mark to the first, shows any lap that was miscounted.
  for index, mark in reverse course.marks {
    while turns[index] != 0 {
      spin = -turns[index].sign()
      turns[index] += spin
      progress = after_circle(progress, course, mark, spin)
      expect progress.marks_rounded == turns.count(net => net > 0)
    }
  }

  expect progress == Progress { has_started: true }
}
