import ./course { courses }
import ./geometry { at_meters, meter }

// Up and Back has its line at x = 186, and leaves (28, 55) and then (220, 55) to port.
const up_and_back = courses[0]
const off_the_line: List<(Int, Int)> = [(190, 50), (180, 50)]
const around_first: List<(Int, Int)> = [(20, 60), (20, 50)]
const around_second: List<(Int, Int)> = [(225, 50), (225, 60)]
const round_first = off_the_line + around_first
const lap_first: List<(Int, Int)> = [(40, 50), (40, 60), (20, 60), (20, 50)]

fn after_track(track: [(Int, Int)], gun_has_fired: Bool = true) -> Progress {
  places = track.map(((x, y)) => at_meters(x, y))
  var progress = Progress.new()
  for index in 1..places.size {
    progress = progress.after_move(up_and_back, places[index - 1], places[index], gun_has_fired)
  }

  progress
}

test "a boat that sails the course finishes" {
  expect after_track(off_the_line + around_first + around_second + [(180, 60)]).has_finished
}

test "crossing before the gun, or outside the line, isn't a start" {
  expect not after_track(off_the_line, gun_has_fired: false).has_started
  expect not after_track([(190, 90), (180, 90)]).has_started
}

test "a boat that was over early has to go back" {
  expect after_track([(180, 50)] + around_first) == Progress.new()
  expect after_track([(180, 50)] + off_the_line + around_first).marks_rounded == 1
}

test "cutting inside a mark doesn't count" {
  expect after_track(off_the_line + [(29, 60), (29, 50), (100, 50)]).marks_rounded == 0
}

test "a mark that's taken out of order doesn't count" {
  progress = after_track(off_the_line + around_second + [(180, 60)])
  expect progress.marks_rounded == 0 and not progress.has_finished
}

test "going around the wrong way has to be unwound first" {
  wrong_way = off_the_line + [(20, 50), (20, 60)]
  expect after_track(wrong_way) == Progress { has_started: true, wrong_way_turns: 1 }

  unwound = wrong_way + [(20, 50), (40, 50)]
  expect after_track(unwound) == Progress { has_started: true }
  expect after_track(unwound + [(40, 60)] + around_first).marks_rounded == 1
}

test "going back around a mark takes it away" {
  expect after_track(off_the_line + around_first + [(20, 60)]).marks_rounded == 0
}

test "going back around a mark undoes a lap of it, and leaves the rounding" {
  undone = round_first + lap_first + [(20, 60)]
  expect after_track(undone).marks_rounded == 1
  expect after_track(undone + [(40, 60), (40, 50)] + around_second + [(180, 60)]).has_finished
}

test "going back takes the mark away once there's no lap left to undo" {
  back_twice: List<(Int, Int)> = [(20, 60), (40, 60), (40, 50), (20, 50), (20, 60)]
  expect after_track(round_first + lap_first + back_twice).marks_rounded == 0
}

test "a lap protects no other rounding, and is still there when the next one is lost" {
  both = round_first + lap_first + around_second
  expect after_track(both).marks_rounded == 2
  expect after_track(both + [(225, 50)]).marks_rounded == 1
  expect after_track(both + [(225, 50), (20, 50), (20, 60)]).marks_rounded == 1
}

test "a lap never counts as another mark" {
  progress = after_track(round_first + lap_first + lap_first + lap_first + [(200, 50), (180, 50)])
  expect progress.marks_rounded == 1 and not progress.has_finished
}

test "a lap costs nothing, and needn't be undone" {
  lapped = round_first + lap_first
  expect after_track(lapped)
    is Progress { has_started: true, marks_rounded: 1, wrong_way_turns: 0, has_finished: false, .. }
  expect after_track(lapped + around_second + [(180, 60)]).has_finished
}

type Swing = Int where -80 <= it <= 80

// The model adds up the angle that the boat sweeps around the buoy, and knows nothing of gates.
test "a mark counts once the boat has swept around it the correct way" (swings: List<Swing>) {
  course = courses[each(0..courses.size)]
  for index, mark in course.marks {
    alone = Course { ..course, marks: course.marks[index..=index] }
    correct_way = if mark.leave_to is :port { -1 } else { 1 }
    var progress = Progress { has_started: true }, swept = -179, furthest = -179
    var place = mark.place.moved(geometry.turned(mark.outward, swept * correct_way), 9 * meter)
    for swing in swings {
      // Odd angles keep the boat off the line itself, where rounding would decide.
      swept += swing * 2
      furthest = max(furthest, swept)
      next = mark.place.moved(geometry.turned(mark.outward, swept * correct_way), 9 * meter)
      progress = progress.after_move(alone, place, next, true)
      place = next

      // The model doesn't cover a second full turn.
      if furthest > 360 { break }
      expect progress.marks_rounded == if swept > 0 { 1 } else { 0 }
    }
  }
}
