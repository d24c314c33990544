import /test/game { Game }
import ./app { sail_race }
import ./boat { Boat, tick }
import ./causes { Cause }
import ./course { Course, Gate, courses }
import ./crew { player }
import ./curve { knot }
import ./diary { Diary }
import ./geometry { at_meters, meter }
import ./race { Foul, race_between, set_boat, set_clock, set_foul }
import ./stand_in { autopilot }

// A race of one boat, and its logbook.
data Logged { race: Race, logbook: Logbook = Logbook.new(), diary: Diary = Diary.new(0) }

// The boat lies still behind the line, with its sail right out.
fn Logged.new(course: Course) -> Logged {
  var race = race_between([Boat.new(at_meters(200, 50), 225, 0, 8)], course: course)
  set_clock(edit race, 0s - 1s)
  Logged { race }
}

fn Logged.run_until(edit self, clock: Duration) {
  while @race.clock < clock {
    before = copy @race
    @race.advance()
    @logbook.follow(before, @race)
    @diary.write(before, @race)
  }
}

// Has the boat sail through a gate in the tick that ends at `clock`, and then lie head to wind.
fn Logged.pass(edit self, gate: Gate, clock: Duration) {
  @run_until(clock - tick)
  (buoy, far_end) = if gate.left.distance_to_shore() >= 0 {
    (gate.left, gate.right)
  } else {
    (gate.right, gate.left)
  }

  place = buoy.moved(buoy.bearing_to(far_end), 5 * meter).moved(gate.forward(), -40)
  set_boat(edit @race, 0, Boat.new(place, gate.forward(), 4 * knot, 8))
  @run_until(clock)
  set_boat(edit @race, 0, Boat.new(@race.entries[0].boat.place, 270, 0, 8))
}

fn backward(gate: Gate) -> Gate { Gate { left: gate.right, right: gate.left } }

// The causes and then the time, or nothing if the boat didn't complete those legs.
fn Logged.column(self, first: Size, end: Size) -> List<Int> {
  figures = @logbook.logs[0].figures(Stretch { first, end }) else return []
  Cause.all.map(cause => figures.spent_on(cause)) + [figures.time]
}

// Sails Up and Back, with whatever `detour` does at the gate of mark 1 after rounding it.
fn up_and_back(detour: fn(edit Logged, Gate)) -> Logged {
  var logged = Logged.new(courses[0])
  logged.pass(courses[0].start, 1s)
  logged.pass(courses[0].marks[0].gate(), 58_350ms)
  detour(edit logged, courses[0].marks[0].gate())
  logged.pass(courses[0].marks[1].gate(), 109_900ms)
  logged.pass(courses[0].finish, 123s)
  expect logged.race.entries[0].status is :finished(time) and time.ms() == 122_970

  logged.run_until(130s)
  logged
}

// The times of the three legs, and of the race.
fn Logged.times(self) -> List<Int> {
  [(0, 1), (1, 2), (2, 3), (0, 3)].map(((first, end)) => @column(first, end)[7])
}

test "only the time after the gun is logged, and the start comes before a penalty" {
  var logged = Logged.new(courses[0])
  set_foul(edit logged.race, 0, Foul { against: 1, rule: :port_tack, at: 0s - 1s })
  logged.pass(courses[0].start, 1500ms)
  logged.pass(courses[0].marks[0].gate(), 20s)
  expect logged.column(0, 1)[..2] == [15, 5]
}

test "a boat that's over early is starting until it has gone back and crossed again" {
  var logged = Logged.new(courses[0])
  logged.pass(courses[0].start, 0s)
  logged.pass(backward(courses[0].start), 6s)
  logged.pass(courses[0].start, 12s)
  logged.pass(courses[0].marks[0].gate(), 20s)
  expect logged.column(0, 1)[0] == 120
}

test "the clock is cut to tenths at the end of each leg, which no lap moves" {
  (laps, undoes) = each((false, false), (true, false), (true, true))
  logged = up_and_back((edit so_far, gate) => {
    if laps { so_far.pass(gate, 62s) }
    if undoes { so_far.pass(backward(gate), 70s) }
  })

  expect logged.times() == [583, 516, 130, 1229]
}

test "losing a rounding reopens its leg, which takes all the causes since" {
  logged = up_and_back((edit so_far, gate) => {
    so_far.pass(backward(gate), 62s)
    so_far.pass(gate, 70s)
  })

  expect logged.times() == [700, 399, 130, 1229]

  // It lay head to wind from its start on, but for three ticks at mark 1 and one at mark 2.
  expect logged.column(0, 1)[..3] == [10, 0, 689] and logged.column(1, 2)[..3] == [0, 0, 399]

  // The track has a place for each tick.
  expect logged.logbook.logs[0].places(Stretch { first: 0, end: 1 }).size == 70s / tick
}

test "a boat that retires keeps the legs whose roundings stood" {
  (lost, gates) = (each(0..=2), courses[2].marks.map(mark => mark.gate()))
  var logged = Logged.new(courses[2])
  logged.pass(courses[2].start, 1s)
  logged.pass(gates[0], 2s)
  logged.pass(gates[1], 3s)
  for index in 0..lost { logged.pass(backward(gates[1 - index]), 4s + 1s * index) }
  logged.race.retire(0)
  logged.run_until(10s)
  for leg in 0..5 {
    expect logged.column(leg, leg + 1).is_empty() == (leg >= 2 - lost)
  }

  expect logged.column(0, 5).is_empty()
}

type Maneuver = go_on | lap | go_back | wrong_way
type Seconds = Int where 0 <= it <= 6
type Maneuvers = List<(Maneuver, Seconds)> where it.size <= 20

test "the log agrees with a diary, whatever roundings are made, lapped and lost" (
  maneuvers: Maneuvers,
) {
  set_time_limit(120s)
  course = courses[each(0..courses.size)]
  gates = course.marks.map(mark => mark.gate()) + [course.finish]
  var logged = Logged.new(course)
  for index, gate in [course.start, gates[0], gates[1]] { logged.pass(gate, 1s + 1s * index) }
  for (maneuver, seconds) in maneuvers {
    rounded = logged.race.entries[0].progress.marks_rounded
    (last, next) = (gates.get(rounded - 1) else course.start, gates[rounded])
    gate = match maneuver {
      :go_on => next
      :lap => last
      :go_back => backward(last)
      :wrong_way => backward(next)
    }

    logged.pass(gate, logged.race.clock + 1s * seconds + tick)
  }

  logged.diary.expect_to_match(logged.logbook.logs[0], gates.size)
}

type GivingUp = Int where -15 <= it <= 240  // seconds

test "every boat's log agrees with a diary of the same race, sailed a tick at a time" (
  seed: Int,
  give_up_at: GivingUp,
) {
  set_time_limit(120s)
  var game = Game.at_briefing(seed: seed)
  for laid in courses {
    var model = copy game.app.race, helms = crew.rivals + [autopilot]
    var diaries = race.boat_ids().map(id => Diary.new(id))
    while not model.is_over() {
      if model.clock == 1s * give_up_at { model.retire(player) }

      // The tick is spelled out, so that the model shares no slip with the game.
      for edit helm in helms { helm.sail(edit model) }
      before = copy model
      model.advance()
      for edit kept in diaries { kept.write(before, model) }
    }

    sail_race(edit game, 1s * give_up_at)
    expect game.app.race.entries == model.entries
    for id, kept in diaries {
      kept.expect_to_match(game.app.logbook.logs[id], laid.marks.size + 1)
    }

    // Looking at the debrief makes no difference to the next race.
    var unseen = Game.showing(game.app)
    unseen.app.proceed()
    game.app.toggle_debrief()
    game.app.browse_debrief(:next_leg)
    game.app.proceed()
    expect game.app.race.entries == unseen.app.race.entries and game.app.series == unseen.app.series
    expect game.screen() == unseen.screen()
  }
}
