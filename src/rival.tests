import ./course { Course, courses }
import ./crew
import ./curve { knot }
import ./geometry { Point, at_meters }
import ./progress { Goal }
import ./race { close_hauled_at, credit_track, race_at_mark, race_between }
import ./stand_in { CourseIndex, challenger, race_alone, steer, usual_habits }

const by_the_book = crew.rivals[0]

// Close-hauled on starboard in mid-lake, with the mark far away and due west.
fn beating_in(air: Air) -> Sight {
  Sight {
    boat: Boat.new(at_meters(150, 55), heading_on(:starboard, 45, air.from), 7 * knot, 0),
    air,
    waypoint: Waypoint { bearing: 270, distance: 120 * meter },
    marks_rounded: 0,
    last_mark: none,
    next_mark: none,
    next_line: none,
    approach: none,
    gust_on_port: 0,
    gust_on_starboard: 0,
    traffic: [],
  }
}

fn wind_from(from: Bearing) -> Air { Air { from, clean_speed: 14 * knot } }

fn key_when_settled(sight: Sight) -> Command? {
  var rival = Rival { ..by_the_book, time_on_tack: settling_time, time_since_key: 1s }
  rival.react(sight)
}

test "a rival tacks when it's headed, and stays when it's lifted" {
  expect key_when_settled(beating_in(wind_from(255))) == :tack
  expect key_when_settled(beating_in(wind_from(270))) is none
  expect key_when_settled(beating_in(wind_from(285))) is none
}

test "a rival tacks out of bad air" {
  expect key_when_settled(beating_in(Air { ..wind_from(270), shadow: 30 })) == :tack
}

test "a rival tacks toward a gust, and not out of one" {
  steady = beating_in(wind_from(267))
  expect key_when_settled(steady) is none
  expect key_when_settled(Sight { ..steady, gust_on_port: 40 }) == :tack
  expect key_when_settled(Sight { ..beating_in(wind_from(255)), gust_on_starboard: 40 }) is none
}

test "a rival tacks before it reaches the shore" {
  sight = Sight {
    ..beating_in(wind_from(270)),
    boat: Boat.new(at_meters(150, 5), 225, 7 * knot, 0),
  }

  expect key_when_settled(sight) == :tack
}

test "a rival on port bears away to pass behind a boat on starboard" {
  crossing = Sight {
    ..beating_in(wind_from(270)),
    boat: Boat.new(at_meters(150, 50), 315, 7 * knot, 0),
    traffic: [
      Neighbor {
        boat: Boat.new(at_meters(150, 60), 225, 7 * knot, 0),
        has_right_of_way_over_me: true,
      },
    ],
  }

  expect key_when_settled(crossing) == :steer_right
  expect key_when_settled(Sight { ..crossing, traffic: [] }) is none
}

test "a rival that's headed doesn't tack into the boat beside it" {
  beside = Neighbor {
    boat: Boat.new(at_meters(148, 63), 210, 7 * knot, 0),
    has_right_of_way_over_me: false,
  }

  expect key_when_settled(Sight { ..beating_in(wind_from(255)), traffic: [beside] }) is none
}

// Otherwise each swerve would start from where the last one ended, and they could add up to a
// circle.
test "a rival that puts off a tack or a gybe steers the same, however far it has swerved" (
  other_lies: Bearing,
  other_heading: Bearing,
) {
  (place, tack) = (at_meters(150, 55), each(Side.all))
  wanted = heading_on(tack.other(), each(45, 150), 270)
  other = Boat.new(place.moved(other_lies, 6 * meter), other_heading, 7 * knot, 0)
  headings = [50, 75, 100, 125].map(
    angle => Sight {
      ..beating_in(wind_from(270)),
      boat: Boat.new(place, heading_on(tack, angle, 270), 7 * knot, 0),
      traffic: [Neighbor { boat: other, has_right_of_way_over_me: true }],
    }.keep_clear(wanted)
  )

  expect headings.all(heading => heading == headings[0])
}

test "a rival that's reaching steers onto the other tack, since the tack key would overshoot" {
  reaching = Sight {
    ..beating_in(wind_from(270)),
    boat: Boat.new(at_meters(150, 55), 0, 7 * knot, 3),
  }

  expect by_the_book.key_for(reaching, 225) == :steer_left
  expect by_the_book.key_for(reaching, 190) == :tack
}

test "a rival tacks sooner than pass a buoy on the wrong side" {
  mark = courses[2].marks[0]
  place = mark.place.moved(133, 10 * meter)
  sight = Sight {
    ..beating_in(wind_from(270)),
    boat: Boat.new(place, 315, 7 * knot, 0),
    waypoint: Waypoint { bearing: 276, distance: 10 * meter },
  }

  expect key_when_settled(sight) is none
  expect key_when_settled(Sight { ..sight, next_mark: mark }) == :tack
}

test "a rival that would miss the line tacks, and ducks the boat on its hip" {
  near_the_end = Sight {
    ..beating_in(wind_from(270)),
    boat: Boat.new(at_meters(198, 30), 225, 7 * knot, 0),
    waypoint: Waypoint { bearing: 278, distance: 14 * meter },
    next_line: courses[0].start,
  }

  expect key_when_settled(near_the_end) == :tack
  expect key_when_settled(Sight { ..near_the_end, next_line: none }) is none

  on_its_hip = Boat.new(at_meters(198, 39), 225, 7 * knot, 0)
  pinned = Sight {
    ..near_the_end,
    traffic: [Neighbor { boat: on_its_hip, has_right_of_way_over_me: false }],
  }

  ducking = pinned.keep_clear(315)
  expect tack_of(ducking, 270) is :port and pinned.room_on(ducking) >= safe_distance
}

// Runs a race, and passes `check` what each rival sees, once a second.
fn for_each_sight(course: Course, seed: Int, time: Duration, check: fn(Race, Rival, Sight)) {
  var race = Race.new(course, seed), rivals = crew.rivals
  while race.clock < time {
    for rival in rivals {
      if race.clock.ms() % 1000 == 0 and rival.look(race) is some(sight) {
        check(race, rival, sight)
      }
    }

    advance_with_rivals(edit race, edit rivals)
  }
}

test "a rival sees the gusts where each tack would take it" {
  var uneven = 0
  for_each_sight(courses[each(0..courses.size)], 1, 100s, (race, rival, sight) => {
    // With the wind over the left side, the bow points to the right of where the wind comes from.
    angle = rival.sailable_angle(sight.waypoint, sight.air)
    [on_port, on_starboard] = [angle, -angle].map(turn => {
      race.weather.air_at(sight.boat.place.moved(turned(sight.air.from, turn), 25 * meter), [])
        .gust()
    }) else panic("there are two tacks")

    expect (sight.gust_on(:port), sight.gust_on(:starboard)) == (on_port, on_starboard)
    if on_port != on_starboard { uneven += 1 }
  })

  expect uneven > 50
}

test "a rival knows which boats it has to give way to" {
  var crossings = 0
  for_each_sight(courses[0], 1, 100s, (race, _, sight) => {
    for other in sight.traffic {
      tack = tack_of(sight.boat.heading, sight.air.from)
      their_tack = tack_of(other.boat.heading, race.weather.clean_air_at(other.boat.place).from)
      is_settled = not sight.boat.is_tacking() and not other.boat.is_tacking()
      if is_settled and tack != their_tack and race.entries.all(entry => entry.last_foul is none) {
        expect other.has_right_of_way_over_me == (tack is :port)
        crossings += 1
      }
    }
  })

  expect crossings > 10
}

// The gusts that a rival sails through, alone, on its way to the first mark.
fn gusts_met(gust_hunger: Int, seed: Int) -> List<Int> {
  var race = race_alone(courses[0], seed, 0), met = List<Int>()
  var helms = [Rival.new(0, Habits { ..by_the_book.habits, gust_hunger })]
  while race.entries[0].progress.marks_rounded == 0 {
    expect race.clock < 2m
    advance_with_rivals(edit race, edit helms)
    met.push(race.air_for(0).gust())
  }

  met
}

test "a rival that chases gusts finds more wind than one that ignores them" {
  [chasing, ignoring] = [160, 0].map(gust_hunger => {
    met = List.filled_by(20, seed => seed).flat_map(seed => gusts_met(gust_hunger, seed))
    F64(met.sum()) / F64(met.size)
  }) else panic("there are two rivals")

  expect chasing > ignoring * 1.1
}

// Watches one boat for signs that it's stalled or circling.
type Watch { time_stalled: Duration = 0s, degrees_around_buoy: Int = 0 }

fn Watch.check(edit self, race: Race, from: Point, boat: Boat) {
  @time_stalled = if race.gun_has_fired() and boat.speed < knot { @time_stalled + tick } else { 0s }
  expect @time_stalled < 8s

  near = race.course.marks.first_where(mark => mark.place.is_within(20 * meter, boat.place))
  @degrees_around_buoy = if near is some(mark) {
    @degrees_around_buoy
      + turn_between(mark.place.bearing_to(from), mark.place.bearing_to(boat.place))
  } else {
    0
  }
}

// Sails until these rivals have all finished. Returns the most that one swept around a buoy.
fn sail_to_the_end(edit race: Race, take rivals: List<Rival>) -> Int {
  var watches = List.filled(rivals.size, Watch {}), most_degrees = 0
  deadline = race.clock + 5m
  while rivals.any(rival => race.entries[rival.id].status is :racing) {
    expect race.clock < deadline
    places = race.entries.map(entry => entry.boat.place)
    advance_with_rivals(edit race, edit rivals)
    for index, rival in rivals {
      entry = race.entries[rival.id]
      if entry.status is :racing { watches[index].check(race, places[rival.id], entry.boat) }
      most_degrees = max(most_degrees, watches[index].degrees_around_buoy.abs())
    }
  }

  most_degrees
}

// One hairpin turn sweeps more than a full circle if the boat comes and goes on crossing diagonals,
// each up to 60 degrees off the wind. An extra lap would sweep at least 540.
const widest_rounding = 480

test "every rival finishes, without stalling or circling a buoy" (seed: Int, index: CourseIndex) {
  set_time_limit(120s)
  var race = Race.new(courses[index], seed)
  expect sail_to_the_end(edit race, crew.rivals) < widest_rounding
}

test "nobody stalls or circles a buoy with the player in the thick of it" (
  seed: Int,
  index: CourseIndex,
) {
  set_time_limit(120s)
  var race = Race.new(courses[index], seed)
  expect sail_to_the_end(edit race, crew.rivals + [challenger]) < widest_rounding
}

test "races in which a rival once circled a buoy" {
  // In the first two it swerved on around the buoy. In the last it passed on the wrong side.
  (index, seed) = each((1, 1093), (2, 6698), (2, 13883))
  var race = Race.new(courses[index], seed)
  expect sail_to_the_end(edit race, crew.rivals + [challenger]) < widest_rounding
}

test "a rival that can't gybe for a mark doesn't sail far past it, and loop back around" {
  var race = Race.new(courses[0], 3301)
  expect sail_to_the_end(edit race, crew.rivals + [challenger]) < widest_rounding
}

type Berth = Int where 4 <= it <= 15  // meters

test "however wide a rival rounds a mark, it doesn't have to round it again" (
  seed: Int,
  index: CourseIndex,
  berth: Berth,
) {
  set_time_limit(120s)
  for mark_index in 0..courses[index].marks.size {
    for rival in crew.rivals {
      var race = race_at_mark(courses[index], seed, rival.id, mark_index, berth), helms = [rival]
      while race.clock < 10s {
        advance_with_rivals(edit race, edit helms)
        expect race.entries[rival.id].progress.marks_rounded > mark_index
      }
    }
  }
}

type Gap = Int where 5 <= it <= 10      // meters
type Stagger = Int where -3 <= it <= 3  // meters

test "a rival with a boat on its hip isn't carried far past the mark" (
  seed: Int,
  gap: Gap,
  stagger: Stagger,
) {
  set_time_limit(120s)
  mark = courses[0].marks[0]
  rival = crew.rivals[each(0..crew.rivals.size)]
  var boats = List.filled(fleet_size, close_hauled_at(at_meters(55, 40)))
  boats[crew.player] = close_hauled_at(at_meters(55 + stagger, 40 + gap))
  var race = race_between(boats, seed), helms = [rival]
  for other in crew.rivals {
    if other.id != rival.id { race.retire(other.id) }
  }

  credit_track(edit race, rival.id, [(190, 50), (180, 50)])
  while race.entries[rival.id].progress.marks_rounded == 0 {
    expect race.clock < 1m and race.entries[rival.id].boat.place.x > mark.place.x - 15 * meter

    // The player stays close-hauled on starboard, all the way to the shore.
    close_hauled = heading_on(:starboard, best_upwind_angle, race.air_for(crew.player).from)
    steer(edit race, close_hauled)
    advance_with_rivals(edit race, edit helms)
  }
}

test "a rival that rounds wide doesn't cut back inside the buoy, and have to go around again" {
  var race = Race.new(courses[2], 530), rivals = crew.rivals
  race.retire(crew.player)
  while race.clock < 3m {
    before = race.entries.map(entry => entry.progress.marks_rounded)
    advance_with_rivals(edit race, edit rivals)
    for id, entry in race.entries { expect entry.progress.marks_rounded >= before[id] }
  }
}

test "a rival that has to put off a gybe doesn't stray to the wrong side of the mark" {
  var race = Race.new(courses[2], 218), rivals = crew.rivals, has_stopped = false
  var helm =
    Rival.new(crew.player, Habits { ..usual_habits, upwind_angle: 44, downwind_angle: 163 })

  // The player races as far as the first mark, and stops there.
  while race.clock < 2m {
    own = race.entries[crew.player].boat
    if own.place.is_within(16 * meter, race.course.marks[0].place) { has_stopped = true }
    if has_stopped {
      race.command(crew.player, :ease)
      steer(edit race, 225)
    } else {
      helm.sail(edit race)
    }

    advance_with_rivals(edit race, edit rivals)
    expect rivals.all(rival => race.entries[rival.id].progress.wrong_way_turns == 0)
  }
}

// The lines that rivals sail past in this race, outside the ends, and have to turn back for.
fn lines_missed(course: Course, seed: Int) -> List<Goal> {
  var race = Race.new(course, seed), rivals = crew.rivals + [challenger], missed = List<Goal>()
  while not race.is_over() {
    expect race.clock < 5m
    places = race.entries.map(entry => entry.boat.place)
    advance_with_rivals(edit race, edit rivals)
    for id, from in places {
      (goal, to) = (race.goal(id), race.entries[id].boat.place)
      line = if goal is :start { course.start } else { course.finish }
      goes_past = line.has_on_far_side(to) and not line.has_on_far_side(from)
      if goal is :start | :finish and goes_past and not line.is_passed(from, to) {
        missed.push(goal)
      }
    }
  }

  missed
}

test "races in which a rival once sailed past the end of the line" {
  // The first was at the finish, and the second at the start.
  expect lines_missed(courses[0], each(4, 3)) == []
}

// A crowd can still squeeze a boat out, in about one race in a thousand. So this is about a run of
// races.
test "rivals seldom miss the line, at the start or the finish of any course" {
  set_time_limit(120s)
  course = courses[each(0..courses.size)]
  expect List.filled_by(30, seed => seed).flat_map(seed => lines_missed(course, seed)) == []
}

type RivalIndex = Int where 0 <= it < 5
type Burst = Int where 0 <= it <= 400
type Blunders = List<(Command, Burst)> where it.size <= 12

// Each blunder is a key, and the ticks to sail on for with nobody at the helm.
test "a rival gets home from wherever its boat was left" (
  seed: Int,
  index: CourseIndex,
  who: RivalIndex,
  blunders: Blunders,
) {
  set_time_limit(120s)
  id = crew.rivals[who].id
  var race = race_alone(courses[index], seed, id), helms: List<Rival> = [crew.rivals[who]]
  for (key, ticks) in blunders {
    for _ in 0..ticks { advance_with_rivals(edit race, edit helms) }
    for _ in 0..5 { race.command(id, key) }
    for _ in 0..ticks { race.advance() }
  }

  _ = sail_to_the_end(edit race, helms)
}
