// The rules of a race. Only this module's tests can put a boat where they like, so they make the
// races that other tests begin from.
import ./boat { Side }
import ./course { courses }
import ./crew
import ./geometry { turn_between }
import ./stand_in { race_alone }

// Lets time pass, with nobody at any helm.
pub fn run_for(edit race: Race, time: Duration) {
  for _ in 0..time / tick { race.advance() }
}

// A race at the gun, in which only these boats are still on the water.
pub fn race_between(boats: [Boat], seed: Int = 1, course: Course = courses[0]) -> Race {
  var race = Race.new(course, seed)
  race.clock = 0s
  for id, edit entry in race.entries {
    if boats.get(id) is some(given) { entry.boat = given } else { entry.status = :retired }
  }

  race
}

pub fn close_hauled_at(place: Point) -> Boat { Boat.new(place, 225, speed: 7 * knot, sheet: 0) }

pub fn set_clock(edit race: Race, clock: Duration) { race.clock = clock }

pub fn set_boat(edit race: Race, id: BoatId, boat: Boat) { race.entries[id].boat = boat }

pub fn set_foul(edit race: Race, id: BoatId, foul: Foul) { race.entries[id].last_foul = foul }

// Credits a boat with having sailed through these places, in meters.
pub fn credit_track(edit race: Race, id: BoatId, track: [(Int, Int)]) {
  places = track.map(((x, y)) => at_meters(x, y))
  edit entry = race.entries[id]
  for index in 1..places.size {
    entry.progress = entry.progress.after_move(race.course, places[index - 1], places[index], true)
  }
}

// Takes the player straight to a place in meters, and judges the move by the race's clock.
pub fn move_player(edit race: Race, x: Int, y: Int) {
  (to, gun_has_fired) = (at_meters(x, y), race.gun_has_fired())
  edit entry = race.entries[crew.player]
  entry.progress = entry.progress.after_move(race.course, entry.boat.place, to, gun_has_fired)
  entry.boat = close_hauled_at(to)
}

// A race in which the player has rounded every mark, and is nearing the line.
pub fn race_on_last_leg(course: Course) -> Race {
  var race = Race.new(course, 1)
  race.clock = 0s
  credit_track(edit race, crew.player, [(190, 50), (180, 50)])
  edit entry = race.entries[crew.player]
  for mark in course.marks {
    (outside, forward) = (mark.place.moved(mark.outward, 5 * meter), mark.gate().forward())
    (from, to) = (outside.moved(forward, -meter), outside.moved(forward, meter))
    entry.progress = entry.progress.after_move(course, from, to, true)
    entry.boat = close_hauled_at(to)
  }

  // From the mark itself, a straight move to the line could lead back around the buoy.
  move_player(edit race, if course.name == "Second Chance" { 170 } else { 200 }, 90)
  race
}

// A race in which the only boat is about to round a mark, this many meters outside the buoy.
pub fn race_at_mark(course: Course, seed: Int, id: BoatId, mark_index: Size, berth: Int) -> Race {
  var race = race_alone(course, seed, id)
  race.clock = 0s
  edit entry = race.entries[id]
  for gate in [course.start] + course.marks[..mark_index].map(mark => mark.gate()) {
    (from, to) =
      (gate.middle().moved(gate.forward(), -meter), gate.middle().moved(gate.forward(), meter))
    entry.progress = entry.progress.after_move(course, from, to, true)
  }

  mark = course.marks[mark_index]
  heading = mark.gate().forward()
  place = mark.place.moved(mark.outward, berth * meter).moved(heading, -10)
  entry.boat = Boat.new(place, heading, 4 * knot, sheet: 3)
  race
}

// Puts a boat on the last leg of Up and Back.
fn Race.skip_to_last_leg(edit self, id: BoatId) {
  credit_track(edit self, id, [(190, 50), (180, 50), (20, 60), (20, 50), (225, 50), (225, 60)])
}

test "the fleet starts behind the line, in clean air" (seed: Int) {
  race = Race.new(courses[0], seed)
  for id, entry in race.entries {
    expect not race.course.start.has_on_far_side(entry.boat.place) and race.air_for(id).shadow == 0
  }
}

test "a boat starts only if it crosses after the gun" {
  (clock, starts) = each((0s - 10s, false), (0s, true))
  var race = race_between([close_hauled_at(at_meters(188, 60))])
  race.clock = clock
  run_for(edit race, 12s)
  expect race.entries[0].progress.has_started == starts
}

test "a boat in another's shadow falls behind" {
  var alone = race_between([close_hauled_at(at_meters(150, 80))])
  var covered =
    race_between([close_hauled_at(at_meters(150, 80)), close_hauled_at(at_meters(140, 80))])
  run_for(edit alone, 5s)
  run_for(edit covered, 5s)
  expect covered.entries[0].boat.place.x > alone.entries[0].boat.place.x + meter
}

// A foul names the other boat by its number, which is swapped too.
fn renumbered(entry: Entry) -> Entry {
  Entry {
    ..entry,
    last_foul: entry.last_foul.map(foul => Foul { ..foul, against: 1 - foul.against }),
  }
}

test "two boats that swap places and keys swap their tracks" (
  seed: Int,
  keys: List<(Bool, Command)>,
) {
  (first, second) = (close_hauled_at(at_meters(150, 60)), close_hauled_at(at_meters(140, 62)))
  var race = race_between([first, second], seed), swapped = race_between([second, first], seed)
  for (is_first, key) in keys {
    race.command(if is_first { 0 } else { 1 }, key)
    swapped.command(if is_first { 1 } else { 0 }, key)
    run_for(edit race, 300ms)
    run_for(edit swapped, 300ms)
    expect race.entries[0] == renumbered(swapped.entries[1])
    expect race.entries[1] == renumbered(swapped.entries[0])
  }
}

type Keys = List<(BoatId, Command)> where it.size <= 30

// A boat that touches two at once is told of the one with the lower number, so this leaves out whom
// it fouled.
fn unnumbered(entry: Entry) -> (Boat, Progress, Status, Duration?) {
  (entry.boat, entry.progress, entry.status, entry.last_foul.map(foul => foul.at))
}

test "a boat's number makes no difference to its race" (seed: Int, keys: Keys) {
  // The fleet is bunched on both tacks at the line, so that it starts, fouls and casts shadows.
  boats = boat_ids().map(id => {
    Boat.new(
      at_meters(188 + 3 * id, 50 + 4 * (id % 2)),
      if id % 2 == 0 { 315 } else { 225 },
      7 * knot,
      0,
    )
  })

  // Boat `id` of the first race is boat `numbers[id]` of the second.
  var numbers = boat_ids(), rng = random.new(seed), shuffled = copy boats
  rng.shuffle(edit numbers)
  for id, number in numbers { shuffled[number] = boats[id] }

  var race = race_between(boats, seed), other = race_between(shuffled, seed)
  for step in 0..30 {
    if keys.get(step) is some((id, key)) {
      race.command(id, key)
      other.command(numbers[id], key)
    }

    run_for(edit race, 300ms)
    run_for(edit other, 300ms)
    for id, number in numbers {
      expect unnumbered(race.entries[id]) == unnumbered(other.entries[number])
    }
  }
}

test "every boat draws every place behind the line about as often" {
  var draws = Map<(Int, Int), Int>()
  for seed in 0..1200 {
    for id, entry in Race.new(courses[0], seed).entries {
      draws.increment((id, entry.boat.place.y))
    }
  }

  // Each is expected 200 times, and 50 is about four standard deviations.
  expect draws.size == fleet_size * fleet_size and draws.all((_, count) => 150 <= count <= 250)
}

test "the boats start alike, apart from their places" (seed: Int) {
  entries = Race.new(courses[each(0..courses.size)], seed).entries
  first = entries[0].boat
  for entry in entries {
    expect entry
      == Entry { boat: Boat.new(entry.boat.place, first.heading, first.speed, first.sheet) }
  }
}

test "the weather keeps time with the race, whatever the boats do" (seed: Int, keys: Keys) {
  var race = Race.new(courses[0], seed), weather = Weather.new(seed)
  for (id, key) in keys {
    race.command(id, key)
    race.advance()
    weather.advance(tick)
    expect race.weather.direction == weather.direction
    for entry in race.entries {
      expect race.weather.clean_air_at(entry.boat.place) == weather.clean_air_at(entry.boat.place)
    }
  }
}

test "of two boats that finish in one tick, the one that crossed first wins" {
  line = courses[0].finish.left.x
  var race = race_between([
    close_hauled_at(Point { x: line + 60, y: 40 * meter }),
    close_hauled_at(Point { x: line + 20, y: 70 * meter }),
  ])
  race.skip_to_last_leg(0)
  race.skip_to_last_leg(1)
  race.advance()
  expect race.is_over() and race.order()[..2] == [1, 0]
}

test "a boat's time is the moment at which it crossed the line" {
  short_by = each(0, 20, 60, 100)
  var race = race_between([close_hauled_at(Point { x: 186 * meter + short_by, y: 40 * meter })])
  race.clock = 2m
  race.skip_to_last_leg(0)
  race.advance()
  gained = 186 * meter + short_by - race.entries[0].boat.place.x
  expect race.entries[0].status == :finished(2m + tick * short_by / gained)
}

test "a boat that crosses in the last tick before the gun hasn't started" {
  (clock, starts) = each((0s - tick, false), (0s, true))
  var race = race_between([close_hauled_at(Point { x: 186 * meter + 20, y: 40 * meter })])
  race.clock = clock
  run_for(edit race, 1s)
  expect race.entries[0].progress.has_started == starts
}

test "a boat that has rounded more marks is ahead of one that's nearer to its own" {
  var race = race_between([30, 40].map(x => close_hauled_at(at_meters(x, 50))))
  credit_track(edit race, 0, [(190, 50), (180, 50)])
  credit_track(edit race, 1, [(190, 50), (180, 50), (20, 60), (20, 50)])
  expect race.order()[..2] == [1, 0]
}

test "a boat on a later leg is ahead, and one that retires is last" {
  var race = race_between([160, 200, 195, 230].map(x => close_hauled_at(at_meters(x, 50))))
  race.skip_to_last_leg(3)
  race.retire(0)
  expect race.order() == [3, 2, 1, 0, 4, 5]
}

test "when port meets starboard, only port is penalized, and only once" {
  (port_id, starboard_id) = each((0, 1), (1, 0))
  var boats = List.filled(2, close_hauled_at(at_meters(100, 54)))
  boats[port_id] = Boat.new(at_meters(100, 46), 315, speed: 7 * knot, sheet: 0)
  var race = race_between(boats)
  run_for(edit race, 1500ms)
  foul = race.entries[port_id].last_foul else panic("they should have touched")
  expect foul.against == starboard_id and foul.rule == :port_tack

  run_for(edit race, 2s)
  expect race.entries[port_id].boat.speed < 2 * knot
  expect race.entries[starboard_id].boat.speed > 5 * knot

  run_for(edit race, 8s)
  expect race.entries[port_id].boat.speed > 5 * knot
  expect race.entries[port_id].last_foul == foul and race.entries[starboard_id].last_foul is none
}

test "a boat that has left the water can't be fouled" {
  var race =
    race_between([Boat.new(at_meters(100, 50), 315, 0, 0), close_hauled_at(at_meters(100, 51))])
  race.retire(1)
  race.advance()
  expect race.entries[0].last_foul is none
}

test "a boat on a run is judged by the tack that its gauge shows, even in a gust" {
  var race = Race.new(courses[0], 1)
  place = List.filled_by(220, x => at_meters(10 + x, 55)).max_by(spot => {
    turn_between(race.weather.direction, race.weather.clean_air_at(spot).from).abs()
  }) else panic("the list isn't empty")

  gust_from = race.weather.clean_air_at(place).from
  expect turn_between(race.weather.direction, gust_from).abs() >= 3

  // One runs just off dead downwind on each tack in turn, and meets another on the opposite tack.
  tack = each(Side.all)
  race = race_between([
    Boat.new(place, heading_on(tack, 179, gust_from), 0, 8),
    Boat.new(place.moved(0, meter), heading_on(tack.other(), 135, gust_from), 0, 6),
  ])
  race.advance()
  expect tack_of(race.entries[0].boat.heading, race.air_for(0).from) == tack

  (on_port, on_starboard) = if tack is :port { (0, 1) } else { (1, 0) }
  expect race.entries[on_port].last_foul?.rule == Rule.port_tack
  expect race.entries[on_starboard].last_foul is none
}

test "a penalty lasts 3 seconds, and a boat that stays in contact fouls again after 7" {
  // Their sails are right out, so they lie still.
  var race = race_between([100, 102].map(x => Boat.new(at_meters(x, 50), 225, 0, 8)))
  race.advance()
  giver = race.entries.find_where(entry => entry.last_foul is not none) else panic("they touch")
  for ticks in 0..140 {
    expect race.entries[giver].is_penalized(race.clock) == (ticks < 60)
    expect race.entries.filter_map(entry => entry.last_foul?.at) == [tick]
    race.advance()
  }

  expect race.entries.any(entry => entry.last_foul?.at == tick + 7s)
}

test "in a pile-up, each boat that had to give way is penalized in the same tick" {
  var race = race_between([0, 2, 4].map(gap => Boat.new(at_meters(100 + gap, 50), 45, 0, 8)))
  race.advance()
  expect race.entries[..3].map(entry => entry.last_foul?.against) == [1, 2, none]
}

test "boats touch within 3 meters, before the gun too" {
  (gap, touch) = each((2999, true), (3000, false))
  var race = race_between(
    [0, gap].map(x => Boat.new(Point { x: 200 * meter + x, y: 50 * meter }, 225, 0, 8))
  )
  race.clock = each(0s - 10s, 10s)
  race.advance()
  expect race.entries.count(entry => entry.last_foul is not none) == if touch { 1 } else { 0 }
}
