// One race: a fleet, a course, the weather and the clock. It treats every boat alike, and doesn't
// know which one is the player's.
import random
import ./boat { Boat, Command, heading_on, tack_of, tick }
import ./course { Course, Gate }
import ./curve { best_upwind_angle, knot }
import ./geometry { Point, at_meters, meter }
import ./progress { Goal, Progress, has_on_side }
import ./right_of_way { Party, Rule, contact_distance, duty }
import ./wind { Air, Weather, shadow_at }

pub const fleet_size = 6
pub type BoatId = Int where 0 <= it < fleet_size

pub fn boat_ids() -> List<BoatId> { List.filled_by(fleet_size, id => BoatId(id)) }

pub const countdown = 15s

pub type Status = racing | finished(Duration) | retired

const penalty_time = 3s

// A boat can't foul or be fouled again for this long, which lets it get clear.
const grace_time = 7s

// Touching a boat that had right of way.
pub data Foul { against: BoatId, rule: Rule, at: Duration }

pub data Entry {
  boat: Boat,
  progress: Progress = Progress.new(),
  status: Status = :racing,
  last_foul: Foul? = none,
}

pub fn Entry.is_penalized(self, clock: Duration) -> Bool {
  @last_foul is some(foul) and clock < foul.at + penalty_time
}

pub fn Entry.is_under_rules(self, clock: Duration) -> Bool {
  @status is :racing and not (@last_foul is some(foul) and clock < foul.at + grace_time)
}

pub type Race {
  pub readonly course: Course,
  pub readonly weather: Weather,
  pub readonly entries: List<Entry>,
  // The time since the gun, which is negative during the countdown.
  pub readonly clock: Duration,
} where entries.size == fleet_size
  // Nobody has started before the gun.
  claim every entry in @entries {
    if entry.progress.has_started { @clock >= 0s }
  }
  claim every entry in @entries { has_earned_status(entry, @course) }

// A boat has a finishing time exactly if it started, rounded every mark and then finished.
spec fn has_earned_status(entry: Entry, course: Course) -> Bool {
  progress = entry.progress
  (entry.status is :finished(_)) == progress.has_finished
    and progress.marks_rounded <= if progress.has_started { course.marks.size } else { 0 }
    and if progress.has_finished {
      progress.has_started and progress.marks_rounded == course.marks.size
    }
}

// The boats draw lots for places in a row behind the line, and edge toward it with sails eased.
pub fn Race.new(course: Course, seed: Int) -> Race {
  weather = Weather.new(seed)
  var slots = List.filled_by(fleet_size, slot => slot), rng = random.stream(seed, 1)
  rng.shuffle(edit slots)

  heading = heading_on(:starboard, best_upwind_angle, weather.direction)
  entries = slots.map(slot => Entry {
    boat: Boat.new(at_meters(212, 56 + 9 * slot), heading, speed: 3 * knot, sheet: 3),
  })

  Race { course, weather, entries, clock: 0s - countdown }
}

pub fn Race.gun_has_fired(self) -> Bool { @clock >= 0s }

pub fn Race.seconds_to_gun(self) -> Int { (0s - @clock).ms().ceil_div(1000) }

pub fn Race.is_over(self) -> Bool { @entries.all(entry => entry.status is not :racing) }

pub fn Race.goal(self, id: BoatId) -> Goal { @entries[id].progress.goal(@course) }

// Whether a boat is on the course side of the line without having started.
pub fn Race.has_to_go_back(self, id: BoatId) -> Bool {
  not @entries[id].progress.has_started and @course.start.has_on_far_side(@entries[id].boat.place)
}

// The starting or finishing line, if that's what a boat has to cross next.
pub fn Race.next_line(self, id: BoatId) -> Gate? {
  match @goal(id) {
    :start => @course.start
    :finish => @course.finish
    :round(_) | :done => none
  }
}

// A boat that has finished or retired leaves the water, and casts no shadow.
pub fn Race.sails(self) -> List<Point> {
  @entries.filter(entry => entry.status is :racing).map(entry => entry.boat.place)
}

// The air that a boat sails in, which is also what its gauges show and what its sailor sees.
pub fn Race.air_for(self, id: BoatId) -> Air {
  // It has the direction and the gusts of the place where the boat is.
  spec place = @entries[id].boat.place
  claim result == Air { ..@weather.clean_air_at(place), shadow: result.shadow }

  // Its shadow is the deepest that a boat on the water casts there.
  claim every other in @entries {
    if other.status is :racing {
      result.shadow >= shadow_at(place, other.boat.place, @weather.direction)
    }
  }

  claim result.shadow == 0 or any other in @entries {
    other.status is :racing
      and result.shadow == shadow_at(place, other.boat.place, @weather.direction)
  }

  @weather.air_at(@entries[id].boat.place, @sails())
}

// Whether `after` is `before` with this key pressed. A key does the same to any boat, by the wind
// that the boat is in, and changes nothing else.
pub spec fn is_after_key(before: Race, after: Race, id: BoatId, key: Command) -> Bool {
  was = before.entries[id]
  obeyed = Entry { ..was, boat: was.boat.after_key(key, before.air_for(id).from) }
  after.entries == before.entries.with_item_at(id, obeyed)
    and after.clock == before.clock
    and after.course == before.course
    and identical(after.weather, before.weather)
}

// The race as it would be with another boat in this one's place.
pub spec fn Race.with_boat(self, id: BoatId, boat: Boat) -> Race {
  Race { ..self, entries: @entries.with_item_at(id, Entry { ..@entries[id], boat }) }
}

pub fn Race.command(edit self, id: BoatId, command: Command) {
  claim is_after_key(old self, self, id, command)

  wind_from = @air_for(id).from
  @entries[id].boat.obey(command, wind_from)
}

pub fn Race.retire(edit self, id: BoatId) {
  // It can't take away a finish, or touch another boat.
  spec was = (old @entries)[id]
  claim @entries
    == if was.status is :racing {
      (old @entries).with_item_at(id, Entry { ..was, status: :retired })
    } else {
      old @entries
    }

  if @entries[id].status is :racing { @entries[id].status = :retired }
}

// Whether `entry` is where one tick takes this boat of the race `before`, and has been judged on
// that very move.
spec fn has_sailed(before: Race, id: BoatId, entry: Entry) -> Bool {
  was = before.entries[id]
  if was.status is not :racing { return entry == was }

  (from, to) = (was.boat.place, entry.boat.place)
  entry.boat == was.boat.after_sailing(before.air_for(id), was.is_penalized(before.clock))
    and entry.progress == was.progress.after_move(before.course, from, to, before.clock >= 0s)
    and entry.status is not :retired
}

// Whether one tick took this boat of the race `before` at most one leg on or back. None is sailed
// before the gun, and finishing completes one.
pub spec fn is_within_a_leg(before: Race, id: BoatId, entry: Entry) -> Bool {
  was = before.entries[id]
  if was.status is not :racing { return entry == was }

  gained = entry.progress.legs_completed() - was.progress.legs_completed()
  gained.abs() <= (if before.clock >= 0s { 1 } else { 0 })
    and if entry.status is :finished(_) { gained == 1 }
}

// Whether a boat can foul or be fouled at the end of the tick that led from `before` to `after`.
spec fn is_liable(before: Race, after: Race, id: BoatId) -> Bool {
  after.entries[id].status is :racing
    and not (before.entries[id].last_foul is some(foul) and after.clock < foul.at + grace_time)
}

spec fn have_touched(before: Race, after: Race, id: BoatId, other: BoatId) -> Bool {
  is_liable(before, after, id)
    and is_liable(before, after, other)
    and after.entries[id].boat.place.is_within(contact_distance, after.entries[other].boat.place)
}

// The rule that one boat broke against another in that tick, if it did.
spec fn broken_rule(before: Race, after: Race, id: BoatId, other: BoatId) -> Rule? {
  if id == other or not have_touched(before, after, id, other) { return none }
  duty(
    party(after.entries[id].boat, after.weather),
    party(after.entries[other].boat, after.weather),
    after.weather.direction,
  )
}

spec fn has_just_fouled(race: Race, id: BoatId) -> Bool {
  race.entries[id].last_foul is some(foul) and foul.at == race.clock
}

// A boat is given a foul only for a rule that it broke in that tick, and always if it broke one.
spec fn is_fairly_judged(before: Race, after: Race, id: BoatId) -> Bool {
  last_foul = after.entries[id].last_foul
  is_deserved = last_foul is some(foul)
    and foul.at == after.clock
    and broken_rule(before, after, id, foul.against) == foul.rule
  is_deserved
    or (last_foul == before.entries[id].last_foul
      and every other in 0..fleet_size { broken_rule(before, after, id, other) is none })
}

// Two boats that touch are never both let off, unless they're in the very same spot.
pub proof fn one_of_two_is_penalized(before: Race, after: Race, first: BoatId, second: BoatId) {
  require is_fairly_judged(before, after, first), is_fairly_judged(before, after, second)
  require have_touched(before, after, first, second)
  require after.entries[first].boat.place != after.entries[second].boat.place

  claim if party(after.entries[first].boat, after.weather) returns one
      and party(after.entries[second].boat, after.weather) returns two
      and duty(one, two, after.weather.direction) returns _
      and duty(two, one, after.weather.direction) returns _ {
    has_just_fouled(after, first) or has_just_fouled(after, second)
  }
}

// Two boats are never both penalized for touching each other.
pub proof fn only_one_is_penalized(before: Race, after: Race, first: BoatId, second: BoatId) {
  require is_fairly_judged(before, after, first), is_fairly_judged(before, after, second)
  require after.entries[first].last_foul != before.entries[first].last_foul
  require after.entries[second].last_foul != before.entries[second].last_foul

  claim after.entries[first].last_foul?.against != second
    or after.entries[second].last_foul?.against != first
}

// Runs the race for one tick.
pub fn Race.advance(edit self) {
  spec before = old self

  claim @clock == before.clock + tick and @course == before.course

  // Every boat on the water sails by the same rule, in the air that its gauges showed. One
  // that has left the water stays as it is.
  claim every id in 0..fleet_size { has_sailed(before, id, @entries[id]) }

  // A boat gains only its next mark, and only by passing with the buoy on the correct side.
  claim every id, was in before.entries {
    if @entries[id].progress.marks_rounded > was.progress.marks_rounded {
      @entries[id].progress.marks_rounded == was.progress.marks_rounded + 1
        and @course.marks.get(was.progress.marks_rounded) is some(mark)
        and has_on_side(mark.leave_to, mark.place, was.boat.place, @entries[id].boat.place)
    }
  }

  claim every id in 0..fleet_size { is_within_a_leg(before, id, @entries[id]) }
  claim every id in 0..fleet_size { is_fairly_judged(before, self, id) }

  // Shadows are cast from where the boats were, so it doesn't matter which of them moves first.
  sails = @sails()
  for id, edit entry in @entries {
    invariant every done in 0..id { has_sailed(before, done, @entries[done]) }
    invariant every done in 0..id { is_within_a_leg(before, done, @entries[done]) }
    invariant every each_entry in @entries { has_earned_status(each_entry, @course) }
    invariant every other in 0..fleet_size {
      @entries[other].last_foul == before.entries[other].last_foul
    }

    if entry.status is :racing {
      entry.sail(@course, @weather.air_at(entry.boat.place, sails), @clock)
    }
  }

  @weather.advance(tick)
  @clock += tick
  @call_fouls()
}

fn Race.call_fouls(edit self) {
  spec before = old self
  claim identical(self, Race { ..before, entries: @entries })
  claim every id, was in before.entries {
    @entries[id] == Entry { ..was, last_foul: @entries[id].last_foul }
  }

  claim every id in 0..fleet_size { is_fairly_judged(before, self, id) }

  // Every foul is found before any is recorded, so it doesn't matter which boat is judged first.
  fouls = List.filled_by(fleet_size, id => @foul_by(id))
  for id, found in fouls {
    invariant every other, was in before.entries {
      @entries[other] == Entry {
        ..was,
        last_foul: if other < id { fouls[other] else was.last_foul } else { was.last_foul },
      }
    }

    if found is not none { @entries[id].last_foul = found }
  }

  prove every id in 0..fleet_size {
    @entries[id].boat == before.entries[id].boat
      and @entries[id].status == before.entries[id].status
  }

  prove every id in 0..fleet_size {
    every other in 0..fleet_size {
      broken_rule(before, self, id, other) == broken_rule(before, before, id, other)
    }
  }
}

// The rule that makes one boat keep clear of another right now, if there is one.
pub fn Race.duty(self, id: BoatId, other: BoatId) -> Rule? {
  if id == other
      or not @entries[id].is_under_rules(@clock)
      or not @entries[other].is_under_rules(@clock) {
    return none
  }

  duty(
    party(@entries[id].boat, @weather),
    party(@entries[other].boat, @weather),
    @weather.direction,
  )
}

fn party(boat: Boat, weather: Weather) -> Party {
  Party { boat, tack: tack_of(boat.heading, weather.clean_air_at(boat.place).from) }
}

// The other boats that are near enough to meet this one soon, and that it could foul.
pub fn Race.neighbors(self, id: BoatId) -> List<BoatId> {
  place = @entries[id].boat.place
  boat_ids().filter(other => {
    other != id
      and @entries[other].is_under_rules(@clock)
      and place.is_within(35 * meter, @entries[other].boat.place)
  })
}

fn Race.foul_by(self, id: BoatId) -> Foul? {
  // Only a boat that touched another, and had to give way to it, has fouled.
  claim if result is some(foul) {
    foul.at == @clock and broken_rule(self, self, id, foul.against) == foul.rule
  }

  // No such touch is overlooked.
  claim if result is none {
    every other in 0..fleet_size { broken_rule(self, self, id, other) is none }
  }

  for other in 0..fleet_size {
    is_touching = @entries[id].boat.place.is_within(contact_distance, @entries[other].boat.place)
    if is_touching and @duty(id, other) is some(rule) {
      return Foul { against: other, rule, at: @clock }
    }
  }

  none
}

fn Entry.sail(edit self, course: Course, air: Air, clock: Duration) {
  claim @boat == (old @boat).after_sailing(air, (old self).is_penalized(clock))

  claim @last_foul == old @last_foul

  // A boat is judged on the move that it really made, and gets a time only by finishing the course.
  claim @progress == (old @progress).after_move(course, old @boat.place, @boat.place, clock >= 0s)
  claim if old @status is :racing { (@status is :finished(_)) == @progress.has_finished }

  from = @boat.place
  @boat.sail(air, @is_penalized(clock))
  @progress = @progress.after_move(course, from, @boat.place, gun_has_fired: clock >= 0s)
  if @progress.has_finished {
    @status = :finished(clock + time_to_reach(course.finish, from, @boat.place))
  }
}

// How far into a tick a boat crossed the gate, which separates two that finish in the same tick.
fn time_to_reach(gate: Gate, from: Point, to: Point) -> Duration {
  short_by = from.offset_to(gate.left, facing: gate.forward()).ahead
  past_by = gate.left.offset_to(to, facing: gate.forward()).ahead
  tick * short_by / (short_by + past_by)
}

// The place that a boat is sailing toward, if it's still on the course.
pub fn Race.destination(self, id: BoatId) -> Point? {
  match @goal(id) {
    :start => @course.start.middle()
    :round(mark) => mark.place
    :finish => @course.finish.middle()
    :done => none
  }
}

// The boats from first to last: finishers, then those still racing, and then those that retired.
pub fn Race.order(self) -> List<BoatId> { boat_ids().sorted_by(id => @rank(id)) }

fn Race.rank(self, id: BoatId) -> (Int, Int, Int) {
  entry = @entries[id]
  match entry.status {
    :finished(time) => (0, 0, time.micros())
    :racing => {
      // The start counts too, though it completes no leg.
      goals_reached = if entry.progress.has_started { 1 + entry.progress.marks_rounded } else { 0 }
      destination = @destination(id) else panic("a boat that's racing has somewhere to go")
      (1, -goals_reached, entry.boat.place.distance_to(destination))
    }
    :retired => (2, 0, 0)
  }
}
