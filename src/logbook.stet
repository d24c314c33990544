// What each boat did on each leg of a race. It only watches the race, and doesn't know which boat
// is the player's.
import ./causes { Figures, Sailing, Tally }
import ./geometry { Point }
import ./race { BoatId, Entry, Race, fleet_size, is_within_a_leg }
import ./track { Track }

// The legs from `first` up to `end`, which isn't included. They're counted from 0.
pub data Stretch { first: Size, end: Size } where first <= end

// `until` is the clock at its end, or as far as the boat has sailed it.
data Leg { tally: Tally = Tally.new(), track: Track = Track.new(), until: Duration = 0s }

pub type Log { completed: List<Leg> = [], current: Leg = Leg {} }

// In the order of the boats.
pub type Logbook { pub readonly logs: List<Log> } where logs.size == fleet_size

pub fn Logbook.new() -> Logbook { Logbook { logs: List.filled(fleet_size, Log {}) } }

// Whether the log has the legs that the boat has completed, and ends at any finishing time.
spec fn Log.is_true_to(self, entry: Entry) -> Bool {
  @completed.size == entry.progress.legs_completed()
    and if entry.status is :finished(time) {
      @completed.last() is some(last) and last.until == time
    }
}

pub spec fn Logbook.is_true_to(self, race: Race) -> Bool {
  every id in 0..fleet_size { @logs[id].is_true_to(race.entries[id]) }
}

// A boat has figures for the whole race exactly if it finished, and their time is its result's.
pub proof fn legs_add_up_to_the_result(logbook: Logbook, race: Race, id: BoatId, whole: Stretch) {
  require logbook.is_true_to(race), whole.first == 0, whole.end == race.course.marks.size + 1

  claim if race.entries[id].status is :finished(time) {
    logbook.logs[id].figures(whole) is some(figures) and figures.time == time.ms() / 100
  } else {
    logbook.logs[id].figures(whole) is none
  }
}

// Call this for each tick of the race, with the race as it was just before and just after it.
pub fn Logbook.follow(edit self, before: Race, after: Race) {
  claim if (old self).is_true_to(before)
      and every id in 0..fleet_size { is_within_a_leg(before, id, after.entries[id]) } {
    @is_true_to(after)
  }

  for id, edit log in @logs { log.follow(before, after, id) }
}

fn Log.follow(edit self, before: Race, after: Race, id: BoatId) {
  claim if (old self).is_true_to(before.entries[id])
      and is_within_a_leg(before, id, after.entries[id]) {
    @is_true_to(after.entries[id])
  }

  (was, now) = (before.entries[id], after.entries[id])
  if not before.gun_has_fired() or was.status is not :racing { return }

  // A boat turns at the start of a tick, and then sails on its new heading in the air that it had.
  sailing = Sailing {
    boat: now.boat,
    air: before.air_for(id),
    has_started: was.progress.has_started,
    is_penalized: was.is_penalized(before.clock),
  }

  @current.until = if now.status is :finished(time) { time } else { after.clock }
  @current.tally.add(sailing, @current.until - before.clock)
  @current.track.add(now.boat.place)

  if now.progress.legs_completed() > @completed.size {
    @completed.push(replace(edit @current, Leg {}))
  } else if now.progress.legs_completed() < @completed.size {
    @reopen_last_leg()
  }
}

// The boat has lost a rounding, so it was on the way to that mark all along.
fn Log.reopen_last_leg(edit self) {
  var leg = @completed.pop() else panic("a boat can only lose a rounding that it had")
  leg.tally.absorb(@current.tally)
  leg.track.absorb(@current.track)
  leg.until = @current.until
  @current = leg
}

// This is none unless the boat completed all of those legs.
pub fn Log.figures(self, stretch: Stretch) -> Figures? {
  claim (result is none) == (stretch.end > @completed.size)
  claim if result is some(figures) {
    figures.time == @tenths_after(stretch.end) - @tenths_after(stretch.first)
  }

  if stretch.end > @completed.size { return none }

  var total = Figures.new([0; 7])
  for index in stretch.first..stretch.end {
    // Each leg begins at the tenth where the last one ended, so cutting the clock loses nothing.
    invariant total.time == @tenths_after(index) - @tenths_after(stretch.first)

    time = @tenths_after(index + 1) - @tenths_after(index)
    total = total.plus(@completed[index].tally.figures(time))
  }

  total
}

// Where the boat sailed on those legs, as far as it got.
pub fn Log.places(self, stretch: Stretch) -> List<Point> {
  var places = List<Point>()
  for index, leg in @completed + [@current] {
    if stretch.first <= index < stretch.end { places.append(leg.track.places()) }
  }

  places
}

// The clock at the end of this many legs, cut to tenths of a second.
fn Log.tenths_after(self, legs: Size) -> Int {
  if legs == 0 { 0 } else { @completed[legs - 1].until.ms() / 100 }
}
