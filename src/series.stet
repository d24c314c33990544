// The scores of a series. As in real sailing, the fewest points win.
import ./course { courses }
import ./race { BoatId, Status, boat_ids, fleet_size }

pub const race_count = courses.size

// One more than last place.
const retirement_points = fleet_size + 1

// How each boat ended one race, in the order of the boats.
pub type Outcome = List<Status> where it.size == fleet_size

pub type Series { pub readonly outcomes: List<Outcome> = [] }

pub fn Series.new() -> Series { Series {} }

pub fn Series.record(edit self, take outcome: Outcome) {
  claim @outcomes == old @outcomes + [old outcome]
  claim every id in 0..fleet_size { @total(id) == (old self).total(id) + points(old outcome, id) }

  @outcomes.push(outcome)
}

// The series as it stood when this race, counted from 0, was still to be sailed.
pub fn Series.before_race(self, index: Size) -> Series {
  require index <= @outcomes.size

  Series { outcomes: copy @outcomes[..index] }
}

pub fn Series.is_over(self) -> Bool { @outcomes.size >= race_count }

// A boat scores its place. A dead heat shares the better one.
pub fn points(outcome: Outcome, id: BoatId) -> Int {
  claim 1 <= result <= retirement_points

  :finished(time) = outcome[id] else return retirement_points
  1 + outcome.count(other => other is :finished(earlier) and earlier < time)
}

// Beating a boat always scores fewer points than it does, even if it retired.
pub proof fn a_better_finish_scores_better(outcome: Outcome, winner: BoatId, loser: BoatId) {
  require outcome[winner] is :finished(time)
    and not (outcome[loser] is :finished(other) and other <= time)

  claim points(outcome, winner) < points(outcome, loser)
}

// Finishing sooner, or finishing at all, never costs a boat points, whatever the others did.
pub proof fn finishing_sooner_never_costs(outcome: Outcome, id: BoatId, sooner: Duration) {
  require not (outcome[id] is :finished(time) and time < sooner)

  claim points(outcome.with_item_at(id, :finished(sooner)), id) <= points(outcome, id)
}

pub fn Series.total(self, id: BoatId) -> Int { @outcomes.sum(outcome => points(outcome, id)) }

// The boats from first to last. A tie goes to whoever did better in the latest race that parts
// them.
pub fn Series.standings(self) -> List<BoatId> {
  // Every boat is listed, and none is above one that has fewer points.
  claim result.size == fleet_size and every id in 0..fleet_size { result.has(id) }
  claim every place in 1..result.size { @total(result[place - 1]) <= @total(result[place]) }

  // The second sort is stable, so it leaves a tie in the order that the first gave it.
  totals = List.filled_by(fleet_size, id => @total(id))
  boat_ids()
    .sorted_by(id => @outcomes.reversed().map(outcome => points(outcome, id)))
    .sorted_by(id => totals[id])
}

// A time of 0 stands for a retirement.
fn finishing_in(seconds: [Int]) -> Outcome {
  seconds.map(time => if time == 0 { Status.retired } else { :finished(1s * time) })
}

test "a boat scores its place, a dead heat shares one, and retiring scores 7" {
  outcome = finishing_in([130, 0, 120, 125, 125, 140])
  expect boat_ids().map(id => points(outcome, id)) == [4, 7, 1, 2, 2, 5]
}

test "races add up, and the latest race breaks a tie" {
  var series = Series.new()
  series.record(finishing_in([1, 2, 3, 4, 5, 6]))
  expect series.standings() == [0, 1, 2, 3, 4, 5]

  series.record(finishing_in([2, 1, 0, 3, 4, 5]))
  expect boat_ids().map(id => series.total(id)) == [3, 3, 10, 7, 9, 11]
  expect series.standings() == [1, 0, 3, 4, 2, 5] and not series.is_over()
}

test "a tie goes back to the latest race that parts two boats, and then to their order" {
  var series = Series.new()
  series.record(finishing_in([1, 2, 3, 3, 5, 6]))
  series.record(finishing_in([2, 1, 3, 3, 6, 5]))
  series.record(finishing_in([1, 1, 3, 3, 0, 0]))
  expect boat_ids().map(id => series.total(id)) == [4, 4, 9, 9, 18, 18]
  expect series.standings() == [1, 0, 2, 3, 5, 4] and series.is_over()
}
