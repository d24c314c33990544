// The trail that each boat has left in the last few seconds.
import ./geometry { Point }
import ./race { BoatId, Race, boat_ids }
import ./course

const interval_ms = 400
const points_per_boat = 12

pub data Ripple { id: BoatId, place: Point }

// The oldest come first.
pub type Wakes { pub readonly ripples: List<Ripple> = [] }

pub fn Wakes.new() -> Wakes { Wakes {} }

// Call this after each tick of the race.
pub fn Wakes.follow(edit self, race: Race) {
  if race.clock.ms() % interval_ms != 0 { return }
  for id in boat_ids() {
    @ripples.push(Ripple { id, place: race.entries[id].boat.place })
  }

  @ripples = copy @ripples.last_items(points_per_boat * race.entries.size)
}

test "a wake follows its boat, and fades" {
  var race = Race.new(course.courses[0], 1), wakes = Wakes.new()
  for _ in 0..300 {
    race.advance()
    wakes.follow(race)
  }

  trail = wakes.ripples.filter(ripple => ripple.id == 2)
  expect trail.size == points_per_boat
  expect trail[points_per_boat - 1].place == race.entries[2].boat.place
}
