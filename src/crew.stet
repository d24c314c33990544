// Who sails each boat.
import extra/tui { Color }
import ./race { BoatId, fleet_size }
import ./rival { Habits, Rival }

pub const player: BoatId = 0

pub data Sailor { name: Text, badge: Char, color: Color }

// In the order of their boats.
pub const sailors: [Sailor; fleet_size] = [
  Sailor { name: "You", badge: '@', color: :rgb(255, 230, 0) },
  Sailor { name: "Ada", badge: 'A', color: :rgb(255, 140, 140) },
  Sailor { name: "Bo", badge: 'B', color: :rgb(130, 255, 130) },
  Sailor { name: "Cy", badge: 'C', color: :rgb(255, 160, 255) },
  Sailor { name: "Dee", badge: 'D', color: :rgb(130, 255, 255) },
  Sailor { name: "Eli", badge: 'E', color: :rgb(255, 255, 255) },
]

pub const rivals: List<Rival> = [
  // Ada sails by the book, and tacks on every shift.
  Rival.new(1, Habits {
    upwind_angle: 45,
    downwind_angle: 150,
    patience: 24,
    gust_hunger: 60,
    reaction: 300ms,
    caution: 1s,
  }),
  // Bo goes wherever the water is dark.
  Rival.new(2, Habits {
    upwind_angle: 47,
    downwind_angle: 145,
    patience: 36,
    gust_hunger: 160,
    reaction: 450ms,
    caution: 1500ms,
  }),
  // Cy points too high, and cuts the start fine.
  Rival.new(3, Habits {
    upwind_angle: 39,
    downwind_angle: 155,
    patience: 30,
    gust_hunger: 40,
    reaction: 500ms,
    caution: 800ms,
  }),
  // Dee hates to tack, and sails out to the corners.
  Rival.new(4, Habits {
    upwind_angle: 50,
    downwind_angle: 150,
    patience: 64,
    gust_hunger: 30,
    reaction: 600ms,
    caution: 2s,
  }),
  // Eli is new to this.
  Rival.new(5, Habits {
    upwind_angle: 54,
    downwind_angle: 170,
    patience: 44,
    gust_hunger: 0,
    reaction: 900ms,
    caution: 3s,
  }),
]

// No boat gets two keys in a tick, and no rival presses the player's.
expect [player] + rivals.map(rival => rival.id) == race.boat_ids()
