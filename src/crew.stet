// Who sails each boat.
import extra/tui { Color }
import ./race { BoatId, fleet_size }

pub const player: BoatId = 0

pub data Sailor { name: Text, badge: Char, color: Color }

// In the order of their boats.
pub const sailors: [Sailor; fleet_size] = [
  Sailor { name: "You", badge: '@', color: :rgb(255, 230, 0) },
  Sailor { name: "Ada", badge: 'A', color: :rgb(255, 140, 140) },
  Sailor { name: "Bo", badge: 'B', color: :rgb(130, 255, 130) },
  Sailor { name: "Cy", badge: 'C', color: :rgb(255, 160, 255) },
  Sailor { name: "Dee", badge: 'D', color: :rgb(130, 255, 255) },
  Sailor { name: "Eli", badge: 'E', color: :rgb(255, 255, 255) },
]
