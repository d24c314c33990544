// What an open debrief is looking at: one rival, and either the whole race or one leg.
import ./course { Course }
import ./crew { player }
import ./logbook { Stretch }
import ./race { BoatId, Race, fleet_size }

pub type Step = next_rival | previous_rival | next_leg | previous_leg

pub type Debrief {
  // Among the rivals, in their finishing order.
  rival_index: Size = 0,
  // Counted from 1, after the whole race.
  leg_number: Size = 0,
}

pub fn Debrief.new() -> Debrief { Debrief {} }

pub fn Debrief.browse(edit self, step: Step, course: Course) {
  (rivals, stretches) = (fleet_size - 1, course.leg_count() + 1)
  match step {
    :next_rival => @rival_index = (@rival_index + 1).floor_mod(rivals)
    :previous_rival => @rival_index = (@rival_index - 1).floor_mod(rivals)
    :next_leg => @leg_number = (@leg_number + 1).floor_mod(stretches)
    :previous_leg => @leg_number = (@leg_number - 1).floor_mod(stretches)
  }
}

pub fn Debrief.rival(self, race: Race) -> BoatId {
  race.order().filter(id => id != player)[@rival_index]
}

pub fn Debrief.stretch(self, course: Course) -> Stretch {
  if @leg_number == 0 { return Stretch { first: 0, end: course.leg_count() } }
  Stretch { first: @leg_number - 1, end: @leg_number }
}

pub fn Debrief.title(self, course: Course) -> Text {
  if @leg_number == 0 { return "Whole race" }
  mark = course.marks.get(@leg_number - 1) else return "Leg {@leg_number}, to the finish"
  "Leg {@leg_number}, to mark {mark.number}"
}
