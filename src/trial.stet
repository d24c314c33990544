// A look at where a tack would lead, if the player then held the new course. It's sailed in a copy
// of the race, with the rivals, whose bad air and right of way decide how far the boat gets.
import ./boat { tick }
import ./crew { player }
import ./race { Race }
import ./rival { Rival, advance_with_rivals }

// How long the new course is held.
pub const holding_time = 5s

pub type Trial {
  pub readonly race: Race,
  pub readonly has_lost_rounding: Bool = false,
  rivals: List<Rival>,
  keeps_sail_trimmed: Bool,
  has_moved_sail: Bool = false,
}

// Whether `mishap` comes true at any tick, with the sail kept trimmed or with it left alone.
pub fn tack_leads_to(race: Race, rivals: [Rival], mishap: fn(Trial) -> Bool) -> Bool {
  var trimmed = Trial { race, rivals, keeps_sail_trimmed: true }
  if trimmed.tacks_into(mishap) { return true }

  // The second trial would go just as the first did.
  if not trimmed.has_moved_sail { return false }

  var untrimmed = Trial { race, rivals, keeps_sail_trimmed: false }
  untrimmed.tacks_into(mishap)
}

fn Trial.tacks_into(edit self, mishap: fn(Trial) -> Bool) -> Bool {
  @race.command(player, :tack)
  for _ in 0..holding_time / tick {
    @advance()
    if mishap(self) { return true }
  }

  false
}

fn Trial.advance(edit self) {
  slack = @race.entries[player].boat.notches_too_far_out(@race.air_for(player))
  if @keeps_sail_trimmed and slack != 0 {
    @race.command(player, if slack > 0 { :trim_in } else { :ease })
    @has_moved_sail = true
  }

  rounded = @race.entries[player].progress.marks_rounded
  advance_with_rivals(edit @race, edit @rivals)
  if @race.entries[player].progress.marks_rounded < rounded { @has_lost_rounding = true }
}
