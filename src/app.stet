// The state of the game, and what the player and the clock can do to it. It knows nothing about the
// screen.
import ./boat { Command }
import ./course { courses }
import ./crew { player }
import ./race { Race }
import ./rival { Rival }

pub type Phase = sailing | paused

pub type App {
  pub readonly race: Race,
  pub readonly phase: Phase = :sailing,
  rivals: List<Rival> = crew.rivals,
}

pub fn App.new(seed: Int) -> App { App { race: Race.new(courses[0], seed) } }

pub fn App.command(edit self, command: Command) {
  claim if old @phase is not :sailing { identical(self, old self) }

  if @phase is :sailing { @race.command(player, command) }
}

pub fn App.toggle_pause(edit self) {
  claim identical(@race, old @race)

  @phase = if @phase is :paused { :sailing } else { :paused }
}

// Lets one tick pass.
pub fn App.advance(edit self) {
  claim if old @phase is not :sailing { identical(self, old self) }

  if @phase is not :sailing { return }
  for edit rival in @rivals { rival.sail(edit @race) }
  @race.advance()
}
