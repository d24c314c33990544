// The state of the game, and what the player and the clock can do to it. It knows nothing about the
// screen.
import random
import ./boat { Boat, Command, tick }
import ./coach { Advice }
import ./course { courses }
import ./crew { player }
import ./debrief { Debrief, Step }
import ./logbook { Logbook }
import ./race { Race, fleet_size, is_after_key }
import ./rival { Rival, advance_with_rivals }
import ./series { Series, race_count }
import ./wakes { Wakes }

// Once the player is off the water, the rivals sail the rest of the race this many times as fast.
const speed_after_finishing = 5
const speed_after_retiring = 60

pub type Phase = briefing | sailing | paused | results

pub type App {
  pub readonly phase: Phase = :briefing,
  pub readonly race: Race,
  pub readonly race_index: Size = 0,
  pub readonly series: Series = Series.new(),
  pub readonly wakes: Wakes = Wakes.new(),
  pub readonly logbook: Logbook = Logbook.new(),
  pub readonly debrief: Debrief? = none,
  rivals: List<Rival> = crew.rivals,
  // The time of the player's last tack, if that was on the coach's tip.
  tip_taken_at: Duration? = none,
  // What the coach has said since the last tick. Until the next, keys change only the player's boat
  // and `tip_taken_at`, so a burst of them keeps asking the same few questions.
  known_advice: Map<(Boat, Duration?), Advice> = Map(),
  // Gives this race its weather and its places behind the line, at every try.
  race_seed: Int,
  // Gives each race its seed.
  rng: random.Rng,
}
  // Each race is scored once, when it ends.
  claim @series.outcomes.size == @race_index + if @phase is :results { 1 } else { 0 }
  claim @race_index < race_count
  // What's scored is how each boat really ended the race, once all of them have.
  claim if @phase is :results {
    @race.is_over() and every id in 0..fleet_size {
      @series.outcomes[@race_index][id] == @race.entries[id].status
    }
  }
  // The debrief is open only at the results, and its log keeps step with the race.
  claim @debrief is none or @phase is :results
  claim @logbook.is_true_to(@race)
  // No advice that's remembered is out of date.
  claim every (boat, taken_at), known in @known_advice {
    known == coach.advice(@race.with_boat(player, boat), @rivals, taken_at)
  }
  // At a briefing, nothing has happened in the race yet.
  claim if @phase is :briefing {
    identical(@race, Race.new(courses[@race_index], @race_seed))
      and identical(@rivals, crew.rivals)
      and @tip_taken_at is none
      and identical(@known_advice, Map())
      and identical(@wakes, Wakes.new())
      and identical(@logbook, Logbook.new())
  }
  // Only going on from the results leads to another race.
  claim every method except [proceed] { is_same_race(old self, self) }

// Whether two moments belong to tries of one race, with the same scores before it and the same
// seeds to come.
spec fn is_same_race(one: App, other: App) -> Bool {
  one.race_index == other.race_index
    and one.race_seed == other.race_seed
    and identical(one.rng, other.rng)
    and one.series.outcomes[..one.race_index] == other.series.outcomes[..other.race_index]
}

// Each briefing of a race has the whole game as it was at the first.
pub proof fn every_try_begins_alike(first: App, later: App) {
  require first.phase is :briefing, later.phase is :briefing, is_same_race(first, later)

  claim identical(later, first)
}

// However a race was sailed, and in however many tries, the races after it are laid the same.
pub proof fn later_races_are_the_same(one: App, other: App) {
  require one.phase is :results, other.phase is :results
  require one.race_index == other.race_index, identical(one.rng, other.rng)

  claim if one.after_proceeding() returns next and other.after_proceeding() returns other_next {
    identical(next.race, other_next.race)
      and next.race_index == other_next.race_index
      and identical(next.rng, other_next.rng)
  }
}

// The game as `proceed` would leave it.
fn App.after_proceeding(take self) -> App {
  @proceed()
  self
}

pub fn App.new(seed: Int) -> App { new_race(Series.new(), random.new(seed)) }

// Draws a seed for the race that comes next in `series`.
fn new_race(series: Series, rng: random.Rng) -> App {
  require not series.is_over()

  var next_rng = rng
  race_seed = next_rng.below(Int.max_value())
  at_briefing(series, race_seed, next_rng)
}

// Every try begins here, so nothing but these three is ever left over from an earlier one.
fn at_briefing(series: Series, race_seed: Int, rng: random.Rng) -> App {
  require not series.is_over()

  race_index = series.outcomes.size
  App { race: Race.new(courses[race_index], race_seed), race_index, series, race_seed, rng }
}

// Trying a tack costs far more than a key does, so each answer is kept until the race moves on.
pub fn App.advice(edit self) -> Advice {
  require @phase is not :briefing

  claim result == coach.advice(@race, @rivals, @tip_taken_at)
  claim identical(self, App { ..old self, known_advice: @known_advice })

  question = (@race.entries[player].boat, @tip_taken_at)
  if @known_advice.get(question) is some(known) { return known }

  answer = coach.advice(@race, @rivals, @tip_taken_at)
  @known_advice[question] = answer
  answer
}

pub fn App.command(edit self, command: Command) {
  claim if old @phase is not :sailing { identical(self, old self) }
  claim if old @phase is :sailing { is_after_key(old @race, @race, player, command) }
  claim @series == old @series

  if @phase is not :sailing { return }
  if command is :tack {
    @tip_taken_at = if @advice() is :tip(_) { some(@race.clock) } else { none }
  }

  @race.command(player, command)
}

pub fn App.toggle_pause(edit self) {
  claim identical(@race, old @race) and @series == old @series

  if @phase is :sailing { @phase = :paused } else if @phase is :paused { @phase = :sailing }
}

// This works only during a pause, so that a stray key can't end a race.
pub fn App.retire(edit self) {
  claim if old @phase is not :paused { identical(self, old self) }
  claim @series == old @series

  if @phase is not :paused { return }
  @race.retire(player)
  @known_advice = Map()
  @phase = :sailing
}

pub fn App.toggle_debrief(edit self) {
  claim identical(self, App { ..old self, debrief: @debrief })

  @debrief = if @phase is :results and @debrief is none { Debrief.new() } else { none }
}

pub fn App.browse_debrief(edit self, step: Step) {
  claim identical(self, App { ..old self, debrief: @debrief })

  if edit @debrief is some(open) { open.browse(step, @race.course) }
}

// Goes on from a briefing, a pause, the results or their debrief. A new series follows the last
// race.
pub fn App.proceed(edit self) {
  claim if old @phase is not :results {
    identical(@race, old @race) and is_same_race(old self, self)
  }

  claim if not (old @series).is_over() { @series == old @series }

  if @phase is not :results {
    @phase = :sailing
    return
  }

  self = new_race(if @series.is_over() { Series.new() } else { @series }, @rng)
}

// Returns to this race's briefing, and takes back its scores if it has any. This works only during
// a pause, at the results and in their debrief, so that a stray key can't end a race.
pub fn App.go_again(edit self) {
  claim if old @phase is :paused | :results {
    @phase is :briefing
  } else {
    identical(self, old self)
  }

  if @phase is :paused | :results {
    self = at_briefing(@series.before_race(@race_index), @race_seed, @rng)
  }
}

// Lets one tick of real time pass.
pub fn App.advance(edit self) {
  claim if old @phase is not :sailing { identical(self, old self) }
  claim (old @series).outcomes.is_prefix_of(@series.outcomes)

  // While the player is racing, the clock runs at its true speed.
  claim if old @phase is :sailing and (old @race).entries[player].status is :racing {
    @race.clock == (old @race).clock + tick
  }

  if @phase is not :sailing { return }
  ticks = match @race.entries[player].status {
    :racing => 1
    :finished(_) => speed_after_finishing
    :retired => speed_after_retiring
  }

  @known_advice = Map()
  for _ in 0..ticks {
    before = copy @race
    advance_with_rivals(edit @race, edit @rivals)
    @logbook.follow(before, @race)
    @wakes.follow(@race)
  }

  if @race.is_over() {
    @series.record(@race.entries.map(entry => entry.status))
    @phase = :results
  }
}
