// Only this module's tests can reach inside the game, so other tests do that through these helpers.
import /test/game { Game }
import ./course { Course }
import ./stand_in { autopilot }

pub fn app_at_countdown(laid: Course, seed: Int) -> App {
  App { ..App.new(seed), race: Race.new(laid, seed), phase: :sailing }
}

// The results of the last race that `series` has.
pub fn app_at_results(series: Series) -> App {
  App { ..App.new(1), series, race_index: series.outcomes.size - 1, phase: :results }
}

pub fn rivals_of(app: App) -> List<Rival> { app.rivals }

pub fn tip_taken_at(app: App) -> Duration? { app.tip_taken_at }

// Has `helm` press the player's keys, until it's taken back or the try ends.
pub fn hand_over(edit app: App, helm: Rival) { app.rivals.push(helm) }

pub fn take_back_helm(edit app: App) { app.rivals.retain(helm => helm.id != player) }

// Sails the race that's being briefed on the autopilot, which retires if it's still racing at
// `give_up_at`.
pub fn sail_race(edit game: Game, give_up_at: Duration = 10m) {
  game.app.proceed()
  hand_over(edit game.app, autopilot)
  while game.app.phase is :sailing {
    if game.app.race.clock == give_up_at { game.sit_out_race() } else { game.app.advance() }
  }
}

// The claims about fair play are about one turn and one tick. This is about how the game deals
// them, so its model spells out the tick, and mustn't call `advance_with_rivals`.
test "in each race, every rival gets one turn a tick, and nobody presses the player's keys" {
  set_time_limit(120s)
  var game = Game.at_briefing()
  for _ in courses {
    game.app.proceed()
    var model = copy game.app.race, rivals = crew.rivals
    while not model.is_over() {
      expect model.clock < 5m
      if model.clock == 90s {
        expect game.app.race.entries == model.entries
        model.retire(player)
        game.sit_out_race()
      }

      if model.clock < 90s { game.app.advance() }
      for edit rival in rivals { rival.sail(edit model) }
      model.advance()
    }

    expect game.app.race.entries == model.entries
    game.app.proceed()
  }
}
