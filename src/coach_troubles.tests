// The advice in bad air, at the shore and in irons, which offers a tack only if that's safe.
import /test/game { Game }
import /test/races { rounding_in_a_crowd, run_to_mark_2 }
import ./app { App, app_at_countdown, hand_over, take_back_helm, tip_taken_at }
import ./coach { Advice, Helming, Width, advice, has_tip_to_tack, untried_advice, widened }
import ./course { Course, courses }
import ./crew { player }
import ./geometry { meter }
import ./instruments { panel_rows }
import ./race { Race }
import ./rival { advance_with_rivals }
import ./stand_in { CourseIndex, key_to_follow, key_to_steer, key_to_trim, press, stubborn_helm }

fn Game.advice_is_red(edit self) -> Bool {
  rows = @picture()
  rows[rows.size - panel_rows - 2].any(run => run.style.background == :red)
}

// Tacks, and sees mark 2 taken away within a tenth of a second of `moment`.
fn Game.lose_mark_2_by_tacking(edit self, moment: Duration) {
  @type_keys(" ")
  @play([], until: moment - 100ms)
  expect @title() == "Cross the finish line"
  @play([], until: moment + 100ms)
  expect @title() == "Leave mark 2 to port (left)"
}

// Any mention of a tack or of its key is an offer, unless it explains a rule or says not to.
fn offers_tack(text: Str) -> Bool {
  (text.lower_ascii().contains("tack") or text.contains("space"))
    and not ["Keep clear of ", "Penalty for ", "Don't tack"].any(other => text.contains(other))
}

// Whether the player would lose a rounding by tacking, and holding the new course for 5 seconds.
// It's a model of the coach's trial, so it mustn't use trial.stet.
fn App.tack_loses_rounding(take self, trims: Bool) -> Bool {
  was_tip = has_tip_to_tack(edit self)
  @command(:tack)
  expect (tip_taken_at(self) is not none) == was_tip  // Only a tip begins the 5 seconds of quiet.

  for _ in 0..100 {
    if trims { press(edit self, key_to_trim(@race)) }
    rounded = @race.entries[player].progress.marks_rounded
    @advance()
    if @race.entries[player].progress.marks_rounded < rounded { return true }
  }

  false
}

const troubles = [
  "You're in another boat's wind shadow.",
  "You're scraping along the shore.",
  "You're pointing into the wind.",
]

// Tries the tack if the coach offers one, or names a trouble that one could cure.
fn App.checked_advice(edit self) -> Text {
  text = @advice().text()
  if offers_tack(text) or troubles.any(trouble => text.starts_with(trouble)) {
    expect offers_tack(text) == not [false, true].any(trims => @tack_loses_rounding(trims))
  }

  text
}

// Races until `marks` have counted or there are no more, and then tries each way on from there.
// Returns what the coach said along the way.
fn advice_around_mark(laid: Course, seed: Int, marks: Int, width: Int) -> Set<Text> {
  route = widened(laid, width)
  var app = app_at_countdown(laid, seed), told = Set<Text>()
  while app.race.entries[player].progress.marks_rounded < min(marks, laid.marks.size)
      and app.race.clock < 5m {
    if app.race.clock.ms() % 10_000 == 0 { told.add(app.checked_advice()) }
    press(edit app, key_to_follow(app.race, route))
    if app.race.clock >= 0s - 5s { press(edit app, key_to_trim(app.race)) }
    app.advance()
  }

  for turn in [-90, -60, -30, 0, 30, 60, 90] {
    var onward = copy app
    heading = geometry.turned(app.race.entries[player].boat.heading, turn)
    for ticks in 1..=80 {
      press(edit onward, key_to_steer(onward.race, heading))
      press(edit onward, key_to_trim(onward.race))
      onward.advance()
      if ticks % 20 == 0 { told.add(onward.checked_advice()) }
    }
  }

  told
}

// What comes before the first period.
fn Advice.diagnosis(self) -> Text { copy @text().cut('.').0 }

test "in bad air just after a mark, the coach leaves out the tack that would lose it" {
  var game = Game.at_countdown(seed: 303)
  game.play(rounding_in_a_crowd, until: 124s)
  expect game.advice() == "You're in another boat's wind shadow." and not game.advice_is_red()
  game.lose_mark_2_by_tacking(125_800ms)
}

test "in bad air in open water, or short of a mark, the coach offers a tack" {
  var game = Game.at_countdown(seed: 303)
  for moment in [85s, 117s] {
    game.play(run_to_mark_2, until: moment)
    expect game.advice() == "You're in another boat's wind shadow. Tack or steer clear."
    expect not game.advice_is_red()
  }
}

test "at the shore, the coach offers a tack except while it would lose the mark" {
  script = run_to_mark_2 + [(127s, "aaaaaa")]
  var game = Game.at_countdown(seed: 303)
  for (moment, told) in [
    (126s, "You're scraping along the shore. Tack or steer away."),
    (129s, "You're scraping along the shore. Steer away."),
    (133s, "You're scraping along the shore. Tack or steer away."),
  ] {
    game.play(script, until: moment)
    expect game.advice() == told and game.advice_is_red()
  }

  var tacker = Game.at_countdown(seed: 303)
  tacker.play(script, until: 129s)
  tacker.lose_mark_2_by_tacking(132_200ms)
}

test "in irons just past a mark, the coach doesn't offer the space that would lose it" {
  script = rounding_in_a_crowd + [(123s, "aaaaaa"), (124s, "aaaaaa")]
  var game = Game.at_countdown(seed: 303)
  for moment in [126s, 129s] {
    game.play(script, until: moment)
    expect game.advice() == "You're pointing into the wind. Steer away." and game.advice_is_red()
  }

  var tacker = Game.at_countdown(seed: 303)
  tacker.play(script, until: 126s)
  tacker.lose_mark_2_by_tacking(127_700ms)
}

test "in irons in open water, the coach offers space" {
  var game = Game.at_countdown(seed: 303)
  game.play([(0s - 5s, "www"), (13s, " "), (20s, "aaaaaa")], until: 20_500ms)
  expect game.advice() == "You're pointing into the wind. Steer away, or press space."
  expect game.advice_is_red()
}

type MarkCount = Int where 1 <= it <= 4

test "no tack that's offered in any words costs a rounding, and trouble has one if it's safe" (
  seed: Int,
  index: CourseIndex,
  marks: MarkCount,
  width: Width,
) {
  set_time_limit(120s)
  _ = advice_around_mark(courses[index], seed, marks, width * meter)
}

test "around a crowded mark, each trouble comes both with a safe tack and without one" {
  set_time_limit(120s)
  var told = Set<Text>()
  for seed in 0..4 {
    told.add_all(advice_around_mark(courses[1], seed, 3, 8 * meter))
  }

  for trouble in troubles { expect told.count(text => text.starts_with(trouble)) == 2 }
}

test "a tack is left out even if only one of trimming and leaving the sail alone loses the mark" {
  (index, seed, marks, sheet, heading, ticks, loses_if_trimmed, told) = each(
    (0, 3, 1, 8, 255, 25, true, "You're pointing into the wind. Steer away."),
    (2, 2, 3, 1, 240, 21, false, "You're in another boat's wind shadow."),
  )
  var app = app_at_countdown(courses[index], seed)
  hand_over(edit app, stubborn_helm)
  while app.race.entries[player].progress.marks_rounded < marks { app.advance() }
  take_back_helm(edit app)

  for _ in 0..8 { app.command(:trim_in) }
  for _ in 0..sheet { app.command(:ease) }
  for _ in 0..ticks {
    press(edit app, key_to_steer(app.race, heading))
    app.advance()
  }

  expect app.tack_loses_rounding(trims: true) == loses_if_trimmed
  expect app.tack_loses_rounding(trims: false) != loses_if_trimmed
  expect app.advice().text() == told
}

test "trouble is named whenever it matters most, and the quiet after a tip changes no word of it" (
  seed: Int,
  index: CourseIndex,
  helming: Helming,
) {
  set_time_limit(120s)
  var race = Race.new(courses[index], seed), rivals = crew.rivals + [stubborn_helm]
  while race.entries[player].progress.marks_rounded < 2 {
    advance_with_rivals(edit race, edit rivals)
  }

  _ = rivals.pop()
  for (key, ticks) in helming {
    for _ in 0..5 { race.command(player, key) }
    for _ in 0..ticks { advance_with_rivals(edit race, edit rivals) }

    first = untried_advice(race)
    if not first.text().contains("other tack") {
      given = advice(race, rivals)
      expect given.diagnosis() == first.diagnosis() and given.is_urgent() == first.is_urgent()
      expect advice(race, rivals, tip_taken_at: race.clock) == given
    }
  }
}
