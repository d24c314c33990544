// The two tips to tack: when they come, and when they're held back.
import /test/game { Game }
import /test/races { beat_to_mark_1, wide_rounding }
import ./app { App, app_at_countdown }
import ./boat { wind_angle }
import ./coach {
  Width, advice, for_each_second, has_tip_to_tack, hold_course, untried_advice, widened,
}
import ./condition { condition_of }
import ./course { Course, courses }
import ./crew { player }
import ./curve { max_sheet }
import ./geometry { meter, turn_between }
import ./pilot
import ./rival { advance_with_rivals }
import ./stand_in {
  CourseIndex, key_to_follow, key_to_trim, press, race_alone, steer, stubborn_helm, trim,
}

// Tacks, and holds the new course for 5 seconds. The sail is left alone for the first `trim_delay`.
fn App.obey_tip(edit self, trim_delay: Duration) {
  @command(:tack)
  expect not has_tip_to_tack(edit self)

  tacked_at = @race.clock
  while @race.clock < tacked_at + 5s and @race.entries[player].status is :racing {
    if @race.clock >= tacked_at + trim_delay { press(edit self, key_to_trim(@race)) }
    rounded = @race.entries[player].progress.marks_rounded
    @advance()
    expect @race.entries[player].progress.marks_rounded >= rounded
    expect not has_tip_to_tack(edit self)
  }
}

// Races among the rivals and obeys every tip to tack. Returns how many there were.
fn obey_tips(laid: Course, seed: Int, width: Int, trim_delay: Duration) -> Int {
  route = widened(laid, width)
  var app = app_at_countdown(laid, seed), tips = 0
  while app.race.entries[player].status is :racing and app.race.clock < 5m {
    if app.race.clock.ms() % 250 == 0 and has_tip_to_tack(edit app) {
      app.obey_tip(trim_delay)
      tips += 1
    } else {
      press(edit app, key_to_follow(app.race, route))
      if app.race.clock >= 0s - 5s { press(edit app, key_to_trim(app.race)) }
      app.advance()
    }
  }

  tips
}

fn Game.hold_course_with_no_tip(edit self, until: Duration) {
  while @app.race.clock < until and @app.phase is :sailing {
    expect not @advice().contains("other tack")
    @app.advance()
  }
}

test "in open water, a player who is headed with the mark dead upwind is always told to tack" (
  seed: Int,
  index: CourseIndex,
) {
  set_time_limit(120s)
  for_each_second(courses[index], seed, race => {
    (progress, place) = (race.entries[player].progress, race.entries[player].boat.place)
    if condition_of(race, player) == :headed
        and race.goal(player) is :round(_)
        and race.course.marks.all(mark => not place.is_within(60 * meter, mark.place))
        and pilot.waypoint(place, progress, race.course) is some(way)
        and wind_angle(way.bearing, race.air_for(player).from) <= 15 {
      expect advice(race, []).text() == "The wind has swung against you. The other tack gains more."
    }
  })
}

test "a header on the tack that gets there doesn't hold back the tip to take it" {
  var headers = 0
  for seed in 0..20 {
    var race = race_alone(courses[0], seed)
    while not race.gun_has_fired() { race.advance() }
    hold_course(edit race, 220, place => place.y < 10 * meter)
    hold_course(edit race, 320, place => place.x < 100 * meter)
    hold_course(edit race, 220, place => place.x < 80 * meter)
    while untried_advice(race) != :tip(:gets_there) and race.clock < 2m { race.advance() }
    if race.clock == 2m { continue }

    expect advice(race, []) == :tip(:gets_there)
    race.command(player, :tack)
    var is_headed = false
    for _ in 0..100 {
      race.advance()
      if untried_advice(race) == :tip(:gains_more) { is_headed = true }
    }

    if is_headed { headers += 1 }
  }

  expect headers > 0
}

type TrimDelay = Int where 0 <= it <= 5  // seconds

test "obeying a tip to tack never costs a rounding, or brings another within 5 seconds" (
  seed: Int,
  index: CourseIndex,
  width: Width,
  trim_delay: TrimDelay,
) {
  set_time_limit(120s)
  _ = obey_tips(courses[index], seed, width * meter, 1s * trim_delay)
}

test "every course has tips to tack that are safe to obey, however wide the marks are rounded" {
  set_time_limit(120s)
  expect obey_tips(courses[each(0..courses.size)], 1, each(0, 5, 40) * meter, trim_delay: 0s) > 0
}

test "just after a mark, the coach holds its tip until a tack would keep the rounding" {
  var game = Game.at_countdown(seed: 1012)
  game.play(wide_rounding, until: 182_400ms)
  expect game.title() == "Cross the finish line"
  game.hold_course_with_no_tip(until: 183s)

  game.play([], until: 193s)
  expect game.advice() == "You can get there on the other tack. Press space."
  game.type_keys(" ")
  game.hold_course_with_no_tip(until: 202s)
  expect game.app.race.entries[player].status is :finished(time) and 200s <= time < 202s
}

test "a player whose sail flaps isn't told to make a tack that costs a rounding once it's trimmed" {
  var race = race_alone(courses[2], 3), helms = [stubborn_helm]
  while race.entries[player].progress.marks_rounded < 3 {
    advance_with_rivals(edit race, edit helms)
  }

  for _ in 0..max_sheet { race.command(player, :ease) }
  for _ in 0..=80 {
    steer(edit race, 345)
    race.advance()
  }

  expect untried_advice(race) == :tip(:gets_there) and advice(race, []).text() == ""

  race.command(player, :tack)
  var flapping = copy race, was_lost = false
  for _ in 0..100 {
    trim(edit race)
    race.advance()
    if race.entries[player].progress.marks_rounded < 3 { was_lost = true }

    flapping.advance()
    expect flapping.entries[player].progress.marks_rounded == 3
  }

  expect was_lost
}

test "a player who is on course to round the mark isn't told to tack away from it" {
  for_each_second(courses[0], 3, race => {
    entry = race.entries[player]
    if race.goal(player) is :round(_)
        and pilot.waypoint(entry.boat.place, entry.progress, race.course) is some(way)
        and turn_between(entry.boat.aim(), way.bearing).abs() <= 3 {
      expect not advice(race, []).text().contains("other tack")
    }
  })
}

// This is the only test of the very moment after the tack, and of both tips, with no quiet after
// the first to hide the second.
test "a player who is told to tack isn't told to tack straight back" (
  seed: Int,
  index: CourseIndex,
) {
  set_time_limit(120s)
  for_each_second(courses[index], seed, race => {
    if advice(race, []).text().contains("other tack") {
      var tacked = copy race
      tacked.command(player, :tack)
      expect not advice(tacked, []).text().contains("other tack")
    }
  })
}

// Hiding the second tip wouldn't pass this, since the player would still have been misled.
test "no tip leads to a tack that the player has to undo within 5 seconds to get there" (
  seed: Int,
  index: CourseIndex,
) {
  set_time_limit(120s)
  for_each_second(courses[index], seed, race => {
    if advice(race, []).text().contains("other tack") {
      var tacked = copy race
      tacked.command(player, :tack)
      for _ in 0..100 {
        tacked.advance()
        expect not untried_advice(tacked).text().contains("You can get there")
      }
    }
  })
}

test "a player whose course takes them around the mark isn't told to tack, and then to tack back" {
  var game = Game.at_countdown(seed: 303)
  game.play(beat_to_mark_1, until: 52s)
  game.hold_course_with_no_tip(until: 57s)
  expect game.title() == "Leave mark 1 to port (left)"
  game.hold_course_with_no_tip(until: 59s)
  expect game.title() == "Leave mark 2 to port (left)"
  game.hold_course_with_no_tip(until: 65s)
}

test "a player who tacks with no tip, or back against one, is told at once to get there" {
  var unasked = Game.at_countdown(seed: 303)
  unasked.play(beat_to_mark_1 + [(53_600ms, " ")], until: 54_500ms)
  expect unasked.advice() == "You can get there on the other tack. Press space."

  var contrary = Game.at_countdown(seed: 1012)
  contrary.play(wide_rounding + [(193s, " "), (194s, " ")], until: 195s)
  expect contrary.advice() == "You can get there on the other tack. Press space."
}
