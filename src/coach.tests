import ./boat { Boat, Command }
import ./course { Course }
import ./curve { settled_speed }
import ./geometry { Point }
import ./rival { advance_with_rivals }
import ./stand_in { CourseIndex, race_alone, steer, stubborn_helm, trim }
import ./view

test "a player is told of a penalty for as long as it lasts" {
  var race = Race.new(courses[0], 3), penalized_ticks = 0
  race.command(player, :tack)
  for _ in 0..240 {
    race.advance()
    is_penalized = race.entries[player].is_penalized(race.clock)
    expect (condition_of(race, player) == :penalty) == is_penalized
    expect advice(race, []).text().starts_with("Penalty for touching ") == is_penalized
    if is_penalized { penalized_ticks += 1 }
  }

  expect penalized_ticks >= 60
}

// Sails the player on a heading, with the right trim, until `is_there` says to stop.
fn hold_course(edit race: Race, heading: Bearing, is_there: fn(geometry.Point) -> Bool) {
  while not is_there(race.entries[player].boat.place) {
    expect race.clock < 5m
    steer(edit race, heading)
    trim(edit race)
    race.advance()
  }
}

test "a player who passes the mark on the wrong side is told so" {
  var race = race_alone(courses[0], 1)
  while not race.gun_has_fired() { race.advance() }

  // The player zigzags up the south of the lake, and then turns north beyond the mark.
  mark = race.course.marks[0].place
  hold_course(edit race, 220, place => place.y < 10 * geometry.meter)
  while race.entries[player].boat.place.x >= mark.x - 5 * geometry.meter {
    hold_course(
      edit race,
      320,
      place => place.y > 45 * geometry.meter or place.x < mark.x - 5 * geometry.meter,
    )
    hold_course(
      edit race,
      220,
      place => place.y < 10 * geometry.meter or place.x < mark.x - 5 * geometry.meter,
    )
  }

  expect condition_of(race, player) != :wrong_way
  hold_course(edit race, 0, place => place.y > mark.y + geometry.meter)
  expect race.entries[player].progress.marks_rounded == 0
  expect advice(race, []) == remedy(:wrong_way) and advice(race, []).is_urgent()
}

test "a player who is sailing past the end of the line isn't promised a start, or called early" {
  // With this seed the player is at the south end of the row, and the wind has swung to the south.
  var race = race_alone(courses[0], 0), told = List<Text>()
  while not race.course.start.has_on_far_side(race.entries[player].boat.place) {
    told.push(advice(race, []).text())
    if race.clock.ms() % 500 == 0 {
      if advice(race, []).text().contains("↑") { race.command(player, :trim_in) }
      if advice(race, []).text().contains("↓") { race.command(player, :ease) }
    }

    race.advance()
  }

  expect race.gun_has_fired() and not race.entries[player].progress.has_started
  expect not told.any(text => text.contains("reach the line"))
  expect told.last() is some(text) and text.contains("miss the line")
  expect condition_of(race, player)?.label != "too early"
}

type Ticks = Int where 0 <= it <= 40
type Helming = List<(Command, Ticks)> where it.size <= 12

// Where the boat's aim first takes it past the line, or past the water beyond the line's ends.
fn crossing_of(own: Boat) -> Point? {
  List
    .filled_by(3000, step => own.place.moved(own.aim(), step * 100))
    .first_where(place => course.line.has_on_far_side(place))
    .map(place => copy place)
}

test "the advice in the countdown is true, whatever the player does" (seed: Int, helming: Helming) {
  var race = Race.new(courses[0], seed)
  for (key, ticks) in helming {
    for _ in 0..3 { race.command(player, key) }
    for _ in 0..ticks { race.advance() }
    if race.gun_has_fired() { return }

    (own, air, text) = (race.entries[player].boat, race.air_for(player), advice(race, []).text())
    if text.starts_with("At this speed") {
      expect crossing_of(own) is some(place)
        and course.line.left.y - 100 <= place.y <= course.line.right.y + 100
    }

    // A key that it names moves the sail, and doesn't do the opposite of what it says.
    if text.contains("↑") or text.contains("↓") {
      trimmed = own.after_key(if text.contains("↑") { :trim_in } else { :ease }, air.from)
      angle = wind_angle(own.heading, air.from)
      gain = settled_speed(angle, air.speed(), trimmed.sheet)
        - settled_speed(angle, air.speed(), own.sheet)
      expect trimmed.sheet != own.sheet
      expect if text.contains("speed up") { gain >= 0 } else { gain <= 0 }
    }
  }
}

// Sails the player around alone, and passes `check` the race once a second.
fn for_each_second(course: Course, seed: Int, check: fn(Race)) {
  var race = race_alone(course, seed), helms = [stubborn_helm]
  while not race.is_over() {
    expect race.clock < 5m
    if race.clock.ms() % 1000 == 0 { check(race) }
    advance_with_rivals(edit race, edit helms)
  }
}

test "a player who is on course to round the mark isn't told to tack away from it" {
  for_each_second(courses[0], 3, race => {
    entry = race.entries[player]
    if race.goal(player) is :round(_)
        and pilot.waypoint(entry.boat.place, entry.progress, race.course) is some(way)
        and turn_between(entry.boat.aim(), way.bearing).abs() <= 3 {
      expect not advice(race, []).text().contains("other tack")
    }
  })
}

test "a player who is told to tack isn't told to tack straight back" (
  seed: Int,
  index: CourseIndex,
) {
  set_time_limit(120s)
  for_each_second(courses[index], seed, race => {
    if advice(race, []).text().contains("other tack") {
      var tacked = copy race
      tacked.command(player, :tack)
      expect not advice(tacked, []).text().contains("other tack")
    }
  })
}

// Hiding the second tip wouldn't pass this, since the player would still have been misled.
test "no tip leads to a tack that the player has to undo within 5 seconds to get there" (
  seed: Int,
  index: CourseIndex,
) {
  set_time_limit(120s)
  for_each_second(courses[index], seed, race => {
    if advice(race, []).text().contains("other tack") {
      var tacked = copy race
      tacked.command(player, :tack)
      for _ in 0..100 {
        tacked.advance()
        expect not first_thought(tacked).text().contains("You can get there")
      }
    }
  })
}

test "in open water, a player who is headed with the mark dead upwind is always told to tack" (
  seed: Int,
  index: CourseIndex,
) {
  set_time_limit(120s)
  for_each_second(courses[index], seed, race => {
    place = race.entries[player].boat.place
    if condition_of(race, player) == :headed
        and race.goal(player) is :round(_)
        and race.course.marks.all(mark => not place.is_within(60 * geometry.meter, mark.place))
        and wind_angle(way_on(race), race.air_for(player).from) <= 15 {
      expect advice(race, []).text() == "The wind has swung against you. The other tack gains more."
    }
  })
}

test "a header on the tack that gets there doesn't hold back the tip to take it" {
  var headers = 0
  for seed in 0..20 {
    var race = race_alone(courses[0], seed)
    while not race.gun_has_fired() { race.advance() }
    hold_course(edit race, 220, place => place.y < 10 * geometry.meter)
    hold_course(edit race, 320, place => place.x < 100 * geometry.meter)
    hold_course(edit race, 220, place => place.x < 80 * geometry.meter)
    while first_thought(race) != :tip(:gets_there) and race.clock < 2m { race.advance() }
    if race.clock == 2m { continue }

    expect advice(race, []) == :tip(:gets_there)
    race.command(player, :tack)
    var is_headed = false
    for _ in 0..100 {
      race.advance()
      if first_thought(race) == :tip(:gains_more) { is_headed = true }
    }

    if is_headed { headers += 1 }
  }

  expect headers > 0
}

test "a player whose sail flaps isn't told to make a tack that costs a rounding once it's trimmed" {
  var race = race_alone(courses[2], 3), helms = [stubborn_helm]
  while race.entries[player].progress.marks_rounded < 3 {
    advance_with_rivals(edit race, edit helms)
  }

  for _ in 0..max_sheet { race.command(player, :ease) }
  for _ in 0..=80 {
    steer(edit race, 345)
    race.advance()
  }

  expect first_thought(race) == :tip(:gets_there) and advice(race, []).text() == ""

  race.command(player, :tack)
  var flapping = copy race, was_lost = false
  for _ in 0..100 {
    trim(edit race)
    race.advance()
    if race.entries[player].progress.marks_rounded < 3 { was_lost = true }

    flapping.advance()
    expect flapping.entries[player].progress.marks_rounded == 3
  }

  expect was_lost
}

// What comes before the first period.
fn Advice.diagnosis(self) -> Text { copy @text().cut('.').0 }

test "trouble is named whenever it matters most, and the quiet after a tip changes no word of it" (
  seed: Int,
  index: CourseIndex,
  helming: Helming,
) {
  set_time_limit(120s)
  var race = Race.new(courses[index], seed), rivals = crew.rivals + [stubborn_helm]
  while race.entries[player].progress.marks_rounded < 2 {
    advance_with_rivals(edit race, edit rivals)
  }

  _ = rivals.pop()
  for (key, ticks) in helming {
    for _ in 0..5 { race.command(player, key) }
    for _ in 0..ticks { advance_with_rivals(edit race, edit rivals) }

    first = first_thought(race)
    if not first.text().contains("other tack") {
      given = advice(race, rivals)
      expect given.diagnosis() == first.diagnosis() and given.is_urgent() == first.is_urgent()
      expect advice(race, rivals, tip_taken_at: race.clock) == given
    }
  }
}

test "a player who is beating to a mark is told of lifts and headers" {
  var told = Set<Text>()
  for_each_second(courses[0], 3, race => { told.add(advice(race, []).text()) })
  expect told.has(remedy(:lifted).text()) and told.has(remedy(:headed).text())
}

test "every remedy fits the narrowest terminal" {
  expect remedy(each(Condition.all)).text().char_count() <= view.min_columns
}
