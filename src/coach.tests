// The coach's advice, apart from its tacks, which are in coach_tips.tests and coach_troubles.tests.
import /test/game { Game }
import ./app { App, app_at_countdown, rivals_of, tip_taken_at }
import ./boat { Command }
import ./course { Course, Mark }
import ./curve { settled_speed }
import ./geometry { Point, meter }
import ./rival { advance_with_rivals }
import ./stand_in { key_to_follow, key_to_trim, press, race_alone, steer, stubborn_helm, trim }
import ./view

// Sails the player on a heading, with the right trim, until `is_there` says to stop.
pub fn hold_course(edit race: Race, heading: Bearing, is_there: fn(Point) -> Bool) {
  while not is_there(race.entries[player].boat.place) {
    expect race.clock < 5m
    steer(edit race, heading)
    trim(edit race)
    race.advance()
  }
}

// Where the boat's aim first takes it past the line, or past the water beyond the line's ends.
fn crossing_of(own: Boat) -> Point? {
  List
    .filled_by(3000, step => own.place.moved(own.aim(), step * 100))
    .first_where(place => course.line.has_on_far_side(place))
    .map(place => copy place)
}

// Sails the player around alone, and passes `check` the race once a second.
pub fn for_each_second(course: Course, seed: Int, check: fn(Race)) {
  var race = race_alone(course, seed), helms = [stubborn_helm]
  while not race.is_over() {
    expect race.clock < 5m
    if race.clock.ms() % 1000 == 0 { check(race) }
    advance_with_rivals(edit race, edit helms)
  }
}

// What the coach would say if it didn't try its tacks.
pub fn untried_advice(race: Race) -> Advice { first_thought(race) }

pub type Width = Int where 0 <= it <= 40  // meters

// The course that a player has in mind who passes each mark this much wider, as the shore allows.
pub fn widened(laid: Course, width: Int) -> Course {
  marks = laid.marks.map(mark => {
    room = mark.place.distance_to_shore() - 7 * meter
    Mark { ..mark, place: mark.place.moved(mark.outward, min(width, room)) }
  })

  Course { ..laid, marks }
}

pub fn has_tip_to_tack(edit app: App) -> Bool { app.advice().text().contains("other tack") }

test "a player is told of a penalty for as long as it lasts" {
  var race = Race.new(courses[0], 3), penalized_ticks = 0
  race.command(player, :tack)
  for _ in 0..240 {
    race.advance()
    is_penalized = race.entries[player].is_penalized(race.clock)
    expect (condition_of(race, player) == :penalty) == is_penalized
    expect advice(race, []).text().starts_with("Penalty for touching ") == is_penalized
    if is_penalized { penalized_ticks += 1 }
  }

  expect penalized_ticks >= 60
}

test "a player who passes the mark on the wrong side is told so" {
  var race = race_alone(courses[0], 1)
  while not race.gun_has_fired() { race.advance() }

  // The player zigzags up the south of the lake, and then turns north beyond the mark.
  mark = race.course.marks[0].place
  hold_course(edit race, 220, place => place.y < 10 * meter)
  while race.entries[player].boat.place.x >= mark.x - 5 * meter {
    hold_course(edit race, 320, place => place.y > 45 * meter or place.x < mark.x - 5 * meter)
    hold_course(edit race, 220, place => place.y < 10 * meter or place.x < mark.x - 5 * meter)
  }

  expect condition_of(race, player) != :wrong_way
  hold_course(edit race, 0, place => place.y > mark.y + meter)
  expect race.entries[player].progress.marks_rounded == 0
  expect advice(race, []) == remedy(:wrong_way) and advice(race, []).is_urgent()
}

test "a player who is sailing past the end of the line isn't promised a start, or called early" {
  // With this seed the player is at the south end of the row, and the wind has swung to the south.
  var race = race_alone(courses[0], 0), told = List<Text>()
  while not race.course.start.has_on_far_side(race.entries[player].boat.place) {
    told.push(advice(race, []).text())
    if race.clock.ms() % 500 == 0 {
      if advice(race, []).text().contains("↑") { race.command(player, :trim_in) }
      if advice(race, []).text().contains("↓") { race.command(player, :ease) }
    }

    race.advance()
  }

  expect race.gun_has_fired() and not race.entries[player].progress.has_started
  expect not told.any(text => text.contains("reach the line"))
  expect told.last() is some(text) and text.contains("miss the line")
  expect condition_of(race, player)?.label == "no start"
}

pub type Ticks = Int where 0 <= it <= 40
pub type Helming = List<(Command, Ticks)> where it.size <= 12

test "a player who is told to speed up, and does, starts just after the gun" {
  var game = Game.at_countdown(seed: 7)
  expect game.advice() == "At this speed you'll be 11 s late. Press ↑ to speed up."

  game.play([(0s - 9s, "www")], until: 0s - 5s)
  expect game.advice() == "At this speed you'll reach the line just after the gun."

  game.play([], until: 1s)
  expect game.screen().starts_with(" 0:01   Leave mark 1 to port (left) ")
}

test "the advice in the countdown is true, whatever the player does" (seed: Int, helming: Helming) {
  var race = Race.new(courses[0], seed)
  for (key, ticks) in helming {
    for _ in 0..3 { race.command(player, key) }
    for _ in 0..ticks { race.advance() }
    if race.gun_has_fired() { return }

    (own, air, text) = (race.entries[player].boat, race.air_for(player), advice(race, []).text())
    if text.starts_with("At this speed") {
      expect crossing_of(own) is some(place)
        and course.line.left.y - 100 <= place.y <= course.line.right.y + 100
    }

    // A key that it names moves the sail, and doesn't do the opposite of what it says.
    if text.contains("↑") or text.contains("↓") {
      trimmed = own.after_key(if text.contains("↑") { :trim_in } else { :ease }, air.from)
      angle = wind_angle(own.heading, air.from)
      gain = settled_speed(angle, air.speed(), trimmed.sheet)
        - settled_speed(angle, air.speed(), own.sheet)
      expect trimmed.sheet != own.sheet
      expect if text.contains("speed up") { gain >= 0 } else { gain <= 0 }
    }
  }
}

test "a player who is beating to a mark is told of lifts and headers" {
  var told = Set<Text>()
  for_each_second(courses[0], 3, race => { told.add(advice(race, []).text()) })
  expect told.has(remedy(:lifted).text()) and told.has(remedy(:headed).text())
}

test "every remedy fits the narrowest terminal" {
  expect remedy(each(Condition.all)).text().char_count() <= view.min_columns
}

type Burst = List<Command> where it.size <= 8
type Bursts = List<Burst> where it.size <= 4
type Seconds = Int where 0 <= it <= 120

test "every key of a burst counts, and leaves the advice that the coach would give afresh" (
  seed: Int,
  seconds: Seconds,
  bursts: Bursts,
) {
  set_time_limit(120s)
  var app = app_at_countdown(courses[2], seed)
  while app.race.clock < 1s * seconds {
    press(edit app, key_to_follow(app.race, courses[2]))
    press(edit app, key_to_trim(app.race))
    app.advance()
  }

  for burst in bursts {
    var model = copy app.race
    for key in burst + burst {
      app.command(key)
      model.command(player, key)
      expect app.race.entries == model.entries
      expect app.advice() == advice(model, rivals_of(app), tip_taken_at(app))
    }

    app.advance()
  }

  _ = app.advice()
  app.toggle_pause()
  app.retire()
  expect app.advice().text() == "The others are finishing, speeded up."
}
