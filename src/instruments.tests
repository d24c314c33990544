// These tests compare the panel with what the boats of a real race go on to do.
import /test/game { Game, smallest, up }
import ./course { courses }
import ./crew
import ./curve { knot }
import ./geometry { Bearing, Point, at_meters, lake_height, lake_width }
import ./race { race_between, run_for }
import ./rival { advance_with_rivals }
import ./stand_in { slow_helm }

// The race at each second from the gun on.
pub fn moments_of(course_index: Size) -> List<Race> {
  var race = Race.new(courses[course_index], 1)
  var rivals = crew.rivals + [slow_helm]
  var moments = List<Race>()
  while race.entries[player].status is :racing {
    expect race.clock < 5m
    if race.gun_has_fired() and race.clock.ms() % 1000 == 0 { moments.push(race) }
    advance_with_rivals(edit race, edit rivals)
  }

  moments
}

fn panel_of(race: Race) -> List<Text> {
  var frame = Frame.new((100, panel_rows))
  draw_panel(edit frame, race)
  frame.text().lines().map(line => copy line)
}

// The air at a boat, worked out without `Race.air_for`.
fn air_at_boat(race: Race, id: BoatId) -> Air {
  afloat = race.entries.filter(entry => entry.status is :racing)
  race.weather.air_at(race.entries[id].boat.place, afloat.map(entry => entry.boat.place))
}

fn in_knots(speed: Int) -> Text { (F64(speed) / F64(knot)).to_fixed(1) }

// The wind gauge of a boat at 150° on starboard, which is as long as it gets.
fn wind_reading(from: Int) -> Text {
  own = Boat.new(at_meters(120, 55), turned(from, -150), 0, sheet: 7)
  wind_gauge(own, Air { from, clean_speed: 14 * knot }).map(part => part.text).join("")
}

// What the fleet list says of a boat, after its name.
fn listing(panel: [Text], id: BoatId) -> Text {
  for line in panel {
    if line.cut_text(" {sailors[id].name.pad_end(3)} ") is (_, some(rest)) {
      return copy rest.first_bytes(16).trim()
    }
  }

  panic("every boat is listed")
}

// The panel's words that follow `label`.
fn Race.panel_after(self, label: Str) -> List<Text> {
  text = panel_of(self).join("\n")
  rest = text.cut_text(label).1 else panic("the panel has no {label}")
  rest.words().map(word => copy word)
}

fn number_in(word: Str) -> F64 { word.to_float() else panic("{word} isn't a number") }

fn shores_at(place: Point) -> [Bool; 4] {
  [place.x == 0, place.x == lake_width, place.y == 0, place.y == lake_height]
}

// Sails two boats for 4 seconds, one from this place in meters and one from the opposite place.
fn expect_true_speeds(x: Int, y: Int, heading: Bearing, speed: Size, seed: Int) {
  var race = race_between(
    [
      Boat.new(at_meters(x, y), heading, speed, sheet: 2),
      Boat.new(at_meters(240 - x, 110 - y), turned(heading, 180), speed, sheet: 2),
    ],
    seed,
  )

  for _ in 0..8 {
    run_for(edit race, 450ms)
    before = copy race
    race.advance()
    for id in 0..2 {
      (from, to) = (before.entries[id].boat.place, race.entries[id].boat.place)
      moved = F64(from.distance_to(to) * 20) / F64(knot)
      listed = race.panel_after(" {sailors[id].name} ")[0]

      // A move is cut to whole millimeters, and a reading is rounded to tenths of a knot. In the
      // tick that meets a shore, the reading is already what the shore leaves of the speed.
      expect number_in(listed) < moved + 0.15
      if shores_at(from) == shores_at(to) { expect number_in(listed) > moved - 0.15 }
      if id != player { continue }

      // The bar has 12 columns, and a reading of 1000% or more leaves no space after it.
      gauge = panel_of(race)[0].trim_prefix("Speed ").char_list().map(glyph => "{glyph}")
      (bar, figures) = (gauge[..12].join(""), gauge[12..].join(""))
      [percent, knots, ..] = figures.words().list() else panic("the gauge is cut short")
      best = race.entries[id].boat.best_possible_speed(race.air_for(id))
      expect knots == "{listed}/{words.knots(best)}"
      if best > 0 {
        share = number_in(percent.trim_suffix("%")) / 100.0
        expect (share * F64(best) / F64(knot) - number_in(listed)).abs() < 0.15
        expect (F64(bar.count("█")) - 12.0 * min(share, 1.0)).abs() < 1.0
      }
    }
  }
}

fn Game.speed_gauge(edit self) -> Text {
  row = @rows().first_where(row => row.starts_with("Speed ")) else panic("there's no gauge")
  copy row.cut_text(" kn").0
}

// What the fleet list has to say of the boats, besides their speeds.
fn fleet_notes(now: Race) -> List<Text> {
  race.boat_ids().filter_map(id => match now.entries[id].status {
    :racing => condition_of(now, id).map(why => "{why.label}")
    :finished(time) => some(words.finish_time(time))
    :retired => some("retired")
  })
}

test "the gauges read the player's boat, and the air that it's in" {
  var shadowed = 0, gusty = 0
  for race in moments_of(each(0..courses.size)) {
    (own, air, panel) = (race.entries[player].boat, air_at_boat(race, player), panel_of(race))
    angle = wind_angle(own.heading, air.from)
    best = curve.best_speed(angle, air.clean_speed)
    expect panel[0].contains(" {in_knots(own.speed)}/{in_knots(best)} kn")
    if best > 0 {
      expect panel[0].contains(" {(100.0 * F64(own.speed) / F64(best)).round()}% ")
    }

    // The wind is from the left, so it blows to the right.
    expect ["→", "↗", "↘"].any(
      blowing => panel[2].starts_with("Wind  {blowing} {in_knots(air.speed())} kn  {angle}° ")
    )
    expect panel[2].contains("° {tack_of(own.heading, air.from).name}")

    gauge = panel[2].char_list()[..gauge_columns].map(glyph => "{glyph}").join("")
    expect gauge.contains(" R{air.from - 270}° ") == (air.from > 270)
    expect gauge.contains(" L{270 - air.from}° ") == (air.from < 270)

    if air.shadow >= 10 { shadowed += 1 }
    if air.gust() >= 10 { gusty += 1 }
  }

  expect shadowed > 0 and gusty > 0
}

test wind_reading {
  277 => "Wind  → 14.0 kn  150° starboard R7°"
  255 => "Wind  → 14.0 kn  150° starboard L15°"
  270 => "Wind  → 14.0 kn  150° starboard"
  294 => "Wind  ↘ 14.0 kn  150° starboard R24°"
}

test "the longest wind gauge stops short of the fleet list" {
  expect wind_reading(294).char_count() < gauge_columns
}

test "doing as the sail gauge says brings the speed gauge to 100%" {
  (heading, air) = (each(0, 45, 90, 150, 200, 225, 315), Air { from: 270, clean_speed: 14 * knot })
  clear_of_the_shore = at_meters(120, 55).moved(heading, -50 * geometry.meter)
  var own = Boat.new(clear_of_the_shore, heading, 0, sheet: each(0..=max_sheet))
  for _ in 0..300 {
    shown = sail_gauge(own, air).map(part => part.text).join("")
    if shown.ends_with("↑ trim in") { own.obey(:trim_in, air.from) }
    if shown.ends_with("↓ ease") { own.obey(:ease, air.from) }
    own.sail(air)
    expect (percent_of_best(own, air) else 0) <= 100
  }

  expect percent_of_best(own, air) == 100 and own.speed == own.best_possible_speed(air)
}

test "the fleet list gives each boat's own speed, and a reason that's true of it" {
  var given = Set<Text>()
  for race in moments_of(each(0..courses.size)) {
    panel = panel_of(race)
    for id, entry in race.entries {
      if entry.status is not :racing { continue }
      (speed, after) = listing(panel, id).cut(' ')
      (reason, air) = (after else "", air_at_boat(race, id))
      expect speed == in_knots(entry.boat.speed)
      expect (reason == "penalty") == entry.is_penalized(race.clock)
      if reason == "bad air" { expect air.shadow >= 8 }
      if reason == "gust" { expect air.gust() >= 12 }

      // Neither is ever left unexplained.
      if air.shadow >= 8 { expect reason is not "" | "gust" | "lifted" | "headed" }
      if air.gust() >= 12 { expect reason is not "" | "lifted" | "headed" }
      given.add(reason)
    }
  }

  expect given.has("bad air") and given.has("gust")
}

type Speed = Int where 0 <= it <= 10 * knot

test "every speed on the panel is how fast that boat moves across the chart" (
  heading: Bearing,
  speed: Speed,
  seed: Int,
) {
  set_time_limit(120s)

  // Each boat begins 2 meters from a shore or a corner, or in open water.
  expect_true_speeds(each(2, 120, 238), each(2, 55, 108), heading, speed, seed)
}

test "the gauge is right for a boat that coasts at ten times its best speed" {
  expect_true_speeds(2, 55, heading: 308, speed: 4988, seed: 140)
}

test "the gauge shows how fast a boat slides along the shore, and nothing once it's stuck" {
  var game = Game.at_countdown(seed: 7)
  game.play([(0s - 9s, up.repeat(3))], until: 5s)
  expect game.speed_gauge() == "Speed ████████████ 100% 7.4/7.4"
  expect game.advice() == "The wind has swung against you. The other tack gains more."

  game.play([], until: 25s)
  expect game.boat().place.y == 0 and game.boat().heading == 220
  expect game.speed_gauge() == "Speed ███████····· 64% 4.5/7.1"
  expect game.screen().contains("You  4.5 ashore")

  game.play([], until: 90s)
  expect game.speed_gauge().starts_with("Speed ············ 0% 0.0/")
  expect game.screen().contains("You  0.0 ashore")
}

test "the instruments show the countdown, the trim and every boat" {
  var game = Game.at_countdown()
  for shown in [
    "Gun in 15",
    "Stay behind the line",
    "in ○──●───── out  ↑ trim in",
    "You  3.0 waiting",
    "Eli  3.0",
  ] {
    expect game.screen().contains(shown)
  }

  game.type_keys(up + up + up)
  expect game.screen().contains("in ●──────── out  good")
}

test "the sail stops at each end of its gauge, and Caps Lock makes no difference" {
  (held, at_end, other, after) = each(
    ("W", "●──────── out  good", "S", "○●─────── out  ↑ trim in"),
    ("S", "○───────● out  ↑ trim in", "W", "○──────●─ out  ↑ trim in"),
  )
  var game = Game.at_countdown(seed: 7)
  game.type_keys(held.repeat(20))
  expect game.screen().contains("Sail  in {at_end}")
  game.type_keys(other)
  expect game.screen().contains("Sail  in {after}")
}

test "the smallest terminal shows all of the advice, and why a boat is slow" {
  // The player trims in too soon, and is over the line at the gun.
  var game = Game.at_countdown(size: smallest)
  game.type_keys(up + up + up)
  for _ in 0..320 { game.app.advance() }
  expect game.screen().contains(game.app.advice().text())
  expect game.screen().contains("no start") and game.screen().contains("bad air")
}

type Columns = Int where 60 <= it <= 90

test "at any width, the screen has the advice and each boat's reason or time in full" (
  seed: Int,
  columns: Columns,
) {
  set_time_limit(120s)
  var game = Game.at_countdown(seed, (columns, 16))
  while game.app.race.clock < 150s {
    for _ in 0..220 { game.app.advance() }
    (screen, now) = (game.screen(), game.app.race)
    expect screen.contains(game.app.advice().text())

    notes = fleet_notes(now)
    for note in notes {
      expect screen.count(" {note}") >= notes.count(other => other == note)
    }
  }
}
