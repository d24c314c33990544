// These tests compare the panel with what the boats of a real race go on to do.
import ./course { courses }
import ./crew
import ./curve { knot }
import ./rival { advance_with_rivals }
import ./stand_in { slow_helm }

// The race at each second from the gun on.
pub fn moments_of(course_index: Size) -> List<Race> {
  var race = Race.new(courses[course_index], 1)
  var rivals = crew.rivals + [slow_helm]
  var moments = List<Race>()
  while race.entries[player].status is :racing {
    expect race.clock < 5m
    if race.gun_has_fired() and race.clock.ms() % 1000 == 0 { moments.push(race) }
    advance_with_rivals(edit race, edit rivals)
  }

  moments
}

fn panel_of(race: Race) -> List<Text> {
  var frame = Frame.new((100, panel_rows))
  draw_panel(edit frame, race)
  frame.text().lines().map(line => copy line)
}

// The air at a boat, worked out without `Race.air_for`.
fn air_at_boat(race: Race, id: BoatId) -> Air {
  afloat = race.entries.filter(entry => entry.status is :racing)
  race.weather.air_at(race.entries[id].boat.place, afloat.map(entry => entry.boat.place))
}

fn in_knots(speed: Int) -> Text { (F64(speed) / F64(knot)).to_fixed(1) }

test "the gauges read the player's boat, and the air that it's in" {
  var shadowed = 0, gusty = 0
  for race in moments_of(each(0..courses.size)) {
    (own, air, panel) = (race.entries[player].boat, air_at_boat(race, player), panel_of(race))
    angle = wind_angle(own.heading, air.from)
    best = curve.best_speed(angle, air.clean_speed)
    expect panel[0].contains(" {in_knots(own.speed)}/{in_knots(best)} kn")
    if best > 0 {
      expect panel[0].contains(" {(100.0 * F64(own.speed) / F64(best)).round()}% ")
    }

    // The wind is from the left, so it blows to the right.
    expect ["→", "↗", "↘"].any(
      blowing => panel[2].starts_with("Wind  {blowing} {in_knots(air.speed())} kn  {angle}° ")
    )
    expect panel[2].contains("° {tack_of(own.heading, air.from).name}")

    gauge = panel[2].char_list()[..gauge_columns].map(glyph => "{glyph}").join("")
    expect gauge.contains(" R{air.from - 270}° ") == (air.from > 270)
    expect gauge.contains(" L{270 - air.from}° ") == (air.from < 270)

    if air.shadow >= 10 { shadowed += 1 }
    if air.gust() >= 10 { gusty += 1 }
  }

  expect shadowed > 0 and gusty > 0
}

// The wind gauge of a boat at 150° on starboard, which is as long as it gets.
fn wind_reading(from: Int) -> Text {
  own = Boat.new(geometry.at_meters(120, 55), turned(from, -150), 0, sheet: 7)
  wind_gauge(own, Air { from, clean_speed: 14 * knot }).map(part => part.text).join("")
}

test wind_reading {
  277 => "Wind  → 14.0 kn  150° starboard R7°"
  255 => "Wind  → 14.0 kn  150° starboard L15°"
  270 => "Wind  → 14.0 kn  150° starboard"
  294 => "Wind  ↘ 14.0 kn  150° starboard R24°"
}

test "the longest wind gauge stops short of the fleet list" {
  expect wind_reading(294).char_count() < gauge_columns
}

test "doing as the sail gauge says brings the speed gauge to 100%" {
  (heading, air) = (each(0, 45, 90, 150, 200, 225, 315), Air { from: 270, clean_speed: 14 * knot })
  clear_of_the_shore = geometry.at_meters(120, 55).moved(heading, -50 * geometry.meter)
  var own = Boat.new(clear_of_the_shore, heading, 0, sheet: each(0..=max_sheet))
  for _ in 0..300 {
    shown = sail_gauge(own, air).map(part => part.text).join("")
    if shown.ends_with("↑ trim in") { own.obey(:trim_in, air.from) }
    if shown.ends_with("↓ ease") { own.obey(:ease, air.from) }
    own.sail(air)
    expect (percent_of_best(own, air) else 0) <= 100
  }

  expect percent_of_best(own, air) == 100 and own.speed == own.best_possible_speed(air)
}

// What the fleet list says of a boat, after its name.
fn listing(panel: [Text], id: BoatId) -> Text {
  for line in panel {
    if line.cut_text(" {sailors[id].name.pad_end(3)} ") is (_, some(rest)) {
      return copy rest.first_bytes(16).trim()
    }
  }

  panic("every boat is listed")
}

test "the fleet list gives each boat's own speed, and a reason that's true of it" {
  var given = Set<Text>()
  for race in moments_of(each(0..courses.size)) {
    panel = panel_of(race)
    for id, entry in race.entries {
      if entry.status is not :racing { continue }
      (speed, after) = listing(panel, id).cut(' ')
      (reason, air) = (after else "", air_at_boat(race, id))
      expect speed == in_knots(entry.boat.speed)
      expect (reason == "penalty") == entry.is_penalized(race.clock)
      if reason == "bad air" { expect air.shadow >= 8 }
      if reason == "gust" { expect air.gust() >= 12 }

      // Neither is ever left unexplained.
      if air.shadow >= 8 { expect reason is not "" | "gust" | "lifted" | "headed" }
      if air.gust() >= 12 { expect reason is not "" | "lifted" | "headed" }
      given.add(reason)
    }
  }

  expect given.has("bad air") and given.has("gust")
}
