test "a player is told of a penalty for as long as it lasts" {
  var race = Race.new(courses[0], 3), penalized_ticks = 0
  race.command(player, :tack)
  for _ in 0..240 {
    race.advance()
    is_penalized = race.entries[player].is_penalized(race.clock)
    expect (condition_of(race, player) == :penalty) == is_penalized
    expect advice(race).text.starts_with("Penalty for touching ") == is_penalized
    if is_penalized { penalized_ticks += 1 }
  }

  expect penalized_ticks >= 60
}

// Sails the player on a heading, with the right trim, until `is_there` says to stop.
fn hold_course(edit race: Race, heading: Bearing, is_there: fn(geometry.Point) -> Bool) {
  while not is_there(race.entries[player].boat.place) {
    expect race.clock < 5m
    own = race.entries[player].boat
    (turn, slack) =
      (turn_between(own.aim(), heading), own.notches_too_far_out(race.air_for(player)))
    if turn.abs() >= 5 {
      race.command(player, if turn < 0 { :steer_left } else { :steer_right })
    }

    if slack != 0 {
      race.command(player, if slack > 0 { :trim_in } else { :ease })
    }

    race.advance()
  }
}

test "a player who passes the mark on the wrong side is told so" {
  var race = Race.new(courses[0], 1)
  for id in 1..race.entries.size { race.retire(id) }
  while not race.gun_has_fired() { race.advance() }

  // The player zigzags up the south of the lake, and then turns north beyond the mark.
  mark = race.course.marks[0].place
  hold_course(edit race, 220, place => place.y < 10 * geometry.meter)
  while race.entries[player].boat.place.x >= mark.x - 5 * geometry.meter {
    hold_course(
      edit race,
      320,
      place => place.y > 45 * geometry.meter or place.x < mark.x - 5 * geometry.meter,
    )
    hold_course(
      edit race,
      220,
      place => place.y < 10 * geometry.meter or place.x < mark.x - 5 * geometry.meter,
    )
  }

  expect condition_of(race, player) != :wrong_way
  hold_course(edit race, 0, place => place.y > mark.y + geometry.meter)
  expect race.entries[player].progress.marks_rounded == 0
  expect advice(race) == Advice { text: remedy(:wrong_way), is_urgent: true }
}

test "a player who is sailing past the end of the line isn't promised a start, or called early" {
  // With this seed the player is at the south end of the row, and the wind has swung to the south.
  var race = Race.new(courses[0], 0), told = List<Text>()
  for id in 1..race.entries.size { race.retire(id) }
  while not race.course.start.is_behind(race.entries[player].boat.place) {
    told.push(advice(race).text)
    if race.clock.ms() % 500 == 0 {
      if advice(race).text.contains("↑") { race.command(player, :trim_in) }
      if advice(race).text.contains("↓") { race.command(player, :ease) }
    }

    race.advance()
  }

  expect race.gun_has_fired() and not race.entries[player].progress.has_started
  expect not told.any(text => text.contains("reach the line"))
  expect told.last() is some(text) and text.contains("miss the line")
  expect condition_of(race, player)?.label != "too early"
}
