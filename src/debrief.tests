// Opening, browsing and closing the debrief.
import /test/game { Game, down, enter, left, right, smallest, up }

// The leg and the rival that the debrief is on.
fn Game.subject(edit self) -> Text { "{@title()}: {@cells("You").trim_suffix(" Gap")}" }

test "v shows a player who retired how the best rival sailed, and then the results again" {
  size = each((80, 24), (60, 16))
  var game = Game.at_briefing(seed: 7, size: size)
  game.sit_out_race()
  results = game.screen()
  for finish in ["1 Ada 2:09.9", "2 Cy 2:11.9", "3 Bo 2:13.7", "4 Dee 2:23.5", "5 Eli 2:32.6"] {
    expect game.card().contains(finish)
  }

  expect results.lines()[size.1 - 1] == "v debrief  g again  Enter next race  q quit"

  game.type_keys("v")
  rows = game.rows()
  top = rows.find("You Ada Gap") else panic("the table has no headings")
  expect rows[0] == "Debrief Whole race Race 1: Up and Back"
  expect rows[top + 1..top + 11] == [
    "Start retired 2.1",
    "Penalties retired 0.0",
    "Head to wind retired 3.1",
    "Trim retired 2.6",
    "Bad air retired 6.0",
    "Gusts retired -8.2",
    "Route retired 124.3",
    "Time retired 129.9",
    "",
    "Route covers distance, angles and shifts.",
  ]
  expect rows[size.1 - 1] == "←→ rival ↑↓ leg v back g again Enter next race q quit"

  game.type_keys("V")
  expect game.screen() == results
}

test "Enter and q work in the debrief as they do at the results" {
  var game = Game.at_briefing(size: smallest)
  for number in 1..=3 {
    expect game.screen().contains("Race {number} of 3")
    expect game.app.series.outcomes.size == number - 1
    game.sit_out_race()
    game.type_keys("v")
    expect game.screen().starts_with(" Debrief ")
    expect game.bottom_row()
      .ends_with(if number == 3 { "Enter new series  q quit" } else { "Enter next race  q quit" })
    game.type_keys(enter)
  }

  expect game.screen().contains("Race 1 of 3") and game.app.series.outcomes.is_empty()
  game.sit_out_race()
  game.type_keys("vq")
  expect game.session.has_quit()
}

test "v does nothing at a briefing, in a race or a pause, or while the rivals finish" {
  var game = Game.at_briefing()
  for keys in ["", enter, "p", "r"] {
    game.type_keys(keys)
    before = game.screen()
    game.type_keys("v")
    expect game.screen() == before
  }
}

test "the arrows go through the legs and the rivals, and a reopened debrief starts afresh" {
  var game = Game.at_briefing(seed: 7)
  game.sit_out_race()
  (results, before) = (game.screen(), copy game.app)
  for (keys, subject, time) in [
    ("v", "Whole race: Ada", "129.9"),
    (down, "Leg 1, to mark 1: Ada", "59.9"),
    (down, "Leg 2, to mark 2: Ada", "52.8"),
    (down, "Leg 3, to the finish: Ada", "17.2"),
    (down, "Whole race: Ada", "129.9"),
    (up, "Leg 3, to the finish: Ada", "17.2"),
    (right, "Leg 3, to the finish: Cy", "16.3"),
    (" tpr", "Leg 3, to the finish: Cy", "16.3"),
    (left, "Leg 3, to the finish: Ada", "17.2"),
    (left, "Leg 3, to the finish: Eli", "18.4"),
  ] {
    game.type_keys(keys)
    expect game.subject() == subject and game.cells("Time") == "retired {time}"
    if subject.ends_with("Cy") { expect game.cells("Penalties") == "retired 3.0" }
  }

  game.type_keys("v" + right + down)
  expect game.screen() == results
  game.type_keys("v")
  expect game.subject() == "Whole race: Ada" and game.app.race.entries == before.race.entries
  game.type_keys(enter + "v")
  expect game.screen().contains("Race 2 of 3: The Triangle")
  expect game.app.series == before.series and game.app.series.outcomes.size == 1
}

test "← and ↑ go back to the last rival's last leg, on the smallest terminal" {
  var game = Game.at_briefing(seed: 7, size: smallest)
  game.sit_out_race()
  game.type_keys("v" + left + up)
  expect game.subject() == "Leg 3, to the finish: Eli"
  expect game.cells("Route") == "retired 16.7" and game.cells("Time") == "retired 18.4"
}

test "a, d, w and s wrap around the finishing order, and the five legs of Second Chance" {
  var game = Game.at_briefing(size: smallest)
  for keys in [enter, enter, "v"] {
    game.sit_out_race()
    game.type_keys(keys)
  }

  rivals = game.app.race.order()[..5].map(id => crew.sailors[id].name)
  legs = [
    "Whole race",
    "Leg 1, to mark 1",
    "Leg 2, to mark 2",
    "Leg 3, to mark 3",
    "Leg 4, to mark 1",
    "Leg 5, to the finish",
  ]
  for (keys, direction) in [("ds", 1), ("aw", -1)] {
    for count in 1..=30 {
      game.type_keys(keys)
      steps = count * direction
      expect game.subject() == "{legs[steps.floor_mod(6)]}: {rivals[steps.floor_mod(5)]}"
      expect game.rows()[0].ends_with("Race 3: Second Chance")
    }
  }
}
