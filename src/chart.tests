// These tests read the chart back from the screen, as a player would.
import ./course { Course, courses }
import ./crew
import ./geometry { turn_between }
import ./rival { advance_with_rivals }
import ./stand_in { autopilot, race_alone }

// One cell of the screen, and the place on the lake that's at its middle.
data Spot { column: Int, row: Int, place: Point, glyph: Char, style: Style }

// The places are right only if the lake fills the frame, as it does at the default size.
fn spots_of(race: Race, size: (Int, Int) = (120, 33)) -> List<Spot> {
  var frame = Frame.new(size), spots = List<Spot>()
  draw(edit frame, race, Wakes.new())
  for row, runs in frame.runs() {
    var column = 0
    for run in runs {
      for glyph in run.text.chars {
        place = Point {
          x: lake_width * (2 * column + 1) / (2 * size.0),
          y: lake_height - lake_height * (2 * row + 1) / (2 * size.1),
        }

        spots.push(Spot { column, row, place, glyph, style: run.style })
        column += 1
      }
    }
  }

  spots
}

fn Spot.is_dots(self) -> Bool { @glyph is '\u{2800}'..='⣿' }

// The rivals have sailed for this long, and nobody has steered the player's boat.
fn race_after(time: Duration, seed: Int) -> Race {
  var race = Race.new(courses[0], seed), rivals = crew.rivals
  while race.clock < time { advance_with_rivals(edit race, edit rivals) }

  race
}

fn brightness(color: Color) -> Int {
  :rgb(red, green, blue) = color else panic("the water has exact colors")
  Int(red) + Int(green) + Int(blue)
}

test "the stronger the wind, the darker the water" {
  race = race_after(20s, each(1..=4))
  var shades = spots_of(race).filter(spot => spot.style.color != ink).map(spot => {
    (race.weather.clean_air_at(spot.place).gust(), brightness(spot.style.background))
  })

  shades.sort()
  expect shades.map(shade => -shade.1).is_sorted()

  calm = shades[0].1
  expect shades.any(shade => shade.0 >= 20)
  expect shades.all(((gust, shade)) => gust < noticeable_gust or shade < calm)
}

test "ripples are where a boat would be in a gust, and haze where it would be in bad air" {
  race = race_after(20s, each(1..=4))
  sails = race.entries.map(entry => entry.boat.place)
  open_water = spots_of(race).filter(spot => spot.glyph is ' ' | '~' | '░')
  for spot in open_water {
    air = race.weather.air_at(spot.place, sails)
    expect (spot.glyph == '░') == (air.shadow >= 8)
    expect (spot.glyph == '~') == (air.shadow < 8 and air.gust() >= 12)
  }

  expect open_water.count(spot => spot.glyph == '░') > 20
  expect open_water.count(spot => spot.glyph == '~') > 20
}

test "each boat's arrow is where the boat is, and points its way" {
  race = race_after(each(30s, 80s), 1)
  spots = spots_of(race)
  for id, entry in race.entries {
    bows = spots.filter(spot => spot.style.bold and spot.glyph == arrow(entry.boat.heading))
    expect bows.any(spot => {
      spot.place.is_within(2 * meter, entry.boat.place)
        and sailors[id].color == if id == player { spot.style.background } else { spot.style.color }
    })
  }
}

test "the yellow dots lie along the player's aim" {
  var race = Race.new(courses[0], 1)
  race.command(player, each(boat.Command.steer_left, :tack))
  own = race.entries[player].boat
  dots = spots_of(race).filter(spot => spot.is_dots() and spot.style.color == sailors[player].color)
  expect dots.size >= 5
  for dot in dots {
    offset = own.place.offset_to(dot.place, facing: own.aim())
    expect offset.ahead > 0 and offset.right.abs() <= 2 * meter
  }
}

fn streak_cells(race: Race) -> Set<(Int, Int)> {
  streaks = spots_of(race).filter(spot => spot.style.color == :rgb(84, 150, 206))
  Set.of(streaks.map(spot => (spot.column, spot.row)))
}

test "the streaks blow from left to right" {
  (before, after) = (streak_cells(race_after(0s, 1)), streak_cells(race_after(300ms, 1)))
  reached = after.difference(before)
  from_the_left = reached.count(((column, row)) => before.has((column - 1, row)))
  from_the_right = reached.count(((column, row)) => before.has((column + 1, row)))
  expect from_the_left > from_the_right + 5
}

// The race as the player sets out for each mark, sailing alone.
fn legs_of(course: Course) -> List<Race> {
  var race = race_alone(course, 1), helms = [autopilot], legs = List<Race>()
  while legs.size < course.marks.size {
    expect race.clock < 5m
    advance_with_rivals(edit race, edit helms)
    progress = race.entries[player].progress
    if progress.has_started and progress.marks_rounded == legs.size { legs.push(race) }
  }

  legs
}

// The step that an arrowhead points, in columns to the right and rows down.
table step_of(glyph: Char) -> (Int, Int)? {
  '▴'  => (0, -1)
  '▸'  => (1, 0)
  '▾'  => (0, 1)
  '◂'  => (-1, 0)
  else => none
}

test "the next mark is lit, and its arc goes around the outside" {
  course = courses[each(0..courses.size)]
  for index, race in legs_of(course) {
    (mark, spots) = (course.marks[index], spots_of(race))
    [lit] = spots.filter(spot => spot.style.background == buoy_color) else panic("one mark is lit")
    expect "{lit.glyph}" == "{mark.number}" and lit.place.is_within(2 * meter, mark.place)

    arc = spots.filter(spot => spot.is_dots() and spot.style.color == buoy_color)
    turns = arc.map(spot => turn_between(mark.outward, mark.place.bearing_to(spot.place)).abs())
    expect turns.any(turn => turn < 15) and turns.all(turn => turn < 120)
  }
}

test "the arc's arrowhead passes the buoy on the correct side, on a terminal of any size" {
  set_time_limit(120s)
  course = courses[each(0..courses.size)]
  for index, race in legs_of(course) {
    for columns in [60, 80, 133] {
      for rows in 10..=20 {
        spots = spots_of(race, (columns, rows))
        buoy = spots.first_where(spot => spot.style.background == buoy_color) else panic("it's lit")
        head = spots.first_where(spot => step_of(spot.glyph) is not none)
          else panic("mark {index} has no arrowhead at {columns} by {rows}")
        (right, down) = step_of(head.glyph) else panic("it's an arrowhead")
        to_starboard = right * (buoy.row - head.row) - down * (buoy.column - head.column)
        expect to_starboard.sign() == if course.marks[index].leave_to is :port { -1 } else { 1 }
      }
    }
  }
}

test "of two boats that sailed the same track, neither hides the other" {
  (start, bearing) = (geometry.at_meters(100, 55), each(0, 45, 90, 135))
  track = List.filled_by(30, meters => start.moved(bearing, meters * meter))
  var frame = Frame.new((80, 11))
  draw_tracks(edit frame, courses[0], track, 1, track)
  colors = frame.runs().flat_map(runs => runs.map(run => run.style.color))
  expect colors.has(sailors[player].color) and colors.has(sailors[1].color)
}
