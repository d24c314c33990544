// The picture of the race: the water with its gusts and shadows, the course and the boats.
import random
import extra/tui { Color, Frame, Style }
import ./boat { Boat }
import ./condition { noticeable_gust, noticeable_shadow }
import ./course { Course, Mark }
import ./crew { player, sailors }
import ./geometry { Bearing, Point, lake_height, lake_width, meter, turned }
import ./plot { Cell, Plot }
import ./race { BoatId, Race, countdown }
import ./wakes { Wakes }
import ./wind { Air }

const shore = Style { background: :rgb(58, 84, 48) }
const buoy_color: Color = :rgb(255, 135, 0)
const plain_line_color: Color = :rgb(90, 150, 200)
const ink: Color = :rgb(0, 0, 0)
const white: Color = :rgb(255, 255, 255)

// From the usual wind to the strongest gust.
const water_colors: [Color; 6] = [
  :rgb(24, 106, 180),
  :rgb(20, 92, 174),
  :rgb(16, 76, 166),
  :rgb(12, 56, 150),
  :rgb(8, 40, 130),
  :rgb(4, 26, 104),
]

pub fn arrow(bearing: Bearing) -> Char {
  ['↑', '↗', '→', '↘', '↓', '↙', '←', '↖'][turned(bearing, 22) / 45]
}

pub fn draw(edit frame: Frame, race: Race, wakes: Wakes) {
  if frame.columns == 0 or frame.rows == 0 { return }

  sails = race.sails()
  var plot = Plot.new(frame.columns, frame.rows, place => water(race.weather.air_at(place, sails)))
  draw_streaks(edit plot, race)
  for ripple in wakes.ripples {
    if race.entries[ripple.id].status is :racing {
      plot.dot(ripple.place, sailors[ripple.id].color)
    }
  }

  if race.entries[player].status is :racing { draw_aim(edit plot, race.entries[player].boat) }
  draw_course(edit plot, race)
  draw_countdown(edit plot, race)
  draw_fleet(edit plot, race)
  plot.paint(edit frame, shore)
}

// The debrief's chart, of where the player and one rival sailed.
pub fn draw_tracks(
  edit frame: Frame,
  course: Course,
  mine: [Point],
  rival: BoatId,
  theirs: [Point],
) {
  if frame.columns == 0 or frame.rows == 0 { return }

  calm = Cell { glyph: ' ', style: Style { background: water_colors[0] } }
  var plot = Plot.new(frame.columns, frame.rows, _ => calm)
  for place in theirs { plot.dot(place, sailors[rival].color) }
  for place in mine { plot.dot(place, sailors[player].color) }

  // A cell has only one color, so tracks that run together take turns, or one could hide the other.
  for place in theirs {
    if plot.is_on_dark_square(place) { plot.dot(place, sailors[rival].color) }
  }

  if mine.last() is some(end) { plot.dot(end, sailors[player].color) }
  draw_line_and_marks(edit plot, course, plain_line_color)
  plot.paint(edit frame, shore)
}

// Gusts and bad air have textures too, for a terminal with few colors or none.
fn water(air: Air) -> Cell {
  background = water_colors[min(air.gust() / 6, water_colors.size - 1)]
  (glyph, color) = if air.shadow >= noticeable_shadow {
    ('░', Color.rgb(104, 150, 190))
  } else if air.gust() >= noticeable_gust {
    ('~', Color.rgb(24, 84, 150))
  } else {
    (' ', Color.usual)
  }

  Cell { glyph, style: Style { color, background } }
}

const streak_count = 14
const streak_life_ms = 3500

// Streaks blow across the water to show the wind's direction. Each life of each one is a stream of
// random numbers, so they need no state.
fn draw_streaks(edit plot: Plot, race: Race) {
  downwind = turned(race.weather.direction, 180)
  for streak in 0..streak_count {
    age_ms = (race.clock + countdown).ms() + streak * streak_life_ms / streak_count
    var rng = random.stream(streak, age_ms / streak_life_ms)
    born_at = Point { x: rng.below(lake_width), y: rng.below(lake_height) }
    tail = born_at.moved(downwind, wind.base_speed * (age_ms % streak_life_ms) / 1000)
    plot.dotted_line(tail, downwind, 10 * meter, meter, :rgb(84, 150, 206))
  }
}

// It's beside the line, where the player is looking.
fn draw_countdown(edit plot: Plot, race: Race) {
  if race.clock >= 2s { return }
  (word, color, background): (Text, Color, Color) = if not race.gun_has_fired() {
    (race.seconds_to_gun().zero_pad(2), ink, white)
  } else if race.entries[player].status is :racing and race.has_to_go_back(player) {
    ("BACK", white, :rgb(215, 0, 0))
  } else {
    ("GO", ink, :rgb(130, 255, 130))
  }

  // It ends just short of the line's end, however long the word is.
  (glyphs, style) = (" {word} ".char_list(), Style { color, background, bold: true })
  for index, glyph in glyphs {
    plot.glyph(race.course.start.right, glyph, style, columns_right: index - glyphs.size - 1)
  }
}

// What the player has to sail to next is bright, and the rest is plain.
fn draw_course(edit plot: Plot, race: Race) {
  goal = race.goal(player)
  line_color: Color = if goal is :start | :finish { white } else { plain_line_color }

  draw_line_and_marks(edit plot, race.course, line_color)
  if goal is :round(mark) {
    draw_way_around(edit plot, mark)
    plot.glyph(mark.place, numeral(mark), Style { color: ink, background: buoy_color, bold: true })
  }
}

fn draw_line_and_marks(edit plot: Plot, course: Course, line_color: Color) {
  line = course.start
  plot.dotted_line(
    line.left,
    line.left.bearing_to(line.right),
    line.left.distance_to(line.right),
    2 * meter,
    line_color,
  )
  for end in [line.left, line.right] { plot.glyph(end, '▲', Style { color: buoy_color }) }

  for mark in course.marks {
    plot.glyph(mark.place, numeral(mark), Style { color: buoy_color, bold: true })
  }
}

fn numeral(mark: Mark) -> Char { Char('0' + u8(mark.number)) }

// A dotted arc around the outside of the mark, which ends in an arrowhead.
fn draw_way_around(edit plot: Plot, mark: Mark) {
  // On a short terminal, a smaller arc would hide its arrowhead under the mark's numeral.
  radius = max(10 * meter, lake_height / plot.rows + meter)
  spin = if mark.leave_to is :port { -1 } else { 1 }
  for degrees in -100..90 by 10 {
    plot.dot(mark.place.moved(turned(mark.outward, degrees * spin), radius), buoy_color)
  }

  tip = turned(mark.outward, 90 * spin)
  head = ['▴', '▸', '▾', '◂'][turned(tip, 90 * spin + 45) / 90]
  plot.glyph(mark.place.moved(tip, radius), head, Style { color: buoy_color, bold: true })
}

// The player is drawn last, so that nothing hides them.
fn draw_fleet(edit plot: Plot, race: Race) {
  afloat =
    race.order().filter(id => race.entries[id].status is :racing).sorted_by(id => id == player)
  for id in afloat { draw_badge(edit plot, id, race.entries[id].boat) }
  for id in afloat { draw_bow(edit plot, id, race.entries[id].boat) }
}

// An arrow has only eight directions, so this shows the exact one.
fn draw_aim(edit plot: Plot, boat: Boat) {
  plot.dotted_line(boat.place, boat.aim(), 30 * meter, 3 * meter, sailors[player].color)
}

fn draw_bow(edit plot: Plot, id: BoatId, boat: Boat) {
  plot.glyph(boat.place, arrow(boat.heading), hull_style(id))
}

// The sailor's badge is in the column beside the arrow that's nearer to the stern.
fn draw_badge(edit plot: Plot, id: BoatId, boat: Boat) {
  plot.glyph(
    boat.place,
    sailors[id].badge,
    hull_style(id),
    columns_right: if boat.heading < 180 { -1 } else { 1 },
  )
}

// Only the player's boat is a solid block, so that it's the first thing that they see.
fn hull_style(id: BoatId) -> Style {
  color = sailors[id].color
  if id == player {
    Style { color: ink, background: color, bold: true }
  } else {
    Style { color, bold: true }
  }
}

test arrow {
  0   => '↑'
  22  => '↑'
  23  => '↗'
  225 => '↙'
  359 => '↑'
}

test "the chart shows the marks, every boat, the gusts and the shadows" {
  var frame = Frame.new((120, 34))
  draw(edit frame, Race.new(course.courses[1], 1), Wakes.new())
  for shown in ["1", "2", "3", "▲", "↙@", "A", "B", "C", "D", "E", "~", "░", " 15 "] {
    expect frame.text().contains(shown)
  }
}
