// A drawing of the lake on the terminal's cells. Callers draw by places on the water, with whole
// characters or with Braille dots, of which a cell has 2 by 4.
import extra/tui { Color, Frame, Style }
import ./geometry { Bearing, Point, lake_height, lake_width }

// The lake is stretched by up to this percentage to fill the frame. Any more would distort the
// angles that a sailor steers by, so the rest is shore.
const max_stretch = 20

const braille_bits: [[u32; 2]; 4] = [[0x01, 0x08], [0x02, 0x10], [0x04, 0x20], [0x40, 0x80]]

pub data Cell { glyph: Char, style: Style, dots: u32 = 0 }

pub type Plot {
  pub readonly columns: Size,
  pub readonly rows: Size,
  // Row by row, from the top.
  cells: List<Cell>,
}

// Fits the lake into a frame of this size, and asks `water` for the look of each cell's middle.
pub fn Plot.new(frame_columns: Size, frame_rows: Size, water: fn(Point) -> Cell) -> Plot {
  require frame_columns > 0, frame_rows > 0

  // A cell is about twice as tall as it is wide.
  columns = min(
    frame_columns,
    (frame_rows * 2 * lake_width * (100 + max_stretch)).ceil_div(lake_height * 100),
  )
  rows =
    min(frame_rows, (frame_columns * lake_height * (100 + max_stretch)).ceil_div(lake_width * 200))
  cells = List.filled_by(columns * rows, index => water(Point {
    x: (index % columns * 2 + 1) * lake_width / (columns * 2),
    y: lake_height - (index / columns * 2 + 1) * lake_height / (rows * 2),
  }))

  Plot { columns, rows, cells }
}

// The column and row of a place among the dots, or none if it's on land.
fn Plot.dot_at(self, place: Point) -> (Int, Int)? {
  if place.distance_to_shore() < 0 { return none }
  (
    place.x * @columns * 2 / (lake_width + 1),
    (lake_height - place.y) * @rows * 4 / (lake_height + 1),
  )
}

pub fn Plot.dot(edit self, place: Point, color: Color) {
  (across, down) = @dot_at(place) else return
  edit cell = @cells[down / 4 * @columns + across / 2]
  cell.dots |= braille_bits[down % 4][across % 2]
  cell.glyph = Char.of(0x2800 + cell.dots) else panic("every pattern of dots is a character")
  cell.style.color = color
}

// Whether a place would be on a dark square, if the cells were a checkerboard.
pub fn Plot.is_on_dark_square(self, place: Point) -> Bool {
  @dot_at(place) is some((across, down)) and (across / 2 + down / 4) % 2 == 0
}

pub fn Plot.dotted_line(
  edit self,
  from: Point,
  toward: Bearing,
  length: Int,
  spacing: Int,
  color: Color,
) {
  for step in 0..=length / spacing { @dot(from.moved(toward, step * spacing), color) }
}

// Puts a character `columns_right` of a place. The water shows behind it, unless `style` has a
// background.
pub fn Plot.glyph(edit self, place: Point, glyph: Char, style: Style, columns_right: Int = 0) {
  (across, down) = @dot_at(place) else return
  column = across / 2 + columns_right
  if not 0 <= column < @columns { return }

  edit cell = @cells[down / 4 * @columns + column]
  background = if style.background is :usual { cell.style.background } else { style.background }
  cell = Cell { glyph, style: Style { ..style, background } }
}

// Paints the lake in the middle of the frame, with `shore` all around it.
pub fn Plot.paint(self, edit frame: Frame, shore: Style) {
  (left, top) = ((frame.columns - @columns) / 2, (frame.rows - @rows) / 2)
  for row in 0..frame.rows { frame.put(0, row, " ".repeat(frame.columns), shore) }
  for index, cell in @cells {
    frame.put(left + index % @columns, top + index / @columns, "{cell.glyph}", cell.style)
  }
}

fn calm(_place: Point) -> Cell { Cell { glyph: '~', style: Style {} } }

test "the lake fills an ordinary terminal, and keeps its shape in an odd one" {
  (frame, lake) =
    each(((80, 18), (80, 18)), ((120, 33), (120, 33)), ((80, 60), (80, 22)), ((200, 10), (53, 10)))
  plot = Plot.new(frame.0, frame.1, calm)
  expect (plot.columns, plot.rows) == lake
}

test "the lake's corners are the frame's, and nothing is drawn on land" {
  var plot = Plot.new(8, 2, calm), frame = Frame.new((8, 2))
  plot.dot(Point { x: 0, y: lake_height }, :white)
  plot.glyph(Point { x: lake_width, y: 0 }, 'x', Style {})
  plot.glyph(Point { x: lake_width, y: lake_height }, 'y', Style {}, columns_right: 1)
  plot.dot(Point { x: -1, y: 0 }, :white)
  plot.paint(edit frame, Style {})
  expect frame.text().lines() == ["⠁~~~~~~~", "~~~~~~~x"]
}
