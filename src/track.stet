// Everywhere that a boat has been, in order.
import ./geometry { Point }

const page_size = 256

// The terminal library copies the whole game at each key and tick, and a race has no time limit. So
// a track is kept in pages that its copies share.
pub type Track { pages: List<Frozen<List<Point>>> = [] }

pub fn Track.new() -> Track { Track {} }

pub fn Track.add(edit self, place: Point) {
  if @pages.last() is some(last) and last.value.size < page_size {
    @pages[@pages.size - 1].edit_value(page => page.push(place))
  } else {
    @pages.push(Frozen.of([place]))
  }
}

pub fn Track.absorb(edit self, later: Track) { @pages.extend(later.pages) }

pub fn Track.places(self) -> List<Point> { @pages.flat_map(page => page.value) }

test "a track keeps its places in order, across pages and joins" {
  places = List.filled_by(3 * page_size, x => Point { x, y: 0 })
  joint = each(0, 1, page_size, page_size + 1)
  var track = Track.new(), later = Track.new()
  for place in places[..joint] { track.add(place) }
  for place in places[joint..2 * joint] { later.add(place) }
  track.absorb(later)
  for place in places[2 * joint..] { track.add(place) }
  expect track.places() == places and later.places() == places[joint..2 * joint]
}
