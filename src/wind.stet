// The wind over the lake: its slow swing, the gusts that drift down it, and the bad air behind a
// sail. It depends on the place and the time, and never on who is asking.
import math { tau }
import random
import ./curve { knot }
import ./geometry { Bearing, Point, lake_height, lake_width, meter, nearest, turned }

// The wind swings about the west, so that a beat gets the whole width of the terminal.
pub const prevailing: Bearing = 270
pub const base_speed = 14 * knot

const gust_count = 7
const gust_drift_speed = 3 * meter  // each second

const shadow_length = 32 * meter
const deepest_shadow = 40  // percent

// The wind at one place.
pub data Air {
  from: Bearing,
  clean_speed: Size,
  // The percentage of `clean_speed` that another boat's sail takes away.
  shadow: Shadow = 0,
}

pub type Shadow = Int where 0 <= it <= deepest_shadow

pub fn Air.speed(self) -> Size { @clean_speed * (100 - @shadow) / 100 }

// How much stronger than usual the wind is, in percent.
pub fn Air.gust(self) -> Int { @clean_speed * 100 / base_speed - 100 }

// `boost` is the percentage that it adds to the wind at its center, and `shift` the degrees that it
// turns the wind by there.
data Gust { center: Point, radius: Int, boost: Int, shift: Int }

// One of the waves that add up to the wind's swing.
data Swing { degrees: F64, period_seconds: F64, phase: F64 }

pub type Weather {
  // Where the wind comes from outside the gusts.
  pub readonly direction: Bearing,
  swings: [Swing; 2],
  gusts: List<Gust>,
  age: Duration = 0s,
  rng: random.Rng,
}

pub fn Weather.new(seed: Int) -> Weather {
  var rng = random.new(seed)
  swings = [random_swing(edit rng, 11.0, 70, 100), random_swing(edit rng, 4.0, 30, 45)]
  gusts = List.filled_by(gust_count, index => {
    random_gust(edit rng, x: lake_width * index / gust_count)
  })

  Weather { direction: direction_at(swings, 0s), swings, gusts, rng }
}

fn random_swing(edit rng: random.Rng, degrees: F64, min_seconds: Int, max_seconds: Int) -> Swing {
  Swing { degrees, period_seconds: F64(rng.between(min_seconds, max_seconds)), phase: rng.float() }
}

const largest_gust_radius = 32 * meter

fn random_gust(edit rng: random.Rng, x: Int) -> Gust {
  Gust {
    center: Point { x, y: rng.below(lake_height) },
    radius: rng.between(18 * meter, largest_gust_radius),
    boost: rng.between(25, 45),
    shift: rng.between(-9, 9),
  }
}

fn direction_at(swings: [Swing], age: Duration) -> Bearing {
  var degrees = 0.0
  for swing in swings {
    degrees += swing.degrees
      * (tau * (age.float_seconds() / swing.period_seconds + swing.phase)).sin()
  }

  turned(prevailing, nearest(degrees))
}

pub fn Weather.advance(edit self, time: Duration) {
  @age += time
  @direction = direction_at(@swings, @age)
  for edit gust in @gusts {
    gust.center = gust.center.moved(turned(@direction, 180), gust_drift_speed * time.ms() / 1000)

    // Its replacement starts out of sight, so that no gust appears from nowhere.
    if gust.center.x - gust.radius > lake_width {
      gust = random_gust(edit @rng, x: -largest_gust_radius)
    }
  }
}

// The wind at a place, as it would be with no boats on the water.
pub fn Weather.clean_air_at(self, place: Point) -> Air {
  claim result.shadow == 0

  var boost = 0, shift = 0
  for gust in @gusts {
    reach = gust.radius * gust.radius
    depth = max(reach - gust.center.squared_distance_to(place), 0)
    boost = max(boost, gust.boost * depth / reach)
    shift += gust.shift * depth / reach
  }

  Air { from: turned(@direction, shift), clean_speed: base_speed * (100 + boost) / 100 }
}

// The wind at a place, with the shadows of the sails that stand at `sails`.
pub fn Weather.air_at(self, place: Point, sails: [Point]) -> Air {
  claim result == Air { ..@clean_air_at(place), shadow: result.shadow }
  claim every sail in sails { result.shadow >= shadow_at(place, sail, @direction) }
  claim result.shadow == 0
    or any sail in sails { result.shadow == shadow_at(place, sail, @direction) }

  // Only the deepest shadow counts, so a crowd can't becalm a boat.
  var shadow: Shadow = 0
  for sail in sails { shadow = max(shadow, shadow_at(place, sail, @direction)) }

  Air { ..@clean_air_at(place), shadow }
}

// A shadow is a cone that widens and fades downwind of the sail.
pub fn shadow_at(place: Point, sail: Point, wind_from: Bearing) -> Shadow {
  // A boat isn't in its own shadow.
  claim if place == sail { result == 0 }

  offset = sail.offset_to(place, facing: turned(wind_from, 180))
  if not 0 < offset.ahead < shadow_length { return 0 }

  half_width = 4 * meter + offset.ahead / 6
  if offset.right.abs() >= half_width { return 0 }

  on_axis = deepest_shadow - deepest_shadow * offset.ahead * 3 / (shadow_length * 4)
  on_axis - on_axis * offset.right * offset.right / (half_width * half_width)
}
