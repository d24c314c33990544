import ./geometry { at_meters, turn_between }

test "the wind swings slowly to both sides of west" (seed: Int) {
  var weather = Weather.new(seed), shifts = List<Int>()
  for _ in 0..200 {
    before = weather.direction
    weather.advance(1s)
    expect turn_between(before, weather.direction).abs() <= 2
    shifts.push(turn_between(prevailing, weather.direction))
  }

  expect shifts.all(shift => shift.abs() <= 15)
  expect shifts.any(shift => shift >= 7) and shifts.any(shift => shift <= -7)
}

test "a gust is stronger than the wind around it, and drifts downwind" (seed: Int) {
  var weather = Weather.new(seed)
  weather.gusts.truncate(1)
  start = weather.gusts[0].center
  expect weather.air_at(start, []).gust() >= 24

  for _ in 0..20 { weather.advance(1s) }
  expect weather.gusts[0].center.x > start.x + 55 * meter
  expect weather.air_at(start, []) == Air { from: weather.direction, clean_speed: base_speed }
}

test "gusts keep coming" (seed: Int) {
  var weather = Weather.new(seed)
  for _ in 0..600 { weather.advance(1s) }
  expect weather.gusts.any(gust => gust.center.distance_to_shore() > 0)
}

test "a shadow lies downwind of a sail, and fades with distance" {
  sail = at_meters(100, 50)
  expect shadow_at(at_meters(104, 50), sail, 270) == 37
  expect shadow_at(at_meters(124, 50), sail, 270) == 18
  expect shadow_at(at_meters(133, 50), sail, 270) == 0
  expect shadow_at(at_meters(96, 50), sail, 270) == 0
  expect shadow_at(at_meters(110, 57), sail, 270) == 0
  expect shadow_at(at_meters(100, 46), sail, 0) == 37
}

test "a crowd's shadow is no deeper than one boat's" (seed: Int) {
  weather = Weather.new(seed)
  (place, sail) = (at_meters(105, 50), at_meters(100, 50))
  behind_one = weather.air_at(place, [sail])
  expect behind_one.speed() < weather.air_at(place, []).speed()
  expect weather.air_at(place, [sail, sail, place]) == behind_one
}

test "a gust turns the wind, most of all at its center" (seed: Int) {
  var weather = Weather.new(seed)
  shift = each(-8, 8)
  weather.gusts = [Gust { center: at_meters(100, 50), radius: 20 * meter, boost: 40, shift }]
  airs = [100, 110, 120].map(x => weather.clean_air_at(at_meters(x, 50)))
  expect airs.map(air => turn_between(weather.direction, air.from)) == [shift, shift * 3 / 4, 0]
  expect airs.map(air => air.clean_speed) == [140, 130, 100].map(share => base_speed * share / 100)
}
