// A computer sailor. It sees what the player could see, and presses the player's keys.
import ./boat { Boat, Command, Side, degrees_per_key, heading_on, tack_of, tick, wind_angle }
import ./course { Gate, Mark }
import ./curve {
  Sheet, WindAngle, best_downwind_angle, best_speed, best_upwind_angle, ideal_sheet, max_sheet,
  no_go_angle,
}
import ./geometry { Bearing, meter, nearest, turn_between, turned }
import ./pilot { Waypoint }
import ./race { BoatId, Race, fleet_size, is_after_key, is_within_a_leg }
import ./right_of_way { closest_approach }
import ./wind { Air }

// Rivals differ only in their habits.
pub data Habits {
  upwind_angle: WindAngle,
  downwind_angle: WindAngle,
  // How many degrees closer to its goal the other tack has to point before it switches.
  patience: Int,
  // How many of those degrees it would trade for a gust that adds 100% to the wind.
  gust_hunger: Int,
  // The pause after each small change to its helm or sheet.
  reaction: Duration,
  // How long after the gun it plans to reach the line.
  caution: Duration,
}

// A tack costs speed, so a rival doesn't choose another until this long after one.
const settling_time = 6s

// This close to its goal, a rival holds its tack until the other one will get it there.
const final_approach = 35 * meter

const gust_lookahead = 25 * meter
const shore_lookahead = 10 * meter

const safe_distance = 5 * meter
const traffic_lookahead = 2s

// The swerves that a rival tries, in degrees, when it has to give way.
const swerves = [0, 10, -10, 20, -20, 35, -35, 50, -50, 70, -70]

// A rival puts off a tack only until its goal is this many degrees off its bow.
const overstood_angle = 125

data Neighbor { boat: Boat, has_right_of_way_over_me: Bool }

// All that a rival knows. The only wind direction here is the one at its own boat, now.
data Sight {
  boat: Boat,
  air: Air,
  waypoint: Waypoint,
  marks_rounded: Size,
  last_mark: Mark?,
  next_mark: Mark?,
  next_line: Gate?,
  // The time until the gun and the distance to the line, during the countdown.
  approach: (Duration, Int)?,
  // How dark the water looks ahead on each tack, as `Air.gust` measures it.
  gust_on_port: Int,
  gust_on_starboard: Int,
  traffic: List<Neighbor>,
}

pub type Rival {
  pub readonly id: BoatId,
  habits: Habits,
  marks_rounded: Size = 0,
  time_on_tack: Duration = 0s,
  time_since_key: Duration = 0s,
}

pub fn Rival.new(id: BoatId, habits: Habits) -> Rival { Rival { id, habits } }

// One whole tick: each rival has its turn, and then the boats move. The game and the coach's trials
// both go by this, so a trial can't fall out of step with the race that it foretells.
pub fn advance_with_rivals(edit race: Race, edit rivals: [Rival]) {
  spec before = old race
  claim race.clock == before.clock + tick and race.course == before.course
  claim every id in 0..fleet_size { is_within_a_leg(before, id, race.entries[id]) }

  for edit rival in rivals { rival.sail(edit race) }
  race.advance()
}

// Call this once in each tick.
pub fn Rival.sail(edit self, edit race: Race) {
  // All that it can do to the race is press one of the player's keys, on its own boat.
  claim identical(race, old race) or any key: Command { is_after_key(old race, race, @id, key) }
  claim if (old race).entries[@id].status is not :racing { identical(race, old race) }
  claim @id == old @id

  sight = @look(race) else return
  if @react(sight) is some(key) { race.command(@id, key) }
}

fn Rival.look(self, race: Race) -> Sight? {
  // It sees its own boat, and the air that the boat sails in.
  claim if result is some(sight) {
    sight.boat == race.entries[@id].boat and sight.air == race.air_for(@id)
  }

  entry = race.entries[@id]
  if entry.status is not :racing { return none }

  (place, air, line) = (entry.boat.place, race.air_for(@id), race.course.start)
  waypoint = try pilot.waypoint(place, entry.progress, race.course)
  angle = @sailable_angle(waypoint, air)
  gusts = [Side.port, :starboard].map(tack => {
    race.weather.clean_air_at(place.moved(heading_on(tack, angle, air.from), gust_lookahead)).gust()
  })

  rounded = entry.progress.marks_rounded
  distance_to_line = place.offset_to(line.left, facing: line.forward()).ahead
  Sight {
    boat: entry.boat,
    air,
    waypoint,
    marks_rounded: rounded,
    last_mark: race.course.marks.get(rounded - 1),
    next_mark: race.course.marks.get(rounded),
    next_line: race.next_line(@id),
    approach: if race.gun_has_fired() or distance_to_line < 0 {
      none
    } else {
      (0s - race.clock, distance_to_line)
    },
    gust_on_port: gusts[0],
    gust_on_starboard: gusts[1],
    traffic: race.neighbors(@id).map(other => Neighbor {
      boat: race.entries[other].boat,
      has_right_of_way_over_me: race.duty(@id, other) is not none,
    }),
  }
}

fn Rival.react(edit self, sight: Sight) -> Command? {
  @time_on_tack += tick
  @time_since_key += tick

  // Switching tacks straight after a mark could take the boat back around it.
  if sight.marks_rounded != @marks_rounded or sight.approach is not none { @time_on_tack = 0s }
  @marks_rounded = sight.marks_rounded

  heading = sight.keep_clear(@choose_heading(sight))
  if sight.is_other_tack(heading) { @time_on_tack = 0s }

  key = try @key_for(sight, heading)
  @time_since_key = 0s
  key
}

// The angle to the wind, of those that it's willing to sail, that's nearest to its waypoint's.
fn Rival.sailable_angle(self, waypoint: Waypoint, air: Air) -> WindAngle {
  wind_angle(waypoint.bearing, air.from).clamp(@habits.upwind_angle, @habits.downwind_angle)
}

fn Rival.choose_heading(self, sight: Sight) -> Bearing {
  angle = @sailable_angle(sight.waypoint, sight.air)
  if angle == wind_angle(sight.waypoint.bearing, sight.air.from) { return sight.waypoint.bearing }

  tack = tack_of(sight.boat.aim(), sight.air.from)
  heading_on(
    if @prefers_other_tack(sight, tack, angle) { tack.other() } else { tack },
    angle,
    sight.air.from,
  )
}

fn Rival.prefers_other_tack(self, sight: Sight, tack: Side, angle: WindAngle) -> Bool {
  this = heading_on(tack, angle, sight.air.from)
  other = heading_on(tack.other(), angle, sight.air.from)
  if sight.runs_aground(this) != sight.runs_aground(other) { return sight.runs_aground(this) }

  // Passing the buoy on the wrong side would cost a whole turn around it.
  if sight.spoils_rounding(this) != sight.spoils_rounding(other) {
    return sight.spoils_rounding(this)
  }

  // If it waited until it could just reach the line, a boat on its hip could keep it from tacking.
  if sight.misses_line(this) != sight.misses_line(other) { return sight.misses_line(this) }

  if @time_on_tack < settling_time or sight.waypoint.distance < final_approach { return false }

  // A wind shift that pushes this tack away from the goal lifts the other one toward it.
  closer = turn_between(this, sight.waypoint.bearing).abs()
    - turn_between(other, sight.waypoint.bearing).abs()
  windier = (sight.gust_on(tack.other()) - sight.gust_on(tack)) * @habits.gust_hunger / 100
  closer + windier + sight.air.shadow > @habits.patience
}

fn Sight.gust_on(self, tack: Side) -> Int {
  if tack is :port { @gust_on_port } else { @gust_on_starboard }
}

fn Sight.runs_aground(self, heading: Bearing) -> Bool {
  @boat.place.moved(heading, shore_lookahead).distance_to_shore() < 0
}

fn Sight.spoils_rounding(self, heading: Bearing) -> Bool {
  [@last_mark, @next_mark].any(
    near => near is some(mark) and pilot.spoils_rounding(mark, @boat.place, heading)
  )
}

fn Sight.misses_line(self, heading: Bearing) -> Bool {
  @next_line is some(line) and pilot.misses_line(line, @boat.place, heading)
}

fn Sight.overdoes_rounding(self, heading: Bearing) -> Bool {
  @last_mark is some(mark) and pilot.overdoes_rounding(mark, @boat.place, heading, @waypoint)
}

// The heading that it wants if that's clear of the traffic, or else the first that is, or else the
// one that leaves the most room. It never stops to wait, since that could last forever.
fn Sight.keep_clear(self, wanted: Bearing) -> Bearing {
  if @room_on(wanted) >= safe_distance { return wanted }

  choices = @swerves_from(wanted).filter(heading => {
    wind_angle(heading, @air.from) > no_go_angle + 10
      and not @runs_aground(heading)
      and not @spoils_rounding(heading)
      and not @overdoes_rounding(heading)
      and not @misses_line(heading)
  })

  choices.max_by(heading => @room_on(heading)) else wanted
}

// The headings that it may sail in place of `wanted`, with the best first. It puts off a tack that
// would cause a foul. But if that would cost it the line, it first tries to tack and duck, and once
// it's sailing away from its goal, it has to.
fn Sight.swerves_from(self, wanted: Bearing) -> List<Bearing> {
  if not @is_other_tack(wanted) { return swerves_around(wanted) }

  held = @heading_before_tack(wanted)
  if turn_between(held, @waypoint.bearing).abs() > overstood_angle { return swerves_around(wanted) }
  if @misses_line(held) {
    swerves_around(wanted) + swerves_around(held)
  } else {
    swerves_around(held)
  }
}

fn swerves_around(heading: Bearing) -> List<Bearing> {
  swerves.map(swerve => turned(heading, swerve))
}

// What it sails until it can turn to `wanted`, on the other tack: close-hauled if the shorter turn
// is a tack, and downwind if it's a gybe. If it just held its heading, its swerves would add up.
fn Sight.heading_before_tack(self, wanted: Bearing) -> Bearing {
  turn_through_wind = wind_angle(@boat.aim(), @air.from) + wind_angle(wanted, @air.from)
  angle = if turn_through_wind < 180 { best_upwind_angle } else { best_downwind_angle }
  heading_on(tack_of(@boat.aim(), @air.from), angle, @air.from)
}

fn Sight.is_other_tack(self, heading: Bearing) -> Bool {
  tack_of(heading, @air.from) != tack_of(@boat.aim(), @air.from)
}

// How near it would come to a boat that it has to keep clear of, up to `safe_distance`. If it
// tacks, that's every boat.
fn Sight.room_on(self, heading: Bearing) -> Int {
  is_tacking = tack_of(heading, @air.from) != tack_of(@boat.heading, @air.from)
  var room = safe_distance
  for other in @traffic {
    if is_tacking or other.has_right_of_way_over_me {
      room = min(room, closest_approach(@boat, heading, other.boat, traffic_lookahead))
    }
  }

  room
}

// Before the gun, it lets the sail out by a notch for each second that it's early.
fn Rival.choose_sheet(self, sight: Sight) -> Sheet {
  ideal = ideal_sheet(wind_angle(sight.boat.aim(), sight.air.from))
  (time_to_gun, distance) = sight.approach else return ideal

  angle = @habits.upwind_angle
  closing_speed =
    nearest(F64(best_speed(angle, sight.air.clean_speed)) * F64(angle).to_radians().cos())
  early_by = time_to_gun + @habits.caution - 1s * distance / closing_speed
  min(ideal + early_by.ms().ceil_div(1000).clamp(0, 5), max_sheet)
}

fn Rival.key_for(self, sight: Sight, heading: Bearing) -> Command? {
  (aim, wind_from) = (sight.boat.aim(), sight.air.from)
  turn = turn_between(aim, heading)
  steer: Command = if turn < 0 { :steer_left } else { :steer_right }

  // From a reach, the tack key would swing the boat half a circle, and far past its heading.
  left_after_tack = turn_between(sight.boat.after_key(:tack, wind_from).aim(), heading)
  if turn.abs() > 45 and left_after_tack.abs() <= 20 { return :tack }

  sheet = @choose_sheet(sight)
  trim: Command = if sheet < sight.boat.sheet { :trim_in } else { :ease }

  // For a large change, it holds the key down.
  if turn.abs() > 2 * degrees_per_key { return steer }
  if (sheet - sight.boat.sheet).abs() > 2 { return trim }

  if @time_since_key < @habits.reaction { return none }
  if sheet != sight.boat.sheet { return trim }
  if turn.abs() * 2 > degrees_per_key + 1 { steer } else { none }
}
