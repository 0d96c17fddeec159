// The station with its approaches, and the stack of holding circles above it.

import ./aircraft { Performance }
import ./airspace { Airspace }
import ./pilot { Circle, Pilot, Sky }
import ./route
import ./station { Approach, Station }
import ./vector { Line, Vector, toward, turn_between }

pub type Airfield {
  pub readonly station: Station,
  // The altitude of the lowest holding circle, which is level 0.
  pub readonly stack_floor: F64,
  // This clears the hills all round the stack, and on the way to every gate.
  pub readonly altitude_above_hills: F64,
  approaches: List<Approach>,
} where not approaches.is_empty()

// The ground is in the way on the station's bearing at this index.
pub data Blocked { index: Size }

// Metres between one holding circle and the next.
const level_spacing = 30.0

// Other traffic stays this many turning rooms from the station, which is well outside the holding
// circles and a little inside the joining circle.
const keep_out = 0.75

// This many turning rooms from the station, an aircraft can circle or turn about, and still keep
// out of the stack.
const room_to_turn = 1.5

// An arrival has to have chosen its way round by this many turning rooms from the station.
const last_choice = 1.3

// An aircraft that's turning away from the station asks for no more than this many degrees at a
// time. A wind adds to what the nose has to turn, and past 180° its shorter turn would be inward.
const max_outward_turn = 60.0

// Within this many degrees of a gate's bearing, an aircraft that has reached the joining circle is
// within a turning room of the approach's line, and its straight way out leads away from the stack.
const gate_side = 45.0

// An aircraft that's this many metres under the lowest holding circle passes beneath the stack. A
// whole level is left free there, so this has a little to spare for rounding.
const headroom = level_spacing - 2.0

pub fn Airfield.new(airspace: Airspace, fleet: [Performance], station: Station) -> Airfield {
  var approaches = List<Approach>()
  for index, bearing in station.bearings {
    approaches.push(Approach.of(airspace, fleet, station, bearing) else fail Blocked { index })
  }

  // An aircraft that leaves the stack at this altitude never has to climb on its way to a gate.
  var altitude_above_hills = highest_under_stack(airspace, station.at)
  for approach in approaches {
    to_gate = airspace.safe_altitude_between(station.at, approach.gate)
    altitude_above_hills = max(altitude_above_hills, to_gate)
  }

  // The stack begins a whole level above everything that may have to pass beneath it.
  var highest_beneath = altitude_above_hills
  for approach in approaches {
    highest_beneath = max(highest_beneath, highest_flown_on(airspace, approach))
  }

  stack_floor = highest_beneath + level_spacing
  Airfield { station, stack_floor, altitude_above_hills, approaches }
}

// Returns the approach with the most headwind, or the first of them if there's a tie.
pub fn Airfield.approach_in_use(self, sky: Sky) -> Approach {
  wind = sky.wind.steady(@station.at)
  @approaches.min_by(approach => wind.along(toward(approach.line.bearing)))
    else panic("an airfield has an approach")
}

pub fn Airfield.holding_circle(self, sky: Sky, level: Size) -> Circle {
  altitude = @stack_floor + F64(level) * level_spacing
  Circle { centre: @station.at, radius: sky.circle_radius(), altitude }
}

// Returns the ring outside the stack, on which an aircraft climbs or descends to its level without
// passing through the others.
pub fn Airfield.joining_circle(self, sky: Sky) -> Circle {
  Circle { ..@holding_circle(sky, 0), radius: sky.airspace.turning_room }
}

// Returns whether an aircraft is high enough to turn as it likes near the stack. One that isn't is
// beneath the holding circles.
pub fn Airfield.is_above_hills(self, sky: Sky, pilot: Pilot) -> Bool {
  sky.airspace.is_high_enough(pilot.pose.altitude, @altitude_above_hills)
}

// Flies to the joining circle and round it, and makes for this altitude. While it's inside the
// stack or heading in, it doesn't change level, or climb up to the lowest.
pub fn Airfield.go_round(self, sky: Sky, edit pilot: Pilot, wanted: F64, is_clockwise: Bool) {
  claim pilot.has_flown_from(old pilot, sky)

  position = pilot.pose.position
  ahead = position + toward(pilot.velocity().bearing()) * sky.circle_radius()
  altitude = if @is_outside_stack(sky, @station.at.nearest_between(position, ahead)) {
    wanted
  } else {
    max(pilot.pose.altitude, min(wanted, @stack_floor - level_spacing))
  }

  ring = Circle { ..@joining_circle(sky), altitude, is_clockwise }
  pilot.fly_wide_circle(sky, ring, @altitude_above_hills)
}

// Does the same for an aircraft that's waiting. It goes clockwise, unless it has already begun to
// go the other way, since turning about would swing it into the stack.
pub fn Airfield.join(self, sky: Sky, edit pilot: Pilot, altitude: F64) {
  claim pilot.has_flown_from(old pilot, sky)

  is_clockwise = @speed_round(pilot) > 0.0
    or not (@is_going_clockwise(pilot) == false or @is_turning_in(sky, pilot))
  @go_round(sky, edit pilot, altitude, is_clockwise)
}

// Returns whether an aircraft is still heading in, and too near to change which way it's turning.
pub fn Airfield.is_turning_in(self, sky: Sky, pilot: Pilot) -> Bool {
  outward = pilot.pose.position - @station.at
  outward.length() < last_choice * sky.airspace.turning_room
    and pilot.velocity().along(outward) < 0.0
    and @is_going_clockwise(pilot) is none
}

// Flies to a circle and round it, as a pilot does alone, but goes round the stack for as long as
// that would take it into the holding circles. The circle has to be well clear or beneath them.
pub fn Airfield.fly_past_stack(self, sky: Sky, edit pilot: Pilot, goal: Circle) {
  claim pilot.has_flown_from(old pilot, sky)

  if @detour_altitude(sky, pilot, goal) is some(altitude) {
    @skirt_stack(sky, edit pilot, goal.centre, altitude)
  } else {
    pilot.fly_circle(sky, goal)
  }
}

// Returns the altitude at which to go round the stack, or none if the straight way keeps out of it.
fn Airfield.detour_altitude(self, sky: Sky, pilot: Pilot, goal: Circle) -> F64? {
  (start, end, present) = (pilot.route_start(sky), goal.centre, pilot.pose.altitude)
  if @is_well_clear(sky, start, end) { return none }

  ahead = route.survey(sky.airspace, sky.wind, pilot.model, start, end)
  highest = max(ahead.highest, goal.altitude)
  if @is_beneath_stack(max(highest, present)) { return none }

  // It can't circle there until it has come down.
  if not @has_room_to_turn(sky, end) { return max(highest, @altitude_above_hills) }

  // It climbs on the joining circle for a hill that's close, and doesn't turn about beside it.
  must_turn =
    not sky.airspace.is_high_enough(present, ahead.lowest_start) or @has_passed(sky, pilot, end)
  is_hemmed_in = must_turn and not @has_room_to_turn(sky, start)

  // It can only be inside if it was passing beneath, and a change of wind has raised its run.
  is_inside = not @is_outside_stack(sky, pilot.pose.position)
  is_blocked = is_hemmed_in or is_inside or @is_stack_between(sky, start, end)
  if is_blocked { max(highest, present) } else { none }
}

// Flies round the outside of the stack, to the side that a goal is on. It takes the shorter way
// unless it's already going round, since turning about would swing it into the stack.
pub fn Airfield.skirt_stack(self, sky: Sky, edit pilot: Pilot, goal: Vector, altitude: F64) {
  is_clockwise = @is_going_clockwise(pilot) else (@angle_round(pilot.pose.position, goal) > 0.0)
  @go_round(sky, edit pilot, altitude, is_clockwise)
}

// Returns whether an aircraft is going round the stack and away from a goal. Its shorter turn
// toward that goal may then be through the holding circles.
pub fn Airfield.has_passed(self, sky: Sky, pilot: Pilot, goal: Vector) -> Bool {
  pilot.has_reached(sky, @joining_circle(sky))
    and @is_going_clockwise(pilot) == (@angle_round(pilot.pose.position, goal) < 0.0)
}

// Turns level, away from the station.
pub fn Airfield.turn_outward(self, sky: Sky, edit pilot: Pilot) {
  claim pilot.has_flown_from(old pilot, sky)

  (position, track) = (pilot.pose.position, pilot.velocity().bearing())
  turn =
    turn_between(track, @station.at.bearing_to(position)).clamp(-max_outward_turn, max_outward_turn)
  pilot.follow(sky, Line { through: position, bearing: track + turn }, pilot.pose.altitude)
}

// Returns whether a place is outside the stack, and on the same side of it as a goal.
pub fn Airfield.is_on_side_of(self, sky: Sky, place: Vector, goal: Vector) -> Bool {
  @is_outside_stack(sky, place) and @angle_round(place, goal).abs() <= gate_side
}

// Returns whether the straight way to a goal beyond the stack goes through it.
pub fn Airfield.is_stack_between(self, sky: Sky, place: Vector, goal: Vector) -> Bool {
  @is_outside_stack(sky, goal)
    and not @is_outside_stack(sky, @station.at.nearest_between(place, goal))
}

pub fn Airfield.is_beneath_stack(self, altitude: F64) -> Bool {
  altitude <= @stack_floor - headroom
}

// Returns whether an aircraft could circle anywhere on a straight line, and keep out of the stack.
pub fn Airfield.is_well_clear(self, sky: Sky, from: Vector, to: Vector) -> Bool {
  @has_room_to_turn(sky, @station.at.nearest_between(from, to))
}

fn Airfield.has_room_to_turn(self, sky: Sky, place: Vector) -> Bool {
  place.distance_to(@station.at) >= room_to_turn * sky.airspace.turning_room
}

// Returns which way an aircraft is going round the station, or none if it's mostly going in or out.
fn Airfield.is_going_clockwise(self, pilot: Pilot) -> Bool? {
  speed = @speed_round(pilot)
  if speed.abs() > pilot.velocity().length() / 2.0 { speed > 0.0 } else { none }
}

// Returns how fast an aircraft is going round the station. Clockwise is positive.
fn Airfield.speed_round(self, pilot: Pilot) -> F64 {
  pilot.velocity().right_of(toward(@station.at.bearing_to(pilot.pose.position)))
}

fn Airfield.is_outside_stack(self, sky: Sky, place: Vector) -> Bool {
  place.distance_to(@station.at) >= keep_out * sky.airspace.turning_room
}

// Returns the degrees from one place to another as the station sees them. Clockwise is positive.
fn Airfield.angle_round(self, from: Vector, to: Vector) -> F64 {
  turn_between(@station.at.bearing_to(from), @station.at.bearing_to(to))
}

// Returns the highest safe altitude out to where aircraft turn onto the joining circle.
fn highest_under_stack(airspace: Airspace, centre: Vector) -> F64 {
  var highest = airspace.safe_altitude(centre)
  for east in -3..=3 {
    for north in -3..=3 {
      offset = Vector { east: F64(east), north: F64(north) } * airspace.turning_room / 2.0
      highest = max(highest, airspace.safe_altitude(centre + offset))
    }
  }

  highest
}

// Returns the highest that an aircraft goes on its way in from an approach's gate, or as it climbs
// out from under the stack. A climb-out looks a turning room ahead, and climbs for what it sees.
fn highest_flown_on(airspace: Airspace, approach: Approach) -> F64 {
  in_sight = approach.line.at((keep_out + 1.0) * airspace.turning_room)
  max(approach.gate_altitude, airspace.safe_altitude_between(approach.line.through, in_sight))
}
