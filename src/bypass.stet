// Steers an aircraft past the stack. That's round it on the joining circle, or beneath it for one
// that's still among the hills. departure.stet decides when a drone on its way out has to.

import ./airfield { Airfield }
import ./pilot { Circle, Pilot, Sky }
import ./station { Approach }
import ./vector { Line, Vector, toward, turn_between }

// How an aircraft is moving, as the station sees it.
type Motion = clockwise | anticlockwise | mostly_in_or_out

// What the slot's holder may have to do about the stack before it can make for its gate.
pub type Manoeuvre =
  // A short cut could pass through the holding circles, or meet a hill that the estimate for
  // getting home didn't count.
  | circle_to_gate_side
  // It's circling away from its gate, and its shorter turn could be through the holding circles.
  | turn_outward
  // Among the hills it keeps to the route that the estimate counted, which is in to the station
  // and out along the approach.
  | pass_beneath

// An arrival has to have chosen its way round by this many turning rooms from the station.
const last_choice = 1.3

// Within this many degrees of a gate's bearing, an aircraft that has reached the joining circle is
// within a turning room of the approach's line, and its straight way out leads away from the stack.
const gate_side = 45.0

// An aircraft that's turning away from the station asks for no more than this many degrees at a
// time. A wind adds to what the nose has to turn, and past 180° its shorter turn would be inward.
const max_outward_turn = 60.0

// Within this many turning rooms of a line, an aircraft can turn onto it from any heading without
// leaving the ground that the line's safe altitude covers.
const on_line = 0.25

// A haven stops at the end of its route, so one within this many metres of the station has got
// there, and is only off by rounding.
const haven_tolerance = 1.0

// Flies a returning aircraft toward the joining circle, where it will be given a level.
pub fn arrive(sky: Sky, airfield: Airfield, edit pilot: Pilot) {
  fly_joining_circle(sky, airfield, edit pilot, airfield.stack_floor, is_clockwise: true)
}

// Keeps an aircraft that has a level on the joining circle, while it makes for this altitude. It
// goes clockwise unless it has begun to go the other way, since turning about would swing it into
// the stack.
pub fn wait_outside(sky: Sky, airfield: Airfield, edit pilot: Pilot, altitude: F64) {
  claim pilot.has_flown_from(old pilot, sky)

  is_clockwise = match motion_of(airfield, pilot) {
    :clockwise => true
    :anticlockwise => false
    :mostly_in_or_out if is_turning_in(sky, airfield, pilot) =>
      clockwise_speed(airfield, pilot.pose.position, pilot.velocity()) > 0.0
    :mostly_in_or_out => true
  }

  fly_joining_circle(sky, airfield, edit pilot, altitude, is_clockwise)
}

// Flies round the joining circle to the side that a goal is on. It takes the shorter way unless
// it's already circling, since turning about would swing it into the stack.
pub fn circle_to_side_of(
  sky: Sky,
  airfield: Airfield,
  edit pilot: Pilot,
  goal: Vector,
  altitude: F64,
) {
  is_clockwise = match motion_of(airfield, pilot) {
    :clockwise => true
    :anticlockwise => false
    :mostly_in_or_out => airfield.clockwise_angle(pilot.pose.position, goal) > 0.0
  }

  fly_joining_circle(sky, airfield, edit pilot, altitude, is_clockwise)
}

// Returns whether an aircraft is still heading in, and too near to change which way it's turning.
pub fn is_turning_in(sky: Sky, airfield: Airfield, pilot: Pilot) -> Bool {
  outward = pilot.pose.position - airfield.station.at
  outward.length() < last_choice * sky.airspace.turning_room
    and pilot.velocity().along(outward) < 0.0
    and motion_of(airfield, pilot) is :mostly_in_or_out
}

// Returns whether an aircraft is on the joining circle, with a goal's side of the stack behind it.
// Its shorter turn toward that goal may then be through the holding circles.
pub fn is_circling_away_from(sky: Sky, airfield: Airfield, pilot: Pilot, goal: Vector) -> Bool {
  if not pilot.has_reached(sky, airfield.joining_circle(sky)) { return false }

  match motion_of(airfield, pilot) {
    :clockwise => airfield.clockwise_angle(pilot.pose.position, goal) < 0.0
    :anticlockwise => airfield.clockwise_angle(pilot.pose.position, goal) >= 0.0
    :mostly_in_or_out => false
  }
}

// Returns what the slot's holder has to do next, or none if it can make for its gate.
pub fn manoeuvre_before_gate(
  sky: Sky,
  airfield: Airfield,
  pilot: Pilot,
  approach: Approach,
  is_bound_for_gate: Bool,
) -> Manoeuvre? {
  (position, gate) = (pilot.pose.position, approach.gate)
  if airfield.is_above_hills(sky, pilot.pose.altitude) {
    is_on_gate_side = airfield.is_outside_stack(sky, position)
      and airfield.clockwise_angle(position, gate).abs() <= gate_side
    if not is_on_gate_side { return :circle_to_gate_side }
    return if is_circling_away_from(sky, airfield, pilot, gate) { :turn_outward } else { none }
  }

  // Among the hills it never turns back from the line, wherever circling to climb may take it.
  if is_bound_for_gate { return none }

  is_on_line = approach.line.offset(position).abs() <= on_line * sky.airspace.turning_room
    and pilot.is_safe_on(sky, approach.line)
  is_at_station = pilot.haven.distance_to(airfield.station.at) < haven_tolerance
  if is_on_line or is_at_station { none } else { :pass_beneath }
}

pub fn Manoeuvre.fly(self, sky: Sky, airfield: Airfield, edit pilot: Pilot, gate: Vector) {
  claim pilot.has_flown_from(old pilot, sky)

  (station, present) = (airfield.station.at, pilot.pose.altitude)
  match self {
    :circle_to_gate_side =>
      circle_to_side_of(sky, airfield, edit pilot, gate, max(present, airfield.stack_floor))
    :turn_outward => turn_outward(sky, airfield, edit pilot)
    :pass_beneath => {
      onward = sky.airspace.safe_altitude_between(station, gate)
      pilot.cross_hills(sky, station, max(present, onward))
    }
  }
}

// Flies to the joining circle and round it, and makes for this altitude. While it's inside the
// stack or heading in, it doesn't change level, or climb up to the lowest.
fn fly_joining_circle(
  sky: Sky,
  airfield: Airfield,
  edit pilot: Pilot,
  wanted: F64,
  is_clockwise: Bool,
) {
  claim pilot.has_flown_from(old pilot, sky)

  position = pilot.pose.position
  ahead = position + toward(pilot.velocity().bearing()) * sky.circle_radius()
  nearest = airfield.station.at.nearest_between(position, ahead)
  altitude = if airfield.is_outside_stack(sky, nearest) {
    wanted
  } else {
    max(pilot.pose.altitude, min(wanted, airfield.level_beneath_stack()))
  }

  circle = Circle { ..airfield.joining_circle(sky), altitude, is_clockwise }
  pilot.fly_wide_circle(sky, circle, airfield.altitude_above_hills)
}

// Turns level, away from the station.
fn turn_outward(sky: Sky, airfield: Airfield, edit pilot: Pilot) {
  claim pilot.has_flown_from(old pilot, sky)

  (position, track) = (pilot.pose.position, pilot.velocity().bearing())
  outward = airfield.station.at.bearing_to(position)
  turn = turn_between(track, outward).clamp(-max_outward_turn, max_outward_turn)
  pilot.follow(sky, Line { through: position, bearing: track + turn }, pilot.pose.altitude)
}

fn motion_of(airfield: Airfield, pilot: Pilot) -> Motion {
  velocity = pilot.velocity()
  speed = clockwise_speed(airfield, pilot.pose.position, velocity)
  if speed.abs() <= velocity.length() / 2.0 { return :mostly_in_or_out }
  if speed > 0.0 { :clockwise } else { :anticlockwise }
}

// Returns how much of a velocity goes clockwise round the station. Anticlockwise is negative.
fn clockwise_speed(airfield: Airfield, place: Vector, velocity: Vector) -> F64 {
  velocity.right_of(toward(airfield.station.at.bearing_to(place)))
}
