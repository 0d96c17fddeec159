// Takes a drone from the end of its climb-out to the start of its run, and back there after a pass
// that's called off. It decides all that an outbound drone does to keep out of the stack.

import ./airfield { Airfield }
import ./bypass
import ./drop_run { DropRun }
import ./parachute { Parachute }
import ./pilot { Circle, Pilot, Sky }
import ./route
import ./vector { Vector }

pub type Departure {
  // A run is flown in the direction of the trip if it can be, so that the first is straight in.
  bearing: F64,
  leg: Leg = :to_clinic_side,
}

type Leg =
  // It circles the stack until that's no longer between it and the clinic. This ends early if it's
  // among the hills, where it can't turn as it likes.
  | to_clinic_side
  // It makes for the start of its run, and may still have to go round the stack or beneath it.
  | to_run

// Whether a drone is kept out of the stack on its way to its run, or else why not.
type Siting =
  | clear_of_stack
  // The clinic is so near that its run begins in or beside the stack.
  | clinic_beside_station
  // The wind puts the release point over the station, so no direction keeps out of the stack.
  | release_over_station

// Within this many turning rooms of the station, a clinic counts as beside it.
const beside_station = 4.0

pub fn Departure.new(base: Vector, clinic: Vector) -> Departure {
  Departure { bearing: base.bearing_to(clinic) }
}

// Flies for one second, and returns the run once it can begin.
pub fn Departure.fly(
  edit self,
  sky: Sky,
  airfield: Airfield,
  edit pilot: Pilot,
  parachute: Parachute,
  clinic: Vector,
) -> DropRun? {
  claim pilot.has_flown_from(old pilot, sky)

  if @leg is :to_clinic_side {
    must_circle = airfield.is_above_hills(sky, pilot.pose.altitude)
      and airfield.is_stack_between(sky, pilot.pose.position, clinic)
    if must_circle {
      altitude = max(pilot.pose.altitude, least_circling_altitude(sky, airfield, clinic))
      bypass.circle_to_side_of(sky, airfield, edit pilot, clinic, altitude)
      return none
    }

    @leg = :to_run
  }

  (run, siting) = @choose_run(sky, airfield, pilot, parachute, clinic)
  start = run.starting_circle(sky)
  match siting {
    :clear_of_stack => fly_to_run_avoiding_stack(sky, airfield, edit pilot, start)
    :clinic_beside_station | :release_over_station => pilot.fly_circle(sky, start)
  }

  if pilot.can_leave(sky, start, run.line) { run } else { none }
}

// A drone stays low on its first leg, so that it can pass beneath the stack on its second. One
// that's bound for a clinic beside the station won't need to, and gets there sooner from higher up.
fn least_circling_altitude(sky: Sky, airfield: Airfield, clinic: Vector) -> F64 {
  is_beside = is_beside_station(sky, airfield, clinic)
  if is_beside { airfield.stack_floor } else { airfield.altitude_above_hills }
}

// A high run lies a long way upwind, so one to a distant clinic may have to be flown from another
// side to keep out of the stack. A run that can't keep out is flown in the direction of the trip.
fn Departure.choose_run(
  self,
  sky: Sky,
  airfield: Airfield,
  pilot: Pilot,
  parachute: Parachute,
  clinic: Vector,
) -> (DropRun, Siting) {
  direct = DropRun.plan(sky, pilot.model, parachute, clinic, @bearing)
  if is_beside_station(sky, airfield, clinic) { return (direct, :clinic_beside_station) }
  if is_clear_of_stack(sky, airfield, direct) { return (direct, :clear_of_stack) }

  for turn in [90.0, -90.0, 180.0] {
    run = DropRun.plan(sky, pilot.model, parachute, clinic, @bearing + turn)
    if is_clear_of_stack(sky, airfield, run) { return (run, :clear_of_stack) }
  }

  (direct, :release_over_station)
}

fn is_beside_station(sky: Sky, airfield: Airfield, clinic: Vector) -> Bool {
  clinic.distance_to(airfield.station.at) < beside_station * sky.airspace.turning_room
}

fn is_clear_of_stack(sky: Sky, airfield: Airfield, run: DropRun) -> Bool {
  airfield.is_well_clear(sky, run.start(sky), run.line.through)
    or airfield.is_beneath_stack(run.altitude)
}

// Flies to the circle at the start of a run and round it, but keeps to the joining circle for as
// long as that would take it into the stack.
fn fly_to_run_avoiding_stack(sky: Sky, airfield: Airfield, edit pilot: Pilot, start: Circle) {
  claim pilot.has_flown_from(old pilot, sky)

  if detour_altitude(sky, airfield, pilot, start) is some(altitude) {
    bypass.circle_to_side_of(sky, airfield, edit pilot, start.centre, altitude)
  } else {
    pilot.fly_circle(sky, start)
  }
}

// Returns the altitude at which to circle the stack, or none if the straight way keeps out of it.
fn detour_altitude(sky: Sky, airfield: Airfield, pilot: Pilot, goal: Circle) -> F64? {
  (start, end, present) = (pilot.route_start(sky), goal.centre, pilot.pose.altitude)
  if airfield.is_well_clear(sky, start, end) { return none }

  ahead = route.survey(sky.airspace, sky.wind, pilot.model, start, end)
  highest = max(ahead.highest, goal.altitude)
  if airfield.is_beneath_stack(max(highest, present)) { return none }

  // It can't circle there until it has come down.
  if not airfield.has_room_to_turn(sky, end) { return max(highest, airfield.altitude_above_hills) }

  // It climbs on the joining circle for a hill that's close, and doesn't turn about beside it.
  must_turn = not sky.airspace.is_high_enough(present, ahead.lowest_start)
    or bypass.is_circling_away_from(sky, airfield, pilot, end)
  is_hemmed_in = must_turn and not airfield.has_room_to_turn(sky, start)

  // It can only be inside if it was passing beneath, and a change of wind has raised its run.
  is_inside = not airfield.is_outside_stack(sky, pilot.pose.position)
  is_blocked = is_hemmed_in or is_inside or airfield.is_stack_between(sky, start, end)
  if is_blocked { max(highest, present) } else { none }
}
