// Flies to a clinic, and times the release so that the parcel drifts onto it.

import ./airfield { Airfield }
import ./bypass
import ./parachute { Falling, Parachute }
import ./pilot { Circle, Pilot, Sky }
import ./vector { Line, Vector, toward }

// Metres.
pub type ZoneRadius = F64 where 1.0 <= it <= 10_000.0

pub data Clinic {
  at: Vector,
  // A drone keeps its parcel and goes round again unless it expects to land it this close.
  zone_radius: ZoneRadius,
}

pub type Delivery {
  pub readonly clinic: Clinic,
  pub readonly parachute: Parachute,
  // A run is flown in the direction of the trip if it can be, so that the first is straight in.
  bearing: F64,
  run: DropRun? = none,
}

// How a run ends.
pub type Pass = release(Falling) | called_off

// A level pass along a line that goes through the release point.
type DropRun { line: Line, altitude: F64 }

// How long a run is, in turning rooms. That's enough to settle onto it from the circle at its
// start.
const run_length = 2.5

// Within this many turning rooms of the station, a clinic's run begins in or beside the stack.
const beside_station = 4.0

pub fn Delivery.new(base: Vector, clinic: Clinic, parachute: Parachute) -> Delivery {
  Delivery { clinic, parachute, bearing: base.bearing_to(clinic.at) }
}

// Returns whether the clinic is so near that its flights aren't kept out of the holding circles.
pub fn Delivery.is_beside_station(self, sky: Sky, airfield: Airfield) -> Bool {
  @clinic.at.distance_to(airfield.station.at) < beside_station * sky.airspace.turning_room
}

pub spec fn Delivery.is_forecast_in_zone(self, sky: Sky, parcel: Falling) -> Bool {
  @parachute.expected_landing(sky, parcel).distance_to(@clinic.at) <= @clinic.zone_radius
}

// Flies for one second, and returns the outcome if a run ends. If it's flown on after one is
// called off, it goes round for another.
pub fn Delivery.fly(edit self, sky: Sky, airfield: Airfield, edit pilot: Pilot) -> Pass? {
  claim pilot.has_flown_from(old pilot, sky)

  // It only lets go of a parcel that the steady wind would land in the zone.
  claim if result is some(:release(parcel)) { @is_forecast_in_zone(sky, parcel) }

  run = @run else {
    @run = @line_up(sky, airfield, edit pilot)
    return none
  }

  before = pilot.pose.position
  pilot.follow(sky, run.line, run.altitude)
  if not pilot.is_safe_from(sky, run.start(sky), run.line) {
    @run = none
    return :called_off
  }

  // The wind may have changed since the run was planned, so the timing uses the latest.
  (after, altitude, heading) = (pilot.pose.position, pilot.pose.altitude, pilot.pose.heading)
  ideal = @parachute.opening_point(sky, @clinic.at, altitude) - @parachute.throw(heading)
  if run.line.progress(after) < run.line.progress(ideal) { return none }

  // An aircraft covers tens of metres in a second, so the release falls within the second.
  @run = none
  parcel = @parachute.open(sky, ideal.nearest_between(before, after), altitude, heading)

  // Even from the ideal point, a hill upwind of the clinic may catch the parcel first.
  miss_distance = @parachute.expected_landing(sky, parcel).distance_to(@clinic.at)
  if miss_distance <= @clinic.zone_radius { :release(parcel) } else { :called_off }
}

// Flies toward the start of the run and circles there. Returns the run once it can begin.
fn Delivery.line_up(self, sky: Sky, airfield: Airfield, edit pilot: Pilot) -> DropRun? {
  clear_run = @plan_clear_of_stack(sky, airfield, pilot)
  run = clear_run else @plan(sky, pilot, @bearing)
  start = Circle { centre: run.start(sky), radius: sky.circle_radius(), altitude: run.altitude }
  if clear_run is none {
    pilot.fly_circle(sky, start)
  } else {
    bypass.fly_past_stack(sky, airfield, edit pilot, start)
  }

  if pilot.can_leave(sky, start, run.line) { run } else { none }
}

// Returns a run that keeps out of the stack, if there is one. A high run lies a long way upwind,
// so one to a distant clinic may have to be flown from another side.
fn Delivery.plan_clear_of_stack(self, sky: Sky, airfield: Airfield, pilot: Pilot) -> DropRun? {
  if @is_beside_station(sky, airfield) { return none }

  for turn in [0.0, 90.0, -90.0, 180.0] {
    run = @plan(sky, pilot, @bearing + turn)
    is_clear = airfield.is_well_clear(sky, run.start(sky), run.line.through)
    if is_clear or airfield.is_beneath_stack(run.altitude) { return run }
  }

  none
}

// Returns the lowest safe run. A higher run lies further upwind, where it may meet a higher hill,
// so the altitude is raised until it stops changing.
fn Delivery.plan(self, sky: Sky, pilot: Pilot, bearing: F64) -> DropRun {
  var altitude = sky.airspace.safe_altitude(@clinic.at)
  loop {
    opening = @parachute.opening_point(sky, @clinic.at, altitude)

    // The throw is along the heading, which is set by the wind where the aircraft lets go.
    wind = sky.wind.steady(opening - toward(bearing) * @parachute.forward_throw)
    release_point = opening - @parachute.throw(pilot.model.heading_for(bearing, wind))
    run = DropRun { line: Line { through: release_point, bearing }, altitude }
    needed = sky.airspace.safe_altitude_between(run.start(sky), release_point)
    if needed <= altitude + 1.0 { return run }
    altitude = needed
  }
}

fn DropRun.start(self, sky: Sky) -> Vector { @line.at(-run_length * sky.airspace.turning_room) }
