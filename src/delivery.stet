// Flies to a clinic, and times the release so that the parcel drifts onto it.

import ./airfield { Airfield }
import ./departure { Departure }
import ./drop_run { DropRun }
import ./parachute { Falling, Parachute }
import ./pilot { Pilot, Sky }
import ./vector { Vector }

// Metres.
pub type ZoneRadius = F64 where 1.0 <= it <= 10_000.0

pub data Clinic {
  at: Vector,
  // A drone keeps its parcel and goes round again unless it expects to land it this close.
  zone_radius: ZoneRadius,
}

pub type Delivery {
  pub readonly clinic: Clinic,
  pub readonly parachute: Parachute,
  departure: Departure,
  // The run that it's on, if it has got to the start of one.
  run: DropRun? = none,
}

// How a run ends.
pub type Pass = release(Falling) | called_off

pub fn Delivery.new(base: Vector, clinic: Clinic, parachute: Parachute) -> Delivery {
  Delivery { clinic, parachute, departure: Departure(base, clinic.at) }
}

pub spec fn Delivery.is_forecast_in_zone(self, sky: Sky, parcel: Falling) -> Bool {
  @parachute.expected_landing(sky, parcel).distance_to(@clinic.at) <= @clinic.zone_radius
}

// Flies for one second, and returns the outcome if a run ends. If it's flown on after one is
// called off, it goes round for another.
pub fn Delivery.fly(edit self, sky: Sky, airfield: Airfield, edit pilot: Pilot) -> Pass? {
  claim pilot.has_flown_from(old pilot, sky)

  // It only lets go of a parcel that the steady wind would land in the zone.
  claim if result is some(:release(parcel)) { @is_forecast_in_zone(sky, parcel) }

  run = @run else {
    @run = @departure.fly(sky, airfield, edit pilot, @parachute, @clinic.at)
    return none
  }

  before = pilot.pose.position
  pilot.follow(sky, run.line, run.altitude)
  if not pilot.is_safe_from(sky, run.start(sky), run.line) {
    @run = none
    return :called_off
  }

  // The wind may have changed since the run was planned, so the timing uses the latest.
  (after, altitude, heading) = (pilot.pose.position, pilot.pose.altitude, pilot.pose.heading)
  ideal = @parachute.opening_point(sky, @clinic.at, altitude) - @parachute.throw(heading)
  if run.line.progress(after) < run.line.progress(ideal) { return none }

  // An aircraft covers tens of metres in a second, so the release falls within the second.
  @run = none
  parcel = @parachute.open(sky, ideal.nearest_between(before, after), altitude, heading)

  // Even from the ideal point, a hill upwind of the clinic may catch the parcel first.
  miss_distance = @parachute.expected_landing(sky, parcel).distance_to(@clinic.at)
  if miss_distance <= @clinic.zone_radius { :release(parcel) } else { :called_off }
}
