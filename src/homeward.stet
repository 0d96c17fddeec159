// Estimates the energy that it would take to get home, supposing that the steady wind holds and
// the recovery slot is free.

import math { tau }
import ./airfield { Airfield }
import ./pilot { Pilot, Sky }
import ./route { Effort, survey }
import ./vector { Vector }

pub type Estimate =
  | joules(Int)
  // The wind is too strong to fly some part of the way.
  | no_way_home

pub fn estimate(sky: Sky, airfield: Airfield, pilot: Pilot) -> Estimate {
  effort = effort_to_wire(sky, airfield, pilot) else return :no_way_home
  :joules(pilot.model.energy_for(effort.seconds, effort.climb))
}

// Adds up the way to the stack, out to the gate, and back in to the wire.
fn effort_to_wire(sky: Sky, airfield: Airfield, pilot: Pilot) -> Effort? {
  (model, pose, station) = (pilot.model, pilot.pose, airfield.station.at)
  approach = airfield.approach_in_use(sky)
  to_stack = survey(sky.airspace, sky.wind, model, pilot.route_start(sky), station)
  to_gate = survey(sky.airspace, sky.wind, model, station, approach.gate)
  to_wire = survey(sky.airspace, sky.wind, model, approach.gate, station)

  // A lap each is allowed for turning back, for going round the stack and for lining up at the
  // gate.
  var turning = 0.0
  for place in [pose.position, station, approach.gate] {
    turning += try lap_seconds(sky, pilot, place)
  }

  (try to_stack.effort(model, pose.altitude, airfield.stack_floor))
    + (try to_gate.effort(model, airfield.stack_floor, approach.gate_altitude))
    + Effort { seconds: turning + (try to_wire.seconds), climb: 0.0 }
}

// Returns the time to fly a circle, as if half of it were straight into the wind and half with it.
fn lap_seconds(sky: Sky, pilot: Pilot, place: Vector) -> F64? {
  wind = sky.wind.steady(place)
  downwind = vector.toward(wind.bearing())
  half_lap = tau * sky.circle_radius() / 2.0
  half_lap / (try pilot.model.ground_speed(downwind, wind))
    + half_lap / (try pilot.model.ground_speed(-downwind, wind))
}
