// Estimates the energy that it would take to get home, supposing that the steady wind holds and
// the recovery slot is free.

import math { tau }
import ./airfield { Airfield }
import ./circuit { Circuit, climb_out_altitude, climb_out_length }
import ./pilot { Pilot, Sky }
import ./route { Effort, survey }
import ./station { Approach }
import ./vector { Vector, toward }

pub type Estimate =
  | joules(Int)
  // The wind is too strong to fly some part of the way, or leaves the aircraft too fast to recover.
  | no_way_home

// The place and altitude from which an aircraft is free to head home, and the effort to get there.
type Start { place: Vector, altitude: F64, effort: Effort }

pub fn estimate(sky: Sky, airfield: Airfield, pilot: Pilot, stage: Circuit) -> Estimate {
  effort = effort_to_wire(sky, airfield, pilot, stage) else return :no_way_home
  :joules(pilot.model.energy_for(effort.seconds, effort.climb))
}

// Has an aircraft head home from a recent haven, if that takes less energy than from its latest.
pub fn route_from_if_cheaper(sky: Sky, airfield: Airfield, edit pilot: Pilot, haven: Vector) {
  var rerouted = copy pilot
  rerouted.route_from(haven)
  :joules(other) = estimate(sky, airfield, rerouted, :clear) else return
  :joules(own) = estimate(sky, airfield, pilot, :clear) else return
  if other < own { pilot.route_from(haven) }
}

// Adds up the way to the stack, out to the gate, and back in to the wire.
fn effort_to_wire(sky: Sky, airfield: Airfield, pilot: Pilot, stage: Circuit) -> Effort? {
  start = if stage is :climbing_out(departure) {
    try end_of_climb_out(sky, pilot, departure)
  } else {
    Start {
      place: pilot.route_start(sky),
      altitude: pilot.pose.altitude,
      effort: Effort { seconds: 0.0, climb: 0.0 },
    }
  }

  (model, station, approach) = (pilot.model, airfield.station.at, airfield.approach_in_use(sky))
  if not approach.can_recover(airfield.station, model, sky.wind.steady(station)) { return none }

  to_stack = survey(sky.airspace, sky.wind, model, start.place, station)
  to_gate = survey(sky.airspace, sky.wind, model, station, approach.gate)
  to_wire = survey(sky.airspace, sky.wind, model, approach.gate, station)

  // A lap each is allowed for turning back, for going round the stack, and for lining up.
  var turning = 0.0
  for place in [start.place, station, approach.gate] {
    turning += try lap_seconds(sky, pilot, place)
  }

  // The estimate is reviewed once a second, by when the aircraft may have more to climb again.
  slip = Effort { seconds: model.descent_rate / model.climb_rate, climb: model.descent_rate }

  start.effort
    + slip
    + (try to_stack.effort(model, start.altitude, airfield.stack_floor))
    + (try to_gate.effort(model, airfield.stack_floor, approach.gate_altitude))
    + Effort { seconds: turning + (try to_wire.seconds), climb: 0.0 }
}

// An aircraft can't turn until it has climbed out, which in a valley may be a long way ahead. It
// keeps all the height that it gains on the way, even for a hill that it never gets to.
fn end_of_climb_out(sky: Sky, pilot: Pilot, departure: Approach) -> Start? {
  (model, pose, line) = (pilot.model, pilot.pose, departure.line)
  step = sky.airspace.waypoint_spacing()
  var progress = line.progress(pose.position), altitude = pose.altitude, seconds = 0.0
  loop {
    place = line.at(progress)
    is_away = progress >= climb_out_length * sky.airspace.turning_room
    if is_away and altitude >= sky.airspace.safe_altitude(place) {
      return Start { place, altitude, effort: Effort { seconds, climb: altitude - pose.altitude } }
    }

    step_seconds = step / (try model.ground_speed(toward(line.bearing), sky.wind.steady(place)))
    seconds += step_seconds
    progress += step
    wanted = climb_out_altitude(sky, departure, line.at(progress))
    altitude = wanted.clamp(altitude, altitude + step_seconds * model.climb_rate)
  }
}

// Returns the time to fly a circle, as if half of it were straight into the wind and half with it.
fn lap_seconds(sky: Sky, pilot: Pilot, place: Vector) -> F64? {
  wind = sky.wind.steady(place)
  downwind = toward(wind.bearing())
  half_lap = tau * sky.circle_radius() / 2.0
  half_lap / (try pilot.model.ground_speed(downwind, wind))
    + half_lap / (try pilot.model.ground_speed(-downwind, wind))
}
