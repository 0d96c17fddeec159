// Flying at the station: the climb-out, the wait in the stack, and the approach to the wire.

import ./aircraft { Performance, Pose }
import ./airfield { Airfield }
import ./bypass
import ./pilot { Circle, Pilot, Sky }
import ./station { Approach, Station }
import ./vector { Vector }

// An aircraft that's climbing out or on final is below the safe altitude, and keeps to its path.
pub type Circuit =
  | climbing_out(Approach)
  | clear
  // It's heading in toward the stack, and has to turn aside before it can use the slot.
  | turning_in
  // It has the slot, and is getting round the stack or beneath it.
  | passing_stack(Approach)
  | bound_for_gate(Approach)
  | on_final(Approach)

// Why a recovery was missed.
pub type Miss =
  // It passed too far from the middle of the wire.
  | off_target
  // It reached the wire too fast to be caught.
  | too_fast
  // The wind pushed it off the approach before it reached the wire.
  | blown_off_course

pub type Attempt = caught | missed(Miss)

// A climb-out goes on for this many turning rooms, which takes it out from under the stack.
pub const climb_out_length = 2.0

// Returns an aircraft that's leaving the catapult.
pub fn launch(sky: Sky, model: Performance, approach: Approach) -> Pilot {
  heading = model.heading_for(approach.line.bearing, sky.wind.steady(approach.line.through))
  pose = Pose {
    position: approach.line.through,
    altitude: approach.wire_altitude,
    heading: heading.floor_mod(360.0),
  }

  Pilot(sky, model, pose)
}

// Climbs straight ahead for one second, and returns how the circuit then stands.
pub fn climb_out(sky: Sky, edit pilot: Pilot, approach: Approach) -> Circuit {
  (line, room) = (approach.line, sky.airspace.turning_room)
  wanted = climb_out_altitude(sky, approach, pilot.pose.position + pilot.velocity())

  // Off a hilltop the safe altitude falls, but the estimate for getting home counts on this height.
  pilot.follow(sky, line, max(wanted, pilot.pose.altitude))

  position = pilot.pose.position
  is_away = position.distance_to(line.through) >= climb_out_length * room
  is_blown_away = line.offset(position).abs() > room
  if is_blown_away or (is_away and pilot.is_safe_on(sky, line)) {
    :clear
  } else {
    :climbing_out(approach)
  }
}

// Returns the altitude that a climb-out aims for at a place.
pub fn climb_out_altitude(sky: Sky, approach: Approach, place: Vector) -> F64 {
  ahead = approach.line.at(approach.line.progress(place) + sky.airspace.turning_room)
  max(sky.airspace.safe_altitude_between(place, ahead), approach.least_altitude_out(place))
}

// Waits in the stack for one second, and returns how the circuit then stands.
pub fn hold(sky: Sky, airfield: Airfield, edit pilot: Pilot, level: Size) -> Circuit {
  claim pilot.has_flown_from(old pilot, sky)

  own = airfield.holding_circle(sky, level)
  if pilot.is_level_at(own.altitude) {
    pilot.fly_circle(sky, own)
  } else {
    bypass.wait_outside(sky, airfield, edit pilot, own.altitude)
  }

  if bypass.is_turning_in(sky, airfield, pilot) { :turning_in } else { :clear }
}

// Flies for one second toward being caught, and returns the outcome if the attempt ends.
pub fn Circuit.fly_to_wire(edit self, sky: Sky, airfield: Airfield, edit pilot: Pilot) -> Attempt? {
  proved require self is not :climbing_out(_)

  claim pilot.has_flown_from(old pilot, sky)

  match self {
    :climbing_out(_) => panic("a climb-out is flown to its end first")
    :turning_in => {
      bypass.wait_outside(sky, airfield, edit pilot, pilot.pose.altitude)
      if not bypass.is_turning_in(sky, airfield, pilot) { self = :clear }
    }
    :clear => self = @set_out(sky, airfield, edit pilot, airfield.approach_in_use(sky))
    :passing_stack(chosen) | :bound_for_gate(chosen) => {
      // If it followed every shift of a light wind, it might never reach any gate.
      wind = sky.wind.steady(airfield.station.at)
      is_usable = chosen.can_recover(airfield.station, pilot.model, wind)
      approach = if is_usable { chosen } else { airfield.approach_in_use(sky) }
      self = @set_out(sky, airfield, edit pilot, approach)
    }
    :on_final(approach) => {
      before = pilot
      attempt = try glide(sky, edit pilot, airfield.station, approach)
      if attempt is :missed(_) {
        // It pulls up in the very second that it misses, since that may end over rising ground.
        // The track is the same, and only the height differs.
        pilot = before
        _ = climb_out(sky, edit pilot, approach)
        self = :climbing_out(approach)
      }

      return attempt
    }
  }

  none
}

// Flies for one second toward an approach's gate, and returns how the circuit then stands.
fn Circuit.set_out(
  self,
  sky: Sky,
  airfield: Airfield,
  edit pilot: Pilot,
  approach: Approach,
) -> Circuit {
  claim pilot.has_flown_from(old pilot, sky)

  is_bound_for_gate = self == :bound_for_gate(approach)
  manoeuvre = bypass.manoeuvre_before_gate(sky, airfield, pilot, approach, is_bound_for_gate)
    else return fly_to_gate(sky, edit pilot, approach)

  manoeuvre.fly(sky, airfield, edit pilot, approach.gate)
  :passing_stack(approach)
}

fn fly_to_gate(sky: Sky, edit pilot: Pilot, approach: Approach) -> Circuit {
  claim pilot.has_flown_from(old pilot, sky)

  gate = Circle {
    centre: approach.gate,
    radius: sky.circle_radius(),
    altitude: approach.gate_altitude,
  }

  pilot.route_by(sky, approach.line)
  pilot.fly_circle(sky, gate)
  if pilot.can_leave(sky, gate, approach.line) {
    :on_final(approach)
  } else {
    :bound_for_gate(approach)
  }
}

fn glide(sky: Sky, edit pilot: Pilot, station: Station, approach: Approach) -> Attempt? {
  (line, before) = (approach.line, pilot.pose.position)
  pilot.follow(sky, line, approach.altitude_at(before + pilot.velocity()))

  after = pilot.pose.position
  if not approach.covers(after) and not pilot.is_safe_from(sky, approach.gate, line) {
    return :missed(:blown_off_course)
  }

  if line.progress(after) < 0.0 { return none }

  sideways = station.at.nearest_between(before, after).distance_to(station.at)
  upward = pilot.pose.altitude - approach.altitude_at(after)
  if sideways.hypot(upward) > station.catch_radius { return :missed(:off_target) }
  if station.can_catch_at(pilot.velocity().length()) { :caught } else { :missed(:too_fast) }
}
