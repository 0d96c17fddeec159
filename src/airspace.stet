// How high an aircraft has to be at each place.
//
// The safe altitude at a place clears all the ground within turning room of it. So an aircraft that
// has been at the safe altitude somewhere can always circle there, whatever lies ahead.

import ./aircraft { Performance }
import ./terrain { Terrain }
import ./vector { Line, Vector }

// Metres to keep between an aircraft and the hills.
pub type Clearance = F64 where 20.0 <= it <= 2000.0

pub type Airspace {
  pub readonly ground: Terrain,
  // The metres that any aircraft of the fleet needs to circle in a wind. Every pattern is laid out
  // in multiples of this.
  pub readonly turning_room: F64,
  peaks: Terrain,
  clearance: Clearance,
}

// A turn over the ground is up to four times as wide downwind as it is in still air.
const radii_of_room = 5.0

// An autopilot that acts once a second can't follow a pattern for a faster turn than this.
const max_planned_turn_rate = 20.0

const min_turning_room = 200.0

pub fn Airspace.new(take ground: Terrain, clearance: Clearance, fleet: [Performance]) -> Airspace {
  var turning_room = min_turning_room
  for model in fleet {
    radius = model.airspeed / min(model.turn_rate, max_planned_turn_rate).to_radians()
    turning_room = max(turning_room, radii_of_room * radius)
  }

  peaks = ground.highest_within(turning_room)
  Airspace { ground, turning_room, peaks, clearance }
}

pub fn Airspace.safe_altitude(self, place: Vector) -> F64 { @peaks.height(place) + @clearance }

// Plans only sample the safe altitude, so an aircraft may dip into half of the clearance before it
// has to break off and climb.
pub fn Airspace.is_high_enough(self, altitude: F64, planned: F64) -> Bool {
  altitude >= planned - @clearance / 2.0
}

pub fn Airspace.waypoint_spacing(self) -> F64 { @turning_room / 2.0 }

// Returns the highest safe altitude at the waypoints of a straight line.
pub fn Airspace.safe_altitude_between(self, from: Vector, to: Vector) -> F64 {
  var highest = @safe_altitude(from)
  for place in @waypoints(from, to) { highest = max(highest, @safe_altitude(place)) }
  highest
}

// Returns places along a line, ending with `to`. They're measured back from `to`, so they stay put
// while an aircraft flies toward it.
pub fn Airspace.waypoints(self, from: Vector, to: Vector) -> List<Vector> {
  spacing = @waypoint_spacing()
  count = (from.distance_to(to) / spacing).ceil().to_int(0) else panic("places are finite")
  step_back = vector.toward(to.bearing_to(from)) * spacing
  List.filled_by(count, index => to + step_back * F64(count - 1 - index))
}

// Returns the safe altitude at a place on the way to a goal, leaving out any spur between the
// waypoints on either side. Those two clear the ground there, and the plan knew of nothing else.
pub fn Airspace.safe_altitude_on_way(self, place: Vector, goal: Vector) -> F64 {
  back = Line { through: goal, bearing: goal.bearing_to(place) }
  next = (goal.distance_to(place) / @waypoint_spacing()).floor() * @waypoint_spacing()
  planned = max(@safe_altitude(back.at(next)), @safe_altitude(back.at(next + @waypoint_spacing())))
  min(@safe_altitude(place), planned)
}

// Returns the waypoint that's nearest to a place, of those measured from `line.through`. A path is
// checked in flight at the waypoints that it was planned by, or a spur between two of them could
// make an aircraft break off the same path again and again.
pub fn Airspace.nearest_waypoint(self, line: Line, place: Vector) -> Vector {
  line.at((line.progress(place) / @waypoint_spacing()).round() * @waypoint_spacing())
}
