// The layout of the station: its approaches, and the stack of holding circles above it.

import ./aircraft { Performance }
import ./airspace { Airspace }
import ./pilot { Circle, Sky }
import ./station { Approach, Station }
import ./vector { Vector, toward, turn_between }

pub type Airfield {
  pub readonly station: Station,
  // The altitude of the lowest holding circle, which is level 0.
  pub readonly stack_floor: F64,
  // This clears the hills all round the stack, and on the way to every gate.
  pub readonly altitude_above_hills: F64,
  approaches: List<Approach>,
} where not approaches.is_empty()

// The ground is in the way on the station's bearing at this index.
pub data Blocked { index: Size }

// Metres between one holding circle and the next.
const level_spacing = 30.0

// Other traffic stays this many turning rooms from the station, which is well outside the holding
// circles and a little inside the joining circle.
const keep_out = 0.75

// This many turning rooms from the station, an aircraft can circle or turn about, and still keep
// out of the stack.
const room_to_turn = 1.5

// An aircraft that's this many metres under the lowest holding circle passes beneath the stack. A
// whole level is left free there, so this has a little to spare for rounding.
const headroom = level_spacing - 2.0

pub fn Airfield.new(airspace: Airspace, fleet: [Performance], station: Station) -> Airfield {
  var approaches = List<Approach>()
  for index, bearing in station.bearings {
    approaches.push(Approach.of(airspace, fleet, station, bearing) else fail Blocked { index })
  }

  // An aircraft that leaves the stack at this altitude never has to climb on its way to a gate.
  var altitude_above_hills = highest_under_stack(airspace, station.at)
  for approach in approaches {
    to_gate = airspace.safe_altitude_between(station.at, approach.gate)
    altitude_above_hills = max(altitude_above_hills, to_gate)
  }

  // The stack begins a whole level above everything that may have to pass beneath it.
  var highest_beneath = altitude_above_hills
  for approach in approaches {
    highest_beneath = max(highest_beneath, highest_flown_on(airspace, approach))
  }

  stack_floor = highest_beneath + level_spacing
  Airfield { station, stack_floor, altitude_above_hills, approaches }
}

// Returns the approach with the most headwind, or the first of them if there's a tie.
pub fn Airfield.approach_in_use(self, sky: Sky) -> Approach {
  wind = sky.wind.steady(@station.at)
  @approaches.min_by(approach => wind.along(toward(approach.line.bearing)))
    else panic("an airfield has an approach")
}

pub fn Airfield.holding_circle(self, sky: Sky, level: Size) -> Circle {
  altitude = @stack_floor + F64(level) * level_spacing
  Circle { centre: @station.at, radius: sky.circle_radius(), altitude }
}

// Returns the ring outside the stack, on which an aircraft climbs or descends to its level without
// passing through the others.
pub fn Airfield.joining_circle(self, sky: Sky) -> Circle {
  Circle { ..@holding_circle(sky, 0), radius: sky.airspace.turning_room }
}

// Returns whether an aircraft is high enough to turn as it likes near the stack. One that isn't is
// beneath the holding circles.
pub fn Airfield.is_above_hills(self, sky: Sky, altitude: F64) -> Bool {
  sky.airspace.is_high_enough(altitude, @altitude_above_hills)
}

// Returns the altitude that's one level under the lowest holding circle.
pub fn Airfield.level_beneath_stack(self) -> F64 { @stack_floor - level_spacing }

// Returns whether the straight way to a goal beyond the stack goes through it.
pub fn Airfield.is_stack_between(self, sky: Sky, place: Vector, goal: Vector) -> Bool {
  @is_outside_stack(sky, goal)
    and not @is_outside_stack(sky, @station.at.nearest_between(place, goal))
}

pub fn Airfield.is_beneath_stack(self, altitude: F64) -> Bool {
  altitude <= @stack_floor - headroom
}

// Returns whether an aircraft could circle anywhere on a straight line, and keep out of the stack.
pub fn Airfield.is_well_clear(self, sky: Sky, from: Vector, to: Vector) -> Bool {
  @has_room_to_turn(sky, @station.at.nearest_between(from, to))
}

pub fn Airfield.has_room_to_turn(self, sky: Sky, place: Vector) -> Bool {
  place.distance_to(@station.at) >= room_to_turn * sky.airspace.turning_room
}

pub fn Airfield.is_outside_stack(self, sky: Sky, place: Vector) -> Bool {
  place.distance_to(@station.at) >= keep_out * sky.airspace.turning_room
}

// Returns the degrees from one place to another as the station sees them. Clockwise is positive.
pub fn Airfield.clockwise_angle(self, from: Vector, to: Vector) -> F64 {
  turn_between(@station.at.bearing_to(from), @station.at.bearing_to(to))
}

// Returns the highest safe altitude out to where aircraft turn onto the joining circle.
fn highest_under_stack(airspace: Airspace, centre: Vector) -> F64 {
  var highest = airspace.safe_altitude(centre)
  for east in -3..=3 {
    for north in -3..=3 {
      offset = Vector { east: F64(east), north: F64(north) } * airspace.turning_room / 2.0
      highest = max(highest, airspace.safe_altitude(centre + offset))
    }
  }

  highest
}

// Returns the highest that an aircraft goes on its way in from an approach's gate, or as it climbs
// out from under the stack. A climb-out looks a turning room ahead, and climbs for what it sees.
fn highest_flown_on(airspace: Airspace, approach: Approach) -> F64 {
  in_sight = approach.line.at((keep_out + 1.0) * airspace.turning_room)
  max(approach.gate_altitude, airspace.safe_altitude_between(approach.line.through, in_sight))
}
