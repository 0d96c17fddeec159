// The station with its approaches, and the stack of holding circles above it.

import ./aircraft { Performance }
import ./airspace { Airspace }
import ./pilot { Circle, Sky }
import ./station { Approach, Station }
import ./vector { Vector, toward }

pub type Airfield {
  pub readonly station: Station,
  // The altitude of the lowest holding circle, which is level 0.
  pub readonly stack_floor: F64,
  approaches: List<Approach>,
} where not approaches.is_empty()

// The ground is in the way on the station's bearing at this index.
pub data Blocked { index: Size }

// Metres between one holding circle and the next.
const level_spacing = 30.0

pub fn Airfield.new(airspace: Airspace, fleet: [Performance], station: Station) -> Airfield {
  var approaches = List<Approach>(), highest = highest_under_stack(airspace, station.at)
  for index, bearing in station.bearings {
    approach = Approach.of(airspace, fleet, station, bearing) else fail Blocked { index }

    // An aircraft that's given the slot then never has to climb on its way to the gate.
    on_the_way = airspace.safe_altitude_between(station.at, approach.gate)
    highest = max(highest, max(on_the_way, approach.gate_altitude))
    approaches.push(approach)
  }

  Airfield { station, stack_floor: highest + level_spacing, approaches }
}

// Returns the approach with the most headwind, or the first of them if there's a tie.
pub fn Airfield.approach_in_use(self, sky: Sky) -> Approach {
  wind = sky.wind.steady(@station.at)
  @approaches.min_by(approach => wind.along(toward(approach.line.bearing)))
    else panic("an airfield has an approach")
}

pub fn Airfield.holding_circle(self, sky: Sky, level: Size) -> Circle {
  altitude = @stack_floor + F64(level) * level_spacing
  Circle { centre: @station.at, radius: sky.circle_radius(), altitude }
}

// Returns the ring outside the stack, on which an aircraft climbs or descends to its level without
// passing through the others.
pub fn Airfield.joining_circle(self, sky: Sky, level: Size) -> Circle {
  Circle { ..@holding_circle(sky, level), radius: sky.airspace.turning_room }
}

// Returns the highest safe altitude out to where aircraft turn onto the joining circle.
fn highest_under_stack(airspace: Airspace, centre: Vector) -> F64 {
  var highest = airspace.safe_altitude(centre)
  for east in -3..=3 {
    for north in -3..=3 {
      offset = Vector { east: F64(east), north: F64(north) } * airspace.turning_room / 2.0
      highest = max(highest, airspace.safe_altitude(centre + offset))
    }
  }

  highest
}
