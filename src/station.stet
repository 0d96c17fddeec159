// The recovery station, and the paths that lead down to its wire and away from it.

import ./aircraft { Performance }
import ./airspace { Airspace }
import ./vector { Bearing, Line, Vector, toward }

// Metres.
pub type WireHeight = F64 where 2.0 <= it <= 200.0
pub type CatchRadius = F64 where 0.1 <= it <= 15.0

// Metres per second over the ground.
pub type CatchSpeed = F64 where 1.0 <= it <= 200.0

pub data Station {
  at: Vector,
  // The directions in which aircraft may be launched and caught. The one most into the wind is
  // used.
  bearings: List<Bearing>,
  // How far the wire is above the ground.
  wire_height: WireHeight,
  // An aircraft is caught if it passes this close to the middle of the wire, and isn't too fast.
  catch_radius: CatchRadius,
  max_catch_speed: CatchSpeed,
} where not bearings.is_empty(), "the station needs a bearing to launch and recover on"

// One way through the station. It's level from the gate, glides down to the wire, and climbs out
// on the far side.
pub type Approach {
  // This passes through the wire.
  pub readonly line: Line,
  pub readonly wire_altitude: F64,
  pub readonly gate: Vector,
  pub readonly gate_altitude: F64,
  slope: F64,
}

// A path uses only this much of an aircraft's rate of climb or descent, to allow for a tailwind.
const slope_share = 0.7
const max_slope = 0.1

// The length of the level part, in turning rooms, in which an aircraft settles onto the line.
const lead_in = 1.5

// Returns the approach on this bearing, or none if the ground is in the way on either side.
pub fn Approach.of(
  airspace: Airspace,
  fleet: [Performance],
  station: Station,
  bearing: Bearing,
) -> Approach? {
  var slope = max_slope
  for model in fleet {
    slope = min(slope, slope_share * min(model.climb_rate, model.descent_rate) / model.airspeed)
  }

  outward = Line { through: station.at, bearing }
  inward = Line { through: station.at, bearing: bearing + 180.0 }
  _ = try slope_length(airspace, station, outward, slope)
  glide = try slope_length(airspace, station, inward, slope)

  wire_altitude = airspace.ground.height(station.at) + station.wire_height
  Approach {
    line: outward,
    wire_altitude,
    gate: inward.at(glide + lead_in * airspace.turning_room),
    gate_altitude: wire_altitude + slope * glide,
    slope,
  }
}

// Returns the altitude to be at on the way in.
pub fn Approach.altitude_at(self, place: Vector) -> F64 {
  (@wire_altitude - @slope * @line.progress(place)).clamp(@wire_altitude, @gate_altitude)
}

// Returns whether a place is in the funnel whose ground was checked.
pub fn Approach.covers(self, place: Vector) -> Bool {
  progress = @line.progress(place)
  progress >= @line.progress(@gate)
    and @line.offset(place).abs() <= funnel_half_width(progress.abs())
}

fn funnel_half_width(distance: F64) -> F64 { min(15.0 + 0.05 * distance, 100.0) }

// Follows a slope up from the wire, and returns how far out it's safe to level off. Returns none if
// the ground comes within half the wire's height of it before then.
fn slope_length(airspace: Airspace, station: Station, line: Line, slope: F64) -> F64? {
  room = airspace.turning_room
  step = min(airspace.ground.spacing, 10.0)
  wire_altitude = airspace.ground.height(station.at) + station.wire_height
  var distance = 0.0

  loop {
    (place, altitude) = (line.at(distance), wire_altitude + slope * distance)
    half_width = funnel_half_width(distance)
    var offset = -half_width
    while offset < half_width + step {
      ground = airspace.ground.height(place + toward(line.bearing + 90.0) * min(offset, half_width))
      if ground > altitude - station.wire_height / 2.0 { return none }
      offset += step
    }

    level_end = line.at(distance + lead_in * room)
    if distance >= room and altitude >= airspace.safe_altitude_between(place, level_end) {
      return distance
    }

    distance += step
  }
}
