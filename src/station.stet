// The recovery station, and the paths that lead down to its wire and away from it.

import ./aircraft { Performance }
import ./airspace { Airspace }
import ./terrain { Terrain }
import ./vector { Bearing, Line, Vector, toward }

// Metres.
pub type WireHeight = F64 where 2.0 <= it <= 200.0
pub type CatchRadius = F64 where 0.1 <= it <= 15.0

// Metres per second over the ground.
pub type CatchSpeed = F64 where 1.0 <= it <= 200.0

pub data Station {
  at: Vector,
  // The directions in which aircraft may be launched and caught. Each launch and each attempt at
  // the wire starts on the one that's most into the wind.
  bearings: List<Bearing>,
  // How far the wire is above the ground.
  wire_height: WireHeight,
  // An aircraft is caught if it passes this close to the middle of the wire, and isn't too fast.
  catch_radius: CatchRadius,
  max_catch_speed: CatchSpeed,
} where not bearings.is_empty(), "the station needs a bearing to launch and recover on"

// A speed that's over the limit only by rounding is caught, or a wire that's rated at just the
// airspeed would miss in still air.
pub fn Station.can_catch_at(self, speed: F64) -> Bool { speed <= @max_catch_speed + 1e-9 }

// One way through the station. It's level from the gate, glides down to the wire, and climbs out
// on the far side.
pub type Approach {
  // This passes through the wire.
  pub readonly line: Line,
  pub readonly wire_altitude: F64,
  pub readonly gate: Vector,
  pub readonly gate_altitude: F64,
  slope: F64,
  // The highest safe altitude along the climb-out.
  climb_out_top: F64,
}

// A path uses only this much of an aircraft's rate of climb or descent, to allow for a tailwind.
const slope_share = 0.7
const max_slope = 0.1

// The length of the level part, in turning rooms, in which an aircraft settles onto the line.
const lead_in = 1.5

// It's often a tailwind that makes an aircraft miss. So for this many metres behind the wire, it
// has to clear the ground by this many, in a tailwind of this share of its airspeed.
const overshoot_length = 400.0
const overshoot_margin = 0.5
const overshoot_tailwind = 0.6

spec fn can_keep_to(model: Performance, slope: F64) -> Bool {
  rate = slope * model.airspeed * 1.4
  rate <= model.descent_rate and rate <= model.climb_rate
}

// Returns the approach on this bearing, or none if the ground is in the way on either side.
pub fn Approach.of(
  airspace: Airspace,
  fleet: [Performance],
  station: Station,
  bearing: Bearing,
) -> Approach? {
  // Every aircraft can keep to the slope both ways, even in a tailwind of 40% of its airspeed.
  claim if result is some(approach) {
    every model in fleet { can_keep_to(model, approach.slope) }
  }

  var slope = max_slope
  for index, model in fleet {
    invariant 0.0 <= slope <= max_slope
      and every seen in fleet[..index] { can_keep_to(seen, slope) }

    slope = min(slope, slope_share * min(model.climb_rate, model.descent_rate) / model.airspeed)
  }

  ground = airspace.ground
  wire_altitude = ground.height(station.at) + station.wire_height
  outward = Line { through: station.at, bearing }
  inward = Line { through: station.at, bearing: bearing + 180.0 }

  // The ground has to stay below both slopes by half of the wire's height.
  ceiling = wire_altitude - station.wire_height / 2.0
  climb = slope_length(airspace, outward, wire_altitude, slope)
  if not is_funnel_clear(ground, outward, climb, ceiling, slope) { return none }

  glide = slope_length(airspace, inward, wire_altitude, slope)
  if not is_funnel_clear(ground, inward, glide, ceiling, slope) { return none }
  if not has_room_to_miss(ground, fleet, outward, wire_altitude) { return none }

  Approach {
    line: outward,
    wire_altitude,
    gate: inward.at(glide + lead_in * airspace.turning_room),
    gate_altitude: wire_altitude + slope * glide,
    slope,
    climb_out_top: airspace.safe_altitude_between(station.at, outward.at(climb)),
  }
}

// Returns the altitude to be at on the way in.
pub fn Approach.altitude_at(self, place: Vector) -> F64 {
  (@wire_altitude - @slope * @line.progress(place)).clamp(@wire_altitude, @gate_altitude)
}

// Returns the least altitude to be at on the way out. The ground was only checked against the
// slope, so an aircraft that levelled off below it might meet a hill that it couldn't outclimb.
pub fn Approach.least_altitude_out(self, place: Vector) -> F64 {
  min(@wire_altitude + @slope * @line.progress(place), @climb_out_top)
}

// Returns whether this wind leaves an aircraft slow enough to keep to the glide, and to be caught.
pub fn Approach.can_recover(self, station: Station, model: Performance, wind: Vector) -> Bool {
  model.ground_speed(toward(@line.bearing), wind) is some(speed)
    and speed * @slope <= model.descent_rate
    and station.can_catch_at(speed)
}

// Returns whether a place is in the funnel whose ground was checked.
pub fn Approach.covers(self, place: Vector) -> Bool {
  progress = @line.progress(place)
  progress >= @line.progress(@gate)
    and @line.offset(place).abs() <= funnel_half_width(progress.abs())
}

fn funnel_half_width(distance: F64) -> F64 { min(15.0 + 0.05 * distance, 100.0) }

// Follows a slope up from the wire, and returns the distance to the first waypoint at which it's
// safe to level off.
fn slope_length(airspace: Airspace, line: Line, wire_altitude: F64, slope: F64) -> F64 {
  var length = airspace.turning_room
  loop {
    level_end = line.at(length + lead_in * airspace.turning_room)
    safe = airspace.safe_altitude_between(line.at(length), level_end)
    if wire_altitude + slope * length >= safe { return length }
    length += airspace.waypoint_spacing()
  }
}

// Returns whether every type clears the ground just behind the wire, if it pulls up there.
fn has_room_to_miss(ground: Terrain, fleet: [Performance], line: Line, wire_altitude: F64) -> Bool {
  ceiling = wire_altitude - overshoot_margin
  slopes = fleet.map(model => model.climb_rate / (model.airspeed * (1.0 + overshoot_tailwind)))
  slope = slopes.min() else return true
  is_funnel_clear(ground, line, overshoot_length, ceiling, slope)
}

// Returns whether the ground in a funnel stays under a slope that starts from `ceiling`.
fn is_funnel_clear(ground: Terrain, line: Line, length: F64, ceiling: F64, slope: F64) -> Bool {
  spaced(0.0, length, ground).all(distance => {
    places_across_funnel(ground, line, distance).all(place => {
      ground.height(place) <= ceiling + slope * line.progress(place)
    })
  })
}

// Returns the places to check at this distance from the wire. The tip of a spike can fall between
// evenly spaced ones, so they include the map's own points in the funnel.
fn places_across_funnel(ground: Terrain, line: Line, distance: F64) -> List<Vector> {
  across = Line { through: line.at(distance), bearing: line.bearing + 90.0 }
  half_width = funnel_half_width(distance)
  even = spaced(-half_width, half_width, ground).map(offset => across.at(offset)) + [across.through]
  tips = even.map(place => ground.nearest_point(place)).filter(point => {
    progress = line.progress(point)
    progress >= 0.0 and line.offset(point).abs() <= funnel_half_width(progress)
  })

  even + tips
}

// Returns numbers from `low` to `high`, close enough together to show the shape of the ground.
fn spaced(low: F64, high: F64, ground: Terrain) -> List<F64> {
  step = min(ground.spacing, 10.0)
  steps = ((high - low) / step).ceil().to_int(0) else panic("a path has a finite size")
  List.filled_by(steps + 1, index => min(low + F64(index) * step, high))
}
