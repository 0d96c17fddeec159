// Aircraft, maps and weather that the tests share.

import ./aircraft { Performance, Pose }
import ./airfield { Airfield }
import ./airspace { Airspace }
import ./parachute { Parachute }
import ./pilot { Circle, Sky }
import ./station { Station }
import ./terrain { Elevation, PointCount, Spacing, Terrain }
import ./vector { Bearing, Vector }
import ./weather { Weather, Wind, WindReading, WindSpeed }

pub const glider = Performance {
  airspeed: 28.0,
  turn_rate: 20.0,
  climb_rate: 3.0,
  descent_rate: 4.0,
  cruise_power: 600,
  climb_power: 900,
  reserve: 300_000,
  parachute_sink_rate: 5.0,
}

// This draws twice the glider's power, so the same energy lasts it half as long.
pub const freighter = Performance { ..glider, cruise_power: 1200 }

// This is the aircraft of README.md's example.
pub const courier = Performance { ..glider, reserve: 540_000 }

// In still air, this is too fast for the wire.
pub const racer = Performance { ..courier, airspeed: 40.0 }

pub const paper_chute = Parachute { sink_rate: 7.0, forward_throw: 25.0 }

pub fn at(east: F64, north: F64) -> Vector { Vector { east, north } }

// Returns a station that can be used eastward or westward. It's on a hilltop of `hills`.
pub fn home() -> Station {
  Station {
    at: at(2830.0, 2830.0),
    bearings: [90.0, 270.0],
    wire_height: 10.0,
    catch_radius: 3.0,
    max_catch_speed: 35.0,
  }
}

// Returns a map with this height at each of its points. By default it's 12 km on each side.
pub fn map_of(
  height: fn(Vector) -> F64,
  columns: PointCount = 61,
  rows: PointCount = 61,
  spacing: Spacing = 200.0,
) -> Terrain {
  heights = List.filled_by(columns * rows, index => {
    Elevation(height(at(F64(index % columns), F64(index / columns)) * spacing))
  })

  Terrain { columns, rows, spacing, heights }
}

pub fn plain() -> Terrain { map_of(_ => 1500.0) }

// Returns the plain with a sheer ridge, 500 m high, from 6 km to 7 km east.
pub fn ridge() -> Terrain {
  map_of(place => if 6000.0 <= place.east <= 7000.0 { 2000.0 } else { 1500.0 })
}

// Returns hills of up to 400 m, with slopes of up to 1 in 3.
pub fn hills() -> Terrain {
  map_of(place => 1700.0 + 200.0 * (place.east / 600.0).sin() * (place.north / 900.0).cos())
}

// Returns the plain with a sheer needle, 800 m high, about every 2 km away from the station.
pub fn needles() -> Terrain {
  map_of(place => {
    is_needle = (place.east * 3.0 + place.north * 7.0).floor_mod(20_200.0) == 0.0
    if is_needle and place.distance_to(home().at) > 2600.0 { 2300.0 } else { 1500.0 }
  })
}

// A cone that stands on a plain at 1,500 m.
pub data Hill { summit: Vector, height: F64, slope: F64 }

pub fn Hill.ground_at(self, place: Vector) -> F64 {
  1500.0 + max(0.0, @height - @slope * place.distance_to(@summit))
}

// A wind's speed in percent of the airspeed, up to the most that an aircraft is promised to fly in.
pub type WindShare = Int where 0 <= it <= 60

pub const calm = Weather { readings: [], gusts: 0.0 }

pub fn blowing(from: Bearing, speed: WindSpeed, gusts: WindSpeed = 0.0) -> Weather {
  Weather { readings: [WindReading { at: at(0.0, 0.0), from, speed }], gusts }
}

pub fn sky_over(take terrain: Terrain, weather: Weather) -> Sky {
  Sky { airspace: Airspace(terrain, 60.0, [glider]), wind: Wind(weather), now: 0 }
}

pub fn airfield_under(sky: Sky, station: Station = home()) -> Airfield {
  Airfield(sky.airspace, [glider], station) catch _ { panic("the approaches are clear") }
}

// How many metres an aircraft is outside a circle, and above it.
pub data Gap { outside: F64, above: F64 }

pub fn gap_to(circle: Circle, pose: Pose) -> Gap {
  outside = pose.position.distance_to(circle.centre) - circle.radius
  Gap { outside, above: pose.altitude - circle.altitude }
}

// Expects an aircraft to be as far from a holding circle as it's promised to be without gusts.
pub fn expect_clear_of(circle: Circle, pose: Pose) {
  gap = gap_to(circle, pose)
  expect gap.outside.hypot(gap.above) >= 25.0
}
