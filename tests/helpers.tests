// What the tests of whole exercises share. Their aircraft, maps and weather are in
// src/samples.tests.

import ../outdrop { Base, Order, Setup }
import ../src/aircraft { Joules, Performance }
import ../src/airspace { Clearance }
import ../src/delivery { Clinic, ZoneRadius }
import ../src/flight { ParcelId }
import ../src/samples { Hill, at, courier, freighter, glider, home, map_of, paper_chute, plain }
import ../src/station { CatchSpeed, Station }
import ../src/terrain { Terrain }
import ../src/vector { Bearing, Vector }

// Every setup is built here.
pub fn setup_over(
  take terrain: Terrain,
  clinics: [Vector] = [at(9000.0, 2830.0), at(2000.0, 8000.0), at(11_000.0, 11_000.0)],
  take station: Station = home(),
  fleet: [Performance] = [glider, freighter],
  clearance: Clearance = 60.0,
  zone_radius: ZoneRadius = 25.0,
) -> Setup {
  Setup {
    terrain,
    clearance,
    station,
    clinics: clinics.map(place => Clinic { at: place, zone_radius }),
    fleet: copy fleet,
    parachute: paper_chute,
  }
}

// Returns a station that's used on this bearing and its opposite.
pub fn station_at(place: Vector, bearing: Bearing = 90.0) -> Station {
  Station { ..home(), at: place, bearings: [bearing, (bearing + 180.0).floor_mod(360.0)] }
}

// Returns the setup of README.md's example, with this clinic and this ground. It's 10 km across.
pub fn example(clinic: Vector, height: fn(Vector) -> F64) -> Setup {
  terrain = map_of(height, columns: 101, rows: 101, spacing: 100.0)
  setup_over(terrain, [clinic], station_at(at(2000.0, 2000.0)), [courier])
}

// Returns a setup that's 6 km across, with the station in the middle.
pub fn with_hill(hill: Hill, clinic: Vector, bearing: Bearing = 90.0) -> Setup {
  terrain = map_of(place => hill.ground_at(place), spacing: 100.0)
  setup_over(terrain, [clinic], station_at(at(3000.0, 3000.0), bearing), [courier])
}

// Returns a level district that's 20 km across, with one clinic.
pub fn district(fleet: [Performance] = [courier]) -> Setup {
  terrain = map_of(_ => 1500.0, columns: 3, rows: 3, spacing: 10_000.0)
  setup_over(terrain, [at(14_000.0, 12_000.0)], station_at(at(5000.0, 5000.0)), fleet)
}

// Returns a setup whose station is only used eastward, so that a west wind is always a tailwind.
pub fn one_way(max_catch_speed: CatchSpeed = 35.0) -> Setup {
  setup_over(plain(), station: Station { ..home(), bearings: [90.0], max_catch_speed })
}

pub const charged = 2_520_000

// Launches a new parcel to the first clinic, and returns its flight's number.
pub fn send(edit base: Base, energy: Joules = charged) -> Size {
  order = Order { parcel: ParcelId(u64(base.flights().size)), clinic: 0, aircraft: 0, energy }
  base.launch(order) catch _ { panic("the order is a good one") }
}
