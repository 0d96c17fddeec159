// The setup of README.md's example, on the maps that the tests of steering share.

import ./outdrop { Base, Order, Setup }
import ./src/aircraft { Joules, Performance }
import ./src/delivery { Clinic }
import ./src/flight { ParcelId }
import ./src/samples { Hill, at, glider, home, map_of, paper_chute }
import ./src/station { Station }
import ./src/terrain { Terrain }
import ./src/vector { Bearing, Vector }

pub const courier = Performance { ..glider, reserve: 540_000 }

pub const charged = 2_520_000

pub fn example(take terrain: Terrain, station: Vector, clinic: Vector, bearing: Bearing) -> Setup {
  opposite = (bearing + 180.0).floor_mod(360.0)
  Setup {
    terrain,
    clearance: 60.0,
    station: Station { ..home(), at: station, bearings: [bearing, opposite] },
    clinics: [Clinic { at: clinic, zone_radius: 25.0 }],
    fleet: [courier],
    parachute: paper_chute,
  }
}

// Returns a setup that's 6 km across, with the station in the middle.
pub fn small_map(hill: Hill, clinic: Vector, bearing: Bearing = 90.0) -> Setup {
  terrain = map_of(place => hill.ground_at(place), spacing: 100.0)
  example(terrain, at(3000.0, 3000.0), clinic, bearing)
}

// Returns a setup that's 10 km across, with the station toward the south-west.
pub fn large_map(clinic: Vector, height: fn(Vector) -> F64) -> Setup {
  terrain = map_of(height, columns: 101, rows: 101, spacing: 100.0)
  example(terrain, at(2000.0, 2000.0), clinic, 90.0)
}

// Launches a new parcel to the first clinic, and returns its flight's number.
pub fn send(edit base: Base, energy: Joules = charged) -> Size {
  order = Order { parcel: ParcelId(u64(base.flights().size)), clinic: 0, aircraft: 0, energy }
  base.launch(order) catch _ { panic("the order is a good one") }
}
