// The setup of README.md's example, on the maps that the tests of steering share.

import ./outdrop { Base, Order, Setup }
import ./src/aircraft { Joules, Performance }
import ./src/delivery { Clinic }
import ./src/flight { ParcelId }
import ./src/samples { at, glider, home, paper_chute }
import ./src/station { Station }
import ./src/terrain { Elevation, PointCount, Spacing, Terrain }
import ./src/vector { Bearing, Vector }

pub const courier = Performance { ..glider, reserve: 540_000 }

pub const charged = 2_520_000

pub fn grid(side: PointCount, spacing: Spacing, height: fn(Vector) -> F64) -> Terrain {
  heights = List.filled_by(side * side, index => {
    Elevation(height(at(F64(index % side), F64(index / side)) * spacing))
  })

  Terrain { columns: side, rows: side, spacing, heights }
}

// A cone that stands on a plain at 1,500 m.
pub data Hill { summit: Vector, height: F64, slope: F64 }

pub fn Hill.ground_at(self, place: Vector) -> F64 {
  1500.0 + max(0.0, @height - @slope * place.distance_to(@summit))
}

pub fn example(take terrain: Terrain, station: Vector, clinic: Vector, bearing: Bearing) -> Setup {
  opposite = (bearing + 180.0).floor_mod(360.0)
  Setup {
    terrain,
    clearance: 60.0,
    station: Station { ..home(), at: station, bearings: [bearing, opposite] },
    clinics: [Clinic { at: clinic, zone_radius: 25.0 }],
    fleet: [courier],
    parachute: paper_chute,
  }
}

// Returns a setup that's 6 km across, with the station in the middle.
pub fn small_map(hill: Hill, clinic: Vector, bearing: Bearing = 90.0) -> Setup {
  example(grid(61, 100.0, place => hill.ground_at(place)), at(3000.0, 3000.0), clinic, bearing)
}

// Returns a setup that's 10 km across, with the station toward the south-west.
pub fn large_map(clinic: Vector, height: fn(Vector) -> F64) -> Setup {
  example(grid(101, 100.0, height), at(2000.0, 2000.0), clinic, 90.0)
}

// Launches a new parcel to the first clinic, and returns its flight's number.
pub fn send(edit base: Base, energy: Joules = charged) -> Size {
  order = Order { parcel: ParcelId(u64(base.flights().size)), clinic: 0, aircraft: 0, energy }
  base.launch(order) catch _ { panic("the order is a good one") }
}
