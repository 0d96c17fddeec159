// What the tests of whole exercises share. Their aircraft, maps and weather are in
// src/samples.tests.

import ../outdrop { Base, FlightRefusal, Order, Seconds, Setup, Status }
import ../src/aircraft { Joules, Performance }
import ../src/airspace { Clearance }
import ../src/delivery { Clinic, ZoneRadius }
import ../src/flight { Event, Grounding, Landing, ParcelId }
import ../src/samples {
  Hill, at, blowing, courier, freighter, glider, home, map_of, paper_chute, plain,
}
import ../src/station { CatchSpeed, Station }
import ../src/terrain { Elevation, Terrain }
import ../src/vector { Bearing, Vector }
import ../src/weather { Weather }

// Every setup is built here.
pub fn setup_over(
  take terrain: Terrain,
  clinics: [Vector] = [at(9000.0, 2830.0), at(2000.0, 8000.0), at(11_000.0, 11_000.0)],
  take station: Station = home(),
  fleet: [Performance] = [glider, freighter],
  clearance: Clearance = 60.0,
  zone_radius: ZoneRadius = 25.0,
) -> Setup {
  Setup {
    terrain,
    clearance,
    station,
    clinics: clinics.map(place => Clinic { at: place, zone_radius }),
    fleet: copy fleet,
    parachute: paper_chute,
  }
}

// Returns a station that's used on this bearing and its opposite.
pub fn station_at(place: Vector, bearing: Bearing = 90.0) -> Station {
  Station { ..home(), at: place, bearings: [bearing, (bearing + 180.0).floor_mod(360.0)] }
}

// Returns the setup of README.md's example, with this clinic and this ground. It's 10 km across.
pub fn example(clinic: Vector, height: fn(Vector) -> F64) -> Setup {
  terrain = map_of(height, columns: 101, rows: 101, spacing: 100.0)
  setup_over(terrain, [clinic], station_at(at(2000.0, 2000.0)), [courier])
}

pub fn level_example(clinic: Vector = at(9000.0, 7000.0)) -> Setup { example(clinic, _ => 1500.0) }

// Returns a setup that's 6 km across, with the station in the middle.
pub fn with_hill(hill: Hill, clinic: Vector, bearing: Bearing = 90.0) -> Setup {
  terrain = map_of(place => hill.ground_at(place), spacing: 100.0)
  setup_over(terrain, [clinic], station_at(at(3000.0, 3000.0), bearing), [courier])
}

// Returns a level district that's 20 km across, with one clinic.
pub fn district(fleet: [Performance] = [courier]) -> Setup {
  terrain = map_of(_ => 1500.0, columns: 3, rows: 3, spacing: 10_000.0)
  setup_over(terrain, [at(14_000.0, 12_000.0)], station_at(at(5000.0, 5000.0)), fleet)
}

// Returns a setup whose station is only used eastward, so that a west wind is always a tailwind.
pub fn one_way(max_catch_speed: CatchSpeed = 35.0) -> Setup {
  setup_over(plain(), station: Station { ..home(), bearings: [90.0], max_catch_speed })
}

// Returns a setup on a 5 m grid, with a thin wall that runs north and south, west of its clinic.
pub fn walled(top: Elevation, zone_radius: ZoneRadius) -> Setup {
  terrain = map_of(columns: 601, rows: 601, spacing: 5.0, height: place => {
    if place.east == 2460.0 { top } else { 1500.0 }
  })

  station = station_at(at(500.0, 500.0), 0.0)
  setup_over(terrain, [at(2500.0, 2500.0)], station, [courier], zone_radius: zone_radius)
}

pub const watt_hour = 3600

// Two batteries that are enough for any of the usual trips.
pub const full = 3_000_000
pub const charged = 700 * watt_hour

pub fn order(parcel: u64, energy: Joules = full, clinic: Size = 0, aircraft: Size = 0) -> Order {
  Order { parcel: ParcelId(parcel), clinic, aircraft, energy }
}

// Returns an exercise whose flight 0 is on the catapult, taking parcel 1 to the first clinic.
pub fn launched(setup: Setup, weather: Weather, energy: Joules) -> Base {
  var base = Base(setup, weather) catch _ { panic("the approaches are clear") }
  _ = base.launch(order(1, energy)) catch _ { panic("the order is a good one") }
  base
}

// Launches parcel 1 across the district with 700 Wh, and flies it for this long.
pub fn under_way(weather: Weather, seconds: Seconds) -> Base {
  var base = launched(district(), weather, charged)
  base.advance(seconds)
  base
}

// Launches to a clinic that a cliff shields from a strong west wind.
pub fn launched_to_shielded_clinic(energy: Joules) -> Base {
  terrain = map_of(columns: 201, rows: 201, spacing: 100.0, height: place => {
    if 13_500.0 <= place.east <= 13_900.0 and place.north >= 10_000.0 { 1600.0 } else { 1500.0 }
  })

  launched(Setup { ..district(), terrain }, blowing(270.0, 12.0), energy)
}

// What a flight reports if it gives up on its clinic.
pub const fruitless_trip: List<Event> = [
  :launched,
  :drop_called_off,
  :drop_called_off,
  :drop_called_off,
  :gave_up,
  :joined_stack(0),
  :given_slot,
  :recovered,
]

pub fn advance_until(edit base: Base, is_done: fn(Base) -> Bool) {
  while not is_done(base) {
    base.advance(1)
    expect base.now() < 10_000
  }
}

pub fn events_of(base: Base, flight: Size) -> List<Event> {
  base.reports(0).filter(report => report.flight == flight).map(report => report.event)
}

// Returns the flights that an event happened to, in the order that it happened.
pub fn flights_with(base: Base, event: Event) -> List<Size> {
  base.reports(0).filter(report => report.event == event).map(report => report.flight)
}

pub fn times_of(base: Base, event: Event) -> List<Size> {
  base.reports(0).filter(report => report.event == event).map(report => report.time)
}

pub fn landing_of(base: Base, flight: Size) -> Landing {
  :landed(landing) = base.flights()[flight].cargo else panic("the parcel has landed")
  landing
}

// Returns the joules that a flight could spend, beyond getting home, without touching its reserve.
pub fn margin_of(flight: Status, model: Performance) -> Int {
  some(:joules(needed)) = flight.energy_to_home else panic("there's a way home")
  flight.energy - needed - model.reserve
}

// Expects this flight to be the only one that released a parcel, which landed near its clinic.
pub fn expect_delivered(base: Base, flight: Size, metres_off: F64) {
  expect flights_with(base, :released) == [flight]
  expect landing_of(base, flight).miss_distance <= metres_off
}

// Expects flight 0 to be here, to within 0.1 m.
pub fn expect_at(base: Base, place: Vector, altitude: F64) {
  pose = base.flights()[0].pose
  expect pose.position.distance_to(place) <= 0.1 and pose.altitude.is_near(altitude, 0.1)
}

// Checks that flight 0 is shown where it was reported to come down, and returns that report's news.
pub fn expect_grounded(base: Base, time: Size, spot: Vector, altitude: F64 = 1500.0) -> Grounding {
  [report] =
    base.reports(0).filter(report => report.event is :grounded(_)) else panic("it came down")
  :grounded(grounding) = report.event else panic("it came down")
  expect report.time == time and grounding.spot == base.flights()[0].pose.position
  expect base.flights()[0].phase == :grounded
  expect_at(base, spot, altitude)
  grounding
}

// Checks that a fetch is refused for this reason, and changes nothing.
pub fn expect_no_fetch(edit base: Base, number: Size, reason: FlightRefusal) {
  before = copy base
  base.fetch_parcel(number) catch refusal {
    expect refusal == reason and base == before
    return
  }

  panic("flight {number}'s parcel was fetched")
}
