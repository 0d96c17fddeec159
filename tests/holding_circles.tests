// Departures and arrivals keep out of the circles that other aircraft hold on. src/flight.tests has
// the drones that are recalled as they pass the stack.

import ../outdrop { Base, Setup, Status }
import ../src/aircraft { Performance }
import ../src/airfield { Airfield }
import ../src/airspace { Airspace }
import ../src/pilot { Circle, Sky }
import ../src/samples {
  Hill, WindShare, at, blowing, calm, courier, expect_clear_of, gap_to, hills, home, map_of, plain,
}
import ../src/station { Station }
import ../src/terrain { Terrain }
import ../src/vector { Bearing, toward }
import ../src/weather { Wind }
import ./helpers {
  charged, events_of, expect_delivered, full, launched, order, setup_over, station_at, with_hill,
}

// Returns a setup's holding circles, from level 0 up to this many.
fn holding_circles(setup: Setup, levels: Size) -> List<Circle> {
  airspace = Airspace(setup.terrain, setup.clearance, setup.fleet)
  airfield = Airfield(airspace, setup.fleet, setup.station) catch _ { panic("it was accepted") }
  sky = Sky { airspace, wind: Wind(calm), now: 0 }
  List.filled_by(levels, level => airfield.holding_circle(sky, level))
}

test "a drone that turns back across the station as it climbs keeps out of the stack" {
  setup = with_hill(Hill { summit: at(0.0, 4200.0), height: 150.0, slope: 0.4 }, at(0.0, 4000.0))
  circles = holding_circles(setup, 5)
  var base = Base(setup, calm)
  for parcel in 0..5 { base.recall(base.launch(order(u64(parcel), charged))) }
  base.advance(170)
  expect base.launch(order(5, charged)) == 5

  while base.flights()[5].phase is :outbound {
    flights = base.flights()
    for flight in flights {
      if flight.phase is :holding(level) { expect_clear_of(circles[level], flights[5].pose) }
    }

    base.advance(1)
  }

  base.advance(1500)
  expect_delivered(base, 5, metres_off: 25.0)
  expect base.flights().all(flight => flight.phase is :recovered)
}

// Expects a delivery to keep 25 m from every circle that another aircraft could be holding on.
fn expect_to_leave_clear_of_stack(setup: Setup, take base: Base) {
  circles = holding_circles(setup, 30)
  loop {
    flight = base.flights()[0]
    if flight.phase is not :outbound { break }
    if flight.pose.position.distance_to(setup.station.at) < 400.0 {
      for circle in circles { expect_clear_of(circle, flight.pose) }
    }

    base.advance(1)
    expect base.now() < 5000
  }

  expect events_of(base, 0).last() is some(:released | :gave_up)
}

// Hundreds of metres. No hill this low has a run so far upwind that it ends over the station.
type Height = Int where 1 <= it <= 6
type Reach = Int where -4 <= it <= 4

// Metres per second, to climb at or to descend at half of.
type Rate = Int where 2 <= it <= 10

// Degrees from the bearing in use.
type Veer = Int where -80 <= it <= 80

test "a departing drone keeps out of every holding circle, whichever way it's launched" (
  toward_clinic: Bearing,
  hill: (Height, Reach, Reach),
  wind: (Veer, WindShare),
  rates: (Rate, Rate),
) {
  set_time_limit(120s)
  clinic = at(3000.0, 3000.0) + toward(toward_clinic) * 2500.0
  summit = clinic + at(F64(hill.1), F64(hill.2)) * 100.0
  map = with_hill(Hill { summit, height: F64(hill.0) * 100.0, slope: 2.0 }, clinic)
  model = Performance { ..courier, climb_rate: F64(rates.0), descent_rate: F64(rates.1) / 2.0 }
  for turn in [0, 90, 150, 160, 170, 180, 190, 200, 210, 270] {
    bearing = (toward_clinic + F64(turn)).floor_mod(360.0)
    setup = Setup { ..map, station: Station { ..map.station, bearings: [bearing] }, fleet: [model] }
    from = (bearing + F64(wind.0)).floor_mod(360.0)
    var base = Base(setup, blowing(from, model.airspeed * F64(wind.1) / 100.0)) catch _ { continue }
    _ = base.launch(order(1, 100_000_000))
    expect_to_leave_clear_of_stack(setup, base)
  }
}

test "a run that the wind would put over the station is flown from another side" {
  setup = with_hill(Hill { summit: at(0.0, 3400.0), height: 600.0, slope: 2.0 }, at(0.0, 3000.0))
  expect_to_leave_clear_of_stack(setup, launched(setup, blowing(90.0, 16.0), charged))
}

test "a fast climb-out doesn't rise into the stack for an escarpment ahead" {
  edge = 4000.0 + F64(each(0..8)) * 20.0
  terrain = map_of(columns: 301, rows: 301, spacing: 20.0, height: place => {
    if place.east >= edge { 1595.0 } else { 1500.0 }
  })

  station = Station { ..home(), at: at(3000.0, 3000.0), bearings: [90.0] }
  model = Performance { ..courier, climb_rate: 20.0 }
  setup = setup_over(terrain, [at(6000.0, 3000.0)], station, [model])
  expect_to_leave_clear_of_stack(setup, launched(setup, blowing(90.0, 16.0), charged))
}

test "a drone that's beneath the stack when the wind raises its run doesn't climb until it's out" {
  knoll = Hill { summit: at(3000.0, 3900.0), height: 100.0, slope: 2.0 }
  terrain = map_of(spacing: 100.0, height: place => {
    if place.north >= 3600.0 and place.east <= 600.0 { 1800.0 } else { knoll.ground_at(place) }
  })

  model = Performance { ..courier, climb_rate: 15.0 }
  setup = setup_over(terrain, [at(0.0, 3000.0)], station_at(at(3000.0, 3000.0)), [model])
  var base = launched(setup, calm, charged)
  base.advance(each(50..80))
  base.set_weather(blowing(0.0, 14.0))
  expect_to_leave_clear_of_stack(setup, base)
}

// Gusts push an aircraft about, so this takes in a circle's middle and 40 m beyond its edge.
fn is_on_level_of(circle: Circle, flight: Status) -> Bool {
  gap = gap_to(circle, flight.pose)
  gap.outside < 40.0 and gap.above.abs() < 20.0
}

// Sends out fifteen flights in a gusty wind, and watches the stack as they come back.
fn expect_circles_kept_clear(take terrain: Terrain, wind_from: Bearing) {
  setup = setup_over(terrain)
  circles = holding_circles(setup, 15)
  var base = Base(setup, blowing(wind_from, 10.0, gusts: 9.0))
  var longest_queue = 0
  for second in 0..1500 {
    if second % 60 == 0 and second < 900 {
      _ = base.launch(order(u64(second), energy: full - second * 1000, clinic: second / 60 % 3))
    }

    base.advance(1)
    flights = base.flights().filter(flight => flight.phase is not :recovered)
    longest_queue = max(longest_queue, flights.count(flight => flight.phase is :holding(_)))
    for flight in flights {
      if flight.phase is :holding(level) and is_on_level_of(circles[level], flight) {
        expect flights.count(other => is_on_level_of(circles[level], other)) == 1
      }
    }
  }

  expect longest_queue >= 6
}

test "nobody passes through an occupied holding circle" (wind_from: Bearing) {
  set_time_limit(120s)
  expect_circles_kept_clear(if each(false, true) { hills() } else { plain() }, wind_from)
}

test "an aircraft that gets the slot on the joining circle doesn't turn about through the stack" {
  expect_circles_kept_clear(hills(), 301.1661674577191)
}

test "an aircraft that gets the slot just past its gate doesn't turn about through the stack" {
  expect_circles_kept_clear(hills(), 196.35485904719587)
}
