// Where parcels land, and when a drone calls off a pass or gives up.

import ../outdrop { Base, Setup }
import ../src/aircraft { Performance }
import ../src/flight { Event }
import ../src/parachute { Parachute }
import ../src/samples { Hill, at, blowing, calm, courier, home, map_of, needles, plain }
import ../src/station { Station }
import ../src/weather { WindSpeed }
import ./helpers {
  advance_until, charged, events_of, example, expect_delivered, flights_with, fruitless_trip, full,
  landing_of, launched, launched_to_shielded_clinic, level_example, margin_of, order, setup_over,
  times_of, walled, watt_hour, with_hill,
}

// Flies a slow aircraft with a long throw at a wall that's 140 m above it. The run is planned to
// open the canopy at 2,200 m east, and then the tailwind changes from 10 m/s to this.
fn thrown_at_wall(east: Size, tailwind: WindSpeed) -> Base {
  terrain = map_of(columns: 601, rows: 2, spacing: 5.0, height: place => {
    if place.east == F64(east) { 1700.0 } else { 1500.0 }
  })

  station = Station { ..home(), at: at(500.0, 0.0), bearings: [0.0] }
  slow = Performance { ..courier, airspeed: 13.0 }
  setup = Setup {
    ..setup_over(terrain, [at(2500.0, 0.0)], station, [slow], zone_radius: 1000.0),
    parachute: Parachute { sink_rate: 2.0, forward_throw: 200.0 },
  }

  var base = launched(setup, blowing(270.0, 10.0), full)
  advance_until(edit base, now => now.flights()[0].pose.position.east > 1900.0)
  base.set_weather(blowing(270.0, tailwind))
  base.advance(45)
  base
}

// The hill's foot reaches the line of the run just before that run starts.
fn launched_past_spur() -> Base {
  hill = Hill { summit: at(4500.0, 5200.0), height: 300.0, slope: 3.0 }
  launched(example(at(5800.0, 5500.0), place => hill.ground_at(place)), calm, charged)
}

test "a parcel that gusts carry off is reported with its distance from its own clinic" {
  setup = setup_over(plain())
  var base = Base(setup, blowing(20.0, 8.0, gusts: 5.0))
  clinic = each(0..3)
  _ = base.launch(order(1, clinic: clinic))
  base.advance(1500)
  landing = landing_of(base, 0)
  expect landing.miss_distance > 1.0
  expect landing.miss_distance.is_near(landing.spot.distance_to(setup.clinics[clinic].at), 1e-9)
  expect flights_with(base, :parcel_landed(landing)) == [0]
}

test "among needles, a drone with energy to spare always finds a way to drop" {
  clinic = at(F64(each(0..12)), F64(each(0..12))) * 970.0
  var base = launched(setup_over(needles(), [clinic]), calm, full)
  base.advance(1500)
  expect flights_with(base, :released) == [0]
}

test "a parcel lands on a wall that it would have drifted past within the second" {
  var base = launched(walled(1530.0, 50.0), blowing(270.0, 15.0), 520 * watt_hour)
  base.advance(1000)
  expect landing_of(base, 0).spot.distance_to(at(2458.25, 2500.0)) <= 0.5
  expect landing_of(base, 0).miss_distance.is_near(41.75, 0.5)
}

test "a drone keeps a parcel that a thin wall would catch outside the zone, and gives up" {
  var base = launched(walled(1530.0, 25.0), blowing(270.0, 15.0), 520 * watt_hour)
  base.advance(2000)
  expect events_of(base, 0) == fruitless_trip
}

test "a parcel clears a wall that's below its path" {
  var base = launched(walled(1515.0, 25.0), blowing(270.0, 15.0), 520 * watt_hour)
  base.advance(1000)
  expect landing_of(base, 0).miss_distance <= 0.5
}

test "a parcel isn't thrown through a wall while its canopy opens" {
  // The wall's face is 60 m high at 2,216.5 m east.
  expect landing_of(thrown_at_wall(2220, 9.1), 0).spot.distance_to(at(2216.5, 0.0)) < 0.1
}

test "no parcel gets past a wall that's higher than its aircraft, whatever the wind does" {
  east = 2210 + each(0..9) * 10
  base = thrown_at_wall(east, 8.0 + F64(each(0..12)) / 4.0)
  if base.flights()[0].cargo is not :aboard { expect landing_of(base, 0).spot.east < F64(east) }
}

test "a drop that's called off is reported, once for each pass" {
  var base = launched(setup_over(plain()), blowing(0.0, 8.0), full)
  for (passes, wind_from) in [(1, 180.0), (2, 0.0)] {
    // The wind swings just before the drop, which leaves the run on the wrong side of the clinic.
    advance_until(edit base, now => now.flights()[0].pose.position.east < 8500.0)
    advance_until(edit base, now => now.flights()[0].pose.position.east > 8800.0)
    base.set_weather(blowing(wind_from, 8.0))
    base.advance(20)
    expect flights_with(base, :drop_called_off).size == passes
  }

  base.advance(200)
  expect events_of(base, 0)[..4] == [:launched, :drop_called_off, :drop_called_off, :released]
}

test "a drone brings its parcel home after three passes at a shielded clinic" {
  var base = launched_to_shielded_clinic(charged)
  base.advance(626)
  expect base.flights()[0].phase == :returning
  base.advance(1000)
  expect events_of(base, 0) == fruitless_trip
  expect times_of(base, :drop_called_off) == [376, 501, 626] and times_of(base, :gave_up) == [626]
  flight = base.flights()[0]
  expect flight.phase == :recovered and flight.cargo is :aboard and flight.energy >= courier.reserve

  expect base.launch(order(1, charged)) == 1
  base.advance(2000)
  expect events_of(base, 1) == fruitless_trip
}

test "the third pass drops if the wind has eased by then" {
  var base = launched_to_shielded_clinic(charged)
  base.advance(510)
  base.set_weather(blowing(270.0, 3.0))
  base.advance(1000)
  expect events_of(base, 0)[..4] == [:launched, :drop_called_off, :drop_called_off, :released]
  expect_delivered(base, 0, metres_off: 25.0)
  expect times_of(base, :gave_up).is_empty()
}

test "no later wind undoes giving up, or turns the drone back as well" {
  var base = launched_to_shielded_clinic(charged)
  base.advance(630)
  base.set_weather(blowing(270.0, each(3.0, 30.0)))
  base.set_weather(blowing(270.0, 3.0))
  base.advance(1000)
  expect events_of(base, 0) == fruitless_trip and base.flights()[0].cargo is :aboard
}

test "setting the weather doesn't reset the count of passes" {
  var base = launched_to_shielded_clinic(charged)
  for _ in 0..11 {
    base.advance(60)
    base.set_weather(blowing(270.0, 12.0))
  }

  expect times_of(base, :gave_up) == [626]
}

test "a drone that's short of energy before its third pass turns back, and doesn't give up" {
  var base = launched_to_shielded_clinic(390 * watt_hour)
  base.advance(2000)
  expect events_of(base, 0) is [
    :launched,
    :drop_called_off,
    :turned_back(:joules(_)),
    :joined_stack(0),
    :given_slot,
    :recovered,
  ]
}

test "a drone whose margin goes in the second of its third pass only gives up" {
  var rehearsal = launched_to_shielded_clinic(full)
  rehearsal.advance(625)
  var base = launched_to_shielded_clinic(full - margin_of(rehearsal.flights()[0], courier))
  base.advance(626)
  expect margin_of(base.flights()[0], courier) < 0
  base.advance(1000)
  expect events_of(base, 0) == fruitless_trip and base.flights()[0].energy >= courier.reserve
}

test "passes that gusts blow off their line count too" {
  var base = launched(setup_over(plain()), calm, 100_000_000)
  for _ in 0..3 {
    advance_until(edit base, now => now.flights()[0].pose.position.east < 8300.0)
    advance_until(edit base, now => now.flights()[0].pose.position.east > 8400.0)
    base.set_weather(blowing(0.0, 0.0, gusts: 100.0))
    seen = base.reports(0).size
    advance_until(edit base, now => now.reports(0).size > seen)
    base.set_weather(calm)
  }

  base.advance(1000)
  expect events_of(base, 0) == fruitless_trip
}

test "a hill short of the run doesn't make a drone call it off" {
  var base = launched_past_spur()
  base.advance(400)
  expect times_of(base, :drop_called_off) == []
  expect_delivered(base, 0, metres_off: 25.0)
}

test "a drone still has a third pass after the wind has spoiled two" {
  var base = launched_past_spur()
  base.advance(180)
  base.set_weather(blowing(130.0, 5.0))
  base.advance(90)
  base.set_weather(calm)
  base.advance(400)
  expect times_of(base, :drop_called_off).size <= 2
  expect_delivered(base, 0, metres_off: 25.0)
}

test "a drone gives up after three passes at a clinic in a ring of hills" {
  clinic = at(7000.0, 7000.0)
  setup = example(clinic, place => {
    1500.0 + max(0.0, 300.0 - 1.5 * (place.distance_to(clinic) - 400.0).abs())
  })

  var base = launched(setup, blowing(270.0, 12.0), charged)
  base.advance(2000)
  expect events_of(base, 0)[1..5]
    == [:drop_called_off, :drop_called_off, :drop_called_off, :gave_up]
  expect base.flights()[0].phase == :recovered and base.flights()[0].cargo is :aboard
}

test "gusts can carry a parcel outside its zone, and it can't be sent again" {
  var base = launched(level_example(), blowing(270.0, 10.0, gusts: 12.0), charged)
  base.advance(1000)
  landing = landing_of(base, 0)
  expect times_of(base, :released) == [311] and times_of(base, :parcel_landed(landing)) == [320]
  expect landing.miss_distance.is_near(55.7, 0.1)
  expect times_of(base, :recovered) == [899]
  expect base.launch(order(1, charged)) fails :parcel_unavailable(:dropped)
}

test "a drone that drops at the station itself joins the stack and has the slot in that second" {
  var base = launched(level_example(at(2000.0, 2000.0)), blowing(0.0, 0.0), charged)
  base.advance(400)
  for event in [Event.released, :joined_stack(0), :given_slot] {
    expect times_of(base, event) == [138]
  }

  expect times_of(base, :recovered) == [267] and base.flights()[0].energy == 2_341_751
  expect_delivered(base, 0, metres_off: 0.1)
}

test "a drone serves a clinic that's right beside the station, and behind the catapult" {
  var base = launched(level_example(at(500.0, 2000.0)), blowing(0.0, 0.0), charged)
  base.advance(400)
  expect times_of(base, :released) == [131]
  expect times_of(base, :recovered) == [292] and base.flights()[0].energy == 2_305_702
  expect_delivered(base, 0, metres_off: 0.1)
}

test "a drone flies a run whose release point is over the station, and drops its parcel" {
  hill = Hill { summit: at(1000.0, 3400.0), height: 800.0, slope: 2.0 }
  setup = with_hill(hill, at(1000.0, 3000.0), 0.0)
  var base = launched(setup, blowing(90.0, 16.0), charged)
  base.advance(366)
  pose = base.flights()[0].pose
  expect times_of(base, :released) == [366]
  expect pose.altitude == 2360.0 and pose.position.distance_to(setup.station.at) <= 50.0

  base.advance(400)
  expect times_of(base, :parcel_landed(landing_of(base, 0))) == [489]
  expect_delivered(base, 0, metres_off: 0.1)
  expect times_of(base, :recovered) == [665]
}
