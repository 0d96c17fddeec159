// Which setups are accepted, and which orders are launched.

import ../outdrop { Base, Refusal, Setup, Status }
import ../src/delivery { Clinic }
import ../src/samples { at, blowing, calm, courier, home, map_of, plain, racer }
import ../src/station { Station }
import ../src/vector { Bearing }
import ../src/weather { Weather, WindReading }
import ./helpers {
  advance_until, charged, district, events_of, example, expect_delivered, flights_with, full,
  launched, level_example, one_way, order, setup_over, station_at, watt_hour,
}

fn refusal_of(setup: Setup) -> Text {
  _ = Base(setup, blowing(0.0, 0.0)) catch refusal { return "{refusal}" }
  panic("the setup was accepted")
}

test "a setup that can't be flown is refused" {
  good = setup_over(plain())
  stray = Station { ..home(), at: at(each(-1.0, F64.nan()), 0.0) }
  expect Base(Setup { ..good, station: stray }, calm) fails :station_off_map
  clinics = good.clinics + [Clinic { at: at(12_001.0, 0.0), zone_radius: 25.0 }]
  expect Base(Setup { ..good, clinics }, calm) fails :clinic_off_map(3)
  expect Base(setup_over(map_of(place => place.east * 0.2)), calm) fails :bearing_blocked(0)
}

test "a setup's refusal says what's wrong with it" {
  good = level_example()
  stray = Setup { ..good, station: station_at(at(-1.0, 0.0)) }
  expect refusal_of(stray) == "the station is off the map"
  expect refusal_of(level_example(at(10_001.0, 0.0))) == "clinic 0 is off the map"
  expect refusal_of(example(good.clinics[0].at, place => 0.2 * place.east))
    == "the ground is in the way on the station's bearing 0"
}

test "a refused order changes nothing" {
  var base = Base(setup_over(plain()), calm)
  expect base.launch(order(1, clinic: 3)) fails :unknown_clinic
  expect base.launch(order(1, aircraft: 2)) fails :unknown_aircraft
  expect base.flights().is_empty() and base.reports(0).is_empty()
}

test "a parcel that's in the air, dropped or lost can't be sent again" {
  var base = launched(setup_over(plain()), calm, full)
  _ = base.launch(order(2, energy: 1000))
  expect base.launch(order(1)) fails :parcel_unavailable(:in_flight)
  base.advance(1000)
  expect base.launch(order(1)) fails :parcel_unavailable(:dropped)
  expect base.launch(order(2)) fails :parcel_unavailable(:lost)
}

test "a parcel that was brought back can be sent again, once it's home" {
  var base = launched(setup_over(plain()), calm, 550_000)
  advance_until(edit base, now => now.slot_holder() is not none)
  expect base.launch(order(1)) fails :parcel_unavailable(:in_flight)
  base.advance(300)
  expect base.launch(order(1)) == 1
  base.advance(1000)
  expect flights_with(base, :released) == [1]
}

test "an order for an aircraft that's too fast for the wire doesn't cost another its reserve" {
  var base = Base(district([courier, racer]), calm)
  expect base.launch(order(1, 330 * watt_hour, aircraft: 1)) fails :no_way_home
  expect base.flights().is_empty() and base.reports(0).is_empty()
  expect base.launch(order(2, 330 * watt_hour)) == 0
  base.advance(3000)
  expect base.flights() is [Status { phase: :recovered, energy, .. }] and energy >= courier.reserve
}

test "the other refusals come before having no way home" {
  var base = Base(district([courier, racer]), calm)
  _ = base.launch(order(2, 330 * watt_hour))
  expect base.launch(order(2, aircraft: 1)) fails :parcel_unavailable(:in_flight)
  expect base.launch(order(1, clinic: 9, aircraft: 1)) fails :unknown_clinic
}

test "an order that's refused for the wind is accepted once a headwind slows it enough" {
  var base = Base(district([courier, racer]), blowing(90.0, 4.0))
  fast = order(1, charged, aircraft: 1)
  expect base.launch(fast) fails :no_way_home
  base.set_weather(blowing(90.0, 5.0))
  expect base.launch(fast) == 0
  base.advance(3000)
  expect base.flights()[0].phase == :recovered
  expect_delivered(base, 0, metres_off: 25.0)
}

test "a gale refuses a launch, but too little energy only turns it back" {
  var base = Base(district([courier, racer]), blowing(0.0, 28.0))
  expect base.launch(order(1, charged)) fails :no_way_home
  base.set_weather(calm)
  _ = base.launch(order(1, watt_hour))
  expect events_of(base, 0) is [:launched, :turned_back(:joules(_))]
}

// Metres per second.
type Blow = Int where 0 <= it <= 45

test "a launch is refused in just the winds that would turn it back at once with no way home" (
  from: Bearing,
  speeds: [Blow; 2],
) {
  readings = [(at(3000.0, 3000.0), speeds[0]), (at(5000.0, 2000.0), speeds[1])].map(
    ((place, speed)) => WindReading { at: place, from, speed: F64(speed) }
  )

  weather = Weather { readings, gusts: each(0.0, 30.0) }
  var base = Base(one_way(), weather), surprised = Base(one_way(), calm)
  _ = surprised.launch(order(1))
  surprised.set_weather(weather)
  if events_of(surprised, 0).has(:turned_back(:no_way_home)) {
    expect base.launch(order(1)) fails :no_way_home
  } else {
    expect base.launch(order(1)) == 0
  }
}

test "a setup with an empty fleet is accepted, and launches nothing" {
  var base = Base(Setup { ..level_example(), fleet: [] }, blowing(0.0, 0.0))
  expect base.launch(order(1, charged)) fails :unknown_aircraft
  expect base.launch(order(1, charged, clinic: 1)) fails :unknown_clinic
  base.advance(10)
  expect base.flights().is_empty() and base.reports(0).is_empty()
}

expect "{Refusal.unknown_aircraft}" == "there's no such type of aircraft"
expect "{Refusal.unknown_clinic}" == "there's no such clinic"
expect "{Refusal.no_way_home}" == "the wind leaves that aircraft no way home"
expect "{Refusal.parcel_unavailable(:stranded)}" == "that parcel is on the ground with its aircraft"
