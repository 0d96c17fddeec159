// Bringing an aircraft down by parachute, and forecasting where it will land.

import ../outdrop { Base, FlightRefusal, Setup, Status }
import ../src/aircraft { Joules, Performance }
import ../src/parachute { SinkRate }
import ../src/samples { at, blowing, calm, courier, glider, hills, map_of, needles, racer }
import ../src/station { Station }
import ../src/terrain { Elevation }
import ../src/traffic { Report }
import ../src/vector { Bearing }
import ../src/weather { Weather, WindReading, WindSpeed }
import ./helpers {
  advance_until, charged, district, events_of, expect_at, expect_grounded, flights_with, full,
  landing_of, launched, order, setup_over, times_of, under_way, walled, watt_hour,
}

fn on_high_wire(ground: Elevation, energy: Joules) -> Base {
  terrain = map_of(_ => ground, columns: 3, rows: 3, spacing: 10_000.0)
  station = Station { ..district().station, wire_height: 30.0 }
  launched(Setup { ..district(), terrain, station }, calm, energy)
}

// Flies an aircraft whose parachute sinks slowly to a place that's upwind of a thin wall.
fn upwind_of_wall() -> Base {
  fleet: List<Performance> = [Performance { ..courier, parachute_sink_rate: 2.0 }]
  var base =
    launched(Setup { ..walled(1530.0, 50.0), fleet }, blowing(270.0, 15.0), 520 * watt_hour)
  base.advance(125)
  base
}

test "a parachuting aircraft drifts down for nothing, and strands its parcel" {
  var base = under_way(blowing(270.0, 10.0), 200)
  expect_at(base, at(8565.69, 8120.61), 1560.0)
  heading = base.flights()[0].pose.heading
  base.open_parachute(0)
  expect times_of(base, :parachute_opened) == [200]
  expect_at(base, at(8565.69, 8120.61), 1560.0)

  base.advance(6)
  expect_at(base, at(8625.69, 8120.61), 1530.0)
  expect base.flights() is [Status { phase: :parachuting, energy_to_home: none, .. }]
  expect base.launch(order(1)) fails :parcel_unavailable(:in_flight)
  expect base.recall(0) fails :not_outbound
  expect base.open_parachute(0) fails :not_flying

  base.advance(1000)
  grounding = expect_grounded(base, 212, at(8685.69, 8120.61))
  expect grounding.distance_from_station.is_near(4829.34, 0.1)
  expect events_of(base, 0) == [:launched, :parachute_opened, :grounded(grounding)]
  flight = base.flights()[0]
  expect flight.pose.heading == heading and flight.energy == 2_385_000 and flight.cargo is :aboard
  expect base.launch(order(1)) fails :parcel_unavailable(:stranded)
  expect base.open_parachute(0) fails :not_flying
}

test "a parachute drifts in the wind of the moment" {
  var base = under_way(blowing(270.0, 10.0), 200)
  base.open_parachute(0)
  base.advance(6)
  base.set_weather(calm)
  base.advance(6)
  _ = expect_grounded(base, 212, at(8625.69, 8120.61))
}

test "a parcel that was just released falls as it would have, beside its parachuting aircraft" {
  var base = under_way(blowing(270.0, 10.0), 386), undisturbed = copy base
  expect times_of(base, :released) == [386]
  base.open_parachute(0)
  base.advance(20)
  undisturbed.advance(20)
  expect times_of(base, :parcel_landed(landing_of(undisturbed, 0))) == [395]
  expect landing_of(base, 0).miss_distance <= 0.1
  _ = expect_grounded(base, 398, at(14_029.88, 11_989.63))
  expect base.launch(order(1)) fails :parcel_unavailable(:dropped)
}

test "a parachute can't be opened under 30 m, and asking changes nothing" {
  var base = under_way(calm, 6)
  expect base.flights()[0].pose.altitude.is_near(1528.0, 0.1)
  expect base.forecast_grounding(0) fails :too_low
  expect base.open_parachute(0) fails :too_low
  base.advance(1)
  expect base.flights() == under_way(calm, 7).flights() and events_of(base, 0) == [:launched]
  expect base.flights()[0].pose.altitude.is_near(1531.0, 0.1)
  base.open_parachute(0)
  base.advance(10)
  _ = expect_grounded(base, 14, at(5196.0, 5000.0))
}

test "a parachute opens on a wire that's 30 m high, and needs no energy" {
  var base = on_high_wire(1500.0, each(charged, 0))
  base.open_parachute(0)
  base.advance(10)
  expect expect_grounded(base, 6, at(5000.0, 5000.0)).distance_from_station == 0.0
}

test "a wire that's 30 m high is high enough, however the ground's height rounds" {
  var base = on_high_wire(Elevation(1000.0 + F64(each(0..20)) / 10.0), full)
  base.open_parachute(0)
}

test "only an aircraft that's flying has a parachute to open" {
  var base = under_way(calm, 100)
  base.recall(0)
  expect base.open_parachute(1) fails :unknown_flight
  expect base.forecast_grounding(1) fails :unknown_flight
  _ = base.launch(order(2, energy: 0))
  base.advance(235)

  // Both are too low as well.
  expect base.flights().map(flight => flight.phase) == [:recovered, :lost(:out_of_energy)]
  number = each(0, 1)
  expect base.open_parachute(number) fails :not_flying
  expect base.forecast_grounding(number) fails :not_flying
}

test "bringing down a doomed aircraft gives the slot to the one behind it, at once" {
  var base = Base(district([courier, racer]), blowing(90.0, 5.0))
  _ = base.launch(order(1, 330 * watt_hour, aircraft: 1))
  _ = base.launch(order(2, 330 * watt_hour))
  base.set_weather(calm)
  base.advance(700)
  expect events_of(base, 0).count(event => event is :missed_recovery(_)) == 3
  expect base.slot_holder() == 0 and base.flights()[1].phase is :holding(_)

  seen = base.reports(0).size
  base.open_parachute(0)
  expect base.reports(seen).map(report => (report.time, report.flight, report.event))
    == [(700, 0, :parachute_opened), (700, 1, :given_slot)]
  expect base.slot_holder() == 1

  base.advance(1000)
  expect base.flights().map(flight => flight.phase) == [:grounded, :recovered]
  expect base.flights()[1].energy >= courier.reserve
}

test "a parachute frees its own aircraft's level and slot, and no other's" {
  var base = Base(district(), calm)
  for parcel, charge in [100, 200, 150] { _ = base.launch(order(u64(parcel), charge * watt_hour)) }
  base.advance(60)
  expect base.flights().map(flight => flight.phase) == [:approaching(0), :holding(1), :holding(2)]

  (opened, holder, given_slot) = each<(Size, Size, List<Size>)>((0, 2, [0, 2]), (2, 0, [0]))
  base.open_parachute(opened)
  expect base.slot_holder() == holder and flights_with(base, :given_slot) == given_slot

  _ = base.launch(order(3, 100 * watt_hour))
  base.advance(1)
  expect base.reports(0).last() is some(Report { time: 61, flight: 3, event, .. })
    and event == :joined_stack(opened)
}

test "a parachuting aircraft comes down on a wall that it would have passed within the second" {
  var base = upwind_of_wall()
  expect_at(base, at(1868.22, 2047.67), 1590.0)
  forecast = base.forecast_grounding(0)
  base.open_parachute(0)
  base.advance(100)
  expect expect_grounded(base, 165, at(2456.93, 2047.67), 1511.5) == forecast
}

test "the forecast stays the same all the way down, even under 30 m" {
  var base = under_way(blowing(270.0, 10.0), 200)
  forecast = base.forecast_grounding(0)
  expect forecast.spot.distance_to(at(8685.69, 8120.61)) <= 0.1
  expect forecast.distance_from_station.is_near(4829.34, 0.1)

  base.open_parachute(0)
  for _ in 0..12 {
    expect base.forecast_grounding(0) == forecast
    base.advance(1)
  }

  expect times_of(base, :grounded(forecast)) == [212]
  expect base.forecast_grounding(0) fails :not_flying
}

test "the forecast follows a change of weather, but doesn't foresee gusts" {
  var base = under_way(blowing(270.0, 10.0), 200)
  base.open_parachute(0)
  base.advance(6)
  base.set_weather(blowing(0.0, 0.0, gusts: 10.0))
  forecast = base.forecast_grounding(0)
  expect forecast.spot.distance_to(at(8625.69, 8120.61)) <= 0.1
  base.advance(6)
  expect base.flights() is [Status { phase: :grounded, pose, .. }]
    and pose.position.distance_to(forecast.spot) > 5.0
}

type Airtime = Int where 20 <= it <= 200

test "without gusts an aircraft comes down just where the forecast said, in any two winds" (
  parachute_sink_rate: SinkRate,
  winds: [(Bearing, WindSpeed); 2],
  seconds: Airtime,
) {
  terrain = if each(false, true) { hills() } else { needles() }
  fleet = [glider, Performance { ..glider, parachute_sink_rate }]
  var base = Base(setup_over(terrain, fleet: fleet), calm)
  _ = base.launch(order(1, clinic: 2, aircraft: 1))
  base.advance(seconds)

  readings = List.filled_by(2, index => {
    place = base.flights()[0].pose.position + at(300.0, 0.0) * F64(index)
    WindReading { at: place, from: winds[index].0, speed: winds[index].1 }
  })

  base.set_weather(Weather { readings, gusts: 0.0 })
  forecast = base.forecast_grounding(0)
  base.open_parachute(0)
  advance_until(edit base, now => now.flights()[0].phase is not :parachuting)
  expect flights_with(base, :grounded(forecast)) == [0]
  expect base.flights()[0].pose.position == forecast.spot
  expect base.flights()[0].pose.altitude == terrain.height(forecast.spot)
}

expect "{FlightRefusal.not_flying}" == "that aircraft isn't flying"
expect "{FlightRefusal.too_low}" == "that aircraft is too low for its parachute"
