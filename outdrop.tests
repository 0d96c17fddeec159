import ./src/flight { Event }
import ./src/parachute { SinkRate }
import ./src/samples {
  at, blowing, calm, courier, freighter, glider, hills, home, map_of, needles, paper_chute, plain,
  racer,
}
import ./src/terrain { Elevation }
import ./src/vector { Bearing, Vector, turn_between }
import ./src/weather { WindReading, WindSpeed }
import ./tests/helpers {
  advance_until, charged, district, events_of, expect_delivered, flights_with, fruitless_trip, full,
  landing_of, launched, launched_to_shielded_clinic, margin_of, one_way, order, setup_over,
  times_of, walled, watt_hour,
}

test "a delivery is reported from launch to recovery" {
  var base = Base(setup_over(hills()), blowing(100.0, 8.0))
  expect base.launch(order(7)) == 0
  base.advance(1200)
  expect events_of(base, 0)
      is [:launched, :released, :parcel_landed(landing), :joined_stack(0), :given_slot, :recovered]
    and landing.spot.distance_to(at(9000.0, 2830.0)) < 2.0

  last = base.reports(5)[0]
  expect (last.parcel, last.position, last.energy)
    == (ParcelId(7), home().at, base.flights()[0].energy)
  expect base.reports(6).is_empty() and base.slot_holder() is none and base.now() == 1200
}

test "a status gives the endurance of the flight's own type of aircraft" {
  var base = Base(setup_over(plain()), calm)
  for aircraft in 0..2 {
    _ = base.launch(order(u64(aircraft), energy: 1_200_599, aircraft: aircraft))
  }

  expect base.flights().map(flight => flight.endurance) == [2000, 1000]
}

test "a landing's report has the aircraft's position and energy at the report's time" {
  var base = launched(setup_over(plain()), calm, full)
  advance_until(edit base, now => now.flights()[0].cargo is :landed(_))
  (report, flight) = (base.reports(2)[0], base.flights()[0])
  expect report.event is :parcel_landed(_) and report.time == base.now()
  expect (report.position, report.energy) == (flight.pose.position, flight.energy)
}

test "a drone turns back in the very second that its margin goes" {
  var base = Base(setup_over(hills()), blowing(250.0, 12.0))
  _ = base.launch(order(1, energy: 900_000, clinic: 2))
  while base.flights()[0].phase is :outbound {
    expect margin_of(base.flights()[0], glider) >= 0
    base.advance(1)
  }

  expect base.now() > 60 and margin_of(base.flights()[0], glider) < 0
  expect base.reports(1) is [Report { event: :turned_back(:joules(needed)), time, .. }]
    and time == base.now()
    and base.flights()[0].energy_to_home == :joules(needed)
}

test "a margin of exactly nothing is enough to go on, and a joule less isn't" {
  var base = Base(setup_over(plain()), calm)
  _ = base.launch(order(0))
  just_enough = full - margin_of(base.flights()[0], glider)
  _ = base.launch(order(1, energy: just_enough))
  _ = base.launch(order(2, energy: just_enough - 1))
  expect base.flights().map(flight => flight.phase) == [:outbound, :outbound, :returning]
}

test "a change of weather turns a drone back at once, and for good" {
  var base = launched(setup_over(plain()), calm, full)
  base.advance(150)
  base.set_weather(blowing(270.0, 30.0))
  expect events_of(base, 0) == [:launched, :turned_back(:no_way_home)]
  base.set_weather(calm)
  base.advance(600)
  expect events_of(base, 0)[2..] == [:joined_stack(0), :given_slot, :recovered]
}

test "a tailwind that's too strong for the wire turns a drone back, to be caught if it drops" {
  var base = launched(one_way(), calm, full)
  base.set_weather(blowing(270.0, 8.0))
  expect events_of(base, 0) == [:launched, :turned_back(:no_way_home)]
  expect base.launch(order(2)) fails :no_way_home
  advance_until(edit base, now => flights_with(now, :missed_recovery(:too_fast)) == [0])
  base.set_weather(calm)
  base.advance(600)
  expect flights_with(base, :recovered) == [0]
}

test "a tailwind that's too strong for the glide turns a drone back, whatever the wire can take" {
  // The glide falls 1 in 13.3, so at 4 m/s down it can be kept to at up to 53 m/s.
  var base = launched(one_way(max_catch_speed: 200.0), calm, 100_000_000)
  base.set_weather(blowing(270.0, 25.5))
  expect events_of(base, 0) == [:launched, :turned_back(:no_way_home)]
  expect base.launch(order(2, energy: 100_000_000)) fails :no_way_home
}

test "a tailwind that the wire and the glide can just take turns nobody back" {
  (max_catch_speed, tailwind) = each((35.0, 6.9), (200.0, 25.0))
  var base = launched(one_way(max_catch_speed), blowing(270.0, tailwind), 100_000_000)
  base.advance(10_000)
  expect events_of(base, 0)
    is [:launched, :released, :parcel_landed(_), :joined_stack(0), :given_slot, :recovered]
}

// Launches parcel 1 across the district with 700 Wh, and flies it for this long.
fn under_way(weather: Weather, seconds: Seconds) -> Base {
  var base = launched(district(), weather, charged)
  base.advance(seconds)
  base
}

const recalled_trip: List<Event> = [:launched, :recalled, :joined_stack(0), :given_slot, :recovered]

test "a recalled drone brings its parcel home, and that can be sent again" {
  var base = under_way(calm, 100)
  base.recall(0)
  expect times_of(base, :recalled) == [100] and base.flights()[0].phase == :returning
  expect base.recall(0) fails :not_outbound
  expect base.recall(1) fails :unknown_flight
  expect base.launch(order(1)) fails :parcel_unavailable(:in_flight)

  base.advance(235)
  expect events_of(base, 0) == recalled_trip
  expect times_of(base, :joined_stack(0)) == [184] and times_of(base, :recovered) == [335]
  flight = base.flights()[0]
  expect flight.cargo is :aboard and (F64(flight.energy) / F64(watt_hour)).is_near(636.7, 0.05)
  expect base.recall(0) fails :not_outbound
  expect base.launch(order(1)) == 1
}

test "a drone can be recalled from the catapult until the second before its release" {
  (recalled_at, recovered_at) = each((0, 206), (413, 959))
  var base = under_way(calm, recalled_at)
  base.recall(0)
  base.advance(1000)
  expect events_of(base, 0) == recalled_trip and times_of(base, :recovered) == [recovered_at]
}

test "it's too late to recall a drone in the second of its release" {
  var base = under_way(calm, 414)
  expect times_of(base, :released) == [414]
  expect base.recall(0) fails :not_outbound
}

test "a drone that's recalled on its third pass neither gives up nor turns back" {
  var base = launched_to_shielded_clinic(charged)
  base.advance(625)
  base.recall(0)
  base.set_weather(blowing(270.0, 30.0))
  base.set_weather(blowing(270.0, 12.0))
  base.advance(1000)
  expect events_of(base, 0)[..3] == fruitless_trip[..3]
  expect events_of(base, 0)[3..] == recalled_trip[1..]
}

test "a recalled drone flies home just as one that turned back at that moment" {
  weather = blowing(250.0, 10.0, gusts: 4.0)
  var recalled = Base(setup_over(if each(false, true) { hills() } else { needles() }), weather)
  _ = recalled.launch(order(1, clinic: 2))
  recalled.advance(each(0..8) * 45)

  // A gale that's gone before any time has passed does nothing but turn it back.
  var turned = copy recalled
  turned.set_weather(blowing(0.0, 90.0))
  turned.set_weather(weather)
  recalled.recall(0)
  for _ in 0..80 {
    expect recalled.flights() == turned.flights()
    recalled.advance(10)
    turned.advance(10)
  }

  expect recalled.flights()[0].phase == :recovered
}

fn Base.expect_at(self, place: Vector, altitude: F64) {
  pose = @flights()[0].pose
  expect pose.position.distance_to(place) <= 0.1 and pose.altitude.is_near(altitude, 0.1)
}

// Checks that flight 0 is shown where it was reported to come down, and returns that report's news.
fn Base.expect_grounded(self, time: Size, spot: Vector, altitude: F64 = 1500.0) -> Grounding {
  [report] = @reports(0).filter(report => report.event is :grounded(_)) else panic("it came down")
  :grounded(grounding) = report.event else panic("it came down")
  expect report.time == time and grounding.spot == @flights()[0].pose.position
  expect @flights()[0].phase == :grounded
  @expect_at(spot, altitude)
  grounding
}

test "a parachuting aircraft drifts down for nothing, and strands its parcel" {
  var base = under_way(blowing(270.0, 10.0), 200)
  base.expect_at(at(8565.69, 8120.61), 1560.0)
  heading = base.flights()[0].pose.heading
  base.open_parachute(0)
  expect times_of(base, :parachute_opened) == [200]
  base.expect_at(at(8565.69, 8120.61), 1560.0)

  base.advance(6)
  base.expect_at(at(8625.69, 8120.61), 1530.0)
  expect base.flights() is [Status { phase: :parachuting, energy_to_home: none, .. }]
  expect base.launch(order(1)) fails :parcel_unavailable(:in_flight)
  expect base.recall(0) fails :not_outbound
  expect base.open_parachute(0) fails :not_flying

  base.advance(1000)
  grounding = base.expect_grounded(212, at(8685.69, 8120.61))
  expect grounding.distance_from_station.is_near(4829.34, 0.1)
  expect events_of(base, 0) == [:launched, :parachute_opened, :grounded(grounding)]
  flight = base.flights()[0]
  expect flight.pose.heading == heading and flight.energy == 2_385_000 and flight.cargo is :aboard
  expect base.launch(order(1)) fails :parcel_unavailable(:stranded)
  expect base.open_parachute(0) fails :not_flying
}

test "a parachute drifts in the wind of the moment" {
  var base = under_way(blowing(270.0, 10.0), 200)
  base.open_parachute(0)
  base.advance(6)
  base.set_weather(calm)
  base.advance(6)
  _ = base.expect_grounded(212, at(8625.69, 8120.61))
}

test "a parcel that was just released falls as it would have, beside its parachuting aircraft" {
  var base = under_way(blowing(270.0, 10.0), 386), undisturbed = copy base
  expect times_of(base, :released) == [386]
  base.open_parachute(0)
  base.advance(20)
  undisturbed.advance(20)
  expect times_of(base, :parcel_landed(landing_of(undisturbed, 0))) == [395]
  expect landing_of(base, 0).miss_distance <= 0.1
  _ = base.expect_grounded(398, at(14_029.88, 11_989.63))
  expect base.launch(order(1)) fails :parcel_unavailable(:dropped)
}

test "a parachute can't be opened under 30 m, and asking changes nothing" {
  var base = under_way(calm, 6)
  expect base.flights()[0].pose.altitude.is_near(1528.0, 0.1)
  expect base.forecast_grounding(0) fails :too_low
  expect base.open_parachute(0) fails :too_low
  base.advance(1)
  expect base.flights() == under_way(calm, 7).flights() and events_of(base, 0) == [:launched]
  expect base.flights()[0].pose.altitude.is_near(1531.0, 0.1)
  base.open_parachute(0)
  base.advance(10)
  _ = base.expect_grounded(14, at(5196.0, 5000.0))
}

fn on_high_wire(ground: Elevation, energy: Joules) -> Base {
  terrain = map_of(_ => ground, columns: 3, rows: 3, spacing: 10_000.0)
  station = Station { ..district().station, wire_height: 30.0 }
  launched(Setup { ..district(), terrain, station }, calm, energy)
}

test "a parachute opens on a wire that's 30 m high, and needs no energy" {
  var base = on_high_wire(1500.0, each(charged, 0))
  base.open_parachute(0)
  base.advance(10)
  expect base.expect_grounded(6, at(5000.0, 5000.0)).distance_from_station == 0.0
}

test "a wire that's 30 m high is high enough, however the ground's height rounds" {
  var base = on_high_wire(Elevation(1000.0 + F64(each(0..20)) / 10.0), full)
  base.open_parachute(0)
}

test "only an aircraft that's flying has a parachute to open" {
  var base = under_way(calm, 100)
  base.recall(0)
  expect base.open_parachute(1) fails :unknown_flight
  expect base.forecast_grounding(1) fails :unknown_flight
  _ = base.launch(order(2, energy: 0))
  base.advance(235)

  // Both are too low as well.
  expect base.flights().map(flight => flight.phase) == [:recovered, :lost(:out_of_energy)]
  number = each(0, 1)
  expect base.open_parachute(number) fails :not_flying
  expect base.forecast_grounding(number) fails :not_flying
}

test "bringing down a doomed aircraft gives the slot to the one behind it, at once" {
  var base = Base(district([courier, racer]), blowing(90.0, 5.0))
  _ = base.launch(order(1, 330 * watt_hour, aircraft: 1))
  _ = base.launch(order(2, 330 * watt_hour))
  base.set_weather(calm)
  base.advance(700)
  expect events_of(base, 0).count(event => event is :missed_recovery(_)) == 3
  expect base.slot_holder() == 0 and base.flights()[1].phase is :holding(_)

  seen = base.reports(0).size
  base.open_parachute(0)
  expect base.reports(seen).map(report => (report.time, report.flight, report.event))
    == [(700, 0, :parachute_opened), (700, 1, :given_slot)]
  expect base.slot_holder() == 1

  base.advance(1000)
  expect base.flights().map(flight => flight.phase) == [:grounded, :recovered]
  expect base.flights()[1].energy >= courier.reserve
}

test "a parachute frees its own aircraft's level and slot, and no other's" {
  var base = Base(district(), calm)
  for parcel, charge in [100, 200, 150] { _ = base.launch(order(u64(parcel), charge * watt_hour)) }
  base.advance(60)
  expect base.flights().map(flight => flight.phase) == [:approaching(0), :holding(1), :holding(2)]

  (opened, holder, given_slot) = each<(Size, Size, List<Size>)>((0, 2, [0, 2]), (2, 0, [0]))
  base.open_parachute(opened)
  expect base.slot_holder() == holder and flights_with(base, :given_slot) == given_slot

  _ = base.launch(order(3, 100 * watt_hour))
  base.advance(1)
  expect base.reports(0).last() is some(Report { time: 61, flight: 3, event, .. })
    and event == :joined_stack(opened)
}

// Flies an aircraft whose parachute sinks slowly to a place that's upwind of a thin wall.
fn upwind_of_wall() -> Base {
  fleet: List<Performance> = [Performance { ..courier, parachute_sink_rate: 2.0 }]
  var base =
    launched(Setup { ..walled(1530.0, 50.0), fleet }, blowing(270.0, 15.0), 520 * watt_hour)
  base.advance(125)
  base
}

test "a parachuting aircraft comes down on a wall that it would have passed within the second" {
  var base = upwind_of_wall()
  base.expect_at(at(1868.22, 2047.67), 1590.0)
  forecast = base.forecast_grounding(0)
  base.open_parachute(0)
  base.advance(100)
  expect base.expect_grounded(165, at(2456.93, 2047.67), 1511.5) == forecast
}

test "the forecast stays the same all the way down, even under 30 m" {
  var base = under_way(blowing(270.0, 10.0), 200)
  forecast = base.forecast_grounding(0)
  expect forecast.spot.distance_to(at(8685.69, 8120.61)) <= 0.1
  expect forecast.distance_from_station.is_near(4829.34, 0.1)

  base.open_parachute(0)
  for _ in 0..12 {
    expect base.forecast_grounding(0) == forecast
    base.advance(1)
  }

  expect times_of(base, :grounded(forecast)) == [212]
  expect base.forecast_grounding(0) fails :not_flying
}

test "the forecast follows a change of weather, but doesn't foresee gusts" {
  var base = under_way(blowing(270.0, 10.0), 200)
  base.open_parachute(0)
  base.advance(6)
  base.set_weather(blowing(0.0, 0.0, gusts: 10.0))
  forecast = base.forecast_grounding(0)
  expect forecast.spot.distance_to(at(8625.69, 8120.61)) <= 0.1
  base.advance(6)
  expect base.flights() is [Status { phase: :grounded, pose, .. }]
    and pose.position.distance_to(forecast.spot) > 5.0
}

type Airtime = Int where 20 <= it <= 200

test "without gusts an aircraft comes down just where the forecast said, in any two winds" (
  parachute_sink_rate: SinkRate,
  winds: [(Bearing, WindSpeed); 2],
  seconds: Airtime,
) {
  terrain = if each(false, true) { hills() } else { needles() }
  fleet = [glider, Performance { ..glider, parachute_sink_rate }]
  var base = Base(setup_over(terrain, fleet: fleet), calm)
  _ = base.launch(order(1, clinic: 2, aircraft: 1))
  base.advance(seconds)

  readings = List.filled_by(2, index => {
    place = base.flights()[0].pose.position + at(300.0, 0.0) * F64(index)
    WindReading { at: place, from: winds[index].0, speed: winds[index].1 }
  })

  base.set_weather(Weather { readings, gusts: 0.0 })
  forecast = base.forecast_grounding(0)
  base.open_parachute(0)
  advance_until(edit base, now => now.flights()[0].phase is not :parachuting)
  expect flights_with(base, :grounded(forecast)) == [0]
  expect base.flights()[0].pose.position == forecast.spot
  expect base.flights()[0].pose.altitude == terrain.height(forecast.spot)
}

// Returns an exercise at 300 s, with parcel 1 stranded on flight 0.
fn stranded() -> Base {
  var base = under_way(blowing(270.0, 10.0), 200)
  base.open_parachute(0)
  base.advance(100)
  base
}

// Checks that a fetch is refused for this reason, and changes nothing.
fn Base.expect_no_fetch(edit self, number: Size, reason: FlightRefusal) {
  before = copy @traffic
  @fetch_parcel(number) catch refusal {
    expect refusal == reason and @traffic == before
    return
  }

  panic("flight {number}'s parcel was fetched")
}

test "a stranded parcel is fetched, and delivered by another flight" {
  var base = stranded()
  grounding = base.expect_grounded(212, at(8685.69, 8120.61))
  expect base.launch(order(1)) fails :parcel_unavailable(:stranded)

  (before, seen) = (base.flights()[0], base.reports(0).size)
  base.fetch_parcel(0)
  expect base.reports(seen) == [
    Report {
      time: 300,
      flight: 0,
      parcel: ParcelId(1),
      event: :parcel_fetched,
      position: grounding.spot,
      energy: 2_385_000,
    },
  ]
  expect base.now() == 300 and base.flights() == [Status { ..before, cargo: :fetched }]

  expect base.launch(order(1, charged)) == 1
  base.advance(2000)
  expect_delivered(base, 1, metres_off: 0.1)
  expect times_of(base, :released) == [686]
  expect times_of(base, :parcel_landed(landing_of(base, 1))) == [695]
  expect times_of(base, :recovered) == [1390]
  expect base.reports(seen + 1).all(report => report.flight == 1)
  expect base.flights()[0] == Status { ..before, cargo: :fetched }
}

test "a parcel is fetched once its aircraft is grounded, and only once" {
  var base = under_way(blowing(270.0, 10.0), 100)
  base.expect_no_fetch(0, :not_grounded)
  base.advance(100)
  base.open_parachute(0)
  base.advance(11)
  base.expect_no_fetch(0, :not_grounded)

  base.advance(1)
  base.expect_no_fetch(1, :unknown_flight)
  base.fetch_parcel(0)
  base.expect_no_fetch(0, :cannot_fetch)
  expect base.recall(0) fails :not_outbound
  expect base.open_parachute(0) fails :not_flying
  expect base.forecast_grounding(0) fails :not_flying
}

test "a recalled drone's parcel can be fetched, and dropped by another flight" {
  var base = under_way(calm, 100)
  base.recall(0)
  base.advance(20)
  base.open_parachute(0)
  base.advance(21)
  grounding = base.expect_grounded(141, at(7039.13, 6148.21))
  base.fetch_parcel(0)

  _ = base.launch(order(1, charged))
  base.advance(1000)
  expect events_of(base, 0)
    == [:launched, :recalled, :parachute_opened, :grounded(grounding), :parcel_fetched]
  expect flights_with(base, :released) == [1] and times_of(base, :released) == [555]
}

test "nothing is fetched from an aircraft that's on its way home, or recovered" {
  var base = under_way(calm, 100)
  base.recall(0)
  for _ in 0..235 {
    base.expect_no_fetch(0, :not_grounded)
    base.advance(1)
  }

  expect times_of(base, :recovered) == [335]
  base.expect_no_fetch(0, :not_grounded)
  expect base.launch(order(1, charged)) == 1
}

test "a parcel that was lost with its aircraft is gone for good" {
  var base = launched(district(), calm, watt_hour)
  base.advance(3)
  expect times_of(base, :lost(:out_of_energy)) == [3]
  base.expect_no_fetch(0, :not_grounded)
  expect base.launch(order(1)) fails :parcel_unavailable(:lost)
}

test "a parcel that's stranded a second time is fetched from its second aircraft" {
  var base = stranded()
  grounding = base.expect_grounded(212, at(8685.69, 8120.61))
  base.fetch_parcel(0)
  _ = base.launch(order(1, charged))
  expect base.launch(order(1)) fails :parcel_unavailable(:in_flight)
  base.advance(200)
  base.open_parachute(1)
  base.advance(12)
  expect times_of(base, :grounded(grounding)) == [212, 512]

  base.expect_no_fetch(0, :cannot_fetch)
  expect base.launch(order(1)) fails :parcel_unavailable(:stranded)
  base.fetch_parcel(1)
  expect base.launch(order(1, charged)) == 2
  base.advance(1000)
  expect_delivered(base, 2, metres_off: 0.1)
  expect times_of(base, :released) == [898]
  expect times_of(base, :parcel_landed(landing_of(base, 2))) == [907]
  expect base.launch(order(1)) fails :parcel_unavailable(:dropped)
}

test "a fetch leaves the slot and the stack as they were" {
  var base = Base(district(), calm)
  for index, charge in [100, 200, 150] {
    _ = base.launch(order(u64(index + 1), charge * watt_hour))
  }

  base.advance(60)
  base.open_parachute(2)
  base.advance(40)
  expect base.reports(0).last() is some(Report { time: 91, flight: 2, event: :grounded(down), .. })
    and down.spot.distance_to(at(5332.65, 4771.31)) <= 0.1

  var undisturbed = copy base
  base.fetch_parcel(2)
  expect base.flights().map(flight => flight.phase) == [:approaching(0), :holding(1), :grounded]
  base.expect_no_fetch(1, :not_grounded)
  base.advance(300)
  undisturbed.advance(300)
  expect flights_with(base, :recovered) == [0, 1] and times_of(base, :recovered) == [206, 337]
  expect base.flights()[..2] == undisturbed.flights()[..2]
  expect base.reports(0).filter(report => report.event is not :parcel_fetched)
    == undisturbed.reports(0)
}

test "a parcel that was released can't be fetched from its aircraft, even while it's falling" {
  parachute = Parachute { ..paper_chute, sink_rate: 2.0 }
  var base = launched(Setup { ..district(), parachute }, calm, full)
  advance_until(edit base, now => now.flights()[0].cargo is :falling(_))
  base.open_parachute(0)
  base.expect_no_fetch(0, :not_grounded)
  base.advance(13)
  expect base.flights() is [Status { phase: :grounded, cargo: :falling(_), .. }]
  base.expect_no_fetch(0, :cannot_fetch)

  base.advance(60)
  expect base.flights()[0].cargo is :landed(_)
  base.expect_no_fetch(0, :cannot_fetch)
  expect base.launch(order(1)) fails :parcel_unavailable(:dropped)
}

test "a parcel that's fetched after its flight gave up has three more passes" {
  var base = launched_to_shielded_clinic(charged)
  base.advance(630)
  base.open_parachute(0)
  advance_until(edit base, now => now.flights()[0].phase is :grounded)
  base.fetch_parcel(0)
  _ = base.launch(order(1, charged))
  base.advance(2000)
  expect flights_with(base, :gave_up) == [0, 1] and events_of(base, 1) == fruitless_trip
}

test "a fetched parcel can go to another clinic, on another type of aircraft" {
  setup = setup_over(plain())
  var base = launched(setup, calm, full)
  base.advance(100)
  base.open_parachute(0)
  base.advance(20)
  base.fetch_parcel(0)
  _ = base.launch(order(1, clinic: 1, aircraft: 1))
  base.advance(1000)
  expect base.flights()[1].cargo is :landed(landing)
    and landing.spot.distance_to(setup.clinics[1].at) <= 0.1
}

expect "{FlightRefusal.not_flying}" == "that aircraft isn't flying"
expect "{FlightRefusal.too_low}" == "that aircraft is too low for its parachute"
expect "{FlightRefusal.unknown_flight}" == "there's no such flight"
expect "{FlightRefusal.not_outbound}" == "that flight isn't outbound"
expect "{FlightRefusal.not_grounded}" == "that aircraft isn't grounded"
expect "{FlightRefusal.cannot_fetch}" == "that parcel can't be fetched"

type Choice = Int where 0 <= it <= 2
type Wait = Int where 1 <= it <= 4

// Something that the trainer does. There are few parcels, so that orders often repeat one.
type Action =
  | send(Choice, Choice, Choice)
  | change_weather(Bearing, Choice, Choice)
  | storm(Bearing, WindSpeed)
  | wait_minutes(Wait)

// Advances by a second, and checks what the trainer sees of it. Parcel n flies in the fleet's type
// n, counting round.
fn Base.advance_checked(edit self) {
  (before, seen) = (@flights(), @traffic.reports.size)
  @advance(1)
  after = @flights()
  for number, was in before {
    model = @fleet[Int(u64(was.parcel)) % @fleet.size]
    @expect_flown_within_limits(model, was, after[number])
    @expect_changes_reported(number, was, after[number], @reports(seen))
  }
}

fn Base.expect_flown_within_limits(self, model: Performance, was: Status, now: Status) {
  if was.has_ended() {
    expect (now.phase, now.pose, now.energy) == (was.phase, was.pose, was.energy)
    return
  }

  if was.phase is :parachuting {
    @expect_drifted(model, was, now)
    return
  }

  if now.phase is :lost(:out_of_energy) {
    expect now.pose == was.pose and now.energy == 0
    expect was.energy < model.cruise_power + model.climb_power
    return
  }

  expect turn_between(was.pose.heading, now.pose.heading).abs() <= model.turn_rate + 1e-9
  climb = now.pose.altitude - was.pose.altitude
  expect -model.descent_rate - 1e-9 <= climb <= model.climb_rate + 1e-9
  power = F64(model.cruise_power) + F64(model.climb_power) * max(climb, 0.0) / model.climb_rate
  expect F64(was.energy - now.energy).is_near(power + 0.5, 0.51)

  from = was.pose.position
  to = from + toward(now.pose.heading) * model.airspeed + @sky.wind.actual(from, @now())
  if now.phase is :recovered {
    station = @airfield.station
    expect now.pose.position == station.at
    sideways = station.at.nearest_between(from, to).distance_to(station.at)
    upward = now.pose.altitude - @sky.airspace.ground.height(station.at) - station.wire_height
    expect sideways.hypot(upward) <= station.catch_radius
    expect from.distance_to(to) <= station.max_catch_speed + 1e-6
  } else {
    expect now.pose.position.distance_to(to) < 1e-6
  }
}

fn Status.has_ended(self) -> Bool { @phase is :recovered | :lost(_) | :grounded }

fn Base.expect_drifted(self, model: Performance, was: Status, now: Status) {
  expect (now.pose.heading, now.energy) == (was.pose.heading, was.energy)
  seconds = (was.pose.altitude - now.pose.altitude) / model.parachute_sink_rate
  drift = @sky.wind.actual(was.pose.position, @now()) * seconds
  expect now.pose.position.distance_to(was.pose.position + drift) < 1e-4

  height = now.pose.altitude - @sky.airspace.ground.height(now.pose.position)
  if now.phase is :parachuting {
    expect seconds.is_near(1.0, 1e-9) and height > 0.0
  } else {
    expect now.phase == :grounded and -1e-6 <= seconds <= 1.0 + 1e-6 and height == 0.0
  }
}

// Replays a second's reports on a flight's old status, which has to lead to its new one.
fn Base.expect_changes_reported(self, number: Size, was: Status, now: Status, reports: [Report]) {
  var phase = was.phase, is_aboard = was.cargo is :aboard, is_down = was.cargo is :landed(_)
  var is_fetched = was.cargo is :fetched
  for report in reports {
    if report.flight != number { continue }
    expect (report.time, report.parcel) == (@now(), now.parcel)
    expect (report.position, report.energy) == (now.pose.position, now.energy)

    match (report.event, phase) {
      (:released, :outbound) => (phase, is_aboard) = (:returning, false)
      (:drop_called_off, :outbound) => {}
      (:gave_up, :outbound) => {
        expect events_of(self, number).count(event => event is :drop_called_off) == 3
        phase = :returning
      }
      (:parcel_landed(landing), _) => {
        expect not is_down and now.cargo == :landed(landing)
        is_down = true
      }
      (:turned_back(estimate), :outbound) => {
        expect now.energy_to_home == estimate
        phase = :returning
      }
      (:joined_stack(level), :returning) => phase = :holding(level)
      (:given_slot, :holding(level)) => phase = :approaching(level)
      (:missed_recovery(_), :approaching(level)) => phase = :holding(level)
      (:recovered, :approaching(_)) => phase = :recovered
      (:lost(why), :outbound | :returning | :holding(_) | :approaching(_)) => phase = :lost(why)
      (:recalled, :outbound) => phase = :returning
      (:parachute_opened, :outbound | :returning | :holding(_) | :approaching(_)) =>
        phase = :parachuting
      (:grounded(grounding), :parachuting) => {
        expect grounding.spot == now.pose.position
        expect grounding.distance_from_station == grounding.spot.distance_to(@airfield.station.at)
        phase = :grounded
      }
      (:parcel_fetched, :grounded) => {
        expect is_aboard
        (is_aboard, is_fetched) = (false, true)
      }
      else => panic("{report.event} can't happen to a flight that's {phase}")
    }
  }

  expect (phase, is_aboard, is_down) == (now.phase, now.cargo is :aboard, now.cargo is :landed(_))
  expect is_fetched == (now.cargo is :fetched)
}

fn Base.finish_checked(edit self) {
  while @flights().any(flight => not flight.has_ended()) { @advance_checked() }
}

test "a battery that runs out in the second of the catch leaves the aircraft short of the wire" {
  var rehearsal = Base(setup_over(plain()), calm), base = copy rehearsal
  _ = rehearsal.launch(order(0, energy: 200_000))
  rehearsal.finish_checked()
  just_enough = 200_000 - rehearsal.flights()[0].energy

  (short_by, ending) = each<(Int, Phase)>((0, :recovered), (1, :lost(:out_of_energy)))
  _ = base.launch(order(0, energy: just_enough - short_by))
  base.finish_checked()
  last = base.reports(0).last() else panic("it was launched")
  expect base.now() == rehearsal.now() and base.flights()[0].phase == ending
  expect (last.position == home().at) == (ending is :recovered)
}

test "an aircraft that's launched on an empty battery goes nowhere" {
  var base = Base(setup_over(plain()), calm)
  _ = base.launch(order(0, energy: 0))
  base.finish_checked()
  expect base.flights()[0].pose.position == home().at
}

test "an aircraft that's caught high on a wide wire doesn't drop onto it" {
  station = Station { ..home(), bearings: [90.0], catch_radius: 15.0, max_catch_speed: 100.0 }
  var base = Base(setup_over(plain(), station: station), calm)
  _ = base.launch(order(0))
  advance_until(
    edit base,
    now => now.slot_holder() == 0 and now.flights()[0].pose.altitude < 1560.0,
  )

  // This tailwind brings the wire sooner than the aircraft can come down to it.
  base.set_weather(blowing(270.0, 35.0))
  base.finish_checked()
  expect base.flights()[0].phase == :recovered and base.flights()[0].pose.altitude > 1512.0
}

test "an aircraft that's caught doesn't hit the bank behind the wire" {
  bank = map_of(place => 1500.0 + 0.07 * (place.east - 2800.0).clamp(0.0, 400.0))
  station = Station { ..one_way(60.0).station, at: at(2800.0, 2800.0), wire_height: 2.0 }
  model = Performance { ..glider, airspeed: 50.0, climb_rate: 6.0, descent_rate: 6.0 }
  setup = setup_over(bank, station: station, fleet: [model])
  var base = Base(setup, blowing(270.0, F64(each(0..8))))
  _ = base.launch(order(0))
  base.finish_checked()
  expect base.flights()[0].phase == :recovered
}

// Replays the reports, to check that they tell a story in which the slot and the parcels are never
// used twice over, and that it ends where the flights are.
fn Base.expect_consistent_reports(self) {
  var holder: Size? = none, released = Set<ParcelId>(), landed = Set<ParcelId>()
  var away = Set<ParcelId>()
  for report in @reports(0) {
    if report.event is :launched { expect away.add(report.parcel) }
    if report.event is :recovered | :parcel_fetched and not released.has(report.parcel) {
      _ = away.swap_remove(report.parcel)
    }

    match report.event {
      :given_slot => expect replace(edit holder, report.flight) is none
      :recovered | :missed_recovery(_) => expect holder.take() == report.flight
      :lost(_) | :parachute_opened => if holder == report.flight { holder = none }
      :launched | :parcel_fetched => expect not released.has(report.parcel)
      :released => expect released.add(report.parcel)
      :parcel_landed(_) => expect released.has(report.parcel) and landed.add(report.parcel)
      :drop_called_off
        | :gave_up
        | :turned_back(_)
        | :recalled
        | :joined_stack(_)
        | :grounded(_) => {}
    }
  }

  expect holder == @slot_holder()
  expect released.size == @flights().count(flight => flight.cargo is :falling(_) | :landed(_))
  expect landed.size == @flights().count(flight => flight.cargo is :landed(_))
}

fn mixed_fleet_over_hills() -> Base {
  nimble = Performance {
    ..freighter,
    airspeed: 22.0,
    turn_rate: 35.0,
    climb_rate: 5.0,
    parachute_sink_rate: 1.5,
  }

  Base(setup_over(hills(), fleet: [glider, nimble]), calm)
}

fn Base.act(edit self, action: Action) {
  match action {
    :send(parcel, clinic, charge) => {
      energy = [50_000, 800_000, 1_500_000][charge]
      _ = @launch(order(u64(parcel), energy, clinic, parcel % 2)) catch :parcel_unavailable(_)
          | :no_way_home {
        return
      }
    }
    :change_weather(from, speed, gusts) =>
      @set_weather(blowing(from, F64(speed) * 9.0, F64(gusts) * 6.0))
    :storm(from, speed) => @set_weather(blowing(from, speed, gusts: speed))
    :wait_minutes(minutes) => for _ in 0..minutes * 60 { @advance_checked() }
  }
}

fn Base.expect_orderly_end(edit self) {
  deadline = @now() + 4000
  @finish_checked()
  expect @now() <= deadline
  @expect_consistent_reports()
}

test "whatever the trainer does, the limits hold, the reports agree and every flight ends" (
  actions: [Action; 12],
) {
  set_time_limit(120s)
  var base = mixed_fleet_over_hills()
  for action in actions { base.act(action) }
  base.expect_orderly_end()
}

type Number = Int where 0 <= it <= 4
type Command = recall(Number) | open_parachute(Number) | bring_down_slot_holder | fetch(Number)

// Gives a command, which has to move nothing, and to report all that it changes.
fn Base.command_checked(edit self, command: Command) {
  (before, seen, time) = (@flights(), @reports(0).size, @now())
  {
    match command {
      :recall(number) => @recall(number)
      :open_parachute(number) => @open_parachute(number)
      :bring_down_slot_holder => if @slot_holder() is some(number) { @open_parachute(number) }
      :fetch(number) => @fetch_parcel(number)
    }
  } catch _ {
    expect @flights() == before and @reports(seen).is_empty()
  }

  after = @flights()
  expect @now() == time and after.size == before.size
  expect @slot_holder() is not none or not after.any(flight => flight.phase is :holding(_))
  for number, was in before {
    now = after[number]
    expect (now.pose, now.energy) == (was.pose, was.energy)
    expect now.cargo == was.cargo or (command == :fetch(number) and now.cargo is :fetched)
    @expect_changes_reported(number, was, now, @reports(seen))
  }
}

test "the same holds whatever the operator commands meanwhile" (turns: [(Action, Command); 6]) {
  set_time_limit(120s)
  var base = mixed_fleet_over_hills()

  // Two of these turn back at once, so there's soon a stack to give commands to.
  for parcel, energy in [1_500_000, 290_000, 280_000, 1_200_000] {
    _ = base.launch(order(u64(parcel), energy, aircraft: parcel % 2))
  }

  base.act(:wait_minutes(1))
  for (action, command) in turns {
    base.act(action)
    base.command_checked(command)
  }

  base.expect_orderly_end()
}

// Works out from a flight's reports alone why a fetch from it would be refused.
fn Base.expected_fetch_refusal(self, number: Size) -> FlightRefusal? {
  events = events_of(self, number)
  if events.is_empty() { return :unknown_flight }
  if not events.any(event => event is :grounded(_)) { return :not_grounded }
  if events.has(:released) or events.has(:parcel_fetched) { :cannot_fetch } else { none }
}

// Works out where a parcel is from its reports alone. That's none if it's at the base.
fn Base.expected_whereabouts(self, parcel: ParcelId) -> Whereabouts? {
  var place: Whereabouts? = none
  for report in @reports(0) {
    if report.parcel != parcel { continue }
    match report.event {
      :launched => place = :in_flight
      :released => return :dropped
      :lost(_) => place = :lost
      :grounded(_) => place = :stranded
      :recovered | :parcel_fetched => place = none
      else => {}
    }
  }

  place
}

fn Base.send_checked(edit self, parcel: u64) {
  expected = @expected_whereabouts(ParcelId(parcel))
  _ = @launch(order(parcel, charged)) catch :parcel_unavailable(place) {
    expect expected == place
    return
  }

  expect expected is none
}

// How many times ten seconds pass.
type Spell = Int where 0 <= it <= 5

test "however often parcels are put down, fetched and sent, each is where its reports say" (
  turns: [(Spell, Command); 16],
) {
  // The clinic is so near that some parcels are released before their aircraft are put down.
  clinics: List<Clinic> = [Clinic { at: at(6500.0, 5000.0), zone_radius: 25.0 }]
  var base = Base(Setup { ..district(), clinics }, calm)
  for parcel in 0..3 {
    base.send_checked(u64(parcel))
    base.advance(10)
  }

  base.open_parachute(0)
  for (spell, command) in turns {
    for _ in 0..spell * 10 { base.advance_checked() }
    if command is :fetch(number) and base.expected_fetch_refusal(number) is some(reason) {
      base.expect_no_fetch(number, reason)
    } else {
      base.command_checked(command)
      if command is :fetch(number) { expect base.flights()[number].cargo is :fetched }
    }

    for parcel in 0..3 { base.send_checked(u64(parcel)) }
  }

  base.expect_orderly_end()
}

test "advancing in one call is the same as advancing second by second" {
  var whole = Base(setup_over(hills()), blowing(30.0, 9.0, gusts: 7.0))
  for parcel in 0..3 { _ = whole.launch(order(u64(parcel), clinic: parcel)) }
  var stepped = copy whole
  whole.advance(1200)
  for _ in 0..1200 { stepped.advance(1) }
  expect whole.reports(0) == stepped.reports(0) and whole.flights() == stepped.flights()
}
