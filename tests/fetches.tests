// Fetching a stranded parcel, and sending it again.

import ../outdrop { Base, FlightRefusal, Setup, Status }
import ../src/flight { ParcelId }
import ../src/parachute { Parachute }
import ../src/samples { at, blowing, calm, paper_chute, plain }
import ../src/traffic { Report }
import ./helpers {
  advance_until, charged, district, events_of, expect_delivered, expect_grounded, expect_no_fetch,
  flights_with, fruitless_trip, full, landing_of, launched, launched_to_shielded_clinic, order,
  setup_over, times_of, under_way, watt_hour,
}

// Returns an exercise at 300 s, with parcel 1 stranded on flight 0.
fn stranded() -> Base {
  var base = under_way(blowing(270.0, 10.0), 200)
  base.open_parachute(0)
  base.advance(100)
  base
}

test "a stranded parcel is fetched, and delivered by another flight" {
  var base = stranded()
  grounding = expect_grounded(base, 212, at(8685.69, 8120.61))
  expect base.launch(order(1)) fails :parcel_unavailable(:stranded)

  (before, seen) = (base.flights()[0], base.reports(0).size)
  base.fetch_parcel(0)
  expect base.reports(seen) == [
    Report {
      time: 300,
      flight: 0,
      parcel: ParcelId(1),
      event: :parcel_fetched,
      position: grounding.spot,
      energy: 2_385_000,
    },
  ]
  expect base.now() == 300 and base.flights() == [Status { ..before, cargo: :fetched }]

  expect base.launch(order(1, charged)) == 1
  base.advance(2000)
  expect_delivered(base, 1, metres_off: 0.1)
  expect times_of(base, :released) == [686]
  expect times_of(base, :parcel_landed(landing_of(base, 1))) == [695]
  expect times_of(base, :recovered) == [1390]
  expect base.reports(seen + 1).all(report => report.flight == 1)
  expect base.flights()[0] == Status { ..before, cargo: :fetched }
}

test "a parcel is fetched once its aircraft is grounded, and only once" {
  var base = under_way(blowing(270.0, 10.0), 100)
  expect_no_fetch(edit base, 0, :not_grounded)
  base.advance(100)
  base.open_parachute(0)
  base.advance(11)
  expect_no_fetch(edit base, 0, :not_grounded)

  base.advance(1)
  expect_no_fetch(edit base, 1, :unknown_flight)
  base.fetch_parcel(0)
  expect_no_fetch(edit base, 0, :cannot_fetch)
  expect base.recall(0) fails :not_outbound
  expect base.open_parachute(0) fails :not_flying
  expect base.forecast_grounding(0) fails :not_flying
}

test "a recalled drone's parcel can be fetched, and dropped by another flight" {
  var base = under_way(calm, 100)
  base.recall(0)
  base.advance(20)
  base.open_parachute(0)
  base.advance(21)
  grounding = expect_grounded(base, 141, at(7039.13, 6148.21))
  base.fetch_parcel(0)

  _ = base.launch(order(1, charged))
  base.advance(1000)
  expect events_of(base, 0)
    == [:launched, :recalled, :parachute_opened, :grounded(grounding), :parcel_fetched]
  expect flights_with(base, :released) == [1] and times_of(base, :released) == [555]
}

test "nothing is fetched from an aircraft that's on its way home, or recovered" {
  var base = under_way(calm, 100)
  base.recall(0)
  for _ in 0..235 {
    expect_no_fetch(edit base, 0, :not_grounded)
    base.advance(1)
  }

  expect times_of(base, :recovered) == [335]
  expect_no_fetch(edit base, 0, :not_grounded)
  expect base.launch(order(1, charged)) == 1
}

test "a parcel that was lost with its aircraft is gone for good" {
  var base = launched(district(), calm, watt_hour)
  base.advance(3)
  expect times_of(base, :lost(:out_of_energy)) == [3]
  expect_no_fetch(edit base, 0, :not_grounded)
  expect base.launch(order(1)) fails :parcel_unavailable(:lost)
}

test "a parcel that's stranded a second time is fetched from its second aircraft" {
  var base = stranded()
  grounding = expect_grounded(base, 212, at(8685.69, 8120.61))
  base.fetch_parcel(0)
  _ = base.launch(order(1, charged))
  expect base.launch(order(1)) fails :parcel_unavailable(:in_flight)
  base.advance(200)
  base.open_parachute(1)
  base.advance(12)
  expect times_of(base, :grounded(grounding)) == [212, 512]

  expect_no_fetch(edit base, 0, :cannot_fetch)
  expect base.launch(order(1)) fails :parcel_unavailable(:stranded)
  base.fetch_parcel(1)
  expect base.launch(order(1, charged)) == 2
  base.advance(1000)
  expect_delivered(base, 2, metres_off: 0.1)
  expect times_of(base, :released) == [898]
  expect times_of(base, :parcel_landed(landing_of(base, 2))) == [907]
  expect base.launch(order(1)) fails :parcel_unavailable(:dropped)
}

test "a fetch leaves the slot and the stack as they were" {
  var base = Base(district(), calm)
  for index, charge in [100, 200, 150] {
    _ = base.launch(order(u64(index + 1), charge * watt_hour))
  }

  base.advance(60)
  base.open_parachute(2)
  base.advance(40)
  expect base.reports(0).last() is some(Report { time: 91, flight: 2, event: :grounded(down), .. })
    and down.spot.distance_to(at(5332.65, 4771.31)) <= 0.1

  var undisturbed = copy base
  base.fetch_parcel(2)
  expect base.flights().map(flight => flight.phase) == [:approaching(0), :holding(1), :grounded]
  expect_no_fetch(edit base, 1, :not_grounded)
  base.advance(300)
  undisturbed.advance(300)
  expect flights_with(base, :recovered) == [0, 1] and times_of(base, :recovered) == [206, 337]
  expect base.flights()[..2] == undisturbed.flights()[..2]
  expect base.reports(0).filter(report => report.event is not :parcel_fetched)
    == undisturbed.reports(0)
}

test "a parcel that was released can't be fetched from its aircraft, even while it's falling" {
  parachute = Parachute { ..paper_chute, sink_rate: 2.0 }
  var base = launched(Setup { ..district(), parachute }, calm, full)
  advance_until(edit base, now => now.flights()[0].cargo is :falling(_))
  base.open_parachute(0)
  expect_no_fetch(edit base, 0, :not_grounded)
  base.advance(13)
  expect base.flights() is [Status { phase: :grounded, cargo: :falling(_), .. }]
  expect_no_fetch(edit base, 0, :cannot_fetch)

  base.advance(60)
  expect base.flights()[0].cargo is :landed(_)
  expect_no_fetch(edit base, 0, :cannot_fetch)
  expect base.launch(order(1)) fails :parcel_unavailable(:dropped)
}

test "a parcel that's fetched after its flight gave up has three more passes" {
  var base = launched_to_shielded_clinic(charged)
  base.advance(630)
  base.open_parachute(0)
  advance_until(edit base, now => now.flights()[0].phase is :grounded)
  base.fetch_parcel(0)
  _ = base.launch(order(1, charged))
  base.advance(2000)
  expect flights_with(base, :gave_up) == [0, 1] and events_of(base, 1) == fruitless_trip
}

test "a fetched parcel can go to another clinic, on another type of aircraft" {
  setup = setup_over(plain())
  var base = launched(setup, calm, full)
  base.advance(100)
  base.open_parachute(0)
  base.advance(20)
  base.fetch_parcel(0)
  _ = base.launch(order(1, clinic: 1, aircraft: 1))
  base.advance(1000)
  expect base.flights()[1].cargo is :landed(landing)
    and landing.spot.distance_to(setup.clinics[1].at) <= 0.1
}

expect "{FlightRefusal.not_grounded}" == "that aircraft isn't grounded"
expect "{FlightRefusal.cannot_fetch}" == "that parcel can't be fetched"
