// When a drone turns back by itself, and what happens when the operator recalls it.

import ../outdrop { Base, FlightRefusal }
import ../src/flight { Event }
import ../src/samples { blowing, calm, glider, hills, needles, plain }
import ../src/traffic { Report }
import ./helpers {
  advance_until, charged, events_of, flights_with, fruitless_trip, full, launched,
  launched_to_shielded_clinic, margin_of, one_way, order, setup_over, times_of, under_way,
  watt_hour,
}

const recalled_trip: List<Event> = [:launched, :recalled, :joined_stack(0), :given_slot, :recovered]

test "a drone turns back in the very second that its margin goes" {
  var base = Base(setup_over(hills()), blowing(250.0, 12.0))
  _ = base.launch(order(1, energy: 900_000, clinic: 2))
  while base.flights()[0].phase is :outbound {
    expect margin_of(base.flights()[0], glider) >= 0
    base.advance(1)
  }

  expect base.now() > 60 and margin_of(base.flights()[0], glider) < 0
  expect base.reports(1) is [Report { event: :turned_back(:joules(needed)), time, .. }]
    and time == base.now()
    and base.flights()[0].energy_to_home == :joules(needed)
}

test "a margin of exactly nothing is enough to go on, and a joule less isn't" {
  var base = Base(setup_over(plain()), calm)
  _ = base.launch(order(0))
  just_enough = full - margin_of(base.flights()[0], glider)
  _ = base.launch(order(1, energy: just_enough))
  _ = base.launch(order(2, energy: just_enough - 1))
  expect base.flights().map(flight => flight.phase) == [:outbound, :outbound, :returning]
}

test "a change of weather turns a drone back at once, and for good" {
  var base = launched(setup_over(plain()), calm, full)
  base.advance(150)
  base.set_weather(blowing(270.0, 30.0))
  expect events_of(base, 0) == [:launched, :turned_back(:no_way_home)]
  base.set_weather(calm)
  base.advance(600)
  expect events_of(base, 0)[2..] == [:joined_stack(0), :given_slot, :recovered]
}

test "a tailwind that's too strong for the wire turns a drone back, to be caught if it drops" {
  var base = launched(one_way(), calm, full)
  base.set_weather(blowing(270.0, 8.0))
  expect events_of(base, 0) == [:launched, :turned_back(:no_way_home)]
  expect base.launch(order(2)) fails :no_way_home
  advance_until(edit base, now => flights_with(now, :missed_recovery(:too_fast)) == [0])
  base.set_weather(calm)
  base.advance(600)
  expect flights_with(base, :recovered) == [0]
}

test "a tailwind that's too strong for the glide turns a drone back, whatever the wire can take" {
  // The glide falls 1 in 13.3, so at 4 m/s down it can be kept to at up to 53 m/s.
  var base = launched(one_way(max_catch_speed: 200.0), calm, 100_000_000)
  base.set_weather(blowing(270.0, 25.5))
  expect events_of(base, 0) == [:launched, :turned_back(:no_way_home)]
  expect base.launch(order(2, energy: 100_000_000)) fails :no_way_home
}

test "a tailwind that the wire and the glide can just take turns nobody back" {
  (max_catch_speed, tailwind) = each((35.0, 6.9), (200.0, 25.0))
  var base = launched(one_way(max_catch_speed), blowing(270.0, tailwind), 100_000_000)
  base.advance(10_000)
  expect events_of(base, 0)
    is [:launched, :released, :parcel_landed(_), :joined_stack(0), :given_slot, :recovered]
}

test "a recalled drone brings its parcel home, and that can be sent again" {
  var base = under_way(calm, 100)
  base.recall(0)
  expect times_of(base, :recalled) == [100] and base.flights()[0].phase == :returning
  expect base.recall(0) fails :not_outbound
  expect base.recall(1) fails :unknown_flight
  expect base.launch(order(1)) fails :parcel_unavailable(:in_flight)

  base.advance(235)
  expect events_of(base, 0) == recalled_trip
  expect times_of(base, :joined_stack(0)) == [184] and times_of(base, :recovered) == [335]
  flight = base.flights()[0]
  expect flight.cargo is :aboard and (F64(flight.energy) / F64(watt_hour)).is_near(636.7, 0.05)
  expect base.recall(0) fails :not_outbound
  expect base.launch(order(1)) == 1
}

test "a drone can be recalled from the catapult until the second before its release" {
  (recalled_at, recovered_at) = each((0, 206), (413, 959))
  var base = under_way(calm, recalled_at)
  base.recall(0)
  base.advance(1000)
  expect events_of(base, 0) == recalled_trip and times_of(base, :recovered) == [recovered_at]
}

test "it's too late to recall a drone in the second of its release" {
  var base = under_way(calm, 414)
  expect times_of(base, :released) == [414]
  expect base.recall(0) fails :not_outbound
}

test "a drone that's recalled on its third pass neither gives up nor turns back" {
  var base = launched_to_shielded_clinic(charged)
  base.advance(625)
  base.recall(0)
  base.set_weather(blowing(270.0, 30.0))
  base.set_weather(blowing(270.0, 12.0))
  base.advance(1000)
  expect events_of(base, 0)[..3] == fruitless_trip[..3]
  expect events_of(base, 0)[3..] == recalled_trip[1..]
}

test "a recalled drone flies home just as one that turned back at that moment" {
  weather = blowing(250.0, 10.0, gusts: 4.0)
  var recalled = Base(setup_over(if each(false, true) { hills() } else { needles() }), weather)
  _ = recalled.launch(order(1, clinic: 2))
  recalled.advance(each(0..8) * 45)

  // A gale that's gone before any time has passed does nothing but turn it back.
  var turned = copy recalled
  turned.set_weather(blowing(0.0, 90.0))
  turned.set_weather(weather)
  recalled.recall(0)
  for _ in 0..80 {
    expect recalled.flights() == turned.flights()
    recalled.advance(10)
    turned.advance(10)
  }

  expect recalled.flights()[0].phase == :recovered
}

expect "{FlightRefusal.unknown_flight}" == "there's no such flight"
expect "{FlightRefusal.not_outbound}" == "that flight isn't outbound"
