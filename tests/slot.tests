// Who is given a level of the stack and the recovery slot, and how the holder uses that.

import ../outdrop { Base, Setup }
import ../src/aircraft { Performance }
import ../src/samples { blowing, calm, courier, home, plain }
import ../src/station { Station }
import ../src/traffic { Report }
import ../src/vector { Bearing }
import ./helpers {
  advance_until, charged, events_of, flights_with, full, launched, level_example, one_way, order,
  setup_over, times_of,
}

test "the slot goes by endurance, and not by energy or launch order" {
  var base = Base(setup_over(plain()), calm)
  _ = base.launch(order(0, energy: 2_900_000))
  _ = base.launch(order(1, energy: 2_500_000))
  _ = base.launch(order(2, energy: 3_000_000, aircraft: 1))
  _ = base.launch(order(3, energy: 2_700_000))
  base.advance(1500)
  expect flights_with(base, :given_slot) == [2, 1, 3, 0]
  expect flights_with(base, :recovered) == [2, 1, 3, 0]
}

test "a tie for the slot goes to the earlier launch" {
  var base = Base(setup_over(plain()), calm)
  _ = base.launch(order(0))
  _ = base.launch(order(1))
  advance_until(edit base, now => now.slot_holder() is not none)
  expect base.flights()[0].energy == base.flights()[1].energy
  expect base.flights().map(flight => flight.phase) == [:approaching(0), :holding(1)]
}

test "a later arrival with less endurance goes next, but doesn't take the slot away" {
  var base = Base(setup_over(plain()), calm)
  for parcel in [0, 1, 2] {
    _ = base.launch(order(u64(parcel), energy: full - parcel * 500_000))
    base.advance(20)
  }

  base.advance(1500)
  expect flights_with(base, :given_slot) == [0, 2, 1]
}

test "the slot passes on in the second that its holder is lost" {
  var base = Base(setup_over(plain()), calm)
  for parcel in 0..2 {
    _ = base.launch(order(u64(parcel), energy: 60_000 + parcel * 200_000))
  }

  advance_until(edit base, now => now.slot_holder() == 0)
  advance_until(edit base, now => now.slot_holder() != 0)
  expect base.slot_holder() == 1 and base.flights()[0].phase == :lost(:out_of_energy)
}

test "a level is used again once its aircraft has been recovered" {
  var base = Base(setup_over(plain()), calm)
  _ = base.launch(order(0))
  _ = base.launch(order(1))
  base.advance(170)
  _ = base.launch(order(2))
  base.advance(1500)
  expect flights_with(base, :joined_stack(0)) == [0, 2]
    and flights_with(base, :joined_stack(1)) == [1]
}

test "after a miss the slot is offered afresh" {
  var base = Base(one_way(), calm)
  for (parcel, energy) in [(0, full), (1, 2_000_000)] {
    // Each is launched in a lull, and turned back at once by the tailwind.
    base.set_weather(calm)
    _ = base.launch(order(u64(parcel), energy))
    base.set_weather(blowing(270.0, 10.0))
    base.advance(30)
  }

  advance_until(edit base, now => flights_with(now, :missed_recovery(:too_fast)) == [0])
  expect base.slot_holder() == 1 and base.flights()[0].phase == :holding(0)

  base.set_weather(calm)
  base.advance(600)
  expect flights_with(base, :recovered) == [1, 0]
}

test "a crosswind that wavers by two degrees doesn't keep a drone from landing" {
  var base = Base(setup_over(plain()), calm)
  _ = base.launch(order(0))
  for minute in 0..90 {
    base.set_weather(blowing(if minute % 2 == 0 { 359.0 } else { 1.0 }, 5.0))
    base.advance(60)
  }

  expect events_of(base, 0)[3..] == [:joined_stack(0), :given_slot, :recovered]
}

type Pause = Int where 1 <= it <= 90

test "however a light wind shifts, the slot's holder is caught or misses within five minutes" (
  winds: [Bearing; 4],
  pause: Pause,
) {
  station = Station { ..home(), bearings: [0.0, 90.0, 180.0, 270.0] }
  var base = Base(setup_over(plain(), station: station), calm)
  _ = base.launch(order(0))
  advance_until(edit base, now => now.slot_holder() == 0)
  seen = base.reports(0).size
  for second in 0..300 {
    base.set_weather(blowing(winds[second / pause % 4], 6.0))
    base.advance(1)
  }

  expect base.reports(seen) is [Report { event: :recovered | :missed_recovery(_), .. }, ..]
}

test "the slot's holder changes to the other gate if the wind rules out its own" {
  var base = Base(setup_over(plain()), blowing(90.0, 10.0))
  _ = base.launch(order(0))
  advance_until(edit base, now => now.slot_holder() == 0)
  base.advance(20)
  base.set_weather(blowing(270.0, 10.0))
  base.advance(300)
  expect events_of(base, 0)[4..] == [:given_slot, :recovered]
}

test "an overloaded stack saves fewer aircraft" {
  (sent, saved) = each((12, 12), (20, 7), (30, 5))
  var base = Base(level_example(), blowing(0.0, 0.0))
  for parcel in 0..sent { _ = base.launch(order(u64(parcel), 1_440_000)) }

  // Nothing keeps them apart on the way.
  base.advance(200)
  flights = base.flights()
  expect flights.all(flight => flight.pose == flights[0].pose)

  base.advance(3000)
  expect flights_with(base, :recovered).size == saved
  expect flights_with(base, :lost(:out_of_energy)).size == sent - saved
}

test "an aircraft that's blown away keeps the slot, and the one behind it is lost" {
  slow = Performance { ..courier, airspeed: 18.0, cruise_power: 300 }
  var base =
    launched(Setup { ..level_example(), fleet: [courier, slow] }, blowing(90.0, 5.0), charged)
  base.recall(base.launch(order(2, 1_440_000, aircraft: 1)))
  base.advance(60)
  base.set_weather(blowing(90.0, 20.0))
  base.advance(5000)
  expect events_of(base, 1)
    == [:launched, :recalled, :joined_stack(0), :given_slot, :lost(:out_of_energy)]
  expect flights_with(base, :given_slot) == [1] and times_of(base, :given_slot) == [1]
  expect flights_with(base, :joined_stack(1)) == [0] and times_of(base, :joined_stack(1)) == [1054]
  expect flights_with(base, :lost(:out_of_energy)) == [0, 1]
  expect times_of(base, :lost(:out_of_energy)) == [4140, 4740]
}
