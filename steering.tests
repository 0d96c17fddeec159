// Where the autopilot steers: past the wire, along a run, and round the stack.

import ./example { large_map, send }
import ./outdrop { Base, Setup }
import ./src/flight { Event }
import ./src/samples { at, blowing, calm }
import ./src/station { Station, WireHeight }
import ./src/weather { Weather }

fn launched(setup: Setup, weather: Weather) -> Base {
  var base = Base(setup, weather) catch _ { panic("the approaches are clear") }
  _ = send(edit base)
  base
}

fn events(base: Base) -> List<Event> { base.reports(0).map(report => report.event) }

fn times_of(base: Base, event: Event) -> List<Size> {
  base.reports(0).filter(report => report.event == event).map(report => report.time)
}

test "over level ground, a lone flight's estimate and its time leave no room for caution" {
  (weather, estimate, seconds) = each((calm, 204_587, 760), (blowing(80.0, 8.0), 220_063, 820))
  var base = launched(large_map(at(9000.0, 7000.0), _ => 1500.0), weather)
  expect base.flights()[0].energy_to_home == :joules(estimate)
  base.advance(1000)
  expect times_of(base, :recovered) == [seconds]
}

// Returns a setup whose ground rises by this slope for 400 m east of the wire.
fn before_bank(wire_height: WireHeight, slope: F64) -> Setup {
  setup = large_map(at(9000.0, 7000.0), place => {
    1500.0 + slope * (place.east - 2000.0).clamp(0.0, 400.0)
  })

  Setup { ..setup, station: Station { ..setup.station, wire_height } }
}

// Expects a drone that meets a tailwind on the final approach to miss once, and then be caught.
fn expect_to_go_round(setup: Setup) {
  var base = launched(setup, calm)
  base.advance(740)
  base.set_weather(blowing(270.0, 8.0))
  base.advance(400)
  expect times_of(base, :missed_recovery(:too_fast)) == [756]
  expect events(base).last_items(3) == [:missed_recovery(:too_fast), :given_slot, :recovered]
}

test "a drone goes round after missing a low wire on level ground, or a high one before a bank" {
  expect_to_go_round(
    if each(false, true) { before_bank(2.0, 0.0) } else { before_bank(10.0, 0.07) }
  )
}

test "a drone goes round after missing a low wire before a bank" {
  expect_to_go_round(before_bank(2.0, 0.07))
}

test "gusts that make a drone miss a low wire don't put it into the bank" {
  var base = launched(before_bank(2.0, 0.07), blowing(50.0, 2.0, gusts: 10.0))
  base.advance(3000)
  expect events(base).count(event => event is :missed_recovery(_)) >= 3
  expect base.flights()[0].phase == :recovered
}

test "a drone gives up after three passes at a clinic in a ring of hills" {
  clinic = at(7000.0, 7000.0)
  setup = large_map(clinic, place => {
    1500.0 + max(0.0, 300.0 - 1.5 * (place.distance_to(clinic) - 400.0).abs())
  })

  var base = launched(setup, blowing(270.0, 12.0))
  base.advance(2000)
  expect events(base)[1..5] == [:drop_called_off, :drop_called_off, :drop_called_off, :gave_up]
  expect base.flights()[0].phase == :recovered and base.flights()[0].cargo is :aboard
}
