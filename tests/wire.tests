// A drone that misses the wire reports it, clears the ground behind it, and tries again.

import ../outdrop { Base, Setup }
import ../src/aircraft { Performance }
import ../src/samples { at, blowing, calm, courier, home, map_of }
import ../src/station { Station, WireHeight }
import ./helpers { charged, events_of, example, launched, level_example, setup_over, times_of }

// Returns a setup whose ground rises by this slope for 400 m east of the wire.
fn before_bank(wire_height: WireHeight, slope: F64) -> Setup {
  setup = example(at(9000.0, 7000.0), place => {
    1500.0 + slope * (place.east - 2000.0).clamp(0.0, 400.0)
  })

  Setup { ..setup, station: Station { ..setup.station, wire_height } }
}

// Expects a drone that meets a tailwind on the final approach to miss once, and then be caught.
fn expect_to_go_round(setup: Setup) {
  var base = launched(setup, calm, charged)
  base.advance(740)
  base.set_weather(blowing(270.0, 8.0))
  base.advance(400)
  expect times_of(base, :missed_recovery(:too_fast)) == [756]
  expect events_of(base, 0).last_items(3) == [:missed_recovery(:too_fast), :given_slot, :recovered]
}

// Metres, metres per second, and percent of the airspeed.
type LowWire = Int where 2 <= it <= 12
type Pace = Int where 15 <= it <= 60
type Climb = Int where 2 <= it <= 10
type Tailwind = Int where 5 <= it <= 60

// A bank rises between two distances behind the wire, which are in twenties of metres.
type Foot = Int where 0 <= it <= 3
type Crest = Int where 4 <= it <= 20

data BankedStation { wire: LowWire, airspeed: Pace, climb: Climb, foot: Foot, crest: Crest }

// Any tailwind makes its aircraft too fast for the wire.
fn BankedStation.with_slope(self, slope: F64) -> Setup {
  (foot, crest) = (2000.0 + F64(@foot) * 20.0, 2000.0 + F64(@crest) * 20.0)
  terrain = map_of(columns: 201, rows: 2, spacing: 20.0, height: place => {
    1500.0 + slope * (place.east.clamp(foot, crest) - foot)
  })

  (airspeed, climb_rate) = (F64(@airspeed), F64(@climb))
  station = Station {
    ..home(),
    at: at(2000.0, 0.0),
    bearings: [90.0],
    wire_height: F64(@wire),
    max_catch_speed: airspeed,
  }

  setup_over(terrain, [at(0.0, 0.0)], station, [Performance { ..courier, airspeed, climb_rate }])
}

fn BankedStation.steepest_accepted(self) -> Setup {
  var accepted = 0.0, refused = 1.0
  while refused - accepted > 0.0005 {
    slope = (accepted + refused) / 2.0
    _ = Base(@with_slope(slope), calm) catch _ {
      refused = slope
      continue
    }

    accepted = slope
  }

  @with_slope(accepted)
}

test "a drone goes round after missing a low wire on level ground, or a high one before a bank" {
  expect_to_go_round(
    if each(false, true) { before_bank(2.0, 0.0) } else { before_bank(10.0, 0.07) }
  )
}

test "a drone goes round after missing a low wire before a bank" {
  expect_to_go_round(before_bank(2.0, 0.07))
}

test "gusts that make a drone miss a low wire don't put it into the bank" {
  var base = launched(before_bank(2.0, 0.07), blowing(50.0, 2.0, gusts: 10.0), charged)
  base.advance(3000)
  expect events_of(base, 0).count(event => event is :missed_recovery(_)) >= 3
  expect base.flights()[0].phase == :recovered
}

test "a drone that misses reports it, and clears the steepest bank that a setup allows" (
  station: BankedStation,
  tailwind: Tailwind,
) {
  set_time_limit(120s)
  var rehearsal = launched(station.steepest_accepted(), calm, charged)
  rehearsal.recall(0)
  var seconds = List<Base>()
  while rehearsal.flights()[0].phase is not :recovered {
    seconds.push(rehearsal)
    rehearsal.advance(1)
  }

  // When the wind comes decides how far past the wire the second of the miss ends.
  for start in seconds.last_items(8) {
    var base = copy start
    base.set_weather(blowing(270.0, F64(station.airspeed * tailwind) / 100.0))
    base.advance(40)
    expect base.flights()[0].phase == :approaching(0)
    expect events_of(base, 0).last_items(2) is [:missed_recovery(_), :given_slot]
  }
}

test "a tailwind loses a drone at a station with one bearing" {
  var setup = level_example()
  setup.station.bearings = [90.0]
  var base = launched(setup, blowing(0.0, 0.0), charged)
  base.advance(500)
  base.set_weather(blowing(270.0, 8.0))
  base.advance(4000)
  misses = times_of(base, :missed_recovery(:too_fast))
  expect misses.size == 13 and misses[0] == 814
  expect times_of(base, :lost(:out_of_energy)) == [3575]
}
