// A drone with the sky to itself comes home with its reserve, even on the least helpful battery.

import ./outdrop { Base, Order, Setup, Status }
import ./src/aircraft { Joules, Performance }
import ./src/delivery { Clinic }
import ./src/flight { ParcelId }
import ./src/samples { at, blowing, glider, hills, home, paper_chute, plain }
import ./src/station { Station }
import ./src/terrain { Terrain }
import ./src/vector { Vector }
import ./src/weather { Weather }

// Returns a setup with one clinic and one type of aircraft, which flies as low as is allowed.
fn setup_for(model: Performance, take terrain: Terrain, clinic: Vector) -> Setup {
  Setup {
    terrain,
    clearance: 20.0,
    station: home(),
    clinics: [Clinic { at: clinic, zone_radius: 25.0 }],
    fleet: [model],
    parachute: paper_chute,
  }
}

fn launched(setup: Setup, weather: Weather, energy: Joules) -> Base {
  var base = Base(setup, weather) catch _ { panic("the approaches are clear") }
  order = Order { parcel: ParcelId(1), clinic: 0, aircraft: 0, energy }
  _ = base.launch(order) catch _ { panic("the order is a good one") }
  base
}

fn fly_to_the_end(setup: Setup, weather: Weather, energy: Joules) -> Status {
  var base = launched(setup, weather, energy)
  while base.flights()[0].phase is not (:recovered | :lost(_)) { base.advance(100) }
  base.flights()[0]
}

// Rehearses the way out, and returns two batteries that leave nothing to spare. One only just lasts
// until the drop, and the other turns the drone back in the second that its margin falls the most.
fn tightest_batteries(setup: Setup, weather: Weather) -> [Joules; 2] {
  plenty = 1_000_000_000
  var base = launched(setup, weather, plenty)
  var enough = 0, before_worst_fall = 0, worst_fall = 0
  loop {
    flight = base.flights()[0]
    if flight.phase is not :outbound or base.now() == 3000 { break }
    some(:joules(to_home)) = flight.energy_to_home else panic("there's a way home")
    needed = plenty - flight.energy + to_home + setup.fleet[0].reserve
    if base.now() > 0 and needed - enough >= worst_fall {
      (before_worst_fall, worst_fall) = (enough, needed - enough)
    }

    enough = max(enough, needed)
    base.advance(1)
  }

  [enough, if worst_fall > 0 { before_worst_fall } else { enough }]
}

fn expect_home_with_reserve(setup: Setup, weather: Weather) {
  for energy in tightest_batteries(setup, weather) {
    flight = fly_to_the_end(setup, weather, energy)
    expect flight.phase == :recovered
    expect flight.energy >= setup.fleet[0].reserve
  }
}

// It takes half a minute, and a lot of energy, to regain the height that this loses in a second.
const diver = Performance { ..glider, climb_rate: 0.6, descent_rate: 18.0, climb_power: 4500 }

test "a climb-out from a hilltop doesn't give away height that the way home needs" {
  fast = setup_for(Performance { ..diver, airspeed: 65.0 }, hills(), at(2200.0, 9700.0))
  setup = Setup { ..fast, station: Station { ..home(), bearings: [180.0], max_catch_speed: 70.0 } }
  weather = blowing(180.0, 15.0)
  some(:joules(to_home)) =
    launched(setup, weather, 0).flights()[0].energy_to_home else panic("there's a way home")

  flight = fly_to_the_end(setup, weather, to_home + diver.reserve + each(0..10) * 20_000)
  expect flight.phase == :recovered and flight.energy >= diver.reserve
}

test "a second's descent doesn't cost more than the estimate allowed for" {
  setup = setup_for(Performance { ..diver, airspeed: 32.0 }, plain(), at(3880.0, 1330.0))
  station = Station { ..home(), bearings: [300.0], wire_height: 6.0, max_catch_speed: 52.0 }
  expect_home_with_reserve(Setup { ..setup, station }, blowing(115.0, 15.0))
}
