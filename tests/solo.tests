// A drone with the sky to itself comes home with its reserve, even on the least helpful battery.

import ../outdrop { Base, Setup, Status }
import ../src/aircraft { Airspeed, Joules, Performance, TurnRate, VerticalRate }
import ../src/samples {
  Hill, WindShare, at, blowing, calm, courier, glider, hills, home, map_of, needles, plain, ridge,
}
import ../src/station { Station }
import ../src/vector { Bearing, Vector, toward }
import ../src/weather { Weather, WindReading }
import ./helpers {
  charged, full, launched, level_example, margin_of, order, setup_over, station_at, times_of,
  with_hill,
}

// The least clearance that a setup allows.
const lowest = 20.0

fn fly_to_the_end(setup: Setup, weather: Weather, energy: Joules) -> Status {
  last_status(launched(setup, weather, energy))
}

fn last_status(take base: Base) -> Status {
  while base.flights()[0].phase is not (:recovered | :lost(_)) { base.advance(100) }
  base.flights()[0]
}

const plenty = 1_000_000_000

// Returns the battery that would leave no margin now, to a flight that was launched with plenty.
fn battery_needed(setup: Setup, flight: Status) -> Int {
  plenty - margin_of(flight, setup.fleet[0])
}

// Rehearses the way out, and returns three batteries that leave nothing to spare. One is only just
// enough to set out, one only just lasts until the drop or the third pass, and one turns the drone
// back in the second that its margin falls the most.
fn tightest_batteries(setup: Setup, weather: Weather) -> [Joules; 3] {
  var base = launched(setup, weather, plenty)
  var at_launch = 0, enough = 0, before_worst_fall = 0, worst_fall = 0
  loop {
    flight = base.flights()[0]
    if flight.phase is not :outbound or base.now() == 3000 { break }
    needed = battery_needed(setup, flight)
    if base.now() == 0 {
      at_launch = needed
    } else if needed - enough >= worst_fall {
      (before_worst_fall, worst_fall) = (enough, needed - enough)
    }

    enough = max(enough, needed)
    base.advance(1)
  }

  [at_launch, enough, if worst_fall > 0 { before_worst_fall } else { enough }]
}

fn expect_home_with_reserve(setup: Setup, weather: Weather) {
  for energy in tightest_batteries(setup, weather) {
    flight = fly_to_the_end(setup, weather, energy)
    expect flight.phase == :recovered
    expect flight.energy >= setup.fleet[0].reserve
  }
}

// Recalls a drone after this many seconds, on a battery that only just keeps it out until then. If
// its delivery would be over sooner, it's recalled in its last second out.
fn expect_recalled_home_with_reserve(setup: Setup, weather: Weather, seconds: Size) {
  var rehearsal = launched(setup, weather, plenty), enough = 0, last_out = 0
  while rehearsal.flights()[0].phase is :outbound and rehearsal.now() <= seconds {
    enough = max(enough, battery_needed(setup, rehearsal.flights()[0]))
    last_out = rehearsal.now()
    rehearsal.advance(1)
  }

  var base = launched(setup, weather, enough)
  base.advance(last_out)
  base.recall(0)
  flight = last_status(base)
  expect flight.phase == :recovered and flight.cargo is :aboard
  expect flight.energy >= setup.fleet[0].reserve
}

// Watts. At the most, a second's climb takes what a minute of level flight does.
type ClimbPower = Int where 1 <= it <= 36_000

data Handling {
  airspeed: Airspeed,
  turn_rate: TurnRate,
  climb: VerticalRate,
  descent: VerticalRate,
  climb_power: ClimbPower,
}

data Breeze { from: Bearing, percent: WindShare }

type Ground = flat | ridged | hilly

data Trip { handling: Handling, breezes: [Breeze; 3], clinic: (u8, u8), ground: Ground }

fn Trip.conditions(self) -> (Setup, Weather) {
  Trip { handling, breezes, clinic, ground } = self
  Handling { airspeed, turn_rate, climb, descent, climb_power } = handling
  model = Performance {
    ..glider,
    airspeed,
    turn_rate,
    climb_rate: climb,
    descent_rate: descent,
    climb_power,
  }

  terrain = match ground {
    :flat => plain()
    :ridged => ridge()
    :hilly => hills()
  }

  places = [at(0.0, 6000.0), at(9000.0, 0.0), at(11_000.0, 11_000.0)]
  readings = List.filled_by(3, index => {
    speed = airspeed * F64(breezes[index].percent) / 100.0
    WindReading { at: places[index], from: breezes[index].from, speed }
  })

  // A wide turn needs a wide wire, and one of two opposite bearings never has a tailwind.
  turning_radius = airspeed / turn_rate.to_radians()
  station = Station {
    ..home(),
    bearings: [0.0, 180.0],
    catch_radius: (turning_radius / 50.0).clamp(3.0, 15.0),
    max_catch_speed: airspeed + 1.0,
  }

  setup = setup_over(terrain, [at(F64(clinic.0), F64(clinic.1)) * 47.0], station, [model])
  (setup, Weather { readings, gusts: 0.0 })
}

test "any aircraft comes home with its reserve, in a wind that differs from place to place" (
  trip: Trip,
) {
  set_time_limit(120s)
  (setup, weather) = trip.conditions()
  expect_home_with_reserve(setup, weather)
}

type RecallTime = Int where 0 <= it <= 600

test "any aircraft comes home with its reserve, whenever it's recalled" (
  trip: Trip,
  seconds: RecallTime,
) {
  set_time_limit(120s)
  (setup, weather) = trip.conditions()
  expect_recalled_home_with_reserve(setup, weather, seconds)
}

type Charge = Int where 800_000 <= it <= 1_800_000

test "alone in a steady wind, a drone comes home with its reserve" (
  clinic: (u8, u8),
  wind_from: Bearing,
  energy: Charge,
) {
  terrain = if each(false, true) { hills() } else { ridge() }
  setup = setup_over(terrain, [at(F64(clinic.0), F64(clinic.1)) * 47.0])
  var base = launched(setup, blowing(wind_from, each(4.0, 16.0)), energy)
  base.advance(3000)
  flight = base.flights()[0]
  expect flight.phase == :recovered and flight.energy >= glider.reserve
}

test "a drone comes home in a tailwind of two fifths of its airspeed, if the wire can take that" {
  model = Performance { ..glider, climb_rate: each(1.0, 3.0), descent_rate: each(1.0, 4.0) }
  terrain = if each(false, true) { hills() } else { plain() }
  station = Station { ..home(), bearings: [90.0], max_catch_speed: 40.0 }
  setup = setup_over(terrain, [at(9000.0, 7000.0)], station, [model], clearance: lowest)
  expect_home_with_reserve(setup, blowing(270.0, 11.2))
}

test "a headwind that blows only far from the station is paid for" {
  readings = [
    WindReading { at: home().at, from: 0.0, speed: 0.0 },
    WindReading { at: at(each(7000.0, 11_000.0), 2830.0), from: 270.0, speed: 16.0 },
  ]

  setup = setup_over(plain(), [at(12_000.0, 2830.0)], home(), [glider], clearance: lowest)
  expect_home_with_reserve(setup, Weather { readings, gusts: 0.0 })
}

test "a wire that takes just the airspeed catches a drone at once in still air" {
  station = Station { ..home(), bearings: [F64(each(0..36)) * 10.0], max_catch_speed: 28.0 }
  setup = setup_over(plain(), [at(5000.0, 4000.0)], station, [glider], clearance: lowest)
  expect_home_with_reserve(setup, calm)
}

test "the wind at the station picks the bearing, and decides whether the wire can be used" {
  // There's a headwind for landing eastward at the station, and a tailwind everywhere else.
  readings = [(home().at, 90.0), (at(0.0, 0.0), 270.0), (at(9000.0, 7000.0), 270.0)].map(
    ((place, from)) => { WindReading { at: place, from, speed: 12.0 } }
  )

  station = Station { ..home(), bearings: if each(false, true) { [90.0] } else { [270.0, 90.0] } }
  setup = setup_over(plain(), [at(9000.0, 7000.0)], station, [glider], clearance: lowest)
  flight = fly_to_the_end(setup, Weather { readings, gusts: 0.0 }, 3_000_000)
  expect flight.phase == :recovered and flight.cargo is :landed(_)
  expect flight.pose.heading.is_near(90.0, 10.0)
}

test "a drone that turns back had no more than four laps of a circle to spare" {
  valley = map_of(place => if (place.north - 2830.0).abs() < 300.0 { 1500.0 } else { 2100.0 })
  terrain = if each(false, true) { valley } else { plain() }
  setup = setup_over(terrain, [at(12_000.0, 2830.0)], home(), [glider], clearance: lowest)
  some(:joules(to_home)) =
    launched(setup, calm, 0).flights()[0].energy_to_home else panic("it's calm")
  flight = fly_to_the_end(setup, calm, to_home + glider.reserve + each(0, 20_000, 60_000))
  expect flight.phase == :recovered and flight.cargo is :aboard

  // A lap takes 45 s.
  expect 0 <= flight.energy - glider.reserve <= 4 * 45 * glider.cruise_power
}

test "over level ground, a lone flight's estimate and its time leave no room for caution" {
  (weather, estimate, seconds) = each((calm, 204_587, 760), (blowing(80.0, 8.0), 220_063, 820))
  var base = launched(level_example(), weather, charged)
  expect base.flights()[0].energy_to_home == :joules(estimate)
  base.advance(1000)
  expect times_of(base, :recovered) == [seconds]
}

test "a drone that turns back during a long climb-out still comes home with its reserve" {
  // The drone has to climb straight ahead for 6 km before it's clear of the valley's sides.
  valley = map_of(place => if (place.north - 2830.0).abs() < 300.0 { 1500.0 } else { 2100.0 })
  var base = Base(setup_over(valley), blowing(each(90.0, 270.0), each(0.0, 10.0)))
  _ = base.launch(order(0))
  _ = base.launch(
    order(1, energy: full - margin_of(base.flights()[0], glider) + each(0, 30_000, 100_000))
  )
  base.advance(3000)
  flight = base.flights()[1]
  expect flight.phase == :recovered and flight.energy >= glider.reserve
}

// It takes half a minute, and a lot of energy, to regain the height that this loses in a second.
const diver = Performance { ..glider, climb_rate: 0.6, descent_rate: 18.0, climb_power: 4500 }

test "a climb-out from a hilltop doesn't give away height that the way home needs" {
  model = Performance { ..diver, airspeed: 65.0 }
  station = Station { ..home(), bearings: [180.0], max_catch_speed: 70.0 }
  setup = setup_over(hills(), [at(2200.0, 9700.0)], station, [model], clearance: lowest)
  weather = blowing(180.0, 15.0)
  some(:joules(to_home)) =
    launched(setup, weather, 0).flights()[0].energy_to_home else panic("there's a way home")

  flight = fly_to_the_end(setup, weather, to_home + diver.reserve + each(0..10) * 20_000)
  expect flight.phase == :recovered and flight.energy >= diver.reserve
}

test "a second's descent doesn't cost more than the estimate allowed for" {
  model = Performance { ..diver, airspeed: 32.0 }
  station = Station { ..home(), bearings: [300.0], wire_height: 6.0, max_catch_speed: 52.0 }
  setup = setup_over(plain(), [at(3880.0, 1330.0)], station, [model], clearance: lowest)
  expect_home_with_reserve(setup, blowing(115.0, 15.0))
}

// The estimate jumps in the second of the turnback.
test "a peak that comes onto the way home all at once doesn't eat into the reserve" {
  station = Station { ..home(), bearings: [31.4, 211.4], wire_height: 2.0 }
  setup = setup_over(needles(), [at(7820.0, 3708.0)], station, [glider], clearance: lowest)
  expect_home_with_reserve(setup, blowing(307.0, 12.9))
}

test "a climb-out in a tailwind clears an escarpment that the setup allowed" {
  escarpment = map_of(place => if place.east >= 5400.0 { 1690.0 } else { 1500.0 })
  model = Performance { ..glider, turn_rate: 10.0 }
  station = Station { ..home(), bearings: [90.0], max_catch_speed: 40.0 }
  setup = setup_over(escarpment, [at(9000.0, 2830.0)], station, [model], clearance: lowest)
  flight = fly_to_the_end(setup, blowing(270.0, 11.0), 3_000_000)
  expect flight.phase == :recovered
}

// Returns the setup with the highest escarpment that's allowed, this far east of its station.
fn with_escarpment(setup: Setup, distance: F64) -> Setup {
  var allowed = copy setup, low = 0.0, high = 1000.0
  while high - low > 5.0 {
    height = (low + high) / 2.0
    terrain = map_of(place => if place.east >= home().at.east + distance {
      1500.0 + height
    } else {
      1500.0
    })

    trial = Setup { ..setup, terrain }
    _ = Base(trial, calm) catch _ {
      high = height
      continue
    }

    (allowed, low) = (trial, height)
  }

  allowed
}

// Degrees per second, turning radii from the station, and percent of the airspeed.
type GentleTurn = Int where 5 <= it <= 20
type Radii = Int where 8 <= it <= 24
type TailwindShare = Int where -40 <= it <= 40

test "a drone gets over the highest escarpment that a setup allows, whether leaving or landing" (
  turn: GentleTurn,
  climb_power: ClimbPower,
  radii: Radii,
  tailwind: TailwindShare,
) {
  set_time_limit(120s)
  model = Performance { ..glider, turn_rate: F64(turn), climb_rate: each(3.0, 10.0), climb_power }
  bearing = each(90.0, 270.0)
  station = Station { ..home(), bearings: [bearing], max_catch_speed: 40.0 }
  setup = setup_over(plain(), [at(5000.0, 5000.0)], station, [model], clearance: lowest)
  distance = F64(radii) * model.airspeed / model.turn_rate.to_radians()
  from = if tailwind > 0 { 360.0 - bearing } else { bearing }
  weather = blowing(from, model.airspeed * F64(tailwind.abs()) / 100.0)
  expect_home_with_reserve(with_escarpment(setup, distance), weather)
}

test "the estimate counts the height that a climb-out gains for a hill that it turns back before" {
  lifter = Performance { ..glider, turn_rate: 10.0, climb_rate: 10.0, climb_power: 20_000 }
  escarpment = map_of(place => if place.east >= 6000.0 { 1750.0 } else { 1500.0 })
  setup = setup_over(escarpment, [at(2000.0, 9000.0)], home(), [lifter], clearance: lowest)
  some(:joules(to_home)) =
    launched(setup, calm, 0).flights()[0].energy_to_home else panic("it's calm")
  flight = fly_to_the_end(setup, calm, to_home + lifter.reserve)
  expect flight.phase == :recovered and flight.energy >= lifter.reserve
}

test "a drone that passes close by a peak on its way home doesn't stop to climb it" {
  setup = setup_over(needles(), [at(10_500.0, 500.0)], home(), [glider], clearance: lowest)
  expect_home_with_reserve(setup, calm)
}

test "among needles, a drone that turns back comes home with its reserve" {
  clinic = at(12_000.0, F64(each(0..12)) * 1000.0)
  var base = Base(setup_over(needles(), [clinic]), blowing(250.0, 10.0))
  _ = base.launch(order(1, energy: 600_000 + each(0..20) * 30_000))
  base.advance(2000)
  flight = base.flights()[0]
  expect flight.phase == :recovered and flight.energy >= glider.reserve
}

test "a drone comes home with its reserve from anywhere among sheer peaks" (
  clinic: (u8, u8),
  breeze: Breeze,
) {
  set_time_limit(120s)
  station = Station { ..home(), bearings: [0.0, 180.0] }
  place = at(12_000.0, 12_000.0) - at(F64(clinic.0), F64(clinic.1)) * 47.0
  setup = setup_over(needles(), [place], station, [glider], clearance: lowest)
  weather = blowing(breeze.from, glider.airspeed * F64(breeze.percent) / 100.0)
  expect_home_with_reserve(setup, weather)
}

test "a drone that's recalled among sheer peaks comes home with its reserve" (
  clinic: (u8, u8),
  breeze: Breeze,
  seconds: RecallTime,
) {
  set_time_limit(120s)
  station = Station { ..home(), bearings: [0.0, 180.0] }
  place = at(F64(clinic.0), F64(clinic.1)) * 47.0
  setup = setup_over(needles(), [place], station, [glider], clearance: lowest)
  weather = blowing(breeze.from, glider.airspeed * F64(breeze.percent) / 100.0)
  expect_recalled_home_with_reserve(setup, weather, seconds)
}

// Points of the grid, well to the east of the station's approaches.
type Column = Int where 30 <= it <= 58
type Row = Int where 2 <= it <= 58

type StiffShare = Int where 30 <= it <= 60

test "a drone that gives up at a clinic in a crater comes home with its reserve" (
  column: Column,
  row: Row,
  from: Bearing,
  percent: StiffShare,
  is_among_needles: Bool,
) {
  set_time_limit(120s)
  clinic = at(F64(column), F64(row)) * 200.0
  around = if is_among_needles { needles() } else { hills() }
  crater = map_of(place => {
    if place == clinic { return 1500.0 }
    if place.distance_to(clinic) < 300.0 { 2100.0 } else { around.height(place) }
  })

  station = Station { ..home(), bearings: [0.0, 180.0] }
  setup = setup_over(crater, [clinic], station, [glider], clearance: lowest)
  weather = blowing(from, glider.airspeed * F64(percent) / 100.0)
  var rehearsal = launched(setup, weather, plenty)
  while rehearsal.flights()[0].phase is :outbound { rehearsal.advance(100) }
  expect rehearsal.reports(0).any(report => report.event is :gave_up)
  expect_home_with_reserve(setup, weather)
}

fn expect_recovered_with_reserve(setup: Setup, take base: Base) {
  flight = last_status(base)
  expect flight.phase == :recovered
  expect flight.energy >= setup.fleet[0].reserve
}

test "a drone that's given the slot below a hill beside the station clears it" {
  hill = Hill { summit: at(2000.0, 2700.0), height: 1100.0, slope: 2.0 }
  setup = with_hill(hill, at(3000.0, 1000.0), 30.0)
  expect_recovered_with_reserve(setup, launched(setup, blowing(120.0, 12.0), charged))
}

test "a drone that's recalled from the catapult clears a hill beside the station" {
  hill = Hill { summit: at(2900.0, 3700.0), height: 600.0, slope: 2.0 }
  setup = with_hill(hill, at(6000.0, 2000.0), 30.0)
  var base = launched(setup, blowing(200.0, 14.0), charged)
  base.recall(0)
  expect_recovered_with_reserve(setup, base)
}

test "a drone that's recalled in a canyon clears its walls" {
  canyon = map_of(columns: 121, rows: 121, spacing: 50.0, height: place => {
    is_wall = (place.north - 3000.0).abs() > 500.0 and (place.east - 3000.0).abs() <= 1700.0
    if is_wall { 1800.0 } else { 1500.0 }
  })

  setup = setup_over(canyon, [at(3000.0, 4000.0)], station_at(at(3000.0, 3000.0)), [courier])
  var base = launched(setup, blowing(130.0, 13.0), charged)
  base.advance(33)
  base.recall(0)
  expect_recovered_with_reserve(setup, base)
}

// Flies on this battery, on the tightest ones, and on a range from the least to plenty.
fn expect_home_on_any_battery(setup: Setup, weather: Weather, energy: Joules) {
  expect_recovered_with_reserve(setup, launched(setup, weather, energy))
  expect_home_with_reserve(setup, weather)
  least = battery_needed(setup, launched(setup, weather, plenty).flights()[0])
  for extra in 0..20 {
    expect_recovered_with_reserve(setup, launched(setup, weather, least + extra * 50_000))
  }
}

test "a drone that turns back beside a hill doesn't climb and sink by turns" {
  (reserve, energy) = each((540_000, 1_280_000), (300_000, 1_040_000))
  hill = Hill { summit: at(2400.0, 1600.0), height: 1200.0, slope: 2.0 }
  fleet: List<Performance> = [Performance { ..courier, reserve }]
  setup = Setup { ..with_hill(hill, at(0.0, 5000.0), 60.0), fleet }
  expect_home_on_any_battery(setup, blowing(100.0, 12.0), energy)
}

test "a drone that comes back from its drop past a hill keeps to its estimate" {
  hill = Hill { summit: at(2700.0, 1100.0), height: 1200.0, slope: 1.5 }
  setup = with_hill(hill, at(5000.0, 2000.0), 40.0)
  expect_home_on_any_battery(setup, blowing(90.0, 10.0), 1_390_000)
}

// Hundreds of metres. The hill is this far back along the approach, and this far to one side.
type Back = Int where -10 <= it <= 20
type Aside = Int where 5 <= it <= 10
type Height = Int where 3 <= it <= 14

data HillByStation { bearing: Bearing, back: Back, aside: Aside, is_left: Bool, height: Height }

// Returns the setup with the broadest such hill that leaves the approaches clear, if any does.
fn HillByStation.setup(self, clinic: Vector) -> Setup? {
  side = toward(@bearing + if @is_left { -90.0 } else { 90.0 })
  summit = at(3000.0, 3000.0) + (side * F64(@aside) - toward(@bearing) * F64(@back)) * 100.0
  for slope in [1.0, 2.0, 4.0] {
    setup = with_hill(Hill { summit, height: F64(@height) * 100.0, slope }, clinic, @bearing)
    _ = Base(setup, calm) catch _ { continue }
    return setup
  }

  none
}

test "whatever hill stands by the station, a drone comes home with its reserve in any wind" (
  hill: HillByStation,
  clinic: (u8, u8),
  percent: StiffShare,
  seconds: u8,
) {
  set_time_limit(120s)
  setup = hill.setup(at(F64(clinic.0), F64(clinic.1)) * 23.0) else return
  for turn in -80..=80 by 20 {
    from = (hill.bearing + F64(turn)).floor_mod(360.0)
    weather = blowing(from, courier.airspeed * F64(percent) / 100.0)
    expect_recalled_home_with_reserve(setup, weather, Int(seconds))
  }
}
