import ./samples {
  WindShare, airfield_under, at, blowing, calm, expect_clear_of, glider, hills, home, map_of,
  paper_chute, plain, ridge, sky_over,
}
import ./vector { Bearing, toward }
import ./weather { Wind }

// A flight with the sky to itself, which gets the slot as soon as it reaches the stack.
type Solo { sky: Sky, airfield: Airfield, flight: Flight, events: List<Event> = [] }

fn Solo.new(take sky: Sky, clinic: Vector, energy: Joules) -> Solo {
  airfield = airfield_under(sky)
  load = Load {
    parcel: ParcelId(1),
    clinic: Clinic { at: clinic, zone_radius: 20.0 },
    parachute: paper_chute,
    energy,
  }

  Solo { flight: Flight.launch(sky, airfield, glider, load), airfield, sky }
}

fn Solo.step(edit self) {
  if @flight.let_parcel_fall(@sky) is some(event) { @events.push(event) }
  if @flight.fly(@sky, @airfield) is some(event) { @events.push(event) }
  if @flight.needs_level(@sky, @airfield) { @flight.join_stack(0) }
  if @flight.phase is :holding(_) { @flight.take_slot() }
  @sky.now += 1
}

fn Solo.finish(edit self) {
  while @flight.is_flying() or @flight.cargo is :falling(_) { @step() }
}

test "it drops its parcel beyond the hills, and ends on the wire" {
  terrain = if each(false, true) { hills() } else { ridge() }
  var solo = Solo(sky_over(terrain, blowing(120.0, 10.0)), at(9000.0, 7000.0), 3_000_000)
  solo.finish()
  expect solo.events is [:released, :parcel_landed(landing), :recovered]
    and landing.miss_distance < 2.0
  expect solo.flight.pilot.pose.position == home().at
}

test "it pays for each second, and for each metre that it climbs" {
  var solo = Solo(sky_over(plain(), calm), at(9000.0, 2830.0), 3_000_000)
  for _ in 0..100 { solo.step() }
  expect solo.flight.pilot.pose.altitude == 1560.0
  expect solo.flight.energy == 3_000_000 - 100 * 600 - 50 * 300
  expect solo.flight.endurance() == 4875
}

test "it's lost when its battery runs out, and then stays put" {
  var solo = Solo(sky_over(plain(), calm), at(9000.0, 2830.0), each(0, 20_000))
  solo.finish()
  expect solo.events == [:lost(:out_of_energy)] and solo.flight.energy == 0
  before = copy solo.flight
  solo.step()
  expect solo.flight == before
}

test "a parcel still lands after its aircraft is lost" {
  var solo = Solo(sky_over(plain(), calm), at(9000.0, 2830.0), 3_000_000)
  while solo.events.is_empty() { solo.step() }
  solo.flight.energy = 0
  for _ in 0..20 { solo.step() }
  expect solo.events is [:released, :lost(:out_of_energy), :parcel_landed(_)]
}

test "a gale blows it into the ridge" {
  var solo = Solo(sky_over(ridge(), calm), at(2830.0, 9000.0), 3_000_000)
  for _ in 0..100 { solo.step() }
  solo.sky.wind = Wind(blowing(270.0, 70.0))
  solo.finish()
  expect solo.events.last() == :lost(:hit_ground)
}

// The level that a flight is given when all those below it are taken.
const top_level = 6

fn Solo.fly_clear_of_lower_levels(edit self) {
  expect @flight.fly(@sky, @airfield) is none
  for level in 0..top_level {
    expect_clear_of(@airfield.holding_circle(@sky, level), @flight.pilot.pose)
  }
}

// Recalls it into a full stack, and tries giving it the slot in each of its first seconds there.
fn Solo.expect_to_join_clear_of_others(edit self) {
  @flight.recall()
  loop {
    @fly_clear_of_lower_levels()
    if @flight.needs_level(@sky, @airfield) { break }
  }

  @flight.join_stack(top_level)
  for waited in 1..=80 {
    @fly_clear_of_lower_levels()
    if waited > 6 and waited % 20 != 0 { continue }

    var given_slot = copy self
    given_slot.flight.take_slot()
    for _ in 0..12 { given_slot.fly_clear_of_lower_levels() }
  }
}

// Degrees from straight downwind.
type Veer = Int where -60 <= it <= 60

// A drone leaves for a clinic that's behind the catapult, and maybe up a hill.
data Departure { wind_from: Bearing, percent: WindShare, veer: Veer, is_uphill: Bool }

fn Departure.expect_any_recall_clear_of_others(self) {
  clinic = home().at + toward(@wind_from + 180.0 + F64(@veer)) * 2800.0
  terrain = map_of(place => {
    if @is_uphill and place.distance_to(clinic) < 400.0 { 1650.0 } else { 1500.0 }
  })

  sky = sky_over(terrain, blowing(@wind_from, glider.airspeed * F64(@percent) / 100.0))
  var solo = Solo(sky, clinic, 3_000_000)
  while solo.flight.pilot.pose.position.distance_to(clinic) > 1800.0 {
    is_near = solo.flight.pilot.pose.position.distance_to(home().at) < 700.0
    if is_near and solo.flight.circuit is :clear {
      var recalled = copy solo
      recalled.expect_to_join_clear_of_others()
    }

    solo.fly_clear_of_lower_levels()
  }
}

test "a drone that's recalled as it passes the stack in still air keeps out of the circles" {
  Departure {
    wind_from: 181.0,
    percent: 0,
    veer: -42,
    is_uphill: false,
  }.expect_any_recall_clear_of_others()
}

test "wherever it's recalled, and whenever it gets the slot, it keeps out of the others' circles" (
  departure: Departure,
) {
  set_time_limit(120s)
  departure.expect_any_recall_clear_of_others()
}
