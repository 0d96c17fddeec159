import ./samples { at, blowing, calm, glider, hills, home, paper_chute, plain, ridge, sky_over }
import ./weather { Wind }

// A flight with the sky to itself, which gets the slot as soon as it reaches the stack.
type Solo { sky: Sky, airfield: Airfield, flight: Flight, events: List<Event> = [] }

fn Solo.new(take sky: Sky, clinic: Vector, energy: Joules) -> Solo {
  airfield = Airfield(sky.airspace, [glider], home()) catch _ { panic("the approaches are clear") }
  load = Load {
    parcel: ParcelId(1),
    clinic: Clinic { at: clinic, zone_radius: 20.0 },
    parachute: paper_chute,
    energy,
  }

  Solo { flight: Flight.launch(sky, airfield, glider, load), airfield, sky }
}

fn Solo.step(edit self) {
  if @flight.let_parcel_fall(@sky) is some(event) { @events.push(event) }
  if @flight.fly(@sky, @airfield) is some(event) { @events.push(event) }
  if @flight.needs_level(@sky, @airfield) { @flight.join_stack(0) }
  if @flight.phase is :holding(_) { @flight.take_slot() }
  @sky.now += 1
}

fn Solo.finish(edit self) {
  while @flight.is_flying() or @flight.cargo is :falling(_) { @step() }
}

test "it drops its parcel beyond the hills, and ends on the wire" {
  terrain = if each(false, true) { hills() } else { ridge() }
  var solo = Solo(sky_over(terrain, blowing(120.0, 10.0)), at(9000.0, 7000.0), 3_000_000)
  solo.finish()
  expect solo.events is [:released, :parcel_landed(landing), :recovered]
    and landing.miss_distance < 2.0
  expect solo.flight.pilot.pose.position == home().at
}

test "it pays for each second, and for each metre that it climbs" {
  var solo = Solo(sky_over(plain(), calm), at(9000.0, 2830.0), 3_000_000)
  for _ in 0..100 { solo.step() }
  expect solo.flight.pilot.pose.altitude == 1560.0
  expect solo.flight.energy == 3_000_000 - 100 * 600 - 50 * 300
  expect solo.flight.endurance() == 4875
}

test "it's lost when its battery runs out, and then stays put" {
  var solo = Solo(sky_over(plain(), calm), at(9000.0, 2830.0), each(0, 20_000))
  solo.finish()
  expect solo.events == [:lost(:out_of_energy)] and solo.flight.energy == 0
  before = copy solo.flight
  solo.step()
  expect solo.flight == before
}

test "a parcel still lands after its aircraft is lost" {
  var solo = Solo(sky_over(plain(), calm), at(9000.0, 2830.0), 3_000_000)
  while solo.events.is_empty() { solo.step() }
  solo.flight.energy = 0
  for _ in 0..20 { solo.step() }
  expect solo.events is [:released, :lost(:out_of_energy), :parcel_landed(_)]
}

test "a gale blows it into the ridge" {
  var solo = Solo(sky_over(ridge(), calm), at(2830.0, 9000.0), 3_000_000)
  for _ in 0..100 { solo.step() }
  solo.sky.wind = Wind(blowing(270.0, 70.0))
  solo.finish()
  expect solo.events.last() == :lost(:hit_ground)
}
