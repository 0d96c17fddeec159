import ./aircraft { Pose }
import ./circuit
import ./samples {
  airfield_under, at, blowing, calm, glider, hills, home, map_of, paper_chute, plain, sky_over,
}
import ./vector { Bearing, toward }
import ./weather { Weather, Wind, WindReading }

const east_clinic = home().at + at(5600.0, 0.0)

type Trip { sky: Sky, airfield: Airfield, pilot: Pilot, delivery: Delivery }

// Returns a trip that has just climbed out from the station.
fn Trip.new(take sky: Sky, clinic: Vector, zone_radius: ZoneRadius = 20.0) -> Trip {
  airfield = airfield_under(sky)
  approach = airfield.approach_in_use(sky)
  var pilot = circuit.launch(sky, glider, approach)
  loop {
    stage = circuit.climb_out(sky, edit pilot, approach)
    sky.now += 1
    if stage is :clear { break }
  }

  delivery = Delivery(home().at, Clinic { at: clinic, zone_radius }, paper_chute)
  Trip { pilot, delivery, airfield, sky }
}

fn Trip.step(edit self) -> Pass? {
  pass = @delivery.fly(@sky, @airfield, edit @pilot)
  @sky.now += 1
  expect @pilot.pose.altitude >= @sky.airspace.ground.height(@pilot.pose.position) + 30.0
  expect @sky.now < 2000
  pass
}

fn Trip.next_pass(edit self) -> Pass {
  loop {
    if @step() is some(pass) { return pass }
  }
}

// Flies until the parcel is down, and returns how far from the clinic it lands.
fn Trip.miss_distance(edit self) -> F64 {
  loop {
    :release(start) = @next_pass() else continue
    var parcel = copy start
    loop {
      spot = paper_chute.fall(@sky, edit parcel)
      @sky.now += 1
      if spot is some(landed) { return landed.distance_to(@delivery.clinic.at) }
    }
  }
}

test "the first run is straight in" {
  var trip = Trip(sky_over(plain(), calm), east_clinic)
  expect trip.miss_distance() < 0.01
  expect trip.sky.now == 200 + 9  // It flies 5,575 m, and the parcel falls 60 m.
}

test "in a steady wind the parcel lands on the clinic" (clinic: (u8, u8), wind_from: Bearing) {
  sky = sky_over(hills(), blowing(wind_from, each(5.0, 15.0)))
  var trip = Trip(sky, at(F64(clinic.0), F64(clinic.1)) * 25.0)
  expect trip.miss_distance() < 2.0
}

test "a clinic at the station itself, or right beside it, can be served" {
  var trip = Trip(sky_over(plain(), blowing(0.0, 8.0)), each(home().at, at(2000.0, 2000.0)))
  expect trip.miss_distance() < 2.0
}

test "gusts scatter the parcel, by no more than they can carry it" {
  var trip = Trip(sky_over(plain(), blowing(20.0, 8.0, gusts: 5.0)), east_clinic)
  expect 1.0 < trip.miss_distance() < 20.0 + 5.0 * 60.0 / 7.0
}

test "if the wind swings during the run, it keeps the parcel and goes round" {
  var trip = Trip(sky_over(plain(), blowing(0.0, 8.0)), east_clinic)
  while trip.delivery.run is none { _ = trip.step() }
  trip.sky.wind = Wind(blowing(180.0, 8.0))
  expect trip.next_pass() == :called_off
  expect trip.miss_distance() < 2.0
}

test "it keeps a parcel that a cliff upwind would catch, until the wind changes" {
  cliff = map_of(place => if place.north >= 2200.0 { 1800.0 } else { 1500.0 })
  var trip = Trip(sky_over(cliff, blowing(0.0, 12.0)), at(7600.0, 2000.0))
  expect trip.next_pass() == :called_off and trip.next_pass() == :called_off
  trip.sky.wind = Wind(blowing(180.0, 12.0))
  expect trip.miss_distance() < 2.0
}

// Expects the first pass to hit a 5 m zone, although there's another wind 500 m upwind of it.
fn expect_drop_through_shear(at_clinic: Bearing, upwind: Bearing) {
  readings = [
    WindReading { at: east_clinic, from: at_clinic, speed: 12.0 },
    WindReading { at: east_clinic + toward(at_clinic) * 500.0, from: upwind, speed: 12.0 },
  ]

  sky = sky_over(plain(), Weather { readings, gusts: 0.0 })
  var trip = Trip(sky, east_clinic, zone_radius: 5.0)
  expect trip.next_pass() is :release(_)
}

test "a crosswind that dies away near the clinic doesn't stop the drop" {
  expect_drop_through_shear(270.0, 180.0)
}

test "the autopilot doesn't lag so far behind a turning wind that it misses the zone" {
  expect_drop_through_shear(233.3413112861027, 349.5472452965616)
}

test "the first pass drops, whichever way the wind turns near the clinic" (
  at_clinic: Bearing,
  upwind: Bearing,
) {
  expect_drop_through_shear(at_clinic, upwind)
}

// Tens of metres.
type Offset = Int where -90 <= it <= 90

test "in still air the first pass drops, from any side of a peak that's near the start of the run" (
  bearing: Bearing,
  offset: (Offset, Offset),
) {
  peak = at(7000.0, 7000.0)
  sky = sky_over(map_of(place => if place == peak { 1800.0 } else { 1500.0 }), calm)
  start = peak + at(F64(offset.0), F64(offset.1)) * 10.0
  clinic = Clinic { at: start + toward(bearing) * 1000.0, zone_radius: 25.0 }
  first = Trip(sky, clinic.at)
  for turn in -180..180 by 15 {
    heading = bearing + F64(turn)
    position = start - toward(heading) * 2000.0
    pose = Pose { position, altitude: sky.airspace.safe_altitude(position), heading }
    delivery = Delivery(start, clinic, paper_chute)
    var trip = Trip { ..first, pilot: Pilot(sky, glider, pose), delivery }
    expect trip.next_pass() is :release(_)
  }
}
