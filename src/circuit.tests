import ./samples { airfield_under, at, blowing, calm, glider, hills, home, map_of, plain, sky_over }
import ./vector { Bearing, Line, toward }
import ./weather { Weather, Wind, WindReading }

// An aircraft that's launched, eastward unless it's told otherwise, and comes straight round to be
// caught.
type Lap { sky: Sky, airfield: Airfield, pilot: Pilot, circuit: Circuit }

fn Lap.new(take sky: Sky, bearing: Bearing = 90.0) -> Lap {
  airfield = airfield_under(sky, Station { ..home(), bearings: [bearing] })
  approach = airfield.approach_in_use(sky)
  Lap { pilot: launch(sky, glider, approach), circuit: :climbing_out(approach), airfield, sky }
}

fn Lap.step(edit self) -> Attempt? {
  var attempt: Attempt? = none
  if @circuit is :climbing_out(approach) {
    @circuit = climb_out(@sky, edit @pilot, approach)
  } else {
    attempt = @circuit.fly_to_wire(@sky, @airfield, edit @pilot)
  }

  @sky.now += 1
  expect @pilot.pose.altitude > @sky.airspace.ground.height(@pilot.pose.position) + 5.0
  expect @sky.now < 20_000
  attempt
}

fn Lap.attempt(edit self) -> Attempt {
  loop {
    if @step() is some(attempt) { return attempt }
  }
}

test "in a steady headwind or crosswind the first attempt is caught" (wind_from: Bearing) {
  terrain = if each(false, true) { hills() } else { plain() }
  var lap = Lap(sky_over(terrain, blowing(wind_from / 2.0, each(0.0, 8.0, 16.0))))
  expect lap.attempt() == :caught
}

test "a steady wind that turns on the final approach doesn't cause a miss" (winds: [Bearing; 2]) {
  readings = [
    WindReading { at: home().at, from: winds[0] / 2.0, speed: 16.0 },
    WindReading { at: home().at - at(300.0, 0.0), from: winds[1] / 2.0, speed: 16.0 },
  ]

  var lap = Lap(sky_over(plain(), Weather { readings, gusts: 0.0 }))
  expect lap.attempt() == :caught
}

test "a tailwind brings it in too fast, and it's caught once the wind drops" {
  var lap = Lap(sky_over(hills(), blowing(270.0, 9.0)))
  expect lap.attempt() == :missed(:too_fast)
  lap.sky.wind = Wind(calm)
  expect lap.attempt() == :caught
}

test "stronger gusts cause more misses" {
  misses = [2.0, 7.0, 12.0].map(gusts => {
    var lap = Lap(sky_over(plain(), blowing(45.0, 10.0, gusts)))
    attempts = List.filled_by(40, _ => {
      lap.circuit = :climbing_out(lap.airfield.approach_in_use(lap.sky))
      lap.attempt()
    })

    attempts.count(attempt => attempt is :missed(_))
  })

  expect 0 == misses[0] < misses[1] < misses[2] < 40
}

test "a squall across the final approach makes it break off and climb" {
  var lap = Lap(sky_over(plain(), calm))
  while not (lap.circuit is :on_final(_) and lap.pilot.pose.altitude < 1525.0) { _ = lap.step() }
  lap.sky.wind = Wind(blowing(0.0, 35.0))
  expect lap.attempt() == :missed(:blown_off_course)
  lap.sky.wind = Wind(calm)
  expect lap.attempt() == :caught
}

test "wherever it is on the joining circle, it sets out for the gate outside the holding circles" (
  arrives_from: Bearing,
  wind_from: Bearing,
) {
  var lap = Lap(sky_over(plain(), blowing(wind_from, 10.0, gusts: each(0.0, 9.0))))
  joining = lap.airfield.joining_circle(lap.sky)
  position = home().at + toward(arrives_from) * 560.0
  heading = glider.heading_for(arrives_from + 180.0, lap.sky.wind.steady(position))
  lap.pilot = Pilot(lap.sky, glider, Pose { position, altitude: joining.altitude, heading })
  lap.circuit = :clear
  for _ in 0..100 {
    var given_slot = copy lap
    for _ in 0..15 {
      _ = given_slot.step()
      expect given_slot.pilot.pose.position.distance_to(home().at) > 240.0
    }

    bypass.wait_outside(lap.sky, lap.airfield, edit lap.pilot, joining.altitude)
    lap.sky.now += 1
  }
}

test "in still air the first attempt is caught, wherever a peak stands beside the gate" (
  bearing: Bearing,
) {
  across = Line { through: home().at - toward(bearing) * 1600.0, bearing: bearing + 90.0 }
  for aside in [-1000.0, -900.0, -800.0, 800.0, 900.0, 1000.0] {
    peak = plain().nearest_point(across.at(aside))
    terrain = map_of(place => if place == peak { 1700.0 } else { 1500.0 })
    var lap = Lap(sky_over(terrain, calm), bearing)

    // It's as far short of the gate as an aircraft may be when it leaves the circle there.
    approach = lap.airfield.approach_in_use(lap.sky)
    position = approach.gate - toward(bearing) * 355.0
    pose = Pose { position, altitude: approach.gate_altitude, heading: bearing }
    (lap.pilot, lap.circuit) = (Pilot(lap.sky, glider, pose), :bound_for_gate(approach))
    expect lap.attempt() == :caught
  }
}

// Returns what comes of crossing the wire this many metres to its left, and above it.
fn crossing(left: F64, above: F64) -> Attempt? {
  // This aircraft can make up no more than 0.5 m of height in its last second.
  stiff = Performance { ..glider, climb_rate: 0.5, descent_rate: 0.5, turn_rate: 3.0 }
  var lap = Lap(sky_over(plain(), calm))
  lap.circuit = :on_final(lap.airfield.approach_in_use(lap.sky))
  altitude = 1510.0 + above + above.clamp(-0.5, 0.5)
  pose = Pose { position: home().at + at(-0.1, left), altitude, heading: 90.0 }
  lap.pilot = Pilot(lap.sky, stiff, pose)
  lap.step()
}

test crossing {
  0.0, 0.0  => :caught
  0.0, 2.9  => :caught
  0.0, -2.9 => :caught
  2.9, 0.0  => :caught
  -2.0, 2.0 => :caught
  0.0, 3.1  => :missed(:off_target)
  0.0, -3.1 => :missed(:off_target)
  3.1, 0.0  => :missed(:off_target)
  -3.1, 0.0 => :missed(:off_target)
  2.2, 2.2  => :missed(:off_target)
}
