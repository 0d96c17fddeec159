import ./samples { at, glider }
import ./vector { Bearing }

const northbound = Pose { position: at(0.0, 0.0), altitude: 1500.0, heading: 0.0 }

test "the wind adds to the aircraft's own motion" {
  after = glider.fly(northbound, Command { heading: 0.0, altitude: 1500.0 }, at(5.0, -3.0))
  expect after == Pose { ..northbound, position: at(5.0, 25.0) }
}

test "a small command is met, and a large one is flown at the limit" {
  small = glider.fly(northbound, Command { heading: 5.0, altitude: 1499.0 }, at(0.0, 0.0))
  expect (small.heading, small.altitude) == (5.0, 1499.0)
  large = glider.fly(northbound, Command { heading: 200.0, altitude: 2000.0 }, at(0.0, 0.0))
  expect (large.heading, large.altitude) == (340.0, 1503.0)
}

test "no command beats the limits" (model: Performance, heading: Bearing, altitude: u16) {
  after = model.fly(northbound, Command { heading, altitude: F64(altitude) }, at(0.0, 0.0))
  expect turn_between(0.0, after.heading).abs() <= model.turn_rate + 1e-9
  expect -model.descent_rate - 1e-9 <= after.altitude - 1500.0 <= model.climb_rate + 1e-9
  expect after.position.length().is_near(model.airspeed, 1e-9)
}

test "climbing costs extra, and descending gives nothing back" {
  expect glider.energy_for(1.0, 0.0) == 600
  expect glider.energy_for(10.0, 15.0) == 6000 + 4500
  expect glider.energy_for(1.0, -4.0) == 600
}

test "the heading for a track makes that track good, at the predicted speed" (
  track: Bearing,
  wind_bearing: Bearing,
) {
  wind = toward(wind_bearing) * each(0.0, 10.0, 27.0)
  velocity = toward(glider.heading_for(track, wind)) * glider.airspeed + wind
  speed = glider.ground_speed(toward(track), wind) else panic("the wind is under the airspeed")
  expect velocity.distance_to(toward(track) * speed) < 1e-6
}

test "there's no headway into or across a wind above the airspeed" {
  expect glider.ground_speed(toward(0.0), each(at(0.0, -28.0), at(29.0, 10.0))) is none
  expect glider.ground_speed(toward(0.0), at(0.0, 40.0)) == 68.0
}
