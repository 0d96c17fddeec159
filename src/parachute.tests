import ./samples { at, blowing, calm, map_of, paper_chute, plain, sky_over }
import ./vector { Bearing }
import ./weather { Weather, WindReading }

fn landing_spot(sky: Sky, start: Falling) -> Vector {
  var parcel = start
  loop {
    if paper_chute.fall(sky, edit parcel) is some(spot) { return spot }
  }
}

test "in still air a parcel falls straight down" {
  start = Falling { position: at(900.0, 900.0), altitude: 1600.0 }
  expect landing_spot(sky_over(plain(), calm), start) == start.position
}

test "a parcel drifts downwind for as long as it falls" {
  sky = sky_over(plain(), blowing(270.0, 10.0))
  start = Falling { position: at(895.0, 900.0), altitude: 1573.5 }  // That's 10.5 s up.
  expect landing_spot(sky, start).distance_to(at(1000.0, 900.0)) < 1e-6
  expect paper_chute.opening_point(sky, at(1000.0, 900.0), 1573.5).distance_to(start.position)
    < 1e-6
}

test "the opening point allows for a wind that changes on the way down" {
  target = at(3000.0, 900.0)
  readings = [
    WindReading { at: target, from: 270.0, speed: 10.0 },
    WindReading { at: at(2000.0, 900.0), from: 200.0, speed: 4.0 },
  ]

  sky = sky_over(plain(), Weather { readings, gusts: 0.0 })
  start = Falling { position: paper_chute.opening_point(sky, target, 2200.0), altitude: 2200.0 }
  expect landing_spot(sky, start).distance_to(target) < 0.01
}

test "a parcel that opens at the opening point lands on its target, in any two winds" (
  winds: [Bearing; 2],
  to_other: Bearing,
  height: u8,
) {
  target = at(3000.0, 3000.0)
  readings = [
    WindReading { at: target, from: winds[0], speed: 15.0 },
    WindReading { at: target + toward(to_other) * 600.0, from: winds[1], speed: each(0.0, 15.0) },
  ]

  sky = sky_over(plain(), Weather { readings, gusts: 0.0 })
  altitude = 1520.0 + F64(height)
  start = Falling { position: paper_chute.opening_point(sky, target, altitude), altitude }
  expect landing_spot(sky, start).distance_to(target) < 0.01
}

test "gusts carry a parcel as they blow, but aren't foreseen" {
  var sky = sky_over(plain(), blowing(270.0, 10.0, gusts: 6.0))
  start = Falling { position: at(900.0, 900.0), altitude: 1570.0 }
  var parcel = copy start
  for second in 0..9 {
    sky.now = second
    expected = parcel.position + sky.wind.actual(parcel.position, second)
    expect paper_chute.fall(sky, edit parcel) is none
    expect parcel.position.distance_to(expected) < 1e-9
  }

  expect parcel.position.distance_to(at(990.0, 900.0)) > 5.0
  expect paper_chute.expected_landing(sky, start).distance_to(at(1000.0, 900.0)) < 1e-6
}

test "rising ground cuts the drift short" {
  sky = sky_over(map_of(place => place.east * 0.3), blowing(270.0, 10.0))
  start = Falling { position: at(0.0, 900.0), altitude: 105.0 }
  expect landing_spot(sky, start).distance_to(at(105.0, 900.0)) < 1e-6
}

test "a landing just past the foot of a slope is exact" {
  sky = sky_over(map_of(place => max(place.east - 200.0, 0.0) * 0.3), blowing(270.0, 10.0))
  start = Falling { position: at(195.0, 900.0), altitude: 5.5 }
  expect landing_spot(sky, start).distance_to(at(202.0, 900.0)) < 1e-6
}
