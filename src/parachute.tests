import random
import ./samples { at, blowing, calm, map_of, paper_chute, plain, sky_over }
import ./terrain { Terrain }
import ./vector { Bearing }
import ./weather { Weather, WindReading, WindSpeed }

fn landing_spot(sky: Sky, start: Falling) -> Vector {
  var parcel = start
  loop {
    if paper_chute.fall(sky, edit parcel) is some(spot) { return spot }
  }
}

test "in still air a parcel falls straight down" {
  start = Falling { position: at(900.0, 900.0), altitude: 1600.0 }
  expect landing_spot(sky_over(plain(), calm), start) == start.position
}

test "a parcel drifts downwind for as long as it falls" {
  sky = sky_over(plain(), blowing(270.0, 10.0))
  start = Falling { position: at(895.0, 900.0), altitude: 1573.5 }  // That's 10.5 s up.
  expect landing_spot(sky, start).distance_to(at(1000.0, 900.0)) < 1e-6
  expect paper_chute.opening_point(sky, at(1000.0, 900.0), 1573.5).distance_to(start.position)
    < 1e-6
}

test "the opening point allows for a wind that changes on the way down" {
  target = at(3000.0, 900.0)
  readings = [
    WindReading { at: target, from: 270.0, speed: 10.0 },
    WindReading { at: at(2000.0, 900.0), from: 200.0, speed: 4.0 },
  ]

  sky = sky_over(plain(), Weather { readings, gusts: 0.0 })
  start = Falling { position: paper_chute.opening_point(sky, target, 2200.0), altitude: 2200.0 }
  expect landing_spot(sky, start).distance_to(target) < 0.01
}

test "a parcel that opens at the opening point lands on its target, in any two winds" (
  winds: [Bearing; 2],
  to_other: Bearing,
  height: u8,
) {
  target = at(3000.0, 3000.0)
  readings = [
    WindReading { at: target, from: winds[0], speed: 15.0 },
    WindReading { at: target + toward(to_other) * 600.0, from: winds[1], speed: each(0.0, 15.0) },
  ]

  sky = sky_over(plain(), Weather { readings, gusts: 0.0 })
  altitude = 1520.0 + F64(height)
  start = Falling { position: paper_chute.opening_point(sky, target, altitude), altitude }
  expect landing_spot(sky, start).distance_to(target) < 0.01
}

test "gusts carry a parcel as they blow, but aren't foreseen" {
  var sky = sky_over(plain(), blowing(270.0, 10.0, gusts: 6.0))
  start = Falling { position: at(900.0, 900.0), altitude: 1570.0 }
  var parcel = copy start
  for second in 0..9 {
    sky.now = second
    expected = parcel.position + sky.wind.actual(parcel.position, second)
    expect paper_chute.fall(sky, edit parcel) is none
    expect parcel.position.distance_to(expected) < 1e-9
  }

  expect parcel.position.distance_to(at(990.0, 900.0)) > 5.0
  expect paper_chute.expected_landing(sky, start).distance_to(at(1000.0, 900.0)) < 1e-6
}

test "rising ground cuts the drift short" {
  sky = sky_over(map_of(place => place.east * 0.3), blowing(270.0, 10.0))
  start = Falling { position: at(0.0, 900.0), altitude: 105.0 }
  expect landing_spot(sky, start).distance_to(at(105.0, 900.0)) < 1e-6
}

test "a landing just past the foot of a slope is exact" {
  sky = sky_over(map_of(place => max(place.east - 200.0, 0.0) * 0.3), blowing(270.0, 10.0))
  start = Falling { position: at(195.0, 900.0), altitude: 5.5 }
  expect landing_spot(sky, start).distance_to(at(202.0, 900.0)) < 1e-6
}

// Returns a grid of 40 points a side, of which one in four is a spike of up to 100 m.
fn spikes(edit rng: random.Rng, spacing: Metres) -> Terrain {
  map_of(columns: 40, rows: 40, spacing: F64(spacing), height: _ => {
    if rng.below(4) == 0 { rng.float() * 100.0 } else { 0.0 }
  })
}

// Lets a parcel fall, and returns its landing spot. It looks at a thousand places in each second,
// which all have to be in the air until the parcel lands, and that has to be on the ground.
fn watched_landing(sky: Sky, chute: Parachute, start: Falling) -> Vector {
  var parcel = copy start
  loop {
    (from, wind) = (copy parcel, sky.wind.actual(parcel.position, sky.now))
    spot = chute.fall(sky, edit parcel)
    seconds = spot.map(place => from.position.distance_to(place) / wind.length()) else 1.0
    clearance_after = List.filled_by(1001, step => {
      time = seconds * F64(step) / 1000.0
      from.altitude
        - chute.sink_rate * time
        - sky.airspace.ground.height(from.position + wind * time)
    })

    expect clearance_after.all(metres => metres > -1e-3)
    if spot is some(landed) {
      expect clearance_after[1000].is_near(0.0, 1e-3)
      return landed
    }
  }
}

type Metres = Int where 1 <= it <= 60
type Drift = WindSpeed where it >= 1.0

test "a parcel stays above any ground until it lands on it, where the forecast said" (
  seed: u64,
  spacing: Metres,
  sink_rate: SinkRate,
  from: Bearing,
  speed: Drift,
) {
  var rng = random.new(seed)
  sky = sky_over(spikes(edit rng, spacing), blowing(from, speed))
  chute = Parachute { ..paper_chute, sink_rate }

  // Some of these start off the map, or leave it.
  position = at(rng.float() * 60.0 - 10.0, rng.float() * 60.0 - 10.0) * F64(spacing)
  start = Falling { position, altitude: sky.airspace.ground.height(position) + 30.0 }
  expect watched_landing(sky, chute, start) == chute.expected_landing(sky, start)
}
