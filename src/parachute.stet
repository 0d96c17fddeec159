// How a parcel falls, and where it has to start to land on a given spot. An aircraft under its own
// parachute falls in the same way.

import ./pilot { Sky }
import ./terrain { Path }
import ./vector { Vector, toward }

// Metres per second.
pub type SinkRate = F64 where 1.0 <= it <= 60.0

// Metres.
pub type Throw = F64 where 0.0 <= it <= 200.0

pub data Parachute {
  sink_rate: SinkRate,
  // How far the parcel carries on along the aircraft's heading while the canopy opens.
  forward_throw: Throw,
}

// A parcel under its canopy.
pub data Falling { position: Vector, altitude: F64 }

pub fn Parachute.throw(self, heading: F64) -> Vector { toward(heading) * @forward_throw }

// Returns a parcel that's let go at a place, once its canopy has opened. Ground in the way of its
// throw stops it, and it then lands there.
pub fn Parachute.open(self, sky: Sky, start: Vector, altitude: F64, heading: F64) -> Falling {
  path = Path { start, altitude, travel: @throw(heading), descent: 0.0 }
  Falling { position: path.place_at(sky.airspace.ground.first_contact(path) else 1.0), altitude }
}

// Returns where a canopy has to open, at this altitude, for the steady wind to carry it to the
// target. It follows the fall backward, since the wind varies on the way.
pub fn Parachute.opening_point(self, sky: Sky, target: Vector, altitude: F64) -> Vector {
  var place = target, seconds = (altitude - sky.airspace.ground.height(target)) / @sink_rate
  while seconds > 0.0 {
    // It's the last second of a fall that's cut short.
    earlier = seconds.ceil() - 1.0
    place = drift_start(sky, place, seconds - earlier)
    seconds = earlier
  }

  place
}

// Guesses settle within a few rounds, unless the wind changes wholly within one second's drift.
const max_guesses = 20

// Returns where a drift of up to a second has to start to end at a place. A parcel drifts in the
// wind where it starts, so each guess at that gives a better one.
fn drift_start(sky: Sky, end: Vector, seconds: F64) -> Vector {
  var start = end
  for _ in 0..max_guesses {
    guess = start
    start = end - sky.wind.steady(guess) * seconds
    if guess.distance_to(start) < 1e-4 { break }
  }

  start
}

// Returns where a parcel would land if there were no gusts.
pub fn Parachute.expected_landing(self, sky: Sky, start: Falling) -> Vector {
  var parcel = copy start
  loop {
    if @fall_in(sky, edit parcel, sky.wind.steady(parcel.position)) is some(spot) { return spot }
  }
}

// Lets a parcel fall for one second, and returns the first place where it meets the ground, if any.
pub fn Parachute.fall(self, sky: Sky, edit parcel: Falling) -> Vector? {
  @fall_in(sky, edit parcel, sky.wind.actual(parcel.position, sky.now))
}

fn Parachute.fall_in(self, sky: Sky, edit parcel: Falling, drift: Vector) -> Vector? {
  Falling { position, altitude } = parcel
  path = Path { start: position, altitude, travel: drift, descent: @sink_rate }
  if sky.airspace.ground.first_contact(path) is some(fraction) { return path.place_at(fraction) }

  parcel = Falling { position: position + drift, altitude: altitude - @sink_rate }
  none
}
