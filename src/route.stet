// What the hills and the steady wind ask of an aircraft that flies straight to a place.

import ./aircraft { Performance }
import ./airspace { Airspace }
import ./vector { Vector, toward }
import ./weather { Wind }

pub data Route {
  // The flying time, or none if the wind stops the aircraft somewhere on the way.
  seconds: F64?,
  // The highest safe altitude on the way.
  highest: F64,
  // The lowest altitude from which a steady climb clears every hill.
  lowest_start: F64,
  // The lowest altitude that a steady descent can reach after the hills.
  lowest_arrival: F64,
}

// The time that part of a flight takes, and the height that it gains.
pub data Effort { seconds: F64, climb: F64 }
pub Effort is vector

// A gust from behind brings a hill sooner, so plans count on only this much of the climb rate.
const planned_climb_share = 0.85

pub fn survey(
  airspace: Airspace,
  wind: Wind,
  model: Performance,
  from: Vector,
  to: Vector,
) -> Route {
  direction = toward(from.bearing_to(to))
  here = airspace.safe_altitude_on_way(from, to)
  var highest = here, lowest_start = here, lowest_arrival = here
  var previous = from, seconds = 0.0, makes_headway = true

  for place in airspace.waypoints(from, to) {
    speed = model.ground_speed(direction, wind.steady(place))
    if speed is none { makes_headway = false }

    // An aircraft that's held up still needs a plan for the hills, in case the wind drops.
    step_seconds = previous.distance_to(place) / (speed else model.airspeed)
    seconds += step_seconds
    previous = place

    safe = airspace.safe_altitude(place)
    highest = max(highest, safe)
    lowest_start = max(lowest_start, safe - seconds * model.climb_rate * planned_climb_share)
    lowest_arrival = max(lowest_arrival - step_seconds * model.descent_rate, safe)
  }

  Route {
    seconds: if makes_headway { seconds } else { none },
    highest,
    lowest_start,
    lowest_arrival,
  }
}

// Returns the effort of flying the route from one altitude to another. That includes circling at
// the start to gain height, and at the end to lose it.
pub fn Route.effort(self, model: Performance, start: F64, finish: F64) -> Effort? {
  seconds = try @seconds
  circling_up = max(@lowest_start - start, 0.0) / model.climb_rate
  arrival = max(@lowest_arrival, start - seconds * model.descent_rate)
  circling_down = max(arrival - finish, 0.0) / model.descent_rate

  climb = max(max(@highest, finish) - start, 0.0)
  Effort { seconds: max(circling_up + seconds + circling_down, climb / model.climb_rate), climb }
}
