// The wind at each place and time, from the readings that the trainer supplies.

import math { tau }
import ./terrain { max_map_side }
import ./vector { Bearing, Vector, toward }

// Metres per second.
pub type WindSpeed = F64 where 0.0 <= it <= 100.0

// The steady wind at one place. It blows from the bearing `from`, as in a forecast.
pub data WindReading { at: Vector, from: Bearing, speed: WindSpeed }
  where at.east.abs() <= max_map_side and at.north.abs() <= max_map_side,
    "a wind reading must be within 1,000 km of the map's corner"

pub data Weather {
  // The wind elsewhere is a blend in which nearer readings count for more. With none, it's calm.
  readings: List<WindReading>,
  // The most that gusts add to the steady wind, in any direction.
  gusts: WindSpeed,
}

// Weather in the form that's quick to sample.
pub type Wind { sources: List<Source>, gusts: F64 }

type Source { at: Vector, velocity: Vector }

pub fn Wind.new(weather: Weather) -> Wind {
  sources = weather.readings.map(reading => {
    Source { at: reading.at, velocity: -toward(reading.from) * reading.speed }
  })

  Wind { sources, gusts: weather.gusts }
}

// Returns the air's velocity without gusts, which is all that a drone can plan with.
pub fn Wind.steady(self, place: Vector) -> Vector {
  var sum = Vector { east: 0.0, north: 0.0 }, total_weight = 0.0
  if @sources.is_empty() { return sum }

  for source in @sources {
    offset = source.at - place

    // The 1 keeps the weight finite at the reading itself.
    weight = 1.0 / (offset.along(offset) + 1.0)
    sum += source.velocity * weight
    total_weight += weight
  }

  sum / total_weight
}

// Returns the air's real velocity. Gusts depend only on the place and the time, so an exercise
// can be replayed exactly.
pub fn Wind.actual(self, place: Vector, second: Int) -> Vector {
  var gust = Vector { east: 0.0, north: 0.0 }
  for eddy in eddies {
    turns = F64(second) / eddy.period + (place.east * 0.8 + place.north * 0.6) / eddy.size
    gust += Vector { east: (turns * tau).sin(), north: (turns * tau).cos() }
  }

  @steady(place) + gust * (@gusts / F64(eddies.size))
}

// A swirl that goes round once in `period` seconds or `size` metres, anticlockwise if negative.
type Eddy { period: F64, size: F64 }

// The periods share no small multiple, so that the gusts don't settle into a pattern.
const eddies = [
  Eddy { period: 9.7, size: 1900.0 },
  Eddy { period: -23.3, size: 3100.0 },
  Eddy { period: 61.1, size: -5300.0 },
]
