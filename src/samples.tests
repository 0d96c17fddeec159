// Aircraft, maps and weather that the tests share.

import ./aircraft { Performance }
import ./vector { Vector }

pub const glider = Performance {
  airspeed: 28.0,
  turn_rate: 20.0,
  climb_rate: 3.0,
  descent_rate: 4.0,
  cruise_power: 600,
  climb_power: 900,
  reserve: 300_000,
}

pub fn at(east: F64, north: F64) -> Vector { Vector { east, north } }
