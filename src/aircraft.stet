// What an aircraft can do, and how it moves in one second.

import ./parachute { SinkRate }
import ./vector { Vector, toward, turn_between }

// Metres per second through the air.
pub type Airspeed = F64 where 5.0 <= it <= 100.0

// Degrees per second.
pub type TurnRate = F64 where 3.0 <= it <= 90.0

// Metres per second, up or down.
pub type VerticalRate = F64 where 0.5 <= it <= 20.0

pub type Watts = Int where 1 <= it <= 1_000_000
pub type Joules = Int where 0 <= it <= 1_000_000_000_000

// One type of aircraft.
pub data Performance {
  airspeed: Airspeed,
  turn_rate: TurnRate,
  climb_rate: VerticalRate,
  descent_rate: VerticalRate,
  // What it draws in level flight, and when it descends.
  cruise_power: Watts,
  // What it draws on top of that when it climbs at its full rate.
  climb_power: Watts,
  // The energy that it should still have when it gets home.
  reserve: Joules,
  // How fast the aircraft comes down under its own parachute, whatever its rate of descent.
  parachute_sink_rate: SinkRate,
}

pub data Pose {
  position: Vector,
  // Metres above sea level.
  altitude: F64,
  // Where the nose points, in degrees clockwise from north. The wind adds to that motion.
  heading: F64,
}

// What the autopilot would like, whether or not the aircraft can manage it.
pub data Command { heading: F64, altitude: F64 }

// One second can take an aircraft from the first pose's heading and altitude to the second's.
pub spec fn Performance.keeps_limits(self, from: Pose, to: Pose) -> Bool {
  from.altitude - @descent_rate <= to.altitude <= from.altitude + @climb_rate and any turn: F64 {
    -@turn_rate <= turn <= @turn_rate
      and identical(to.heading, (from.heading + turn).floor_mod(360.0))
  }
}

// The same, and it moves by its airspeed along its new heading, plus the wind.
pub spec fn Performance.can_fly(self, from: Pose, to: Pose, wind: Vector) -> Bool {
  @keeps_limits(from, to)
    and identical(to.position, from.position + toward(to.heading) * @airspeed + wind)
}

// Flies for one second in this wind. Nothing else flies an aircraft, so its limits always apply.
pub fn Performance.fly(self, pose: Pose, command: Command, wind: Vector) -> Pose {
  claim @can_fly(pose, result, wind)

  tested claim if pose.heading.abs() <= 720.0 and command.heading.abs() <= 720.0 {
    turn_between(pose.heading, result.heading).abs() <= @turn_rate + 1e-6
  }

  turn = turn_between(pose.heading, command.heading).clamp(-@turn_rate, @turn_rate)
  (lowest, highest) = (pose.altitude - @descent_rate, pose.altitude + @climb_rate)
  altitude = command.altitude.clamp(lowest, highest)
  if turn.is_nan() or not (lowest <= altitude <= highest) {
    panic("headings and altitudes are numbers")
  }

  heading = (pose.heading + turn).floor_mod(360.0)
  prove -@turn_rate <= turn <= @turn_rate
  position = pose.position + toward(heading) * @airspeed + wind
  Pose { position, altitude, heading }
}

// Returns the joules that it takes to fly for this long and gain this height, rounded up.
pub fn Performance.energy_for(self, seconds: F64, climb: F64) -> Int {
  claim if seconds == 1.0 { result >= @cruise_power }

  joules = seconds * F64(@cruise_power) + max(climb, 0.0) / @climb_rate * F64(@climb_power)
  prove if seconds == 1.0 and not joules.is_nan() { joules >= F64(@cruise_power) - 0.5 }
  joules.ceil().to_int() else panic("a flight across the map takes a countable amount of energy")
}

// Returns the whole seconds of level flight that this energy would last.
pub fn Performance.endurance(self, energy: Joules) -> Int {
  claim result * @cruise_power <= energy < (result + 1) * @cruise_power

  energy / @cruise_power
}

// Returns the heading that makes good a track over the ground. If the crosswind is too strong for
// that, it's the heading straight across the track, which loses the least.
pub fn Performance.heading_for(self, track: F64, wind: Vector) -> F64 {
  crosswind = wind.right_of(toward(track))
  track - (crosswind / @airspeed).clamp(-1.0, 1.0).asin().to_degrees()
}

// Below this many metres per second, an aircraft isn't counted as getting anywhere.
const min_headway = 0.5

// Returns the speed over the ground in a direction, or none if the wind rules that direction out.
pub fn Performance.ground_speed(self, direction: Vector, wind: Vector) -> F64? {
  crosswind = wind.right_of(direction)
  if crosswind.abs() >= @airspeed { return none }

  speed = (@airspeed * @airspeed - crosswind * crosswind).sqrt() + wind.along(direction)
  if speed >= min_headway { speed } else { none }
}
