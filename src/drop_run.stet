// Where a drone has to fly, and how high, for the steady wind to carry its parcel to a clinic.

import ./aircraft { Performance }
import ./parachute { Parachute }
import ./pilot { Circle, Sky }
import ./vector { Line, Vector, toward }

// A level pass along a line that goes through the release point.
pub data DropRun { line: Line, altitude: F64 }

// How long a run is, in turning rooms. That's enough to settle onto it from the circle at its
// start.
const run_length = 2.5

// Returns the lowest safe run on a bearing. A higher run lies further upwind, where it may meet a
// higher hill, so the altitude is raised until it stops changing.
pub fn DropRun.plan(
  sky: Sky,
  model: Performance,
  parachute: Parachute,
  clinic: Vector,
  bearing: F64,
) -> DropRun {
  var altitude = sky.airspace.safe_altitude(clinic)
  loop {
    opening = parachute.opening_point(sky, clinic, altitude)

    // The throw is along the heading, which is set by the wind where the aircraft lets go.
    wind = sky.wind.steady(opening - toward(bearing) * parachute.forward_throw)
    release_point = opening - parachute.throw(model.heading_for(bearing, wind))
    run = DropRun { line: Line { through: release_point, bearing }, altitude }
    needed = sky.airspace.safe_altitude_between(run.start(sky), release_point)
    if needed <= altitude + 1.0 { return run }
    altitude = needed
  }
}

pub fn DropRun.start(self, sky: Sky) -> Vector { @line.at(-run_length * sky.airspace.turning_room) }

// Returns the circle that a drone flies until it's level with the run, and lined up.
pub fn DropRun.starting_circle(self, sky: Sky) -> Circle {
  Circle { centre: @start(sky), radius: sky.circle_radius(), altitude: @altitude }
}
