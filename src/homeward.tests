import ./aircraft { Pose }
import ./samples { airfield_under, at, blowing, calm, glider, plain, ridge, sky_over }

fn estimate_from(sky: Sky, east: F64) -> Estimate {
  airfield = airfield_under(sky)
  pose = Pose { position: at(east, 2830.0), altitude: 1560.0, heading: 90.0 }
  estimate(sky, airfield, Pilot(sky, glider, pose), :clear)
}

fn joules_from(sky: Sky, east: F64) -> Int {
  :joules(joules) = estimate_from(sky, east) else panic("there's a way home")
  joules
}

test "in still air over a plain, the estimate is the sum of its parts and no more" {
  // The gate is 1,403.7 m out, the stack's floor is at 1,600.2 m, and a circle's radius is 200.5 m.
  metres = 8170.0 + 2.0 * 1403.7 + 3.0 * tau * 200.5
  joules = (metres / 28.0 + 4.0 / 3.0) * 600.0 + (40.2 + 4.0) / 3.0 * 900.0
  expect F64(joules_from(sky_over(plain(), calm), 11_000.0)).is_near(joules, 30.0)
}

test "each extra metre costs what it takes to fly it against the wind" {
  (weather, seconds) = each((calm, 100), (blowing(270.0, 14.0), 200), (blowing(90.0, 12.0), 70))
  sky = sky_over(plain(), weather)
  expect (joules_from(sky, 11_000.0) - joules_from(sky, 8200.0) - seconds * 600).abs() <= 1
}

test "a ridge on the way home adds its climb" {
  extra =
    joules_from(sky_over(ridge(), calm), 11_000.0) - joules_from(sky_over(plain(), calm), 11_000.0)
  expect extra >= glider.energy_for(0.0, 460.0)
}

test "there's no way home in a wind above the airspeed, even from behind" {
  expect estimate_from(sky_over(plain(), blowing(each(0.0, 90.0, 270.0), 28.0)), 9000.0)
    == :no_way_home
}
