import ./samples { at, blowing, calm, glider, map_of, plain, ridge }
import ./terrain { Terrain }
import ./vector { Bearing, Line }
import ./weather { Weather, WindReading }

fn eastward(terrain: Terrain, weather: Weather, from: F64, to: F64) -> Route {
  survey(Airspace(terrain, 60.0, [glider]), Wind(weather), glider, at(from, 0.0), at(to, 0.0))
}

fn seconds_for_8400_metres(weather: Weather) -> F64? {
  eastward(plain(), weather, 0.0, 8400.0).seconds.map(seconds => seconds.round())
}

expect seconds_for_8400_metres(calm) == 300.0
expect seconds_for_8400_metres(blowing(90.0, 14.0)) == 600.0
expect seconds_for_8400_metres(blowing(270.0, 14.0)) == 200.0
expect seconds_for_8400_metres(blowing(0.0, 16.8)) == 375.0
expect seconds_for_8400_metres(blowing(90.0, 30.0)) is none

// Returns still air at both ends of the 8,400 m, and a headwind of this speed in the middle.
fn headwind_midway(speed: F64) -> Weather {
  readings = [(0.0, 0.0), (4200.0, speed), (8400.0, 0.0)].map(((east, here)) => {
    WindReading { at: at(east, 0.0), from: 90.0, speed: here }
  })

  Weather { readings, gusts: 0.0 }
}

test "each part of a route is flown in the wind that blows there" {
  weather = headwind_midway(each(7.0, 14.0, 21.0))
  wind = Wind(weather)
  var by_the_metre = 0.0
  for east in 0..8400 {
    by_the_metre += 1.0 / (28.0 + wind.steady(at(F64(east), 0.0)).east)
  }

  expect seconds_for_8400_metres(weather) is some(seconds) and seconds.is_near(by_the_metre, 1.0)
}

expect seconds_for_8400_metres(headwind_midway(30.0)) is none

test "a distant ridge is cleared by climbing on the way" {
  route = eastward(ridge(), blowing(90.0, 10.0), 0.0, 12_000.0)
  expect (route.lowest_start, route.highest, route.lowest_arrival) == (1560.0, 2060.0, 1560.0)
  expect route.effort(glider, 1560.0, 1560.0)
    == Effort { seconds: route.seconds else 0.0, climb: 500.0 }
}

test "a tailwind leaves less time to climb" {
  expect eastward(ridge(), blowing(270.0, 14.0), 0.0, 12_000.0).lowest_start > 1700.0
}

test "circling on both sides of a close ridge counts toward the effort" {
  effort =
    eastward(ridge(), calm, 5000.0, 8000.0).effort(glider, 1560.0, 1560.0) else panic("it's calm")

  // It climbs 500 m at 3 m/s, crosses 2 km of high ground, and descends 500 m at 4 m/s.
  expect effort.seconds.is_near(500.0 / 3.0 + 2000.0 / 28.0 + 500.0 / 4.0, 10.0)
}

test "what's left of a route past a peak clears the ground, and is never higher than was planned" (
  bearing: Bearing,
  shift: u8,
) {
  peak = at(6000.0, 6000.0)
  airspace = Airspace(map_of(place => if place == peak { 2300.0 } else { 1500.0 }), 60.0, [glider])
  for aside in 0..1200 by 100 {
    line = Line { through: peak + toward(bearing + 90.0) * F64(aside), bearing }
    goal = line.at(1500.0 + F64(shift))
    planned = survey(airspace, Wind(calm), glider, line.at(-1500.0), goal)
    for progress in -1500..1500 by 50 {
      place = line.at(F64(progress))
      rest = survey(airspace, Wind(calm), glider, place, goal)
      expect rest.highest <= planned.highest + 1e-6

      // An aircraft may have to circle here.
      nearest = place + toward(place.bearing_to(peak)) * min(place.distance_to(peak), 380.0)
      expect rest.lowest_start >= airspace.ground.height(nearest) + 60.0 - 1e-6
    }
  }
}
