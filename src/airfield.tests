import ./samples { at, blowing, calm, glider, home, map_of, plain, sky_over }

test "the approach in use is the one into the wind" {
  (weather, bearing) = each((calm, 90.0), (blowing(60.0, 5.0), 90.0), (blowing(200.0, 5.0), 270.0))
  sky = sky_over(plain(), weather)
  expect Airfield(sky.airspace, [glider], home()).approach_in_use(sky).line.bearing == bearing
}

test "the stack's circles are 30 m apart, above a hill beside the station" {
  terrain = map_of(place => if place == at(2800.0, 3600.0) { 1700.0 } else { 1500.0 })
  sky = sky_over(terrain, calm)
  airfield = Airfield(sky.airspace, [glider], home())
  expect [0, 1, 2].map(level => airfield.holding_circle(sky, level).altitude)
    == [1790.0, 1820.0, 1850.0]
}

test "a blocked bearing is named" {
  sky = sky_over(map_of(place => if place == at(3400.0, 2800.0) { 1600.0 } else { 1500.0 }), calm)
  station = Station { ..home(), bearings: [0.0, 270.0] }
  expect Airfield(sky.airspace, [glider], station) fails Blocked { index: 1 }
}
