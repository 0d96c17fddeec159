const origin = Vector { east: 0.0, north: 0.0 }

test "with no readings it's calm" {
  expect Wind(Weather { readings: [], gusts: 0.0 }).actual(origin, 7) == origin
}

test "a west wind blows toward the east, everywhere" {
  wind =
    Wind(Weather { readings: [WindReading { at: origin, from: 270.0, speed: 8.0 }], gusts: 0.0 })
  place = each(origin, Vector { east: 40_000.0, north: 9000.0 })
  expect wind.steady(place).distance_to(Vector { east: 8.0, north: 0.0 }) < 1e-9
}

test "nearer readings count for more" {
  far = Vector { east: 3000.0, north: 0.0 }
  readings = [
    WindReading { at: origin, from: 180.0, speed: 0.0 },
    WindReading { at: far, from: 180.0, speed: 10.0 },
  ]

  wind = Wind(Weather { readings, gusts: 0.0 })
  expect wind.steady(far).north.is_near(10.0, 0.001)
  expect wind.steady(far / 2).north.is_near(5.0, 0.001)
  expect wind.steady(far / 3).north.is_near(2.0, 0.001)
}

test "gusts come close to their stated strength" {
  wind = Wind(Weather { readings: [], gusts: 6.0 })
  expect List.filled_by(600, second => wind.actual(origin, second).length()).any(gust => gust > 5.5)
}

test "gusts never exceed their stated strength" (weather: Weather, east: u16, second: u32) {
  (wind, place) = (Wind(weather), Vector { east: F64(east), north: 500.0 })
  expect wind.actual(place, second).distance_to(wind.steady(place)) <= weather.gusts + 1e-9
}
