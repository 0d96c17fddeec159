expect toward(90.0).distance_to(Vector { east: 1.0, north: 0.0 }) < 1e-12
expect Vector { east: -1.0, north: 0.0 }.bearing() == 270.0
expect Vector { east: 3.0, north: 4.0 }.along(toward(0.0)) == 4.0
expect Vector { east: 3.0, north: 4.0 }.right_of(toward(0.0)) == 3.0

test "a turn goes the shorter way, even across north" {
  expect turn_between(350.0, 10.0) == 20.0
  expect turn_between(10.0, 350.0) == -20.0
}

test "a bearing survives a round trip through its vector" (bearing: Bearing) {
  expect turn_between(toward(bearing).bearing(), bearing).abs() < 1e-9
}

test "a line measures places along and across itself" {
  line = Line { through: Vector { east: 10.0, north: 20.0 }, bearing: 0.0 }
  place = Vector { east: 7.0, north: 15.0 }
  expect (line.progress(place), line.offset(place)) == (-5.0, -3.0)
  expect line.at(-5.0) == Vector { east: 10.0, north: 15.0 }
}
