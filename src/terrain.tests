fn slope() -> Terrain {
  Terrain { columns: 3, rows: 2, spacing: 100.0, heights: [0.0, 10.0, 20.0, 100.0, 110.0, 160.0] }
}

test "heights are interpolated between the points" {
  expect slope().height(Vector { east: 100.0, north: 0.0 }) == 10.0
  expect slope().height(Vector { east: 50.0, north: 50.0 }) == 55.0
  expect slope().height(Vector { east: 150.0, north: 100.0 }) == 135.0
}

test "the edge's heights carry on past the map" {
  expect slope().height(Vector { east: 900.0, north: 900.0 }) == 160.0
  expect slope().height(Vector { east: 50.0, north: -900.0 }) == 5.0
}

test "the map covers its edges, and nothing beyond them" {
  expect slope().covers(Vector { east: 200.0, north: 100.0 })
  expect not slope().covers(Vector { east: 100.0, north: 101.0 })
  expect not slope().covers(Vector { east: F64.nan(), north: 0.0 })
}

test "a peak raises the points within reach, and no others" {
  (peak_column, peak_row, reach) = (each(0, 5, 19), each(0, 9), each(0..12))
  var terrain = Terrain { columns: 20, rows: 12, spacing: 10.0, heights: List.filled(240, 0.0) }
  terrain.heights[peak_row * 20 + peak_column] = 50.0
  for index, height in terrain.highest_within(F64(reach) * 10.0).heights {
    is_near = max((index % 20 - peak_column).abs(), (index / 20 - peak_row).abs()) <= reach
    expect height == if is_near { 50.0 } else { 0.0 }
  }
}

test "no ground within reach is above the raised terrain" (
  heights: [Elevation; 25],
  east: u8,
  north: u8,
  reach: u8,
  bearing: vector.Bearing,
) {
  terrain = Terrain { columns: 5, rows: 5, spacing: 60.0, heights: copy heights[..] }
  place = Vector { east: F64(east), north: F64(north) }
  nearby = place + vector.toward(bearing) * F64(reach) * each(0.0, 0.4, 1.0)
  expect terrain.highest_within(F64(reach)).height(place) >= terrain.height(nearby) - 1e-6
}

test "a path meets a ridge that runs across the middle of one cell, however slightly" {
  // From the south-west corner to the north-east, the ground is 200 f (1 - f) high.
  saddle = Terrain { columns: 2, rows: 2, spacing: 10.0, heights: [0.0, 100.0, 100.0, 0.0] }
  (start, travel) = (Vector { east: 0.0, north: 0.0 }, Vector { east: 8.0, north: 8.0 })
  level = Path { start, altitude: 49.9998, travel, descent: 0.0 }
  expect saddle.first_contact(level) is some(fraction) and fraction.is_near(0.499 / 0.8, 1e-6)
  expect saddle.first_contact(Path { ..level, altitude: 50.0002 }) is none
}

test "a path meets the nearer of two walls, from either side and past the map's edge" {
  row: List<Elevation> = [0.0, 20.0, 0.0, 20.0, 0.0]
  walls = Terrain { columns: 5, rows: 2, spacing: 10.0, heights: row + row }
  (from, travel, met) = each((-30.0, 100.0, 5.0), (70.0, -100.0, 35.0))
  path = Path {
    start: Vector { east: from, north: each(-50.0, 5.0, 50.0) },
    altitude: 10.0,
    travel: Vector { east: travel, north: 0.0 },
    descent: 0.0,
  }

  expect walls.first_contact(path) is some(fraction)
    and path.place_at(fraction).east.is_near(met, 1e-6)
}

test "a path that starts in the ground meets it at once, even if it would come out" {
  start = Vector { east: 0.0, north: 100.0 }
  path = Path { start, altitude: 100.0, travel: Vector { east: 0.0, north: -50.0 }, descent: 1.0 }
  expect slope().first_contact(path) == 0.0
}
