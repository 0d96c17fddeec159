// The height of the ground, from a grid that the trainer supplies.

import ./vector { Vector }

// Metres above sea level.
pub type Elevation = F64 where -500.0 <= it <= 9000.0

// Metres between neighbouring points of the grid.
pub type Spacing = F64 where 1.0 <= it <= 10_000.0

// The earth is taken to be flat, which stops being reasonable well before this many metres.
pub const max_map_side = 1_000_000.0

// The number of grid points along one side of the map.
pub type PointCount = Int where 2 <= it <= 1_000_001

// A grid of heights, with its south-west corner at (0, 0).
pub data Terrain {
  columns: PointCount,
  rows: PointCount,
  spacing: Spacing,
  // One row after another from south to north, each from west to east.
  heights: List<Elevation>,
}
  where heights.size == columns * rows, "there must be a height for each column of each row",
    F64(max(columns, rows) - 1) * spacing <= max_map_side, "the map is over 1,000 km across"

pub fn Terrain.covers(self, place: Vector) -> Bool {
  0.0 <= place.east <= F64(@columns - 1) * @spacing
    and 0.0 <= place.north <= F64(@rows - 1) * @spacing
}

// Interpolates between the four nearest points. Past the map's edge, the edge's heights carry on.
pub fn Terrain.height(self, place: Vector) -> F64 {
  (column, eastward) = locate(place.east / @spacing, @columns)
  (row, northward) = locate(place.north / @spacing, @rows)
  south = mix(@point(column, row), @point(column + 1, row), eastward)
  north = mix(@point(column, row + 1), @point(column + 1, row + 1), eastward)
  mix(south, north, northward)
}

// A straight path through the air, which goes this far over the ground while it loses this height.
pub data Path { start: Vector, altitude: F64, travel: Vector, descent: F64 }

pub fn Path.place_at(self, fraction: F64) -> Vector { @start + @travel * fraction }

// Returns how far along a path it first meets the ground, from 0 to 1, or none if it stays clear.
pub fn Terrain.first_contact(self, path: Path) -> F64? {
  // A path only goes into the ground once before this, so the place can be found by halving.
  var down = try @first_dip(path), aloft = 0.0
  while down - aloft > 1e-9 {
    middle = (aloft + down) / 2.0
    if @gap_under(path, middle) > 0.0 { aloft = middle } else { down = middle }
  }

  down
}

// Returns a fraction of a path that's in the first stretch of it that isn't above the ground.
fn Terrain.first_dip(self, path: Path) -> F64? {
  var ends = @crossings(path.start.east, path.travel.east, @columns)
    + @crossings(path.start.north, path.travel.north, @rows)
  ends.sort()
  ends.push(1.0)

  var from = 0.0, at_from = @gap_under(path, from)
  if at_from <= 0.0 { return from }

  for to in ends {
    // Across one cell the gap is a parabola, which may be lowest between its ends.
    (middle, at_to) = ((from + to) / 2.0, @gap_under(path, to))
    bend = at_from - 2.0 * @gap_under(path, middle) + at_to
    if bend > 0.0 {
      lowest = middle + (to - from) * (at_from - at_to) / (4.0 * bend)
      if from < lowest < to and @gap_under(path, lowest) <= 0.0 { return lowest }
    }

    if at_to <= 0.0 { return to }
    (from, at_from) = (to, at_to)
  }

  none
}

// Returns the fractions of a move along one axis at which it crosses a line of the grid.
fn Terrain.crossings(self, start: F64, travel: F64, points: PointCount) -> List<F64> {
  (first, _) = locate(min(start, start + travel) / @spacing, points)
  (last, _) = locate(max(start, start + travel) / @spacing, points)
  var fractions = List<F64>()
  if travel == 0.0 { return fractions }

  for line in first..=last + 1 {
    fraction = (F64(line) * @spacing - start) / travel
    if 0.0 < fraction < 1.0 { fractions.push(fraction) }
  }

  fractions
}

fn Terrain.gap_under(self, path: Path, fraction: F64) -> F64 {
  path.altitude - path.descent * fraction - @height(path.place_at(fraction))
}

// Returns the nearest place at which the grid has a point, or would if it went on past its edge.
pub fn Terrain.nearest_point(self, place: Vector) -> Vector {
  Vector { east: (place.east / @spacing).round(), north: (place.north / @spacing).round() }
    * @spacing
}

// Returns a terrain that's everywhere at least as high as all the ground within `reach` metres.
pub fn Terrain.highest_within(self, reach: F64) -> Terrain {
  points = (reach / @spacing).ceil().to_int_clamped(0, max(@columns, @rows))
  var raised = copy self, covered = 0

  // Each pass joins three spans that touch, so the span that a point covers triples.
  while covered < points {
    step = min(2 * covered + 1, points - covered)
    raised = raised.spread(step, 0).spread(0, step)
    covered += step
  }

  raised
}

// Raises each point to the highest of itself and the points at this offset on either side.
fn Terrain.spread(self, east: Size, north: Size) -> Terrain {
  heights = List.filled_by(@heights.size, index => {
    (column, row) = (index % @columns, index / @columns)
    before = @point(max(column - east, 0), max(row - north, 0))
    after = @point(min(column + east, @columns - 1), min(row + north, @rows - 1))
    higher(@heights[index], higher(before, after))
  })

  Terrain { columns: @columns, rows: @rows, spacing: @spacing, heights }
}

fn Terrain.point(self, column: Int, row: Int) -> Elevation {
  require 0 <= column < @columns, 0 <= row < @rows

  @heights[row * @columns + column]
}

// Returns the cell that a grid coordinate is in, and how far across that cell it is, from 0 to 1.
fn locate(coordinate: F64, points: PointCount) -> (Int, F64) {
  cell = coordinate.to_int_clamped(0, points - 2)
  (cell, (coordinate - F64(cell)).clamp(0.0, 1.0))
}

fn mix(from: F64, to: F64, fraction: F64) -> F64 { from + (to - from) * fraction }

fn higher(a: Elevation, b: Elevation) -> Elevation {
  if a > b { a } else { b }
}
