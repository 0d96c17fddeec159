// Places, velocities and compass bearings on a flat map.

// A place in metres from the map's south-west corner, or a velocity in metres per second.
pub data Vector { east: F64, north: F64 }
pub Vector is vector

// Degrees clockwise from north.
pub type Bearing = F64 where 0.0 <= it <= 360.0

// Returns the vector of length 1 that points along a bearing.
pub fn toward(bearing: F64) -> Vector {
  Vector { east: bearing.to_radians().sin(), north: bearing.to_radians().cos() }
}

// Returns the shorter turn from one bearing to another, in degrees. A right turn is positive.
pub fn turn_between(from: F64, to: F64) -> F64 { (to - from + 180.0).floor_mod(360.0) - 180.0 }

pub fn Vector.bearing(self) -> F64 { @east.atan2(@north).to_degrees().floor_mod(360.0) }

pub fn Vector.length(self) -> F64 { (@east * @east + @north * @north).sqrt() }

pub fn Vector.distance_to(self, other: Vector) -> F64 { (other - self).length() }

pub fn Vector.bearing_to(self, other: Vector) -> F64 { (other - self).bearing() }

// Returns how far this vector reaches along a direction of length 1.
pub fn Vector.along(self, direction: Vector) -> F64 {
  @east * direction.east + @north * direction.north
}

// Returns how far this vector reaches to the right of a direction of length 1.
pub fn Vector.right_of(self, direction: Vector) -> F64 {
  @east * direction.north - @north * direction.east
}

// Returns the place on the straight path from `from` to `to` that's nearest to this one.
pub fn Vector.nearest_between(self, from: Vector, to: Vector) -> Vector {
  direction = toward(from.bearing_to(to))
  from + direction * (self - from).along(direction).clamp(0.0, from.distance_to(to))
}

// A straight path over the ground, which passes through a place on a bearing.
pub data Line { through: Vector, bearing: F64 }

// Returns how far along the line a place is. It's negative before `through`.
pub fn Line.progress(self, place: Vector) -> F64 { (place - @through).along(toward(@bearing)) }

// Returns how far a place is to the right of the line.
pub fn Line.offset(self, place: Vector) -> F64 { (place - @through).right_of(toward(@bearing)) }

pub fn Line.at(self, progress: F64) -> Vector { @through + toward(@bearing) * progress }
