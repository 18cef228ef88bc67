import ../rules/geometry { Point }

// A place or a direction in the picture, with y pointing down.
pub data Vector { x: F64 = 0.0, y: F64 = 0.0 }
pub Vector is vector

pub fn Vector.from(point: Point) -> Vector { Vector { x: F64(point.x), y: F64(point.y) } }

// As it's written in a path or a transform.
pub fn Vector.svg(self) -> Text { "{@x.to_fixed(1)} {@y.to_fixed(1)}" }

pub fn Vector.length(self) -> F64 { @x.hypot(@y) }

// A vector of zero has no direction, and stays zero.
pub fn Vector.unit(self) -> Vector {
  if @length() == 0.0 { self } else { self / @length() }
}

pub fn Vector.toward(self, other: Vector, share: F64) -> Vector { self + (other - self) * share }

// A bearing is in radians, clockwise from straight up.
pub fn Vector.bearing(self) -> F64 { @x.atan2(-@y) }
pub fn Vector.along(bearing: F64) -> Vector { Vector { x: bearing.sin(), y: -bearing.cos() } }
