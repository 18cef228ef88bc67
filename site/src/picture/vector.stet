import ../rules/geometry { Point }

// A place or a direction in the picture, with y pointing down.
pub data Vector { x: F64 = 0.0, y: F64 = 0.0 }
pub Vector is vector

pub fn Vector.from(point: Point) -> Vector { Vector { x: F64(point.x), y: F64(point.y) } }

// As it's written in a path or a transform.
pub fn Vector.svg(self) -> Text { "{@x.to_fixed(1)} {@y.to_fixed(1)}" }
