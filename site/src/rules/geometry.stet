// Places on the stage. They're whole numbers, so that no rule turns on how a float was rounded.

// Everything on the stage is well within this range.
pub type Coordinate = Int where -1000 <= it <= 1000

// The origin is the drummer's chest, and y points down.
pub data Point { x: Coordinate, y: Coordinate }

pub fn at(x: Coordinate, y: Coordinate) -> Point { Point { x, y } }

fn Point.squared_distance(self, other: Point) -> Int {
  (across, down) = (Int(@x) - other.x, Int(@y) - other.y)
  across * across + down * down
}

// This is rounded down.
pub fn Point.distance(self, other: Point) -> Int {
  spec square = (@x - other.x) * (@x - other.x) + (@y - other.y) * (@y - other.y)
  claim result >= 0 and result * result <= square < (result + 1) * (result + 1)

  @squared_distance(other).isqrt()
}

pub data Line { from: Point, to: Point }

// Lines that only touch don't cross, so two hands can share a drum.
pub fn Line.crosses(self, other: Line) -> Bool { @separates(other) and other.separates(self) }

fn Line.separates(self, other: Line) -> Bool {
  (first, second) = (@side_of(other.from), @side_of(other.to))
  first < 0 < second or second < 0 < first
}

// This is positive on one side of the line, negative on the other, and zero on it.
fn Line.side_of(self, point: Point) -> Int {
  (Int(@to.x) - @from.x) * (Int(point.y) - @from.y)
    - (Int(@to.y) - @from.y) * (Int(point.x) - @from.x)
}
