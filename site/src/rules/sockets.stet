// The twelve places on the body where an arm can be. Left and right are as the player sees them.
import ./geometry { Point, at }
import ./kit { Drum }

// An arm sweeps a circle of this radius, around its socket's `center`.
pub const span = 330

pub table Socket | label: Str       | root: Point  | center: Point {
  left_shoulder  | "left shoulder"  | at(-66, -30) | at(-100, 20)
  right_shoulder | "right shoulder" | at(66, -30)  | at(100, 20)
  left_ribs      | "left ribs"      | at(-76, 4)   | at(-270, -20)
  right_ribs     | "right ribs"     | at(76, 4)    | at(270, -20)
  left_neck      | "left neck"      | at(-36, -74) | at(-125, -175)
  right_neck     | "right neck"     | at(36, -74)  | at(125, -175)
  left_waist     | "left waist"     | at(-80, 38)  | at(-270, 85)
  right_waist    | "right waist"    | at(80, 38)   | at(270, 85)
  left_back      | "left back"      | at(-55, -55) | at(-250, -160)
  right_back     | "right back"     | at(55, -55)  | at(250, -160)
  left_hip       | "left hip"       | at(-72, 68)  | at(-130, 105)
  right_hip      | "right hip"      | at(72, 68)   | at(130, 105)
}

// Whether an arm here is long enough for the drum, however much time it has.
pub fn Socket.covers(self, drum: Drum) -> Bool { @center.distance(drum.place) <= span }

pub fn Socket.is_left(self) -> Bool { @root.x < 0 }
