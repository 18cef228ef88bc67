// Where an arm's joints are at any moment. A sound can't wait for a hand to travel, so the stick is
// on the drum at the instant of the press, and what's animated is the rebound and the way home.
import ../rules/arm { Arm, Millis, linger_ms }
import ../rules/kit { Drum }
import ../rules/sockets { Socket }
import ./timing { ease }
import ./vector { Vector }

const stick_length = 72.0
const shortest_bone = 60.0

// `bearing` is the way that the stick points.
pub data Pose { root: Vector, hand: Vector, bearing: F64 }

table resting_hand(socket: Socket) -> (F64, F64) {
  :left_neck or :right_neck         => (114, -166)
  :left_back or :right_back         => (250, -118)
  :left_shoulder or :right_shoulder => (166, -36)
  :left_ribs or :right_ribs         => (272, -14)
  :left_waist or :right_waist       => (250, 56)
  :left_hip or :right_hip           => (170, 122)
}

pub fn Pose.resting(socket: Socket) -> Pose {
  side = if socket.is_left() { -1.0 } else { 1.0 }
  (x, y) = resting_hand(socket)
  Pose {
    root: Vector.from(socket.root),
    hand: Vector { x: x * side, y },
    bearing: side * (0.7 + y / 250.0),
  }
}

fn Pose.striking(socket: Socket, drum: Drum) -> Pose {
  (root, target) = (Vector.from(socket.root), Vector.from(drum.place))

  // The stick tips down from the line of the arm.
  aim = ((target - root).unit() + Vector { y: 0.45 }).unit()
  Pose { root, hand: target - aim * stick_length, bearing: aim.bearing() }
}

pub fn Pose.new(arm: Arm, now: Millis) -> Pose {
  rest = Pose.resting(arm.socket)
  stroke = arm.last else return rest
  age = Int(now) - stroke.time
  down = Pose.striking(arm.socket, stroke.drum)
  raised = Pose { ..down, hand: down.hand - Vector { y: 24 }, bearing: down.bearing * 0.5 }
  down.toward(raised, ease(age, 30, 150)).toward(rest, ease(age, linger_ms - 150, linger_ms + 150))
}

pub fn Pose.toward(self, other: Pose, share: F64) -> Pose {
  bearing = @bearing + (other.bearing - @bearing) * share
  Pose { root: @root, hand: @hand.toward(other.hand, share), bearing }
}

pub fn Pose.tip(self) -> Vector { @hand + Vector.along(@bearing) * stick_length }

// The two bones stretch together, so there's always some bend. The elbow hangs under a raised
// hand, and swings up and out for a low one.
pub fn Pose.elbow(self) -> Vector {
  reach = @hand - @root
  half = reach.length() / 2.0
  bone = max(shortest_bone, half * 1.06)
  heading = reach.unit()
  swing = ((0.2 - heading.y) * 10.0).clamp(-1.0, 1.0) * @root.x.sign()
  sideways = Vector { x: -heading.y, y: heading.x } * swing
  @root + reach / 2.0 + sideways * (bone * bone - half * half).sqrt()
}
