// What one arm can do, given what it did last.
import ./geometry { Line, Point }
import ./kit { Drum }
import ./sockets { Socket }

// A time in milliseconds since the page was opened.
pub type Millis = Size

// A stroke occupies its hand for this long.
const stroke_ms = 90

// A hand stays over its last drum for this long, and is then back at its center. That's time enough
// to get anywhere in its span, so going back never costs it a hit.
pub const linger_ms = 700

// How far a hand can travel in a millisecond. In a sixteenth note, that's two drums along.
const speed = 2

// Each stroke tires an arm by this much, and a millisecond of rest takes one off.
const strain_per_stroke = 400
const most_strain = 600

pub data Press { drum: Drum, time: Millis }

pub type Strain = Int where 0 <= it <= most_strain

// `strain` is as it was at the time of the `last` stroke.
pub data Arm { socket: Socket, last: Press? = none, strain: Strain = 0 }

pub fn Arm.is_free(self, time: Millis) -> Bool {
  stroke = @last else return true
  Int(time) - stroke.time >= stroke_ms
}

// The drum has to be within the arm's span, and near enough to its last one to get there in time.
pub fn Arm.can_reach(self, press: Press) -> Bool {
  if not @socket.covers(press.drum) { return false }
  stroke = @last else return true
  stroke.drum.place.distance(press.drum.place) <= (Int(press.time) - stroke.time) * speed
}

pub fn Arm.can_play(self, press: Press) -> Bool { @is_free(press.time) and @can_reach(press) }

fn Arm.hand(self, time: Millis) -> Point {
  stroke = @last else return @socket.center
  if Int(time) - stroke.time < linger_ms { stroke.drum.place } else { @socket.center }
}

pub fn Arm.line(self, time: Millis) -> Line { Line { from: @socket.root, to: @hand(time) } }

fn Arm.strain_at(self, time: Millis) -> Strain {
  stroke = @last else return 0
  rest = max(Int(time) - stroke.time, 0)
  max(Int(@strain) - rest, 0)
}

// A near hand beats a far one, until it's tired enough. That's why a roll goes from hand to hand.
pub fn Arm.effort(self, press: Press) -> Int {
  @hand(press.time).distance(press.drum.place) + @strain_at(press.time)
}

pub fn Arm.after(self, press: Press) -> Arm {
  claim result.socket == @socket and result.last == press

  strain = min(Int(@strain_at(press.time)) + strain_per_stroke, most_strain)
  Arm { socket: @socket, last: press, strain }
}

// The claims about clicks all go through `is_free` and `can_reach`, and would hold if those refused
// everything. So from the player's side: a hand that's had a rest makes any drum in its span.
pub proof fn a_rested_hand_never_misses(arm: Arm, press: Press) {
  require arm.socket.covers(press.drum)
  require if arm.last is some(stroke) { press.time - stroke.time >= 700 }
  claim arm.can_play(press)
}

// Nor would they notice a hand that jumped across the kit, or out of its span.
pub proof fn a_hand_has_to_get_there(arm: Arm, press: Press) {
  require arm.can_play(press)
  claim arm.socket.center.distance(press.drum.place) <= 330
  claim if arm.last is some(stroke) {
    stroke.drum.place.distance(press.drum.place) <= 2 * (press.time - stroke.time)
  }
}

// Between those two, a hand has no excuse but its span, its stroke and the way that it has to go.
pub proof fn a_hand_has_no_other_excuse(arm: Arm, press: Press) {
  require arm.socket.center.distance(press.drum.place) <= 330
  require if arm.last is some(stroke) {
    press.time - stroke.time >= 90
      and stroke.drum.place.distance(press.drum.place) <= 2 * (press.time - stroke.time)
  }

  claim arm.is_free(press.time) and arm.can_reach(press)
}
