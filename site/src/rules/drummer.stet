// Which hand plays each press.
import ./arm { Arm, Press }
import ./geometry { Line }
import ./kit { Drum }
import ./sockets { Socket }

pub const first_arms = 2
pub const most_arms = 8

// Crossing another arm is as awkward as traveling this much further.
const crossing_effort = 200

// No arm is long enough; or each that's long enough is in the middle of a stroke; or those that are
// free can't get there in time.
pub type Excuse = too_far | hands_full | too_late

pub type Outcome = clean(Socket) | glancing(Excuse)

pub type Drummer { pub readonly arms: List<Arm> }
  claim first_arms <= @arms.size <= most_arms
  claim @arms[0].socket == :left_shoulder and @arms[1].socket == :right_shoulder
  claim every later in 0..@arms.size {
    every earlier in 0..later { @arms[earlier].socket != @arms[later].socket }
  }

pub fn Drummer.new() -> Drummer {
  Drummer { arms: [Arm { socket: :left_shoulder }, Arm { socket: :right_shoulder }] }
}

fn Drummer.has_arm(self, socket: Socket) -> Bool { @arms.any(arm => arm.socket == socket) }

pub fn Drummer.covers(self, drum: Drum) -> Bool { @arms.any(arm => arm.socket.covers(drum)) }

pub fn Drummer.can_grow(self, socket: Socket) -> Bool {
  // The best socket is chosen from these, so none that's open may be left out.
  claim result == (@arms.size < 8 and every arm in @arms { arm.socket != socket })

  @arms.size < most_arms and not @has_arm(socket)
}

pub fn Drummer.with_arm(take self, socket: Socket) -> Drummer {
  proved require @can_grow(socket)
  claim result.arms == old @arms + [Arm { socket, last: none, strain: 0 }]

  @arms.push(Arm { socket })
  self
}

pub fn Drummer.without_grown_arms(self) -> Drummer { Drummer { arms: @arms[..first_arms] } }

// There are more sockets than arms.
pub proof fn has_room_to_grow(drummer: Drummer) {
  require drummer.arms.size < most_arms
  claim any socket: Socket { drummer.can_grow(socket) }

  taken = drummer.arms.map(arm => arm.socket)
  if Socket.all.first_where(socket => not taken.has(socket)) is some(open) {
    prove drummer.can_grow(open)
  } else {
    pigeonhole(Socket.all, socket => socket, taken)
  }
}

// What the press would come out as.
pub fn Drummer.outcome(self, press: Press) -> Outcome {
  // A glancing click happens when no free hand can reach, and only then.
  claim (result is :glancing(_))
    == every arm in @arms { not (arm.is_free(press.time) and arm.can_reach(press)) }
  claim if result is :clean(socket) {
    any arm in @arms {
      arm.socket == socket and arm.is_free(press.time) and arm.can_reach(press)
    }
  }

  index = @choose(press) else return :glancing(@excuse(press))
  :clean(@arms[index].socket)
}

// The drummer once it has played the press. A glancing click takes up no hand, so that one miss
// never causes the next.
pub fn Drummer.after(self, press: Press) -> Drummer {
  claim result.arms.size == @arms.size
  claim every index, arm in @arms {
    result.arms[index] == if @outcome(press) == :clean(arm.socket) { arm.after(press) } else { arm }
  }

  var arms = copy @arms
  if @choose(press) is some(index) { arms[index] = arms[index].after(press) }
  Drummer { arms }
}

// Of the arms that can play the press, this finds the one for which it's least awkward.
fn Drummer.choose(self, press: Press) -> Size? {
  claim (result is none) == every arm in @arms { not arm.can_play(press) }
  claim if result is some(index) { index < @arms.size and @arms[index].can_play(press) }
  claim if result is some(index) {
    every arm in @arms {
      if arm.can_play(press) {
        @awkwardness(@arms[index], press) <= @awkwardness(arm, press)
      }
    }
  }

  var best: Size? = none
  for index, arm in @arms {
    if not arm.can_play(press) { continue }
    if best is some(other) and @awkwardness(@arms[other], press) <= @awkwardness(arm, press) {
      continue
    }

    best = index
  }

  best
}

// The stretch never crosses the arm's own line, since the two share a root.
fn Drummer.awkwardness(self, arm: Arm, press: Press) -> Int {
  stretch = Line { from: arm.socket.root, to: press.drum.place }
  crossings = @arms.count(other => stretch.crosses(other.line(press.time)))
  arm.effort(press) + Int(crossings) * crossing_effort
}

fn Drummer.excuse(self, press: Press) -> Excuse {
  if not @covers(press.drum) { return :too_far }
  has_free_hand = @arms.any(arm => arm.socket.covers(press.drum) and arm.is_free(press.time))
  if has_free_hand { :too_late } else { :hands_full }
}
