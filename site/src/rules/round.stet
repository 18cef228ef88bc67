// A round is all that's played between one new arm and the next. It finds the best socket by giving
// each open one an understudy: a copy of the drummer with an arm there, who plays the same presses.
import ./arm { Press }
import ./drummer { Drummer, Outcome }
import ./kit { Drum }
import ./replay { clicks, replayed, rescues }
import ./sockets { Socket }

pub data Understudy { key socket: Socket, drummer: Drummer, rescued: Int = 0, misses: Int = 0 }

pub type Round {
  // The claims say what an understudy's count means, in terms of these two.
  pub readonly opening: Drummer,
  pub readonly presses: List<Press>,
  pub readonly drummer: Drummer,
  pub readonly missed: List<Drum>,
  pub readonly understudies: List<Understudy>,
}
  claim @drummer == replayed(@opening, @presses)
  claim @drummer.arms.size == @opening.arms.size
  claim every index, arm in @opening.arms { @drummer.arms[index].socket == arm.socket }
  claim every socket in Socket.all {
    if @opening.can_grow(socket) {
      any study in @understudies { study.socket == socket }
    }
  }
  claim every study in @understudies {
    @opening.can_grow(study.socket)
      and study.drummer == replayed(@opening.with_arm(study.socket), @presses)
      and study.rescued == rescues(@opening, @opening.with_arm(study.socket), @presses)
      and study.misses == clicks(@opening.with_arm(study.socket), @presses)
  }

pub fn Round.new(drummer: Drummer) -> Round {
  claim result.drummer == drummer and result.presses.is_empty() and result.missed.is_empty()

  understudies = Socket.all
    .filter(socket => drummer.can_grow(socket))
    .map(socket => Understudy { socket, drummer: drummer.with_arm(socket) })
  Round { opening: drummer, presses: [], drummer, missed: [], understudies }
}

pub fn Round.play(edit self, press: Press) -> Outcome {
  claim result == (old @drummer).outcome(press) and @drummer == (old @drummer).after(press)
  claim @opening == old @opening and @presses == old @presses + [press]
  claim if result is :clean(_) {
    @missed == old @missed
  } else {
    @missed == old @missed + [press.drum]
  }

  outcome = @drummer.outcome(press)
  is_missed = outcome is :glancing(_)
  @understudies = @understudies.map(study => study.after(press, is_missed))
  @drummer = @drummer.after(press)
  @presses.push(press)
  if is_missed { @missed.push(press.drum) }
  outcome
}

fn Understudy.after(self, press: Press, is_missed: Bool) -> Understudy {
  is_clean = @drummer.outcome(press) is :clean(_)
  rescued = if is_missed and is_clean { @rescued + 1 } else { @rescued }
  misses = if is_clean { @misses } else { @misses + 1 }
  Understudy { socket: @socket, drummer: @drummer.after(press), rescued, misses }
}

// How many of the round's misses would have been hits, had it begun with an arm in this socket.
pub spec fn Round.would_rescue(self, socket: Socket) -> Int {
  require @opening.can_grow(socket)

  rescues(@opening, @opening.with_arm(socket), @presses)
}

// How many presses would have missed with that arm, including any hits that it would have spoiled.
pub spec fn Round.would_miss(self, socket: Socket) -> Int {
  require @opening.can_grow(socket)

  clicks(@opening.with_arm(socket), @presses)
}

// The understudy whose socket gets the next arm, as things stand.
pub fn Round.favorite(self) -> Understudy? {
  claim if result is none {
    every socket: Socket { not @opening.can_grow(socket) }
  }

  claim if result is some(best) {
    @opening.can_grow(best.socket) and best.rescued == @would_rescue(best.socket)
  }

  claim if result is some(best) {
    every socket: Socket {
      if @opening.can_grow(socket) { @would_rescue(socket) <= best.rescued }
    }
  }

  claim if result is some(best) {
    every socket: Socket {
      if @opening.can_grow(socket) {
        @would_rescue(socket) < best.rescued or @would_miss(socket) >= @would_miss(best.socket)
      }
    }
  }

  @understudies.max_by(study => (study.rescued, -study.misses, promise(@drummer, study.socket)))
}

// Of sockets that would have done equally well, the best brings the most drums within reach. After
// that, it's the one whose drums have the fewest hands to play them.
fn promise(drummer: Drummer, socket: Socket) -> (Int, Int) {
  drums = Drum.all.filter(drum => socket.covers(drum))
  hands = drums.map(drum => drummer.arms.count(arm => arm.socket.covers(drum)))
  (hands.count(count => count == 0), hands.sum(count => 1000 / (Int(count) + 1).pow(2)))
}
