// A performance, from the warm-up to the encore: when the arms grow, and what's counted.
import ./arm { Press }
import ./drummer { Drummer, Outcome, has_room_to_grow }
import ./round { Round }
import ./sockets { Socket }
import ./song { Position, Step, steps_per_pass, total_steps }

// The kit can be played in any phase, but only what's played during the song is counted.
pub type Phase = warm_up | song(Step) | encore

// An arm that grew, and how many of its round's misses it would have rescued.
pub data Growth { key socket: Socket, rescued: Int, misses: Int }

pub data Score { clean: Int = 0, clicks: Int = 0, clicks_with_two_arms: Int = 0 }

pub type Show {
  pub readonly phase: Phase,
  pub readonly round: Round,
  pub readonly growths: List<Growth> = [],
  pub readonly score: Score = Score {},
  // This one never grows. It plays along, to show at the end what the new arms were worth.
  two_armed: Drummer = Drummer(),
}
  // There's one more arm after each chorus, until there are eight.
  claim @round.drummer.arms.size == match @phase {
    :warm_up => 2
    :song(step) => 2 + step / steps_per_pass
    :encore => 8
  }
  // Whatever is done to a show, a hand that stays never forgets a stroke. So it can't be freed
  // early.
  claim every method {
    every index, was in old @round.drummer.arms {
      if was.last is some(stroke) and @round.drummer.arms.get(index) is some(arm) {
        arm.socket == was.socket and arm.last is some(latest) and latest.time >= stroke.time
      }
    }
  }

pub fn Show.new() -> Show { Show { phase: :warm_up, round: Round(Drummer()) } }

// Starts the song from the top. The first two hands remember their last strokes.
pub fn Show.start(edit self) {
  claim @round.drummer.arms == (old @round.drummer.arms)[..2]
  claim @phase is :song(0) and @round.presses.is_empty()
  claim @round.missed.is_empty()
    and @growths.is_empty()
    and @score.clean == 0
    and @score.clicks == 0

  drummer = @round.drummer.without_grown_arms()
  self = Show { phase: :song(0), round: Round(drummer), two_armed: drummer }
}

pub fn Show.position(self) -> Position? {
  if @phase is :song(step) { song.position(step) } else { none }
}

pub fn Show.play(edit self, press: Press) -> Outcome {
  claim result == (old @round.drummer).outcome(press)
  claim @round.drummer == (old @round.drummer).after(press)
  claim @round.opening == old @round.opening and @round.presses == old @round.presses + [press]
  claim @phase == old @phase and @growths == old @growths

  // In the song a press counts once, as what it was. At other times it doesn't count.
  spec points = if old @phase is :song(_) { 1 } else { 0 }
  claim @score.clean == old @score.clean + (if result is :clean(_) { points } else { 0 })
  claim @score.clicks == old @score.clicks + (if result is :clean(_) { 0 } else { points })

  outcome = @round.play(press)
  if @phase is not :song(_) { return outcome }

  if outcome is :clean(_) { @score.clean += 1 } else { @score.clicks += 1 }
  if @two_armed.outcome(press) is :glancing(_) { @score.clicks_with_two_arms += 1 }
  @two_armed = @two_armed.after(press)
  outcome
}

// Moves the song on by a step.
pub fn Show.advance(edit self) {
  spec before = old @round

  // The song neither skips nor stalls, so every chorus comes, and every arm.
  claim match old @phase {
    :song(step) if step + 1 < total_steps => @phase is :song(next) and next == step + 1
    :song(_) => @phase == :encore
    else => @phase == old @phase
  }

  // Only a new arm ends a round. No press is forgotten before then, and none counts for two arms.
  claim if @round.drummer.arms.size > before.drummer.arms.size {
    @round.presses.is_empty()
  } else {
    identical(@round, before)
  }

  // The arms that were there stay as they were, even in the middle of a stroke.
  claim every index, arm in before.drummer.arms { @round.drummer.arms.get(index) == arm }

  // No open socket would have rescued more misses than the one that a new arm takes.
  claim if @round.drummer.arms.get(before.drummer.arms.size) is some(grown) {
    before.opening.can_grow(grown.socket) and every socket: Socket {
      if before.opening.can_grow(socket) {
        before.would_rescue(socket) <= before.would_rescue(grown.socket)
      }
    }
  }

  // Nor would one that rescues as many have left the player with fewer misses.
  claim if @round.drummer.arms.get(before.drummer.arms.size) is some(grown) {
    before.opening.can_grow(grown.socket) and every socket: Socket {
      if before.opening.can_grow(socket) {
        before.would_rescue(socket) < before.would_rescue(grown.socket)
          or before.would_miss(socket) >= before.would_miss(grown.socket)
      }
    }
  }

  // It's as fresh as the arm that was tried there.
  claim if @round.drummer.arms.get(before.drummer.arms.size) is some(grown) { grown.last is none }

  // What's recorded of each new arm is true of it, and of its round.
  claim if @round.drummer.arms.get(before.drummer.arms.size) is some(grown) {
    @growths.last() is some(growth)
      and @growths == old @growths + [growth]
      and growth.socket == grown.socket
      and growth.rescued == before.would_rescue(grown.socket)
      and growth.misses == before.missed.size
  } else {
    @growths == old @growths
  }

  claim @score == old @score and @two_armed == old @two_armed

  :song(step) = @phase else return
  next = Step.of(step + 1) else {
    @phase = :encore
    return
  }

  @phase = :song(next)
  proof if next % steps_per_pass == 0 { has_room_to_grow(@round.opening) }
  if next % steps_per_pass == 0 and @round.favorite() is some(best) {
    @growths.push(Growth { socket: best.socket, rescued: best.rescued, misses: @round.missed.size })
    @round = Round(@round.drummer.with_arm(best.socket))
  }
}
