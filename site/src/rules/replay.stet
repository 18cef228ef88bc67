// The rules that are about a whole run of presses. This is all for the prover, and none of it runs.
import ./arm { Press }
import ./drummer { Drummer }
import ./sockets { Socket }

pub spec fn replayed(drummer: Drummer, presses: [Press]) -> Drummer {
  last = presses.last() else return drummer
  replayed(drummer, presses[..presses.size - 1]).after(last)
}

// How many of the presses are glancing clicks when the drummer plays them all.
pub spec fn clicks(drummer: Drummer, presses: [Press]) -> Int {
  last = presses.last() else return 0
  earlier = presses[..presses.size - 1]
  is_missed = replayed(drummer, earlier).outcome(last) is :glancing(_)
  clicks(drummer, earlier) + (if is_missed { 1 } else { 0 })
}

// How many of the presses are glancing clicks when `drummer` plays them all, and clean hits when
// `other` does.
pub spec fn rescues(drummer: Drummer, other: Drummer, presses: [Press]) -> Int {
  last = presses.last() else return 0
  earlier = presses[..presses.size - 1]
  is_rescued = replayed(drummer, earlier).outcome(last) is :glancing(_)
    and replayed(other, earlier).outcome(last) is :clean(_)
  rescues(drummer, other, earlier) + (if is_rescued { 1 } else { 0 })
}

// Any two hits by one hand are at least 90 ms apart, whatever is played between them.
pub proof fn no_hand_hits_two_drums_at_once(
  drummer: Drummer,
  hand: Socket,
  first: Press,
  between: [Press],
  second: Press,
) {
  require drummer.outcome(first) == :clean(hand)
  require replayed(drummer.after(first), between).outcome(second) == :clean(hand)
  claim second.time - first.time >= 90

  remembers_stroke(drummer.after(first), hand, first, between)
}

spec fn has_struck_since(drummer: Drummer, hand: Socket, press: Press) -> Bool {
  every arm in drummer.arms {
    if arm.socket == hand { arm.last is some(stroke) and stroke.time >= press.time }
  }
}

proof fn remembers_stroke(drummer: Drummer, hand: Socket, press: Press, later: [Press]) {
  require has_struck_since(drummer, hand, press)
  claim has_struck_since(replayed(drummer, later), hand, press)

  if later.size > 0 {
    remembers_stroke(drummer, hand, press, later[..later.size - 1])
  }
}
