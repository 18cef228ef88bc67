// What a whole run of presses comes to, which round.stet's claims use to say what a rescue is. This
// is all for the prover, and none of it runs.
import ./arm { Press }
import ./drummer { Drummer }

pub spec fn replayed(drummer: Drummer, presses: [Press]) -> Drummer {
  last = presses.last() else return drummer
  replayed(drummer, presses[..presses.size - 1]).after(last)
}

// How many of the presses are glancing clicks when the drummer plays them all.
pub spec fn clicks(drummer: Drummer, presses: [Press]) -> Int {
  last = presses.last() else return 0
  earlier = presses[..presses.size - 1]
  is_missed = replayed(drummer, earlier).outcome(last) is :glancing(_)
  clicks(drummer, earlier) + (if is_missed { 1 } else { 0 })
}

// How many of the presses are glancing clicks when `drummer` plays them all, and clean hits when
// `other` does.
pub spec fn rescues(drummer: Drummer, other: Drummer, presses: [Press]) -> Int {
  last = presses.last() else return 0
  earlier = presses[..presses.size - 1]
  is_rescued = replayed(drummer, earlier).outcome(last) is :glancing(_)
    and replayed(other, earlier).outcome(last) is :clean(_)
  rescues(drummer, other, earlier) + (if is_rescued { 1 } else { 0 })
}
