// The rule that's about a whole visit to the page, through new arms and new songs. This is all for
// the prover, and none of it runs.
import ./arm { Press }
import ./drummer { Outcome }
import ./show { Show }
import ./sockets { Socket }

// Everything that can happen to a show.
pub type Event = press(Press) | step | restart

// Any two hits by one hand are at least 90 ms apart, whatever happens between them. A socket has a
// different hand only if starting over took a grown arm away, and a whole pass has grown another.
pub proof fn no_hand_hits_two_drums_at_once(
  show: Show,
  hand: Socket,
  first: Press,
  between: [Event],
  second: Press,
) {
  require outcome(show, first) == :clean(hand)
  require gets_through(after(show, :press(first)), between)
  require outcome(after_all(after(show, :press(first)), between), second) == :clean(hand)
  claim second.time - first.time >= 90 or (was_taken_away(hand, between) and steps(between) >= 160)

  remembers_stroke(after(show, :press(first)), hand, first, between)
}

// `Show.play` claims that this is what it returns.
spec fn outcome(show: Show, press: Press) -> Outcome { show.round.drummer.outcome(press) }

fn after(show: Show, event: Event) -> Show {
  var next = show
  match event {
    :press(press) => _ = next.play(press)
    :step => next.advance()
    :restart => next.start()
  }

  next
}

spec fn after_all(show: Show, events: [Event]) -> Show {
  last = events.last() else return show
  after(after_all(show, events[..events.size - 1]), last)
}

// The page undoes an event that panics, so only those that return have happened.
spec fn gets_through(show: Show, events: [Event]) -> Bool {
  last = events.last() else return true
  earlier = events[..events.size - 1]
  gets_through(show, earlier) and after(after_all(show, earlier), last) returns _
}

spec fn was_taken_away(hand: Socket, events: [Event]) -> Bool {
  hand != :left_shoulder and hand != :right_shoulder and events.has(:restart)
}

spec fn steps(events: [Event]) -> Int { events.count(event => event == :step) }

spec fn has_struck_since(show: Show, hand: Socket, press: Press) -> Bool {
  any arm in show.round.drummer.arms {
    arm.socket == hand and arm.last is some(stroke) and stroke.time >= press.time
  }
}

// Whether this many steps could have brought the song here from its top, or past its first pass.
spec fn is_within(show: Show, steps_taken: Int) -> Bool {
  steps_taken >= 160 or (show.phase is :song(step) and step <= steps_taken)
}

proof fn remembers_stroke(show: Show, hand: Socket, press: Press, later: [Event]) {
  require has_struck_since(show, hand, press) and gets_through(show, later)
  claim has_struck_since(after_all(show, later), hand, press)
    or (was_taken_away(hand, later) and is_within(after_all(show, later), steps(later)))

  if later.size > 0 { remembers_stroke(show, hand, press, later[..later.size - 1]) }
}
