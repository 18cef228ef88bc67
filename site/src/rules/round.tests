import ./arm { Millis }

fn round_of(presses: [(Drum, Millis)]) -> Round {
  var round = Round(Drummer())
  for (drum, time) in presses { _ = round.play(Press { drum, time }) }
  round
}

fn winner(round: Round) -> (Socket, Int)? {
  round.favorite().map(study => (study.socket, study.rescued))
}

fn rescued_by(round: Round, socket: Socket) -> Int? {
  round.understudies.first_where(study => study.socket == socket)?.rescued
}

test "the arm goes where the most was missed" {
  round = round_of([(:gong, 0), (:timbale, 500), (:snare, 700), (:sizzle, 1000)])
  expect round.missed == [:gong, :timbale, :sizzle]
  expect winner(round) == (:right_ribs, 2)
}

test "a new arm can't play two drums at once either" {
  // Three misses on the left come together, so an arm there would have saved only one.
  round = round_of([(:gong, 0), (:taiko, 0), (:gong, 10), (:sizzle, 500), (:sizzle, 900)])
  expect rescued_by(round, :left_ribs) == 1
  expect winner(round) == (:right_ribs, 2)
}

test "an arm rescues a miss that it can't reach, by freeing a hand that can" {
  round = round_of([(:crash, 0), (:kick, 0)])
  expect round.missed == [:kick] and not Socket.left_neck.covers(:kick)
  expect rescued_by(round, :left_neck) == 1
  expect rescued_by(round, :right_neck) == 0
}

test "a tie doesn't go to an arm that only swaps one miss for another" {
  // An arm at the right ribs would lie across the right hand's way to the hi-hat. The left hand
  // would go there instead, and be too late for the floor tom.
  round = round_of([(:sizzle, 0), (:hi_hat, 125), (:floor_tom, 250)])
  expect round.missed == [:sizzle] and rescued_by(round, :right_ribs) == 1
  expect winner(round) == (:right_back, 1)
}

test "with no misses, the arms open up the whole kit and keep the body balanced" {
  var drummer = Drummer()
  while Round(drummer).favorite() is some(study) { drummer = drummer.with_arm(study.socket) }
  expect drummer.arms.size == 8
  expect Drum.all.all(drum => drummer.covers(drum))
  expect drummer.arms.count(arm => arm.socket.is_left()) == 4
}

// Whether each press is clean, when this drummer plays them all from the start.
fn replay_slowly(take drummer: Drummer, presses: [Press]) -> List<Bool> {
  var clean = List<Bool>()
  for press in presses {
    clean.push(drummer.outcome(press) is :clean(_))
    drummer = drummer.after(press)
  }

  clean
}

test "each count matches a replay from the start" (taps: List<(Drum, u8)>) {
  var round = Round(Drummer()), time: Millis = 0
  for (drum, gap) in taps {
    time += gap
    _ = round.play(Press { drum, time })
  }

  played = replay_slowly(Drummer(), round.presses)
  expect round.missed.size == played.count(is_clean => not is_clean)
  expect round.understudies.size == 10
  for study in round.understudies {
    helped = replay_slowly(Drummer().with_arm(study.socket), round.presses)
    rescued = List.filled_by(taps.size, i => helped[i] and not played[i])
    expect study.rescued == rescued.count(is_rescued => is_rescued)
  }
}
