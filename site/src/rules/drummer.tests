import ./arm { Millis }

fn outcomes(presses: [(Drum, Millis)]) -> List<Outcome> {
  var drummer = Drummer(), found = List<Outcome>()
  for (drum, time) in presses {
    found.push(drummer.outcome(Press { drum, time }))
    drummer = drummer.after(Press { drum, time })
  }

  found
}

const left = Outcome.clean(:left_shoulder)
const right = Outcome.clean(:right_shoulder)

test "the nearer hand takes a drum that both can reach" {
  expect outcomes([(:snare, 0)]) == [left]
  expect outcomes([(:hi_hat, 0)]) == [right]
}

test "six drums are too far for the first two arms" {
  too_far = Drum.all.filter(drum => outcomes([(drum, 0)]) == [:glancing(:too_far)])
  expect too_far.map(drum => drum.cap).join("") == "QTYPA;"
}

test "two hands can play two drums at once, but not three" {
  expect outcomes([(:snare, 5), (:hi_hat, 5), (:high_tom, 5)])
    == [left, right, :glancing(:hands_full)]
}

test "a hand is free again after exactly 90 ms" {
  expect outcomes([(:kick, 0), (:kick, 89)]) == [left, :glancing(:hands_full)]
  expect outcomes([(:kick, 0), (:kick, 90)]) == [left, left]
}

test "a hand needs 224 ms for the 448 units from the kick to the crash" {
  expect outcomes([(:kick, 0), (:crash, 223)]) == [left, :glancing(:too_late)]
  expect outcomes([(:kick, 0), (:crash, 224)]) == [left, left]
}

test "a glancing click takes up no hand" {
  expect outcomes([(:gong, 0), (:kick, 1), (:conga, 1)]) == [:glancing(:too_far), left, right]
}

test "one hand keeps a slow beat, and two share a roll" {
  expect outcomes(List.filled_by(4, i => (Drum.snare, Millis(i * 500)))) == [left, left, left, left]
  expect outcomes(List.filled_by(4, i => (Drum.high_tom, Millis(i * 125))))
    == [left, right, left, right]
}

test "a tired hand plays on rather than have a fresh one cross it, until it's worn out" {
  tired = Arm { socket: :left_shoulder, last: Press { drum: :hi_hat, time: 0 }, strain: 300 }
  fresh = Arm { socket: :right_shoulder }
  press = Press { drum: :high_tom, time: 200 }
  expect fresh.effort(press) < tired.effort(press)
  expect Drummer { arms: [tired, fresh] }.outcome(press) == left
  expect Drummer { arms: [Arm { ..tired, strain: 600 }, fresh] }.outcome(press) == right
}

test "elbows cross when that's the only way to make the hit" {
  busy = Arm { socket: :left_shoulder, last: Press { drum: :hi_hat, time: 0 } }
  drummer = Drummer { arms: [busy, Arm { socket: :right_shoulder }] }
  expect drummer.outcome(Press { drum: :high_tom, time: 10 }) == right
}

test "a clock that runs backward frees no hand" {
  expect outcomes([(:kick, 5000), (:kick, 0)]) == [left, :glancing(:hands_full)]
}
