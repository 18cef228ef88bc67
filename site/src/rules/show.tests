import ./arm { Millis }
import ./kit { Drum }

fn skip_steps(edit show: Show, steps: Int) {
  for _ in 0..steps { show.advance() }
}

fn play_all(edit show: Show, presses: [(Drum, Millis)]) {
  for (drum, time) in presses { _ = show.play(Press { drum, time }) }
}

test "an arm grows at the end of each pass but the last" {
  var show = Show()
  show.start()
  for arms in 2..=8 {
    skip_steps(edit show, 159)
    expect show.round.drummer.arms.size == arms
    show.advance()
  }

  expect show.phase == :encore and show.growths.size == 6
  skip_steps(edit show, 500)
  expect show.phase == :encore and show.round.drummer.arms.size == 8
}

test "each arm answers the misses since the one before" {
  var show = Show()
  show.start()
  play_all(edit show, [
    (:taiko, 0), (:taiko, 500), (:taiko, 1000), (:timbale, 1500), (:timbale, 2000),
  ])
  skip_steps(edit show, 160)
  play_all(edit show, [(:taiko, 21_000), (:bell, 22_000)])
  skip_steps(edit show, 160)

  expect show.growths[0] == Growth { socket: :left_ribs, rescued: 3, misses: 5 }
  expect show.growths[1] == Growth { socket: :right_back, rescued: 1, misses: 1 }
  expect show.score == Score { clean: 1, clicks: 6, clicks_with_two_arms: 7 }
}

test "a round keeps every miss from its first step to its last, and no longer" {
  var show = Show()
  show.start()
  for step in 0..1120 {
    // Nine at once are too many even for eight arms.
    if step % 160 is 0 | 159 {
      play_all(edit show, List.filled(9, (Drum.snare, Millis(step * 125))))
    }

    expect show.round.presses.size == if step % 160 == 159 { 18 } else { 9 }
    hands = show.round.drummer.arms.count(arm => arm.socket.covers(:snare))
    show.advance()
    if step % 160 == 159 and show.growths.get(step / 160) is some(growth) {
      expect growth.misses == 18 - 2 * hands
    }
  }

  expect show.growths.size == 6
}

test "a miss in any verse, chorus or bar of study decides the next arm" {
  pass = each(0..6)
  var show = Show()
  show.start()
  step = pass * 160 + each(16, 80, 144)
  skip_steps(edit show, step)
  drum = each(Drum.gong, Drum.sizzle)
  play_all(edit show, List.filled(4, (drum, Millis(step * 125))))
  skip_steps(edit show, 160 - step % 160)
  expect show.growths[pass].rescued == 1 and show.growths[pass].socket.covers(drum)
}

test "the warm-up isn't counted, and grows nothing" {
  var show = Show()
  play_all(edit show, [(:gong, 0), (:snare, 500)])
  skip_steps(edit show, 500)
  expect show.score == Score {} and show.round.drummer.arms.size == 2
}

test "starting again forgets the misses and the new arms, but not a stroke that's under way" {
  var show = Show()
  show.start()
  skip_steps(edit show, 200)
  play_all(edit show, [(:timbale, 0), (:conga, 1000)])
  show.start()
  expect show.round.drummer.arms.size == 2 and show.growths.is_empty()
  expect show.round.missed.is_empty() and show.score == Score {}
  expect show.play(Press { drum: :ride, time: 1010 }) == :glancing(:hands_full)
}

test "a hand is busy for its whole 90 ms, though an arm grows or the song starts over or ends" {
  (steps, is_restart) = each((159, false), (200, true), (1119, false), (1120, true))
  gap: Millis = each(89, 90)
  var show = Show()
  show.start()
  skip_steps(edit show, steps)
  play_all(edit show, List.filled(8, (Drum.snare, Millis(1000))))
  if is_restart { show.start() } else { show.advance() }

  var outcomes = List<Outcome>()
  for _ in 0..8 {
    outcomes.push(show.play(Press { drum: :snare, time: 1000 + gap }))
  }

  expect outcomes.has(:clean(:left_shoulder)) == (gap == 90)
  expect outcomes.has(:clean(:right_shoulder)) == (gap == 90)
}
