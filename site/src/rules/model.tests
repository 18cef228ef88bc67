// A slow, plain drummer that follows "How the drummer decides" in README.md. It takes only the
// places and the geometry from the real one, so that a slip there can't change both.
import random
import ./arm { Millis, Press }
import ./drummer { Outcome }
import ./geometry { Line, Point }
import ./kit { Drum }
import ./show { Growth, Score, Show }
import ./sockets { Socket }

data Hand { socket: Socket, hits: List<Press> = [] }

fn is_in_span(socket: Socket, drum: Drum) -> Bool { socket.center.distance(drum.place) <= 330 }

fn Hand.place(self, time: Int) -> Point {
  @hits.last_where(hit => time - hit.time < 700)?.drum.place else @socket.center
}

fn Hand.strain(self, time: Int) -> Int {
  var rested_at = 0
  for hit in @hits {
    rested_at = min(max(rested_at, Int(hit.time)) + 400, Int(hit.time) + 600)
  }

  max(rested_at - time, 0)
}

fn awkwardness(hands: [Hand], hand: Hand, press: Press) -> Int {
  stretch = Line { from: hand.socket.root, to: press.drum.place }
  var total = hand.place(press.time).distance(press.drum.place) + hand.strain(press.time)
  for other in hands {
    limb = Line { from: other.socket.root, to: other.place(press.time) }
    if other.socket != hand.socket and stretch.crosses(limb) { total += 200 }
  }

  total
}

fn play(edit hands: List<Hand>, press: Press) -> Outcome {
  (time, place) = (Int(press.time), press.drum.place)
  near = hands.filter(hand => is_in_span(hand.socket, press.drum))
  if near.is_empty() { return :glancing(:too_far) }
  free = near.filter(hand => hand.hits.all(hit => time - hit.time >= 90))
  if free.is_empty() { return :glancing(:hands_full) }
  able = free.filter(
    hand => hand.hits.last() is not some(hit)
      or hit.drum.place.distance(place) <= 2 * (time - hit.time)
  )
  socket =
    able.min_by(hand => awkwardness(hands, hand, press))?.socket else return :glancing(:too_late)

  for edit hand in hands {
    if hand.socket == socket { hand.hits.push(press) }
  }

  :clean(socket)
}

fn misses(take hands: List<Hand>, presses: [Press]) -> List<Bool> {
  var found = List<Bool>()
  for press in presses { found.push(play(edit hands, press) is :glancing(_)) }
  found
}

// How many drums an arm here would bring into reach, and how short of hands its drums are.
fn need(hands: [Hand], socket: Socket) -> (Int, Int) {
  var new_drums = 0, shortage = 0
  for drum in Drum.all {
    if not is_in_span(socket, drum) { continue }
    sharing = 1 + Int(hands.count(hand => is_in_span(hand.socket, drum)))
    if sharing == 1 { new_drums += 1 }
    shortage += 1000 / (sharing * sharing)
  }

  (new_drums, shortage)
}

// Plays the round again for each open socket.
fn study(opening: List<Hand>, presses: [Press]) -> Growth {
  missed = misses(opening, presses)
  var trials = List<(Growth, Int)>()
  for socket in Socket.all {
    if opening.any(hand => hand.socket == socket) { continue }
    var rescued = 0, spoiled = 0
    for index, is_missed_with_arm in misses(opening + [Hand { socket }], presses) {
      if missed[index] and not is_missed_with_arm { rescued += 1 }
      if not missed[index] and is_missed_with_arm { spoiled += 1 }
    }

    trials.push((Growth { socket, rescued, misses: missed.count(is_missed => is_missed) }, spoiled))
  }

  trials.max_by(((trial, spoiled)) => (trial.rescued, -spoiled, need(opening, trial.socket)))?.0
    else panic("no socket is open")
}

// Starts the song on both drummers, and plays the same random presses for this many passes.
fn compare_song(edit show: Show, edit hands: List<Hand>, from: Int, passes: Int, seed: u32) {
  show.start()
  hands.truncate(2)
  var dice = random.new(seed), score = Score {}, two_hands = copy hands
  for pass in 0..passes {
    var opening = copy hands, presses = List<Press>(), time = from + pass * 20_000

    // A quiet round has ties between sockets, and a busy one has tired and crossed arms.
    busyness = [0, 3, 10, 40][dice.below(4)]
    for _ in 0..160 {
      if dice.below(160) < busyness {
        time += dice.below([1, 100, 250, 450][dice.below(4)])
        press = Press { drum: Drum.all[dice.below(20)], time: Millis(time) }
        presses.push(press)
        outcome = play(edit hands, press)
        expect show.play(press) == outcome
        if outcome is :clean(_) { score.clean += 1 } else { score.clicks += 1 }
        if play(edit two_hands, press) is :glancing(_) { score.clicks_with_two_arms += 1 }
      }

      show.advance()
    }

    expect show.score == score
    if pass < 6 {
      growth = study(opening, presses)
      expect show.growths.last() == growth
      hands.push(Hand { socket: growth.socket })
    }
  }
}

test "the show agrees with the plain drummer, through a false start and a whole song" (
  first_seed: u32,
  second_seed: u32,
) {
  var show = Show()
  var hands: List<Hand> = [Hand { socket: :left_shoulder }, Hand { socket: :right_shoulder }]

  // The song starts with both hands in the middle of a stroke.
  for drum in [Drum.kick, :conga, :gong] {
    expect show.play(Press { drum, time: 0 }) == play(edit hands, Press { drum, time: 0 })
  }

  compare_song(edit show, edit hands, 0, 2, first_seed)
  compare_song(edit show, edit hands, 40_000, 7, second_seed)
  expect show.phase == :encore
}
