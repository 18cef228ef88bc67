import ./rules/arm { Press }
import ./rules/drummer { Drummer }
import ./rules/kit { Drum }
import ./rules/sockets { Socket }

// Each bit of `choice` says whether one of the ten open sockets gets an arm.
fn drummer_with(choice: Int) -> Drummer? {
  chosen = Socket.all[2..].filter(socket => (choice >> (Int(socket) - 2)) % 2 == 1)
  if chosen.size != 6 { return none }
  var drummer = Drummer()
  for socket in chosen {
    if drummer.can_grow(socket) { drummer = drummer.with_arm(socket) }
  }

  drummer
}

test "whichever eight arms have grown, the caption names just the drums that are too far" {
  drummers = List.filled_by(1024, choice => Int(choice)).filter_map(drummer_with)
  expect drummers.size == 210
  for drummer in drummers {
    var too_far = List<Text>()
    for key in "QWERTYUIOPASDFGHJKL;".chars {
      drum = Drum.all.first_where(drum => drum.cap == "{key}") else panic("each key has a drum")
      if drummer.outcome(Press { drum, time: 0 }) is :glancing(_) { too_far.push(drum.label) }
    }

    ending = if too_far.is_empty() {
      "Hit everything!"
    } else {
      "Out of reach: {too_far.join(", ")}."
    }

    expect forecast(Round(drummer)) == "All eight arms are flying. {ending}"
  }
}
