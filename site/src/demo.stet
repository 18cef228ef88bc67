// What the demo plays. In each verse it has a part for every arm, and in each chorus it gets greedy
// and adds one more. It only presses keys, so it's held to the same rules as a person.
import ./rules/drummer { first_arms }
import ./rules/kit { Drum }
import ./rules/song { Position }

// Each part is a bar long, with a key or a rest for each step.
const parts: List<Text> = [
  "D...F...D.D.F...",
  "J.J.J.J.J.J.J.K.",
  "A.....A.......A.",
  "..L.;..L..;;..L.",
  "R..R..R...R...T.",
  "Y.I.O.I.I.I.O.I.",
  "Q.......E...W...",
  ".G.H.G.H.G.H.GHH",
]

pub fn drums_at(position: Position) -> List<Drum> {
  keys = keys_at(position)
  Drum.all.filter(drum => keys.contains(drum.cap))
}

fn keys_at(position: Position) -> Text {
  arms = first_arms + position.pass
  tick = position.tick
  match position.section() {
    :count_in | :study => ""
    :new_arm => if tick < 6 { "" } else { column(parts[arms - 1..arms], tick) }
    :verse => column(parts[..arms], tick)
    :chorus => column(parts[..min(arms + 1, parts.size)], tick)
    :ending => if tick is 0 | 3 | 6 { "ADH;" } else if tick == 12 { "QETIPD" } else { "" }
  }
}

fn column(playing: [Text], tick: Int) -> Text { playing.map(part => part[tick..tick + 1]).join("") }
