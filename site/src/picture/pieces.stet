// The kit as it's played: each piece in its place, with its key.
import ../rules/kit { Drum }
import ./instruments { Instrument }
import ./timing { ease }
import ./vector { Vector }

// `rung_for` is the milliseconds since a clean hit, if there's been one lately.
pub view Piece(drum: Drum, is_in_reach: Bool, rung_for: Int?) {
  <g
    id="drum-{drum.name}"
    class="piece"
    class.too-far={not is_in_reach}
    class.struck={rung_for is some(age) and age < 120}
    transform="translate({Vector.from(drum.place).svg()})"
    role="button"
    aria-label={drum.label}
    aria-keyshortcuts={drum.cap}
  >
    <g class="instrument" transform={rung_for.map(age => wobble(drum, age))}>
      <Instrument drum={drum}/>
    </g>
    <rect class="cap" x="-14" y="27" width="28" height="28" rx="7"/>
    <text class="letter" y="48">{drum.cap}</text>
    <text class="name" y="71">{drum.label}</text>
  </g>
}

// The unseen room around a piece that takes a press too. The browser finds no press on the outline
// of a name, so that has room of its own.
pub view Margin(drum: Drum) {
  name_width = 8 * drum.label.size + 6

  <g class="margin" transform="translate({Vector.from(drum.place).svg()})">
    <circle cy="12" r="56"/>
    <rect class="around-name" x={-name_width / 2} y="59" width={name_width} height="18"/>
  </g>
}

// What hangs overhead swings, and what stands on the floor is squashed and springs back.
fn wobble(drum: Drum, age: Int) -> Text {
  wave = (F64(age) / 32.0).cos()
  if drum.place.y < 0 {
    return "rotate({13.0 * wave * (1.0 - ease(age, -300, 850))})"
  }

  squash = 0.12 * wave * (1.0 - ease(age, -100, 320))
  "translate(0 {squash * 70.0}) scale({1.0 + squash} {1.0 - squash})"
}
