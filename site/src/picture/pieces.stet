// The kit as it's played: each piece in its place, with its key.
import ../rules/kit { Drum }
import ./instruments { Instrument }
import ./vector { Vector }

pub view Piece(drum: Drum, is_in_reach: Bool, on.press) {
  <g
    id="drum-{drum.name}"
    class="piece"
    class.too-far={not is_in_reach}
    transform="translate({Vector.from(drum.place).svg()})"
    role="button"
    aria-label={drum.label}
    aria-keyshortcuts={drum.cap}
    on.pointerdown={if event.button == 0 { on.press() }}
  >
    <circle class="target" cy="12" r="56"/>
    <g class="instrument"><Instrument drum={drum}/></g>
    <rect class="cap" x="-14" y="27" width="28" height="28" rx="7"/>
    <text class="letter" y="48">{drum.cap}</text>
    <text class="name" y="71">{drum.label}</text>
  </g>
}
