// What each piece of the kit looks like. Each is drawn with the spot that's struck at the origin.
import math { tau }
import ../rules/kit { Drum }
import ./vector { Vector }

pub view Instrument(drum: Drum) {
  match drum {
    :gong => <Gong/>
    :china => <China/>
    :crash => <Cymbal radius={62} tilt={-16}/>
    :cowbell => <Cowbell/>
    :splash => <Cymbal radius={46} tilt={-8}/>
    :bell => <Bell/>
    :block => <Block/>
    :ride => <Cymbal radius={68} tilt={16}/>
    :tambourine => <Tambourine/>
    :sizzle => <Cymbal radius={64} tilt={24} has_rivets={true}/>
    :taiko => <Barrel radius={50} depth={104} foot={44} color="#9c3d2b"/>
    :floor_tom => <Shell radius={52} depth={82} color="#e8403f"/>
    :kick => <Kick/>
    :snare => <Shell radius={53} depth={40} color="#c4cde6"/>
    :high_tom => <Shell radius={46} depth={48} color="#e8403f"/>
    :low_tom => <Shell radius={51} depth={56} color="#e8403f"/>
    :hi_hat => <Hats gap={7}/>
    :open_hat => <Hats gap={19}/>
    :conga => <Barrel radius={39} depth={112} foot={25} color="#ee8f35"/>
    :timbale => <Shell radius={48} depth={44} color="#3fb8d8"/>
  }
}

view Cymbal(radius: F64, tilt: F64 = 0.0, has_rivets: Bool = false) {
  <g transform="rotate({tilt})">
    <ellipse class="brass" rx={radius} ry={radius * 0.34}/>
    <path
      class="gleam"
      d="M 0 0 L {radius * -0.8} {radius * 0.16} L {radius * -0.45} {radius * 0.27} Z"
    />
    <path
      class="gleam"
      d="M 0 0 L {radius * 0.8} {radius * -0.16} L {radius * 0.45} {radius * -0.27} Z"
    />
    <ellipse class="groove" rx={radius * 0.74} ry={radius * 0.23}/>
    <ellipse class="groove" rx={radius * 0.48} ry={radius * 0.14}/>
    <path class="brass" d="M -13 1 Q 0 -19 13 1 Q 0 6 -13 1 M 0 -9 v -7 m -4 0 h 8"/>
    if has_rivets {
      <path
        class="rivets"
        d="M -51 0 h 0 M -30 12 h 0 M 0 15 h 0 M 30 12 h 0 M 51 0 h 0 M 30 -12 h 0 M -30 -12 h 0"
      />
    }
  </g>
}

view Hats(gap: F64) {
  <ellipse class="bronze" cy={gap} rx="52" ry="18"/>
  <Cymbal radius={52}/>
}

view China() {
  <g transform="rotate(-24)">
    <path class="bronze" d="M -58 -6 Q -44 20 0 20 Q 44 20 58 -6 Z"/>
    <ellipse class="brass" cy="-6" rx="58" ry="16"/>
    <ellipse class="groove" cy="-4" rx="40" ry="9"/>
    <path class="bronze" d="M -11 -3 l 3 -13 h 16 l 3 13 q -11 4 -22 0"/>
  </g>
}

view Gong() {
  <circle class="bronze" r="56"/>
  <circle class="brass" r="43"/>
  <circle class="groove" r="30"/>
  <path class="gleam" d="M 0 0 L -36 -18 L -20 -35 Z M 0 0 L 36 18 L 20 35 Z"/>
  <circle class="bronze" r="14"/>
}

view Cowbell() {
  <g transform="rotate(62)">
    <path class="wire" d="M -7 -28 v -9 h 14 v 9"/>
    <path class="chrome" d="M -14 -28 h 28 l 9 54 h -46 Z"/>
    <path class="gleam" d="M -9 -23 h 6 l -4 42 h -9 Z"/>
    <ellipse class="hollow" cy="26" rx="23" ry="7"/>
  </g>
}

view Bell() {
  <g transform="rotate(8)">
    <path
      class="brass"
      d="M -36 14 Q -28 8 -26 -2 A 27 27 0 0 1 26 -2 Q 28 8 36 14 Q 0 26 -36 14 M 0 -22 v -8"
    />
    <path class="gleam" d="M -20 8 Q -20 -14 -4 -17 Q -13 -8 -11 11 Z"/>
  </g>
}

view Block() {
  <g transform="rotate(14)">
    <rect class="wood" x="-36" y="-19" width="72" height="38" rx="9"/>
    <rect class="hollow" x="-25" y="3" width="50" height="4" rx="2"/>
    <rect class="gleam" x="-28" y="-13" width="38" height="5" rx="2"/>
  </g>
}

view Tambourine() {
  <circle fill="#ef5da8" r="40"/>
  <circle class="skin" r="29"/>
  for angle in 0..360 by 60 {
    <ellipse class="chrome" cy="-37" rx="10" ry="6" transform="rotate({angle + 30})"/>
  }
}

// These are one shape, since a browser would move a touch on a neighbor to a small one nearby.
fn kick_lugs() -> Text {
  var path = ""
  for angle in 22..360 by 45 {
    heading = Vector.along(tau * F64(angle) / 360.0)
    path.add("M {(heading * 55.0).svg()} L {(heading * 62.0).svg()} ")
  }

  path
}

view Kick() {
  <path class="wire" d="M -40 44 l -16 26 M 40 44 l 16 26"/>
  <circle fill="#e8403f" r="62"/>
  <path d={kick_lugs()} stroke-width="11"/>
  <path class="lugs" d={kick_lugs()}/>
  <circle class="skin" r="51"/>
  <path class="brass" d="M 8 -38 l -26 32 h 15 l -5 24 l 26 -33 h -15 Z"/>
}

view Shell(radius: F64, depth: F64, color: Literal) {
  live curve = "a {radius} {radius * 0.4} 0 0 0 {radius * 2.0} 0"

  <path fill={color} d="M {-radius} 0 v {depth} {@curve} v {-depth} Z"/>
  <rect class="gleam" x={radius * -0.52} y="10" width="9" height={depth + 4.0}/>
  for side in [-1, 1] {
    <rect
      class="chrome"
      x={F64(side) * radius * 0.76 - 4.0}
      y="20"
      width="8"
      height={depth - 16.0}
      rx="4"
    />
  }
  <ellipse class="chrome" rx={radius + 2.0} ry={radius * 0.4 + 2.0}/>
  <ellipse class="skin" rx={radius - 5.0} ry={radius * 0.4 - 4.0}/>
}

view Barrel(radius: F64, depth: F64, foot: F64, color: Literal) {
  live belly = radius * 1.35

  <path
    fill={color}
    d="M {-radius} 0 Q {-@belly} {depth * 0.4} {-foot} {depth} q {foot} 22 {foot * 2.0} 0 Q {@belly} {depth * 0.4} {radius} 0 Z"
  />
  <path class="gleam" d="M {radius * -0.8} 30 q -6 30 10 58 q -4 -30 0 -54 Z"/>
  <path class="studs" d="M {4.0 - radius} 17 q {radius - 4.0} 26 {radius * 2.0 - 8.0} 0"/>
  <ellipse class="skin" rx={radius} ry={radius * 0.4}/>
}
