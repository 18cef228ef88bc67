// The marks that a press leaves for a moment. Each `age` is in milliseconds since the press.
import math { tau }
import ../rules/drummer { Excuse }
import ../rules/kit { Drum }
import ./timing { ease }
import ./vector { Vector }

// A clean hit, in the color of the sleeve that made it.
pub view Burst(drum: Drum, color: Literal, age: Int) {
  live spread = (F64(age) / 320.0).clamp(0.0, 1.0).sqrt()

  if @spread < 1.0 {
    <path
      class="burst"
      d={rays(Vector.from(drum.place), 36.0 + 46.0 * @spread, 62.0 + 24.0 * @spread)}
      stroke={color}
      stroke-width={9.0 - 7.0 * @spread}
    />
  }
}

fn rays(center: Vector, inner: F64, outer: F64) -> Text {
  var path = ""
  for ray in 0..10 {
    // No ray points straight down, where it would hide the drum's letter.
    heading = Vector.along(tau * (F64(ray) + 0.5) / 10.0)
    path.add("M {(center + heading * inner).svg()} L {(center + heading * outer).svg()} ")
  }

  path
}

// A crescent along the way that a stick came, which was too quick to see.
pub view Swoosh(from: Vector, to: Vector, color: Literal, age: Int) {
  if age < 200 {
    middle = from.toward(to, 0.5)
    bulge = middle.unit() * (to - from).length()
    <path
      class="swoosh"
      d="M {from.svg()} Q {(middle + bulge * 0.45).svg()} {to.svg()} Q {(middle + bulge * 0.25).svg()} {from.svg()}"
      fill={color}
      opacity={0.6 - 0.6 * ease(age, 0, 200)}
    />
  }
}

table wording(excuse: Excuse) -> Str {
  :too_far    => "Too far!"
  :hands_full => "Hands full!"
  :too_late   => "Too quick!"
}

// A glancing click: a few sparks, under a speech bubble that says why.
pub view Glance(drum: Drum, excuse: Excuse, age: Int) {
  live rise = 8.0 * ease(age, 0, 200)

  <g
    class="glance"
    transform="translate({Vector.from(drum.place).svg()})"
    opacity={1.0 - ease(age, 550, 850)}
  >
    <path
      class="sparks"
      d="M 26 {6.0 - @rise} l 14 -3 m -14 12 l 12 6 M -26 {6.0 - @rise} l -14 -3 m 14 12 l -12 6"
    />
    <g transform="translate(0 {-@rise})">
      <path
        class="bubble"
        d="M 0 0 l -8 -11 h -38 a 14 14 0 0 1 0 -28 h 92 a 14 14 0 0 1 0 28 h -38 Z"
      />
      <text y="-19">{wording(excuse)}</text>
    </g>
  </g>
}
