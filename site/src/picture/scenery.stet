// The backdrop, the floor and the kit's stands. They run well past the stage's viewBox, so that
// they fill a window of any shape.
import ../rules/kit { Drum }

pub view Scenery(is_chorus: Bool) {
  <rect class="wall" class.chorus={is_chorus} x="-3000" y="-3000" width="6000" height="6000"/>
  <g class="rays">
    for angle in 0..360 by 20 {
      <path d="M 0 0 L 3000 -262 v 524 Z" transform="rotate({angle})"/>
    }
  </g>
  <circle class="glow" cy="-30" r="330"/>
  <circle class="glow" cy="-30" r="220"/>
  <rect class="floor" x="-3000" y="110" width="6000" height="3000"/>
  <ellipse class="rug" cy="212" rx="590" ry="88"/>
  <ellipse class="rug-trim" cy="212" rx="560" ry="76"/>
  for drum in Drum.all { <path class="stand" d={stand(drum)}/> }
}

// What's overhead hangs from a boom at the back of the stage, and the rest stands on the rug.
fn stand(drum: Drum) -> Text {
  (x, y) = (drum.place.x, drum.place.y)
  pole = if y < 0 {
    "M {x} {y} L {x * 9 / 10 + (if x < 0 { -45 } else { 45 })} {y + 70} V 125"
  } else {
    "M {x} {y} V {160 + y / 2}"
  }

  "{pole} l -20 24 m 20 -24 l 20 24"
}
