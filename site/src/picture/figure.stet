// The drummer, apart from the arms.
import ./vector { Vector }

pub type Mood = calm | rocking | wincing | amazed | cool

pub view Body() {
  <path class="stool-legs" d="M 0 100 V 170 l -36 40 m 36 -40 l 36 40"/>
  <rect class="seat" x="-74" y="84" width="148" height="32" rx="16"/>
  for side in [-1, 1] {
    <g transform="scale({side} 1)">
      <path class="leg-edge" d="M 30 84 L 92 108 L 98 160"/>
      <path class="leg" d="M 30 84 L 92 108 L 98 160"/>
      <path class="shoe" d="M 78 180 q -2 -26 22 -26 q 34 4 36 26 Z"/>
    </g>
  }
  <path
    class="shirt"
    d="M 0 -92 C 70 -92 92 -10 90 45 C 88 92 50 100 0 100 C -50 100 -88 92 -90 45 C -92 -10 -70 -92 0 -92"
  />
}

// The number on the shirt counts the arms.
pub view Badge(arms: Int) {
  <circle class="patch" cy="18" r="35"/>
  <text id="arm-count" y="35">"{arms}"</text>
}

// `gaze` is the direction of the eyes, and `nod` goes from 0 to 1.
pub view Head(mood: Mood, gaze: Vector, nod: F64) {
  <g
    id="head"
    class="mood-{mood.name}"
    transform="translate({gaze.x * 7.0} {nod * 9.0 - 132.0}) rotate({gaze.x * 7.0})"
  >
    <path
      class="hair"
      transform="skewX({gaze.x * 6.0})"
      d="M -46 -34 L -62 -76 L -32 -62 L -30 -100 L -8 -70 L 6 -112 L 18 -70 L 42 -96 L 38 -60 L 64 -72 L 46 -34 Z"
    />
    <circle class="skin" cx="-64" cy="6" r="13"/>
    <circle class="skin" cx="64" cy="6" r="13"/>
    <rect class="skin" x="-63" y="-58" width="126" height="120" rx="54"/>
    <path class="headband" d="M -50 -43 Q 0 -58 50 -43 L 61 -25 Q 0 -42 -61 -25 Z"/>
    <g transform="translate({(gaze * 4.0).svg()})">
      <Eyes mood={mood} gaze={gaze}/>
      <Mouth mood={mood}/>
    </g>
  </g>
}

view Eyes(mood: Mood, gaze: Vector) {
  if mood == :wincing {
    <path class="line" d="M -38 -18 l 24 11 l -24 11 M 38 -18 l -24 11 l 24 11"/>
    <path class="sweat" d="M 76 -50 q 16 24 0 26 q -16 -2 0 -26"/>
  } else if mood == :cool {
    <path class="ink" d="M -56 -22 H 56 L 48 2 Q 28 18 9 2 L 0 -13 L -9 2 Q -28 18 -48 2 Z"/>
    <path class="shine" d="M -38 -2 l 10 -12 M 19 -2 l 10 -12"/>
  } else {
    <g class="eyes">
      for x in [-22, 22] {
        <ellipse class="white" cx={x} cy="-7" rx="18" ry="20"/>
        <circle class="ink" cx={F64(x) + gaze.x * 8.0} cy={gaze.y * 9.0 - 7.0} r="6"/>
      }
    </g>
  }
}

view Mouth(mood: Mood) {
  match mood {
    :calm => {
      <path class="white" d="M 3 36 l 1 11 l 13 -3 l -1 -12"/>
      <path class="line" d="M -28 25 Q 0 47 28 25"/>
    }
    :amazed => <ellipse class="ink" cy="36" rx="11" ry="15"/>
    :rocking | :cool => {
      <path class="ink" d="M -32 21 Q 0 27 32 21 Q 28 52 0 52 Q -28 52 -32 21"/>
      <path class="white" d="M -26 22 Q 0 27 26 22 L 22 32 Q 0 36 -22 32 Z"/>
      <path class="tongue" d="M -13 43 Q 0 36 13 43 V 54 a 13 13 0 0 1 -26 0 Z"/>
    }
    :wincing => {
      <rect class="white" x="-29" y="22" width="58" height="22" rx="9"/>
      <path d="M -14 22 v 22 M 0 22 v 22 M 14 22 v 22 M -29 33 h 58"/>
    }
  }
}
