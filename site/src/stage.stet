// The whole picture, from back to front.
import ./picture/effects { Burst, Glance, Swoosh }
import ./picture/figure { Badge, Body, Head, Mood }
import ./picture/limbs { Limb, sleeve_color }
import ./picture/pieces { Piece }
import ./picture/pose { Pose }
import ./picture/scenery { Scenery }
import ./picture/timing { ease }
import ./picture/vector { Vector }
import ./rules/kit { Drum }
import ./session { Stroke }

live drummer = session.show.round.drummer

pub view Stage() {
  <svg id="stage" viewBox="-560 -370 1120 675" role="group" aria-label="The drum kit">
    <Scenery/>
    <Body/>
    <Badge arms={@drummer.arms.size}/>
    for drum in Drum.all {
      <Piece
        drum={drum}
        is_in_reach={@drummer.covers(drum)}
        rung_for={rung_for(drum)}
        on.press={session.press(drum)}
      />
    }
    <g class="in-front">
      for arm in @drummer.arms key arm.socket {
        <Limb socket={arm.socket} pose={Pose(arm, session.now)}/>
      }
      <Face/>
      for stroke in session.strokes { <Mark stroke={stroke}/> }
    </g>
  </svg>
}

fn rung_for(drum: Drum) -> Int? {
  hit = try session.strokes.last_where(
    stroke => stroke.press.drum == drum and stroke.outcome is :clean(_)
  )
  session.age(hit)
}

view Mark(stroke: Stroke) {
  live age = session.age(stroke)

  drum = stroke.press.drum

  if stroke.hand_was is some(arm) {
    color = sleeve_color(arm.socket)
    <Swoosh
      from={Pose(arm, stroke.press.time).tip()}
      to={Vector.from(drum.place)}
      color={color}
      age={@age}
    />
    <Burst drum={drum} color={color} age={@age}/>
  }
  if stroke.outcome is :glancing(excuse) { <Glance drum={drum} excuse={excuse} age={@age}/> }
}

// The drummer looks at whatever was pressed last, and nods to it.
view Face() {
  if session.strokes.last() is some(latest) {
    age = session.age(latest)
    gaze = Vector.from(latest.press.drum.place).unit() * (1.0 - ease(age, 200, 800))
    <Head mood={mood()} gaze={gaze} nod={1.0 - ease(age, 0, 200)}/>
  } else {
    <Head mood={mood()} gaze={Vector {}} nod={0}/>
  }
}

fn mood() -> Mood {
  has_missed =
    session.strokes.any(stroke => stroke.outcome is :glancing(_) and session.age(stroke) < 300)
  if has_missed { :wincing } else if session.strokes.size >= 3 { :rocking } else { :calm }
}
