// The whole picture, from back to front.
import ./input/drums
import ./picture/effects { Burst, Glance, Swoosh }
import ./picture/figure { Badge, Body, Head, Mood }
import ./picture/limbs { Limb, sleeve_color }
import ./picture/pieces { Margin, Piece }
import ./picture/pose { Pose }
import ./picture/scenery { Scenery }
import ./picture/sprouts { Bud, Candidate, Fanfare, MissCount, sprouting }
import ./picture/timing { ease }
import ./picture/vector { Vector }
import ./rules/drummer { most_arms }
import ./rules/kit { Drum }
import ./session/animation { Stroke }
import ./session/playback

live round = playback.show.round
live drummer = @round.drummer
live newest_socket = playback.show.growths.last()?.socket
live newest_age = Int(animation.shown_time) - animation.grown_at

pub view Stage() {
  <svg id="stage" viewBox="-560 -370 1120 675" role="group" aria-label="The drum kit">
    <Scenery is_chorus={playback.section == :chorus}/>
    if playback.section == :new_arm and @newest_socket is some(socket) {
      <Fanfare socket={socket} age={@newest_age}/>
    }
    if playback.section is some(section) and section != :study { <Buds/> }
    <Body/>
    <Badge arms={@drummer.arms.size}/>
    // The margins all lie under the kit, so that none takes a press from a neighbor.
    for drum in Drum.all { <Pressable drum={drum}><Margin drum={drum}/></Pressable> }
    for drum in Drum.all {
      <Pressable drum={drum}>
        <Piece drum={drum} is_in_reach={@drummer.covers(drum)} rung_for={rung_for(drum)}/>
      </Pressable>
    }
    <g class="in-front">
      if playback.section is not none { <MissCounts/> }
      <Arms/>
      if playback.section == :study { <Candidates/> }
      <Face/>
      for stroke in animation.strokes { <Mark stroke={stroke}/> }
    </g>
  </svg>
}

view Pressable(drum: Drum, children: view()) {
  <g data-drum={drum.name} on.pointerdown={drums.press_on_landing(drum, event)}>children()</g>
}

view Arms() {
  // Each new arm grows in behind the others.
  for arm in @drummer.arms.reversed() key arm.socket {
    // An arm that's called on while it's still growing is full size at once.
    is_growing = arm.socket == @newest_socket and arm.last is none
    <g transform={if is_growing { sprouting(arm.socket, @newest_age) } else { none }}>
      <Limb socket={arm.socket} pose={Pose(arm, animation.shown_time)}/>
    </g>
  }
}

view Buds() {
  for study in @round.understudies {
    if study.rescued > 0 { <Bud socket={study.socket} rescued={study.rescued}/> }
  }
}

view Candidates() {
  live favorite = @round.favorite()?.socket

  for study in @round.understudies {
    <Candidate
      socket={study.socket}
      rescued={study.rescued}
      is_favorite={study.socket == @favorite}
    />
  }
}

view MissCounts() {
  for drum in Drum.all {
    count = @round.missed.count(missed => missed == drum)
    if count > 0 { <MissCount drum={drum} count={count}/> }
  }
}

fn rung_for(drum: Drum) -> Int? {
  hit = try animation.strokes.last_where(
    stroke => stroke.press.drum == drum and stroke.outcome is :clean(_)
  )
  animation.age(hit)
}

view Mark(stroke: Stroke) {
  live age = animation.age(stroke)

  drum = stroke.press.drum

  if stroke.hand_was is some(arm) {
    color = sleeve_color(arm.socket)
    <Swoosh
      from={Pose(arm, stroke.press.time).tip()}
      to={Vector.from(drum.place)}
      color={color}
      age={@age}
    />
    <Burst drum={drum} color={color} age={@age}/>
  }
  if stroke.outcome is :glancing(excuse) { <Glance drum={drum} excuse={excuse} age={@age}/> }
}

// The drummer looks at whatever was pressed last, and nods to it.
view Face() {
  if animation.strokes.last() is some(latest) {
    age = animation.age(latest)
    gaze = Vector.from(latest.press.drum.place).unit() * (1.0 - ease(age, 200, 800))
    <Head mood={mood()} gaze={gaze} nod={1.0 - ease(age, 0, 200)}/>
  } else {
    <Head mood={mood()} gaze={Vector {}} nod={0}/>
  }
}

fn mood() -> Mood {
  has_missed =
    animation.strokes.any(stroke => stroke.outcome is :glancing(_) and animation.age(stroke) < 300)
  if has_missed {
    :wincing
  } else if @drummer.arms.size == most_arms {
    :cool
  } else if playback.section == :new_arm {
    :amazed
  } else if animation.strokes.size >= 3 {
    :rocking
  } else {
    :calm
  }
}
