// The whole picture, from back to front.
import ./picture/pieces { Piece }
import ./picture/scenery { Scenery }
import ./rules/kit { Drum }
import ./session

pub view Stage() {
  <svg id="stage" viewBox="-560 -370 1120 675" role="group" aria-label="The drum kit">
    <Scenery/>
    for drum in Drum.all {
      <Piece
        drum={drum}
        is_in_reach={session.show.round.drummer.covers(drum)}
        on.press={session.press(drum)}
      />
    }
  </svg>
}
