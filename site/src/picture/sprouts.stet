// The study of the misses as it's drawn: where they fell, and what each socket would have rescued.
import ../rules/kit { Drum }
import ../rules/sockets { Socket }
import ./limbs { outline, sleeve_color }
import ./pose { Pose }
import ./timing { ease }
import ./vector { Vector }

pub view MissCount(drum: Drum, count: Int) {
  <g
    id="missed-{drum.name}"
    class="missed"
    transform="translate({drum.place.x + 29} {drum.place.y + 38})"
  >
    <circle r="14"/>
    <text y="5" class.long={count >= 100}>"{count}"</text>
  </g>
}

// A stump that swells with each miss that an arm here would have rescued.
pub view Bud(socket: Socket, rescued: Int) {
  live rest = Pose.resting(socket)
  live length = 22.0 + 44.0 * F64(rescued) / F64(rescued + 8)
  live stump = "M {@rest.root.svg()} l {((@rest.hand - @rest.root).unit() * @length).svg()}"

  <g id="bud-{socket.name}" class="bud">
    <path d={@stump} stroke-width="21"/>
    <path d={@stump} stroke-width="15" stroke={sleeve_color(socket)}/>
  </g>
}

// An arm that might grow, holding up the number of misses that it would have rescued.
pub view Candidate(socket: Socket, rescued: Int, is_favorite: Bool) {
  live rest = Pose.resting(socket)

  <g
    id="candidate-{socket.name}"
    class="candidate"
    class.favorite={is_favorite}
    style.color={sleeve_color(socket)}
  >
    <path d={outline(@rest)}/>
    <g transform="translate({@rest.hand.svg()}) scale({if is_favorite { 1.6 } else { 1.0 }})">
      <circle r="19"/>
      <text y="7" class.long={rescued >= 100}>"{rescued}"</text>
    </g>
  </g>
}

// Springs a new arm out of its socket, `age` milliseconds after it grew.
pub fn sprouting(socket: Socket, age: Int) -> Text {
  size = 1.0 - (F64(age) / 75.0).cos() * (1.0 - ease(age, 0, 750)).powi(3)
  root = Vector.from(socket.root)
  "translate({(root * (1.0 - size)).svg()}) scale({size})"
}

// A ring that spreads out from a new arm, to show how far it reaches.
pub view Fanfare(socket: Socket, age: Int) {
  live spread = ease(age, -150, 400)

  <circle
    class="fanfare"
    transform="translate({Vector.from(socket.root).toward(Vector.from(socket.center), @spread).svg()})"
    r={F64(sockets.span) * @spread}
    style.color={sleeve_color(socket)}
    opacity={1.0 - ease(age, 1100, 1900)}
  />
}
