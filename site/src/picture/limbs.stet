// An arm, with its glove and its stick.
import ../rules/sockets { Socket }
import ./pose { Pose }

pub table sleeve_color(socket: Socket) -> Literal {
  :left_shoulder  => "#ff7eb0"
  :right_shoulder => "#5cd0ff"
  :left_ribs      => "#ffe45c"
  :right_ribs     => "#ff9440"
  :left_neck      => "#ff6b5c"
  :right_neck     => "#f58cff"
  :left_waist     => "#52e8d0"
  :right_waist    => "#c9a2ff"
  :left_back      => "#8fa8ff"
  :right_back     => "#b4ee4e"
  :left_hip       => "#ffbd8a"
  :right_hip      => "#5fe08a"
}

// The line of an arm, rounded at the elbow.
pub fn outline(pose: Pose) -> Text {
  elbow = pose.elbow()
  (above, below) = (elbow.toward(pose.root, 0.3), elbow.toward(pose.hand, 0.3))
  "M {pose.root.svg()} L {above.svg()} Q {elbow.svg()} {below.svg()} L {pose.hand.svg()}"
}

pub view Limb(socket: Socket, pose: Pose) {
  live sleeve = outline(pose)
  live stick = "M {pose.hand.toward(pose.tip(), -0.34).svg()} L {pose.tip().svg()}"

  <g id="arm-{socket.name}" class="arm">
    <path class="edge" d={@sleeve}/>
    <path class="sleeve" d={@sleeve} stroke={sleeve_color(socket)}/>
    <path class="stripes" d={@sleeve} pathLength="13"/>
    <path class="stick-edge" d={@stick}/>
    <path class="stick" d={@stick}/>
    <g
      class="glove"
      transform="translate({pose.hand.svg()}) rotate({pose.bearing.to_degrees()}) scale({pose.root.x.sign()} 1)"
    >
      <rect x="-16" y="-15" width="32" height="31" rx="13"/>
      <path d="M 4 -4 h 11 M 4 5 h 11"/>
      <ellipse cx="-4" cy="-13" rx="6.5" ry="9"/>
    </g>
  </g>
}
