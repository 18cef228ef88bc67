import ./rules/arm { Millis, Press }
import ./rules/show { Show }

fn perform() -> Show {
  var show = Show(), time: Millis = 0
  show.start()
  while show.position() is some(position) {
    for drum in drums_at(position) { _ = show.play(Press { drum, time }) }
    time += song.step_ms
    show.advance()
  }

  show
}

expect parts.all(part => part.size == song.steps_per_bar)

test "each of the demo's arms rescues most of its round's misses" {
  show = perform()
  expect show.growths.size == 6
  for growth in show.growths { expect growth.rescued * 2 > growth.misses }
}
