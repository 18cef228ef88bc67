import ./audio/speaker { Speaker }
import ./audio/web_speaker { WebSpeaker }
import ./rules/kit { Drum }
import ./session
import ./stage { Stage }

with Speaker = WebSpeaker {}

// No drum sounds unless it's been pressed.
claim never uses Speaker.play except [session.press]

task prepare_sounds { Speaker.prepare() }

fn handle_key(event: KeyEvent) {
  if event.ctrl or event.meta or event.alt { return }
  drum = Drum.for_key(event.code) else return
  event.prevent_default()
  if not event.repeat { session.press(drum) }
}

view Page() {
  <main class="dark" on.keydown={handle_key(event)} on.pointerup={Speaker.wake()}>
    <header>
      <h1>"One " <span>"More "</span> <span>"Arm"</span></h1>
    </header>
    <div class="scene"><Stage/></div>
  </main>
}
