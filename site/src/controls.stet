// The bar under the stage: how far the song has got, what's happening, and the buttons.
import icons { Icon }
import ./captions
import ./input/buttons { Button, Switch }
import ./input/focus
import ./session/backing
import ./session/conductor
import ./session/playback
import ./timeline { Credits, Timeline }

pub view Controls() {
  live caption = if playback.is_paused { captions.paused } else { captions.caption(playback.show) }

  <footer>
    match playback.show.phase {
      :warm_up => <Timeline steps_done={0} growths={[]}/>
      :song(step) => <Timeline steps_done={step} growths={playback.show.growths}/>
      :encore => <Credits growths={playback.show.growths}/>
    }
    <div class="caption">
      <h2 aria-live="polite">{@caption.headline}</h2>
      <p>{@caption.detail}</p>
    </div>
    <div class="buttons">
      <Switch is_on={backing.has_band} on.switch={switch_band(value)}>"Band"</Switch>
      if playback.show.phase is :song(_) {
        if playback.is_demo {
          <SideButton icon={icons.hand} label="Take over" on.press={conductor.take_over()}/>
        }
        <SideButton icon={icons.rotate_ccw} label="Start over" on.press={start_over()}/>
      } else {
        <SideButton icon={icons.eye} label="Watch a demo" on.press={watch_demo()}/>
      }
      <Button
        id="play"
        class="primary"
        aria-keyshortcuts="Space"
        is_main={true}
        on.press={conductor.play_or_pause()}
      >
        <Icon name={if playback.is_playing { icons.pause } else { icons.play }}/>
        {play_label()}
        <kbd aria-hidden="true">"Space"</kbd>
      </Button>
    </div>
  </footer>
}

fn play_label() -> Str {
  match playback.show.phase {
    :warm_up => "Start the song"
    :song(_) => if playback.is_paused { "Resume" } else { "Pause" }
    :encore => "Play again"
  }
}

// These have names so that app.stet can claim that no other control starts the song afresh.
fn start_over() { conductor.start() }
fn watch_demo() { conductor.start(as_demo: true) }

// A `Switch` gives Space back as it's clicked. Band does so as a finger lifts from it too, which
// shows only if Tab was pressed while that finger was down.
fn switch_band(is_on: Bool) {
  backing.set_band(is_on)
  focus.give_space_back()
}

// It's the class that brings controls.css to another file's button.
view SideButton(icon: icons.Drawing, label: Str, on.press) {
  <Button class="side-button" on.press={on.press()}><Icon name={icon}/>{label}</Button>
}
