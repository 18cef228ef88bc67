// The bar under the stage: how far the song has got, what's happening, and the buttons.
import icons { Icon }
import ./captions
import ./input/buttons
import ./input/focus
import ./session
import ./timeline { Credits, Timeline }

pub view Controls() {
  live caption = if session.is_paused { captions.paused } else { captions.caption(session.show) }

  <footer>
    match session.show.phase {
      :warm_up => <Timeline steps_done={0} growths={[]}/>
      :song(step) => <Timeline steps_done={step} growths={session.show.growths}/>
      :encore => <Credits growths={session.show.growths}/>
    }
    <div class="caption">
      <h2 aria-live="polite">{@caption.headline}</h2>
      <p>{@caption.detail}</p>
    </div>
    <div class="buttons">
      <label
        role="presentation"
        on.pointerup={if buttons.finish_tap(event) { switch_band(not session.has_band) }}
        on.click={_ = buttons.screen_click(event)}
      >
        <input
          type="checkbox"
          role="switch"
          checked={session.has_band}
          on.change={switch_band(checked)}
        />
        "Band"
      </label>
      if session.show.phase is :song(_) {
        if session.is_demo {
          <SideButton icon={icons.hand} label="Take over" on.press={session.take_over()}/>
        }
        <SideButton icon={icons.rotate_ccw} label="Start over" on.press={start_over()}/>
      } else {
        <SideButton icon={icons.eye} label="Watch a demo" on.press={watch_demo()}/>
      }
      <button
        id="play"
        class="primary"
        aria-keyshortcuts="Space"
        on.pointerup={if buttons.finish_tap(event) { session.play_or_pause() }}
        on.click={
          if buttons.screen_click(event) { session.play_or_pause() }
          focus.allow_enter()
        }
      >
        <Icon name={if session.is_playing { icons.pause } else { icons.play }}/>
        {play_label()}
        <kbd aria-hidden="true">"Space"</kbd>
      </button>
    </div>
  </footer>
}

fn play_label() -> Str {
  match session.show.phase {
    :warm_up => "Start the song"
    :song(_) => if session.is_paused { "Resume" } else { "Pause" }
    :encore => "Play again"
  }
}

// These have names so that app.stet can claim that no other control starts the song afresh.
fn start_over() { session.start() }
fn watch_demo() { session.start(as_demo: true) }

fn switch_band(is_on: Bool) {
  session.set_band(is_on)
  focus.give_space_back()
}

view SideButton(icon: icons.Drawing, label: Str, on.press) {
  <button
    on.pointerup={if buttons.finish_tap(event) { on.press() }}
    on.click={
      if buttons.screen_click(event) { on.press() }
      focus.give_space_back()
    }
  >
    <Icon name={icon}/>
    {label}
  </button>
}
