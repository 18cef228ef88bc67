// The bar under the stage: how far the song has got, what's happening, and the buttons.
import icons { Icon }
import ./captions
import ./picture/limbs { sleeve_color }
import ./rules/drummer { first_arms }
import ./rules/song
import ./session

pub view Controls() {
  live caption = if session.is_paused { captions.paused } else { captions.caption(session.show) }

  <footer>
    <Timeline/>
    <div class="caption">
      <h2 aria-live="polite">{@caption.headline}</h2>
      <p>{@caption.detail}</p>
    </div>
    <div class="buttons">
      <label>
        <input
          type="checkbox"
          role="switch"
          checked={session.has_band}
          on.change={switch_band(checked)}
        />
        "Band"
      </label>
      if session.show.phase is :song(_) {
        if session.is_demo {
          <SideButton icon={icons.hand} label="Take over" on.press={session.take_over()}/>
        }
        <SideButton icon={icons.rotate_ccw} label="Start over" on.press={session.start()}/>
      } else {
        <SideButton icon={icons.eye} label="Watch a demo" on.press={session.start(as_demo: true)}/>
      }
      <button
        id="play"
        class="primary"
        aria-keyshortcuts="Space"
        on.click={session.play_or_pause()}
      >
        <Icon name={if session.is_playing { icons.pause } else { icons.play }}/>
        {play_label()}
        <kbd aria-hidden="true">"Space"</kbd>
      </button>
    </div>
  </footer>
}

fn play_label() -> Str {
  match session.show.phase {
    :warm_up => "Start the song"
    :song(_) => if session.is_paused { "Resume" } else { "Pause" }
    :encore => "Play again"
  }
}

// These move the focus on, so that Space does what its label says and doesn't repeat the click.
fn switch_band(is_on: Bool) {
  session.set_band(is_on)
  Window.focus("play")
}

view SideButton(icon: icons.Drawing, label: Str, on.press) {
  <button
    on.click={
      on.press()
      Window.focus("play")
    }
  >
    <Icon name={icon}/>
    {label}
  </button>
}

// Each pass of the song is a bar, which ends at the number of the arm that it grows.
view Timeline() {
  live steps_done = match session.show.phase {
    :warm_up => 0
    :song(step) => Int(step)
    :encore => song.total_steps
  }

  <div class="timeline" aria-hidden="true">
    for pass in 0..song.passes {
      done = (@steps_done - pass * song.steps_per_pass).clamp(0, song.steps_per_pass)
      <div class="pass">
        <div style.width="{F64(done * 100) / F64(song.steps_per_pass)}%"></div>
      </div>
      if session.show.growths.get(pass) is some(growth) {
        <span class="grown" style.background-color={sleeve_color(growth.socket)}>
          "{first_arms + pass + 1}"
        </span>
      } else if pass < song.passes - 1 {
        <span>"{first_arms + pass + 1}"</span>
      }
    }
  </div>
}
