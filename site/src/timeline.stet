// The strip that shows how far the song has got, and at the end what each arm was for.
import ./picture/limbs { sleeve_color }
import ./rules/drummer { first_arms }
import ./rules/show { Growth }
import ./rules/song { passes, steps_per_pass }

// Each pass of the song is a bar, which ends at the number of the arm that it grows.
pub view Timeline(steps_done: Int, growths: List<Growth>) {
  <div class="timeline" aria-hidden="true">
    for pass in 0..passes {
      done = (steps_done - pass * steps_per_pass).clamp(0, steps_per_pass)
      <div class="pass"><div style.width="{F64(done * 100) / F64(steps_per_pass)}%"></div></div>
      if pass < passes - 1 { <ArmNumber pass={pass} growth={growths.get(pass)}/> }
    }
  </div>
}

pub view Credits(growths: List<Growth>) {
  <ol class="credits" aria-label="The arms that grew">
    for pass, growth in growths {
      <li>
        <ArmNumber pass={pass} growth={growth}/>
        <div>
          <b>{growth.socket.label}</b>
          if growth.misses == 0 {
            " no misses"
          } else {
            " {growth.rescued} of {growth.misses}" <span class="rescued">" rescued"</span>
          }
        </div>
      </li>
    }
  </ol>
}

view ArmNumber(pass: Int, growth: Growth?) {
  <span
    class="arm-number"
    class.grown={growth is not none}
    style.background-color={growth.map(grown => sleeve_color(grown.socket))}
  >
    "{first_arms + pass + 1}"
  </span>
}
