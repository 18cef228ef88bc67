// The shape of the song. Each of its seven passes has a bar to get ready, a verse, a chorus and a
// bar's rest. A step is a sixteenth note.

pub const step_ms = 125
pub const steps_per_bar = 16
pub const bars_per_pass = 10
pub const steps_per_pass = steps_per_bar * bars_per_pass
pub const passes = 7
pub const total_steps = steps_per_pass * passes

pub type Step = Int where 0 <= it < total_steps

pub type Section = count_in | verse | chorus | study | new_arm | ending

// Each of these counts from zero, within the one before it.
pub data Position { pass: Int, bar: Int, tick: Int }

pub fn position(step: Step) -> Position {
  Position {
    pass: step / steps_per_pass,
    bar: step % steps_per_pass / steps_per_bar,
    tick: step % steps_per_bar,
  }
}

pub fn Position.section(self) -> Section {
  match @bar {
    0 => if @pass == 0 { :count_in } else { :new_arm }
    1..=4 => :verse
    5..=8 => :chorus
    else => if @pass == passes - 1 { :ending } else { :study }
  }
}

// Arms grow as passes end, so it's this that puts one after each chorus.
pub proof fn each_pass_has_one_chorus(step: Step) {
  claim (position(step).section() == :chorus) == (80 <= step % steps_per_pass < 144)
}
