// What the page says at each point of the show.
import ./rules/drummer { Drummer }
import ./rules/kit { Drum }
import ./rules/round { Round }
import ./rules/show { Growth, Score, Show }
import ./rules/song { Position }

// The news of an arm stays up into the next verse, since one bar is too short to read it in.
const news_bars = 3

pub data Caption { headline: Text, detail: Text }

pub const paused = Caption {
  headline: "Paused",
  detail: "The band will wait. What you play now still counts.",
}

pub fn caption(show: Show) -> Caption {
  match show.phase {
    :warm_up => Caption {
      headline: "Tap the keys, or the drums",
      detail: "Then start the song. After each chorus, an arm grows where it would have helped most.",
    }
    :song(step) => during_song(show, song.position(step))
    :encore => Caption { headline: "Encore! Keep drumming", detail: verdict(show.score) }
  }
}

fn during_song(show: Show, position: Position) -> Caption {
  if position.bar < news_bars and show.growths.last() is some(growth) { return news(growth) }
  headline = match position.section() {
    :count_in => return Caption {
      headline: "One, two, three, four…",
      detail: "For a beat, try D for the kick, F for the snare and J for the hi-hat.",
    }
    :new_arm | :verse => "Verse {position.pass + 1}"
    :chorus => "Chorus {position.pass + 1}"
    :study => "Studying {misses(show.round.missed.size)}…"
    :ending => "Big finish!"
  }

  Caption { headline, detail: forecast(show.round) }
}

fn forecast(round: Round) -> Text {
  best = round.favorite() else return "All eight arms are flying. {reach(round.drummer)}"
  if round.missed.is_empty() {
    return "No misses yet. Be greedy: go wider, faster, or several at once."
  }

  "An arm at the {best.socket.label} would have rescued {best.rescued} of {misses(round.missed.size)}."
}

fn reach(drummer: Drummer) -> Text {
  too_far = Drum.all.filter(drum => not drummer.covers(drum))
  if too_far.is_empty() { return "Hit everything!" }
  "Out of reach: {too_far.map(drum => drum.label).join(", ")}."
}

fn news(growth: Growth) -> Caption {
  detail = if growth.misses == 0 {
    "There were no misses to rescue, so it went where the kit was short of hands."
  } else {
    "It would have rescued {growth.rescued} of {misses(growth.misses)}."
  }

  Caption { headline: "One more arm, at the {growth.socket.label}!", detail }
}

fn verdict(score: Score) -> Text {
  presses = score.clean + score.clicks
  if presses == 0 {
    return "The band played that one alone, but all eight arms are yours now."
  }

  with_two_arms = presses - score.clicks_with_two_arms
  "{score.clean.with_commas()} of {presses.with_commas()} landed cleanly. "
    + "Two arms alone would have landed {with_two_arms.with_commas()}."
}

fn misses(count: Int) -> Text { count.with_noun("miss", "misses") }
