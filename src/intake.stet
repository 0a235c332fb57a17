// Whether the delay line takes in what's being said, or silence in its place.
must only panic explicitly

import ./phrases { Heard }

// It's `muting` from a dump or a cut until the first pause that needn't be muted, and `closed` from
// the news until a resume.
pub type Intake = open | muting | closed

// `is_in_phrase` says whether a phrase was under way as the tick began.
pub fn Intake.for_tick(self, must_mute: Bool, is_in_phrase: Bool) -> Intake {
  match self {
    :open => if must_mute { :muting } else { :open }
    :muting => if must_mute or is_in_phrase { :muting } else { :open }
    :closed => :closed
  }
}

// A dump or a cut doesn't end the news.
pub fn Intake.after_removal(self) -> Intake {
  if self is :closed { :closed } else { :muting }
}

// Nothing that's said in the news makes a phrase. Muted speech does, since muting lasts to its end.
pub fn Intake.filter(self, heard: Heard) -> Heard {
  if self is :closed { Heard {} } else { heard }
}
