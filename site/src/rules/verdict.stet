// What's said of a trial. An outcome is what the judge saw, and is what the notebook stores. A
// verdict also goes by the table that the trial had, which tells agreement from luck.
import ./joins { are_all_joined }
import ./rig { Rig }
import ./trial { Outcome, seconds }

pub type Verdict = in_step(tenths: Int) | lucky(tenths: Int) | not_in_step(sizes: List<Int>)

pub fn Verdict.of(outcome: Outcome, rig: Rig) -> Verdict {
  match outcome {
    :in_step(tenths) if are_all_joined(rig) => :in_step(tenths)
    :in_step(tenths) => :lucky(tenths)
    :not_in_step(sizes) => :not_in_step(sizes)
  }
}

// The time that they took to agree, unless they didn't, or only did by luck.
pub fn Verdict.earned_time(self) -> Int? {
  if self is :in_step(tenths) { tenths } else { none }
}

pub fn Verdict.headline(self) -> Text {
  match self {
    :in_step(tenths) => "In step at {seconds(tenths)}"
    :lucky(tenths) => "In step by luck at {seconds(tenths)}"
    :not_in_step(_) => "Not in step"
  }
}

pub fn describe_camps(sizes: [Int]) -> Text {
  words = sizes.map(size => "{size}")
  match words {
    [] => "no camps"
    [only] => "one camp of {only}"
    [.., last] => "camps of {words[..words.size - 1].join(", ")} and {last}"
  }
}
