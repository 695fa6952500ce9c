// Judges what a player said of a clip's strength, by what's known of it.
import ./strengths { Knowledge, Strength }

pub type Verdict = truth | lie | unproved

pub fn judge(boasted: Strength, known: Knowledge) -> Verdict {
  // No honest player is called a liar, and no liar is called honest.
  claim every actual: Strength {
    if known.allows(actual) {
      result != if actual == boasted { Verdict.lie } else { Verdict.truth }
    }
  }

  // Once the strength is known, so is the verdict.
  claim if known is :exactly(_) { result != :unproved }

  match known {
    :exactly(strength) => if boasted == strength { :truth } else { :lie }
    :at_least(grams) => if boasted < grams { :lie } else { :unproved }
  }
}

expect judge(5, :at_least(5)) == :unproved
expect judge(5, :at_least(6)) == :lie
