// Boasting of a clip's strength: what a boast earns, and when it's shown to be true or a lie.
part of game

pub const boast_points = 2  // what a boast earns in a round

pub type Verdict = truth | lie | unproved

// A player may boast at any time, but only once of each clip, so that a lie can't be taken back.
pub fn Game.boast(edit self, seat: Seat, clip: Clip, boasted: Strength) fails Refusal {
  // Nothing else changes, and it's only about one's own clip.
  claim identical(self, Game { ..old self, boasts: @boasts })
  claim if succeeds { clip.owner == seat }

  // It's recorded as it was made, and no other is changed or taken back.
  claim if succeeds { @boasts.get(clip) == boasted }
  claim every other, earlier in old @boasts { @boasts.get(other) == earlier }

  // Whether it's refused, and why, doesn't depend on the number.
  claim succeeds == ((old self).refusal_to_boast(seat, clip) is none)
  claim if fails reason {
    (old self).refusal_to_boast(seat, clip) == reason and identical(self, old self)
  }

  if @refusal_to_boast(seat, clip) is some(reason) { fail reason }
  @boasts[clip] = boasted
}

pub fn Game.refusal_to_boast(self, seat: Seat, clip: Clip) -> Refusal? {
  if @is_over() { return :game_over }
  if clip.owner != seat { return :not_yours }
  if @strengths.opened.has(clip) { return :has_opened }
  if @boasts.has(clip) { :second_boast } else { none }
}

// What the boast about a clip earns in a round. It goes by the loads that the clip has borne, and
// not by the verdict, so the last round is paid as if the strengths weren't yet revealed.
pub fn Game.boast_earnings(self, clip: Clip) -> Int {
  claim result == if @is_earning(clip) { 2 } else { 0 }

  boasted = @boasts.get(clip) else return 0
  if not @chain.has(:clip(clip)) or @chain.beneath(clip).is_empty() { return 0 }
  is_exposed = judge(boasted, :at_least(@strengths.proven_minimum(clip))) == :lie
  if is_exposed { 0 } else { boast_points }
}

// What the table can tell of the boast about a clip. It's none if there hasn't been one.
pub fn Game.verdict(self, clip: Clip) -> Verdict? {
  // It's never wrong about the clip's real strength.
  claim if result is some(:truth) { @boasts.get(clip) == @strengths.actual(clip) }
  claim if result is some(:lie) {
    @boasts.has(clip) and @boasts[clip] != @strengths.actual(clip)
  }

  judge(try @boasts.get(clip), @strengths.known_to_all(clip))
}

// What one player can tell of the boast about a clip. It's none if there hasn't been one.
fn Game.verdict_for(self, viewer: Seat, clip: Clip) -> Verdict? {
  judge(try @boasts.get(clip), @strengths.known_to(viewer, clip))
}

// Judges what a player said of a clip's strength, by what's known of it.
fn judge(boasted: Strength, known: Knowledge) -> Verdict {
  // No honest player is called a liar, and no liar is called honest.
  claim every actual: Strength {
    if known.allows(actual) {
      result != if actual == boasted { Verdict.lie } else { Verdict.truth }
    }
  }

  // Once the strength is known, so is the verdict.
  claim if known is :exactly(_) { result != :unproved }

  match known {
    :exactly(strength) => if boasted == strength { :truth } else { :lie }
    :at_least(grams) => if boasted < grams { :lie } else { :unproved }
  }
}

expect judge(5, :at_least(5)) == :unproved
expect judge(5, :at_least(6)) == :lie
