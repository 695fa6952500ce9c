// Proves that a strength makes no difference to a play, for as long as its clip stays closed.
part of game

// The two games are the same in everything but one clip's strength, which is still a secret.
pub spec fn Game.differs_only_in(self, other: Game, secret: Clip) -> Bool {
  opaque
  @strengths.is_secret(secret)
    and @strengths.differs_only_in(other.strengths, secret)
    and @players == other.players
    and @scores == other.scores
    and identical(@chain, other.chain)
    and identical(@boasts, other.boasts)
    and @open_calls == other.open_calls
    and @turns_taken == other.turns_taken
    and @has_added_clip == other.has_added_clip
}

pub data Played { game: Game, outcome: Outcome }

// What a play would lead to, or none if it's refused. A claim can't call `play`, which edits.
pub fn Game.after(self, seat: Seat, play: Play) -> Played? {
  var next = copy self
  outcome = next.play(seat, play) catch _ { return none }
  Played { game: next, outcome }
}

spec fn Played.stage(self) -> strengths.Stage {
  strengths.Stage { clips: @game.strengths, hanging: @game.chain, falls: @outcome.falls }
}

pub proof fn playing_keeps_secret(a: Game, b: Game, secret: Clip, seat: Seat, play: Play) {
  require a.differs_only_in(b, secret)

  // It's refused in both games or in neither, and for the same reason.
  claim a.refusal(seat, play) == b.refusal(seat, play)
  claim a.allows(seat, play) == b.allows(seat, play)

  // If the clip stays closed and the game goes on, all the same things happen.
  claim if a.after(seat, play) is some(one)
      and b.after(seat, play) is some(two)
      and one.game.strengths.is_secret(secret)
      and two.game.strengths.is_secret(secret) {
    one.game.differs_only_in(two.game, secret) and one.outcome == two.outcome
  }

  if a.after(seat, play) is some(one)
      and b.after(seat, play) is some(two)
      and one.game.strengths.is_secret(secret)
      and two.game.strengths.is_secret(secret) {
    start = as_played(a.chain, play)
    strengths.settling_keeps_secret(
      a.strengths,
      b.strengths,
      start,
      secret,
      one.stage(),
      two.stage(),
    )
    same_payments(one.game, two.game, secret, a.open_calls)
    prove one.outcome.earnings == two.outcome.earnings
    prove one.outcome.settlements == two.outcome.settlements
    prove one.outcome.falls == two.outcome.falls
    prove one.outcome == two.outcome
    prove every earner in 0..a.players { one.game.scores[earner] == two.game.scores[earner] }
    prove one.game.scores == two.game.scores
  }
}

// What a round pays, which calls are settled and who pays for them don't depend on the secret.
proof fn same_payments(a: Game, b: Game, secret: Clip, calls: [Call]) {
  require a.strengths.is_secret(secret) and a.strengths.differs_only_in(b.strengths, secret)
  require identical(a.chain, b.chain) and identical(a.boasts, b.boasts)

  claim every seat: Seat { a.due_for_round(seat) == b.due_for_round(seat) }
  claim a.left_open(calls) == b.left_open(calls)
  claim a.due_for_calls(calls) == b.due_for_calls(calls)

  prove every clip: Clip { a.is_earning(clip) == b.is_earning(clip) }
  prove every clip: Clip { a.can_judge(clip) == b.can_judge(clip) }
  prove every call in calls {
    if a.can_judge(call.clip) { a.fair_settlement(call) == b.fair_settlement(call) }
  }
}

pub fn Game.after_boast(self, seat: Seat, clip: Clip, boasted: Strength) -> Game? {
  var next = copy self
  next.boast(seat, clip, boasted) catch _ { return none }
  next
}

pub proof fn boasting_keeps_secret(
  a: Game,
  b: Game,
  secret: Clip,
  seat: Seat,
  clip: Clip,
  boasted: Strength,
) {
  require a.differs_only_in(b, secret)

  claim a.refusal_to_boast(seat, clip) == b.refusal_to_boast(seat, clip)
  claim if a.after_boast(seat, clip, boasted) is some(one)
      and b.after_boast(seat, clip, boasted) is some(two) {
    one.differs_only_in(two, secret)
  }
}

pub data Called { game: Game, call: Call }

pub fn Game.after_call(self, seat: Seat, clip: Clip) -> Called? {
  var next = copy self
  call = next.call_bluff(seat, clip) catch _ { return none }
  Called { game: next, call }
}

pub proof fn calling_keeps_secret(a: Game, b: Game, secret: Clip, seat: Seat, clip: Clip) {
  require a.differs_only_in(b, secret)

  claim a.refusal_to_call(seat, clip) == b.refusal_to_call(seat, clip)
  claim if a.after_call(seat, clip) is some(one) and b.after_call(seat, clip) is some(two) {
    one.game.differs_only_in(two.game, secret) and one.call == two.call
  }
}

// Anyone but the clip's owner sees the very same game.
pub proof fn views_keep_secret(a: Game, b: Game, secret: Clip, viewer: Seat?) {
  require a.differs_only_in(b, secret) and viewer != secret.owner

  claim identical(a.seen_by(viewer), b.seen_by(viewer))

  strengths.copies_keep_secret(a.strengths, b.strengths, secret, viewer)
}
