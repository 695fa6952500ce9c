// Proves that a strength makes no difference to a play, for as long as its clip stays closed.
part of game

// The two games are the same in everything but one clip's strength, which is still a secret.
pub spec fn Game.differs_only_in(self, other: Game, secret: Clip) -> Bool {
  opaque
  @strengths.is_secret(secret)
    and @strengths.differs_only_in(other.strengths, secret)
    and @players == other.players
    and @scores == other.scores
    and identical(@chain, other.chain)
    and identical(@boasts, other.boasts)
    and @open_calls == other.open_calls
    and @turns_taken == other.turns_taken
    and @has_added_clip == other.has_added_clip
}

pub data Played { game: Game, outcome: Outcome }

// What a play would lead to, or none if it's refused. A claim can't call `play`, which edits.
pub fn Game.after(self, seat: Seat, play: Play) -> Played? {
  var next = copy self
  outcome = next.play(seat, play) catch _ { return none }
  Played { game: next, outcome }
}

spec fn Played.stage(self) -> strengths.Stage {
  strengths.Stage { clips: @game.strengths, hanging: @game.chain, falls: @outcome.falls }
}

pub proof fn playing_keeps_secret(a: Game, b: Game, secret: Clip, seat: Seat, play: Play) {
  require a.differs_only_in(b, secret)

  // It's refused in both games or in neither, and for the same reason.
  claim a.refusal(seat, play) == b.refusal(seat, play)
  claim a.allows(seat, play) == b.allows(seat, play)

  // If the clip stays closed and the game goes on, all the same things happen.
  claim if a.after(seat, play) is some(one)
      and b.after(seat, play) is some(two)
      and one.game.strengths.is_secret(secret)
      and two.game.strengths.is_secret(secret) {
    one.game.differs_only_in(two.game, secret) and one.outcome == two.outcome
  }

  if a.after(seat, play) is some(one)
      and b.after(seat, play) is some(two)
      and one.game.strengths.is_secret(secret)
      and two.game.strengths.is_secret(secret) {
    start = as_played(a.chain, play)
    strengths.settling_keeps_secret(
      a.strengths,
      b.strengths,
      start,
      secret,
      one.stage(),
      two.stage(),
    )
    prove one.outcome.earnings == two.outcome.earnings
  }
}

pub fn Game.after_boast(self, seat: Seat, clip: Clip, boasted: Strength) -> Game? {
  var next = copy self
  next.boast(seat, clip, boasted) catch _ { return none }
  next
}

pub proof fn boasting_keeps_secret(
  a: Game,
  b: Game,
  secret: Clip,
  seat: Seat,
  clip: Clip,
  boasted: Strength,
) {
  require a.differs_only_in(b, secret)

  claim a.refusal_to_boast(seat, clip) == b.refusal_to_boast(seat, clip)
  claim if a.after_boast(seat, clip, boasted) is some(one)
      and b.after_boast(seat, clip, boasted) is some(two) {
    one.differs_only_in(two, secret)
  }
}

// Anyone but the clip's owner sees the very same game.
pub proof fn views_keep_secret(a: Game, b: Game, secret: Clip, viewer: Seat?) {
  require a.differs_only_in(b, secret) and viewer != secret.owner

  claim identical(a.seen_by(viewer), b.seen_by(viewer))

  strengths.copies_keep_secret(a.strengths, b.strengths, secret, viewer)
}
