// The final scores that a game is on course for, if every turn from here is passed.
part of game

// The ending would settle each open call by its clip's strength. So `scores` only counts a call if
// the viewer knows that strength, or it would tell them whether a rival's boast is true.
pub data Forecast { scores: List<Int>, counted: List<Call>, left_out: List<Call> }

pub fn Game.forecast(self, viewer: Seat) -> Forecast {
  // It counts just the calls whose boasts the viewer can judge, and lists all the rest as left out.
  claim result.counted == @open_calls.filter(call => @is_known_to(viewer, call.clip))
  claim result.left_out == @open_calls.filter(call => not @is_known_to(viewer, call.clip))
  claim result.scores.size == @players and every seat in 0..@players {
    result.scores[seat] == @score_before_calls(seat) + @gain_from(result.counted, seat)
  }

  // A pass moves nothing and proves nothing, so each round that's left pays the same.
  var scores =
    List.filled_by(@players, seat => @scores[seat] + @rounds_left() * @round_earnings(seat))
  settlements = @open_calls.filter_map(call => call.settlement(@verdict_for(viewer, call.clip)))
  pay_for_calls(edit scores, settlements)
  Forecast {
    scores,
    counted: settlements.map(settlement => settlement.call),
    left_out: @open_calls.filter(call => @verdict_for(viewer, call.clip) == :unproved),
  }
}

// The rest is the proof that a forecast comes true. The server runs none of it.
pub proof fn forecast_comes_true(current: Game, viewer: Seat) {
  require not current.is_over()

  // The figures are the real final scores, but for what the calls that it leaves out will pay.
  claim if current.seen_by(viewer).forecast(viewer) returns told
      and current.passed_to_end() returns ending {
    every seat in 0..current.players {
      ending.scores[seat] == told.scores[seat] + current.gain_from(told.left_out, seat)
    }
  }

  // It only leaves out an open call on a rival's clip.
  claim if current.seen_by(viewer).forecast(viewer) returns told {
    every call in told.left_out { current.open_calls.has(call) and call.clip.owner != viewer }
  }

  // The forecast is made from the viewer's copy of the game, which has all that it depends on.
  seen = current.seen_by(viewer)
  known = current.open_calls.filter(call => current.is_known_to(viewer, call.clip))
  unknown = current.open_calls.filter(call => not current.is_known_to(viewer, call.clip))
  prove every clip: Clip {
    seen.is_known_to(viewer, clip) == current.is_known_to(viewer, clip)
  }

  prove seen.open_calls.filter(call => seen.is_known_to(viewer, call.clip)) == known
  prove seen.open_calls.filter(call => not seen.is_known_to(viewer, call.clip)) == unknown
  prove every clip: Clip { seen.is_earning(clip) == current.is_earning(clip) }
  prove every seat in 0..current.players {
    seen.score_before_calls(seat) == current.score_before_calls(seat)
  }

  prove every call in known { seen.fair_settlement(call) == current.fair_settlement(call) }
  prove every seat in 0..current.players {
    current.gain_from(current.open_calls, seat)
      == current.gain_from(known, seat) + current.gain_from(unknown, seat)
  }
}

// Plays the game out, with every turn passed.
fn Game.passed_to_end(self) -> Game {
  proved require not @is_over()
  claim result.is_over() and result.players == @players
  claim every seat in 0..@players { result.scores[seat] == @score_if_passed(seat) }

  var rest = copy self
  while not rest.is_over() {
    invariant rest.is_over() == (rest.rounds_left() == 0)
    invariant if rest.is_over() { rest.open_calls.is_empty() }
    invariant every seat in 0..@players { rest.score_if_passed(seat) == @score_if_passed(seat) }

    rest.pass_turn()
  }

  rest
}

// A pass only moves points from what's still to come into the scores.
fn Game.pass_turn(edit self) {
  proved require not @is_over()
  claim @players == old @players and @turns_taken == old @turns_taken + 1
  claim if @is_over() { @open_calls.is_empty() }
  claim every seat in 0..@players { @score_if_passed(seat) == (old self).score_if_passed(seat) }

  spec before = self
  outcome = @play(@seat_to_play(), :pass) catch _ { panic("the seat to play can always pass") }
  prove every clip: Clip { @is_earning(clip) == before.is_earning(clip) }
  prove every seat: Seat { @due_for_round(seat) == before.due_for_round(seat) }
  prove @rounds_left() == before.rounds_left() - if outcome.earnings is none { 0 } else { 1 }
  prove every call: Call { @fair_settlement(call) == before.fair_settlement(call) }
  prove every seat in 0..@players {
    @score_before_calls(seat)
      == before.score_before_calls(seat) + outcome.settlements.sum(paid => paid.gain_for(seat))
  }

  prove every seat in 0..@players {
    before.gain_from(before.open_calls, seat)
      == outcome.settlements.sum(paid => paid.gain_for(seat)) + @gain_from(@open_calls, seat)
  }
}

spec fn Game.is_known_to(self, viewer: Seat, clip: Clip) -> Bool {
  clip.owner == viewer or @can_judge(clip)
}

// What a seat gains, once these calls are settled by the real strengths.
spec fn Game.gain_from(self, calls: [Call], seat: Int) -> Int {
  calls.sum(call => @fair_settlement(call).gain_for(seat))
}

spec fn Game.score_before_calls(self, seat: Seat) -> Int {
  @scores[seat] + @rounds_left() * @due_for_round(seat)
}

spec fn Game.score_if_passed(self, seat: Seat) -> Int {
  @score_before_calls(seat) + @gain_from(@open_calls, seat)
}
