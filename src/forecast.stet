// The final scores that a game is on course for, if every turn from here is passed.
part of game

// The ending would settle each open call by its clip's strength. So `scores` only counts a call if
// the viewer knows that strength, or it would tell them whether a rival's boast is true.
pub data Forecast { scores: List<Int>, counted: List<Call>, left_out: List<Call> }

pub fn Game.forecast(self, viewer: Seat) -> Forecast {
  // A pass moves nothing and proves nothing, so each round that's left pays the same.
  var scores =
    List.filled_by(@players, seat => @scores[seat] + @rounds_left() * @round_earnings(seat))
  settlements = @open_calls.filter_map(call => call.settlement(@verdict_for(viewer, call.clip)))
  pay_for_calls(edit scores, settlements)
  Forecast {
    scores,
    counted: settlements.map(settlement => settlement.call),
    left_out: @open_calls.filter(call => @verdict_for(viewer, call.clip) == :unproved),
  }
}

// What one player can tell of the boast about a clip. It's none if there hasn't been one.
fn Game.verdict_for(self, viewer: Seat, clip: Clip) -> Verdict? {
  boast.judge(try @boasts.get(clip), @strengths.known_to(viewer, clip))
}
