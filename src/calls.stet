// Calling a bluff, which is a bet that a rival's boast is a lie.
part of game

pub const stake_per_round = 2

pub data Call { clip: Clip, caller: Seat, stake: Int }

pub data Settlement { call: Call, payer: Seat, payee: Seat }

pub fn Game.call_bluff(edit self, seat: Seat, clip: Clip) -> Call fails Refusal {
  // A call that the rules allow is never refused, and no other is accepted.
  claim succeeds == (old self).allows_call(seat, clip)
  claim if fails reason {
    (old self).refusal_to_call(seat, clip) == reason and identical(self, old self)
  }

  // It's recorded with its stake. The other calls, the scores and the turn stay as they were.
  claim identical(self, Game { ..old self, open_calls: @open_calls })
  claim if succeeds {
    @open_calls == old @open_calls + [result]
      and result.clip == clip
      and result.caller == seat
      and result.stake == 2 * (rounds_for(@players) - @turns_taken / @players)
      and result.stake >= 2
  }

  if @refusal_to_call(seat, clip) is some(reason) { fail reason }
  call = Call { clip, caller: seat, stake: stake_per_round * @rounds_left() }
  @open_calls.push(call)
  call
}

pub fn Game.refusal_to_call(self, seat: Seat, clip: Clip) -> Refusal? {
  if @is_over() { return :game_over }
  if seat != @seat_to_play() { return :not_your_turn }
  if clip.owner == seat { return :own_clip }
  if not @chain.has(:clip(clip)) { return :not_hanging }
  verdict = @verdict(clip) else return :no_boast
  if verdict == :lie { return :known_lie }
  if @open_calls.any(call => call.clip == clip) { :second_call } else { none }
}

// Pays and closes each call whose boast the table can now judge.
fn Game.settle_calls(edit self) -> List<Settlement> {
  claim identical(self, Game { ..old self, open_calls: @open_calls, scores: @scores })
  claim result == @due_for_calls(old @open_calls) and @open_calls == @left_open(old @open_calls)
  claim every seat in 0..@players {
    @scores[seat] == (old @scores)[seat] + result.sum(settlement => settlement.gain_for(seat))
  }

  settlements = @open_calls.filter_map(call => call.settlement(@verdict(call.clip)))
  @open_calls = @open_calls.filter(call => @verdict(call.clip) == :unproved)
  pay_for_calls(edit @scores, settlements)
  settlements
}

fn pay_for_calls(edit scores: [Int], settlements: [Settlement]) {
  claim every seat in 0..scores.size {
    scores[seat] == (old scores)[seat] + settlements.sum(settlement => settlement.gain_for(seat))
  }

  for settlement in settlements {
    scores[settlement.payer] -= settlement.call.stake
    scores[settlement.payee] += settlement.call.stake
  }
}

fn Call.settlement(self, verdict: Verdict?) -> Settlement? {
  match verdict else panic("only a boast can be called") {
    :lie => Settlement { call: self, payer: @clip.owner, payee: @caller }
    :truth => Settlement { call: self, payer: @caller, payee: @clip.owner }
    :unproved => none
  }
}
