// Calling a bluff, which is a bet that a rival's boast is a lie.
part of game

pub const stake_per_round = 2

pub data Call { clip: Clip, caller: Seat, stake: Int }

pub data Settlement { call: Call, payer: Seat, payee: Seat }

pub fn Game.call_bluff(edit self, seat: Seat, clip: Clip) -> Call fails Refusal {
  if @refusal_to_call(seat, clip) is some(reason) { fail reason }
  rounds_left = rounds_for(@players) - @rounds_played()
  call = Call { clip, caller: seat, stake: stake_per_round * rounds_left }
  @open_calls.push(call)
  call
}

pub fn Game.refusal_to_call(self, seat: Seat, clip: Clip) -> Refusal? {
  if @is_over() { return :game_over }
  if seat != @seat_to_play() { return :not_your_turn }
  if clip.owner == seat { return :own_clip }
  if not @chain.has(:clip(clip)) { return :not_hanging }
  verdict = @verdict(clip) else return :no_boast
  if verdict == :lie { return :known_lie }
  if @open_calls.any(call => call.clip == clip) { :second_call } else { none }
}

// Pays and closes each call whose boast the table can now judge.
fn Game.settle_calls(edit self) -> List<Settlement> {
  settlements = @open_calls.filter_map(call => call.settlement(@verdict(call.clip)))
  @open_calls = @open_calls.filter(call => @verdict(call.clip) == :unproved)
  for settlement in settlements {
    @scores[settlement.payer] -= settlement.call.stake
    @scores[settlement.payee] += settlement.call.stake
  }

  settlements
}

fn Call.settlement(self, verdict: Verdict?) -> Settlement? {
  match verdict else panic("only a boast can be called") {
    :lie => Settlement { call: self, payer: @clip.owner, payee: @caller }
    :truth => Settlement { call: self, payer: @caller, payee: @clip.owner }
    :unproved => none
  }
}
