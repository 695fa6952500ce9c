// The terms that a game's claims use. They're written from the rules in README.md, apart from
// the code that they judge.
part of game

spec fn Game.allows(self, seat: Seat, play: Play) -> Bool {
  if @is_over() or seat != @seat_to_play() { return false }
  (:add(played, holder) | :move(played, holder)) = play else return true
  if played.owner() != seat or not can_place(@chain, play) { return false }
  if played is :charm(_, _) and holder is :magnet { return false }
  if play is :add(:clip(clip), _) { return not (@has_added_clip or @strengths.opened.has(clip)) }
  @chain.hook_of(played) != holder
}

spec fn can_place(hanging: Chain, play: Play) -> Bool {
  match play {
    :add(added, holder) => not hanging.has(added) and hanging.has_holder(holder)
    :move(top, holder) =>
      hanging.has(top) and hanging.has_holder(holder) and not is_on_own_branch(hanging, top, holder)
    :pass => true
  }
}

spec fn is_on_own_branch(hanging: Chain, top: Piece, holder: Holder) -> Bool {
  top is :clip(moved)
    and holder is :clip(clip)
    and (clip == moved or hanging.is_beneath(:clip(clip), moved))
}

// What a piece hangs from once a play has been made, if nothing falls.
spec fn hook_after(hanging: Chain, play: Play, held: Piece) -> Holder? {
  if play is :add(played, holder) | :move(played, holder) and played == held { return holder }
  hanging.hook_of(held)
}

// The chain once a play has been made, before anything falls.
fn as_played(start: Chain, play: Play) -> Chain {
  proved require can_place(start, play)
  claim every held: Piece { result.hook_of(held) == hook_after(start, play, held) }

  var hanging = copy start
  place(edit hanging, play)
  hanging
}

// The played piece hangs where its player said, and every other from what it did before. A piece is
// only missing if it's reported to have opened or fallen.
spec fn hangs_as_played(hanging: Chain, start: Chain, play: Play, falls: [Fall]) -> Bool {
  every held: Piece {
    if falls.any(fall => held == :clip(fall.clip) or fall.pieces.has(held)) {
      not hanging.has(held)
    } else {
      hanging.hook_of(held) == hook_after(start, play, held)
    }
  }
}

// The clips that are open are those that were before, and those of these falls.
spec fn Game.has_opened_just(self, before: Game, falls: [Fall]) -> Bool {
  every clip: Clip {
    @strengths.opened.has(clip)
      == (before.strengths.opened.has(clip) or falls.any(fall => fall.clip == clip))
  }
}

// What a fall that `culprit` caused adds to a seat's score.
spec fn payment(fall: Fall, culprit: Seat, seat: Int) -> Int {
  if seat == culprit { -fall.load } else if seat == fall.clip.owner { fall.load } else { 0 }
}

// A boast earns if its clip is on the chain with something beneath it, and hasn't been seen to bear
// more than was boasted.
spec fn Game.is_earning(self, clip: Clip) -> Bool {
  @chain.has(:clip(clip))
    and @chain.pieces().any(held => @chain.is_beneath(held, clip))
    and @boasts.get(clip) is some(boasted)
    and boasted >= @strengths.proven_minimum(clip)
}

spec fn Game.due_for_round(self, seat: Seat) -> Int {
  Charm.all.sum(kind => charm_earnings(@chain, seat, kind))
    + piece.clips_of(seat).sum(clip => if @is_earning(clip) { 2 } else { 0 })
}

// The table can tell whether the boast about a clip was true.
spec fn Game.can_judge(self, clip: Clip) -> Bool {
  @boasts.get(clip) is some(boasted)
    and (@strengths.opened.has(clip) or @is_over() or @strengths.proven_minimum(clip) > boasted)
}

spec fn Game.allows_call(self, seat: Seat, clip: Clip) -> Bool {
  not @is_over()
    and seat == @seat_to_play()
    and clip.owner != seat
    and @chain.has(:clip(clip))
    and @boasts.has(clip)
    and not @can_judge(clip)
    and every call in @open_calls { call.clip != clip }
}

// Whoever was wrong about the clip's real strength pays whoever was right.
spec fn Game.fair_settlement(self, call: Call) -> Settlement {
  if @boasts.get(call.clip) == @strengths.actual(call.clip) {
    Settlement { call, payer: call.caller, payee: call.clip.owner }
  } else {
    Settlement { call, payer: call.clip.owner, payee: call.caller }
  }
}

spec fn Game.due_for_calls(self, calls: [Call]) -> [Settlement] {
  calls.filter(call => @can_judge(call.clip)).map(call => @fair_settlement(call))
}

spec fn Game.left_open(self, calls: [Call]) -> [Call] {
  calls.filter(call => not @can_judge(call.clip))
}

spec fn Settlement.gain_for(self, seat: Int) -> Int {
  (if seat == @payee { @call.stake } else { 0 }) - if seat == @payer { @call.stake } else { 0 }
}

// All that a play by `player` adds to a seat's score.
spec fn Outcome.gain_for(self, seat: Int, player: Seat) -> Int {
  for_falls = @falls.sum(fall => payment(fall, player, seat))
  for_round = if @earnings is some(earnings) { earnings.get(seat) else 0 } else { 0 }
  for_calls = @settlements.sum(settlement => settlement.gain_for(seat))
  for_falls + for_round + for_calls
}
