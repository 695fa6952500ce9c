// The rules of one game: whose turn it is, what they may do, and what it scores.
part boasts, calls, forecast, game_secrecy, play_rules

import ./chain { Chain, Holder }
import ./piece { Charm, Clip, Piece, Seat, max_players }
import ./strengths { Fall, Knowledge, Strength, Strengths }

pub const min_players = 2
const min_rounds = 8

pub type PlayerCount = Int where min_players <= it <= max_players

pub type Play = add(Piece, Holder) | move(Piece, Holder) | pass

pub table Refusal | message: Str {
  game_over       | "The game is over."
  not_your_turn   | "It isn't your turn."
  not_yours       | "That isn't yours."
  has_opened      | "That clip has opened, and is out of the game."
  already_hanging | "That's already on the chain, though you can move it."
  second_clip     | "Only one more paperclip a turn. Now hang a charm, move a branch or pass."
  not_hanging     | "That isn't on the chain."
  no_such_holder  | "Nothing can hang from a clip that isn't on the chain."
  charm_on_magnet | "Charms aren't magnetic, so they have to hang from a clip."
  loops           | "A branch can't hang from itself."
  same_place      | "It already hangs there."
  second_boast    | "You've already boasted of that clip, and have to stand by it."
  own_clip        | "You can only call a rival's bluff."
  no_boast        | "There's been no boast about that clip."
  known_lie       | "That boast is already known to be a lie."
  second_call     | "That boast has already been called."
}

// What the table sees come of a play. If it ended a round, `earnings` has each seat's.
pub data Outcome { falls: List<Fall>, earnings: List<Int>?, settlements: List<Settlement> }

pub type Game {
  pub readonly players: PlayerCount,
  pub readonly strengths: Strengths,
  pub readonly scores: List<Int>,
  pub readonly chain: Chain = Chain(),
  pub readonly boasts: Map<Clip, Strength> = Map(),
  pub readonly open_calls: List<Call> = [],  // in the order that they were made
  pub readonly turns_taken: Size = 0,
  pub readonly has_added_clip: Bool = false,  // in this turn
}
  claim @scores.size == @players

  // The strengths are revealed when the last turn has been taken, and no sooner.
  claim @strengths.is_revealed == (@turns_taken >= rounds_for(@players) * @players)

  // No clip is left overloaded, and one that has opened never hangs again.
  claim @strengths.can_bear(@chain)
  claim every clip in @strengths.opened { not @chain.has(:clip(clip)) }

  // The table has seen each clip bear the load that it has now.
  claim @strengths.has_noted(@chain)

  // Each open call is on a rival's boast, and no boast has two.
  claim every call in @open_calls { @boasts.has(call.clip) and call.caller != call.clip.owner }
  claim every at, call in @open_calls {
    every earlier in @open_calls[..at] { earlier.clip != call.clip }
  }

  // A clip keeps the strength that it was dealt.
  claim every method {
    every clip: Clip { @strengths.actual(clip) == (old @strengths).actual(clip) }
  }

// Going last in a round is an advantage, so the lead rotates, and everyone leads equally often.
pub fn rounds_for(players: PlayerCount) -> Int { min_rounds.round_up(players) }

pub fn Game.new(players: PlayerCount, take dealt: Strengths) -> Game {
  require not dealt.is_revealed

  Game { players, strengths: dealt, scores: List.filled(players, 0) }
}

// The game without the strengths that the viewer may not know, or that anyone may not if there's no
// viewer. Whatever a player is sent is written from one of these, so it can't give a secret away.
pub fn Game.seen_by(self, viewer: Seat?) -> Game {
  // All that they may know is still there, so what's written from it is true of the real game.
  claim identical(result, Game { ..self, strengths: result.strengths })
  claim every clip: Clip {
    result.strengths.known_to_all(clip) == @strengths.known_to_all(clip)
      and if viewer is some(seat) {
        result.strengths.known_to(seat, clip) == @strengths.known_to(seat, clip)
      }
  }

  Game { ..self, strengths: @strengths.seen_by(viewer) }
}

pub fn Game.is_over(self) -> Bool { @strengths.is_revealed }

pub fn Game.rounds_played(self) -> Int { @turns_taken / @players }

// This counts the current round, which hasn't been paid yet.
fn Game.rounds_left(self) -> Int { rounds_for(@players) - @rounds_played() }

pub fn Game.seat_to_play(self) -> Seat { (@rounds_played() + @turns_taken) % @players }

// Whatever falls goes back to its owner, so a hand is all that's neither hanging nor opened.
pub fn Game.hand(self, seat: Seat) -> List<Piece> {
  clips = piece.clips_of(seat).filter(clip => not @strengths.opened.has(clip))
  owned = clips.map(clip => Piece.clip(clip)) + Charm.all.map(kind => Piece.charm(seat, kind))
  owned.filter(held => not @chain.has(held))
}

pub fn Game.seats(self) -> List<Seat> { List.filled_by(@players, seat => Seat(seat)) }

pub fn Game.leaders(self) -> List<Seat> {
  @seats().filter(seat => @scores.all(score => score <= @scores[seat]))
}

// What a charm earns in a round: its grams, for each clip above it.
pub fn charm_earnings(hanging: Chain, owner: Seat, kind: Charm) -> Int {
  charm = Piece.charm(owner, kind)
  if hanging.has(charm) { kind.grams * hanging.depth(charm) } else { 0 }
}

pub proof fn deeper_charms_earn_more(low: Chain, high: Chain, owner: Seat, kind: Charm) {
  require low.has(:charm(owner, kind)) and high.has(:charm(owner, kind))
  require low.depth(:charm(owner, kind)) > high.depth(:charm(owner, kind))

  claim charm_earnings(low, owner, kind) > charm_earnings(high, owner, kind)
}

fn Game.round_earnings(self, seat: Seat) -> Int {
  claim result == @due_for_round(seat)

  Charm.all.sum(kind => charm_earnings(@chain, seat, kind))
    + piece.clips_of(seat).sum(clip => @boast_earnings(clip))
}

// Whoever opens a clip loses its load in points. They go to its owner, if that's someone else.
fn pay_for_falls(edit scores: [Int], culprit: Seat, falls: [Fall]) {
  claim every seat in 0..scores.size {
    scores[seat] == (old scores)[seat] + falls.sum(fall => payment(fall, culprit, seat))
  }

  for fall in falls {
    scores[culprit] -= fall.load
    if fall.clip.owner != culprit { scores[fall.clip.owner] += fall.load }
  }
}

pub fn Game.refusal(self, seat: Seat, play: Play) -> Refusal? {
  if @is_over() { return :game_over }
  if seat != @seat_to_play() { return :not_your_turn }
  match play {
    :add(played, _) | :move(played, _) if played.owner() != seat => :not_yours
    :add(added, holder) => @refusal_to_add(added) else @refusal_to_hook(added, holder)
    :move(top, holder) => @refusal_to_move(top, holder) else @refusal_to_hook(top, holder)
    :pass => none
  }
}

fn Game.refusal_to_add(self, added: Piece) -> Refusal? {
  if @chain.has(added) { return :already_hanging }
  :clip(clip) = added else return none
  if @strengths.opened.has(clip) { return :has_opened }
  if @has_added_clip { :second_clip } else { none }
}

fn Game.refusal_to_move(self, top: Piece, holder: Holder) -> Refusal? {
  if not @chain.has(top) { return :not_hanging }
  if @chain.would_loop(top, holder) { return :loops }
  if @chain.holder_of(top) == holder { :same_place } else { none }
}

fn Game.refusal_to_hook(self, hooked: Piece, holder: Holder) -> Refusal? {
  if not @chain.has_holder(holder) { return :no_such_holder }
  if hooked is :charm(_, _) and holder is :magnet { :charm_on_magnet } else { none }
}

pub fn Game.play(edit self, seat: Seat, play: Play) -> Outcome fails Refusal {
  // A play that the rules allow is never refused, and no other is accepted. So nobody plays out of
  // turn, or with someone else's piece. A refused play changes nothing.
  claim succeeds == (old self).allows(seat, play)
  claim if fails { identical(self, old self) }

  // The game can't get stuck, since whoever's turn it is can always end it.
  claim if play is :pass and seat == (old self).seat_to_play() and not (old self).is_over() {
    succeeds and @turns_taken == old @turns_taken + 1
  }

  // A pass brings nothing down, moves nothing and proves nothing new.
  claim if succeeds and play is :pass {
    result.falls.is_empty() and identical(@chain, old @chain) and every clip: Clip {
      @strengths.proven_minimum(clip) == (old @strengths).proven_minimum(clip)
    }
  }

  // Once the piece is in place, the lowest overloaded clips open first, with loads recounted after
  // each. Their branches fall, and nothing else does.
  claim if succeeds {
    (old @strengths).is_cascade(as_played(old @chain, play), result.falls)
  }

  claim if succeeds {
    strengths.is_remainder(@chain, as_played(old @chain, play), result.falls)
  }

  // Every piece is accounted for, and only the clips that opened are given away.
  claim if succeeds { hangs_as_played(@chain, old @chain, play, result.falls) }
  claim if succeeds { @has_opened_just(old self, result.falls) }

  // A turn ends with any play but a new clip that brings nothing down.
  claim if succeeds {
    @has_added_clip == (play is :add(:clip(_), _) and result.falls.is_empty())
      and @turns_taken == old @turns_taken + if @has_added_clip { 0 } else { 1 }
  }

  // The end of each round pays every player for each of their charms and boasts.
  claim if succeeds {
    (result.earnings is not none) == (@rounds_played() > (old self).rounds_played())
  }

  claim if succeeds and result.earnings is some(earnings) {
    earnings.size == @players
      and every earner in 0..@players { earnings[earner] == @due_for_round(earner) }
  }

  // Each call is either paid once and closed, if the table can now judge its boast, or left open.
  claim if succeeds { result.settlements == @due_for_calls(old @open_calls) }
  claim if succeeds { @open_calls == @left_open(old @open_calls) }

  // No call outlasts the game, and a boast that could be judged can't be called again later.
  claim if succeeds and @is_over() { @open_calls.is_empty() }
  claim every clip: Clip {
    if (old self).can_judge(clip) { @can_judge(clip) }
  }

  // A score only changes by the round's earnings, and by what's paid for falls and calls.
  claim if succeeds {
    every earner in 0..@players {
      @scores[earner] == (old @scores)[earner] + result.gain_for(earner, seat)
    }
  }

  // For the proof of secrecy, these say the rest of what it does.
  claim if fails reason { (old self).refusal(seat, play) == reason }
  claim @players == old @players and identical(@boasts, old @boasts)
  claim if succeeds and not @is_over() {
    strengths.has_settled(
      old @strengths,
      as_played(old @chain, play),
      @strengths,
      @chain,
      result.falls,
    )
  }

  if @refusal(seat, play) is some(reason) { fail reason }
  place(edit @chain, play)
  spec loaded = @chain
  falls = @strengths.settle(edit @chain)
  proof strengths.remainder_is_in_place(@chain, loaded, falls)
  pay_for_falls(edit @scores, seat, falls)

  // A turn only goes on after a new clip that brings nothing down.
  @has_added_clip = play is :add(:clip(_), _) and falls.is_empty()
  earnings = if @has_added_clip { none } else { @end_turn() }

  // This comes last, since the last turn's end reveals what settles the remaining calls.
  Outcome { falls, earnings, settlements: @settle_calls() }
}

fn place(edit hanging: Chain, play: Play) {
  proved require can_place(hanging, play)

  match play {
    :add(added, holder) => hanging.add(added, holder)
    :move(top, holder) => hanging.move_branch(top, holder)
    :pass => {}
  }
}

// Returns each seat's earnings, if that was the last turn of a round.
fn Game.end_turn(edit self) -> List<Int>? {
  claim (result is not none) == (@rounds_played() > (old self).rounds_played())
  claim if result is none { @scores == old @scores }
  claim if result is some(earnings) {
    earnings.size == @players and every seat in 0..@players {
      earnings[seat] == @due_for_round(seat)
        and @scores[seat] == (old @scores)[seat] + earnings[seat]
    }
  }

  @turns_taken += 1
  if @turns_taken >= rounds_for(@players) * @players { @strengths.reveal_all() }
  if @turns_taken % @players != 0 { return none }

  earnings = List.filled_by(@players, seat => @round_earnings(seat))
  for seat, points in earnings { @scores[seat] += points }
  earnings
}
