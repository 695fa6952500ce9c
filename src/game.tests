import random
import ./model { Bet, Model }
import ./samples { a1, a2, ann, b1, b2, bob, deal_of, random_boast, random_clip, random_play }

// It's bob's turn. a1, which bears 5g, holds ann's key.
fn opening() -> Game {
  var current = Game(2, Strengths(deal_of([(a1, 5), (b1, 2)])))
  _ = current.play(ann, :add(:clip(a1), :magnet))
  _ = current.play(ann, :add(:charm(ann, :key), :clip(a1)))
  current
}

test "each round, a charm earns its grams for every clip above it" {
  var current = opening()
  expect current.play(bob, :add(:clip(b1), :clip(a1))).earnings is none
  expect current.play(bob, :add(:charm(bob, :bead), :clip(b1))).earnings == [3, 2]
  _ = current.play(bob, :move(:charm(bob, :bead), :clip(a1)))
  _ = current.play(ann, :pass)
  expect current.scores == [6, 3]
}

test "whoever opens a clip pays its owner, and all that fell but that clip goes back to hand" {
  var current = opening()
  _ = current.play(bob, :add(:charm(bob, :anchor), :clip(a1)))
  expect current.scores == [7, -7]
  expect current.hand(ann).size == 9 and current.hand(bob).size == 10
  _ = current.play(bob, :pass)
  expect current.play(ann, :add(:clip(a1), :magnet)) fails :has_opened
}

test "opening your own clip costs you, and pays nobody" {
  var current = opening()
  _ = current.play(bob, :add(:clip(b1), :magnet))
  _ = current.play(bob, :add(:charm(bob, :anchor), :clip(b1)))
  expect current.scores == [3, -4]
}

test "a new clip that causes a fall ends the turn" {
  var current = opening()
  _ = current.play(bob, :add(:charm(bob, :bell), :clip(a1)))
  expect current.play(bob, :add(:clip(b1), :clip(a1))).falls.size == 1
  expect current.seat_to_play() == ann
}

test "each illegal play is refused for its own reason" {
  var current = opening()
  _ = current.play(bob, :add(:clip(b1), :clip(a1)))
  expect current.play(ann, :pass) fails :not_your_turn
  expect current.play(bob, :add(:clip(a2), :magnet)) fails :not_yours
  expect current.play(bob, :move(:charm(ann, :key), :clip(b1))) fails :not_yours
  expect current.play(bob, :add(:clip(b1), :magnet)) fails :already_hanging
  expect current.play(bob, :add(:clip(b2), :magnet)) fails :second_clip
  expect current.play(bob, :move(:clip(b2), :magnet)) fails :not_hanging
  expect current.play(bob, :add(:charm(bob, :key), :clip(b2))) fails :no_such_holder
  expect current.play(bob, :move(:clip(b1), :clip(b2))) fails :no_such_holder
  expect current.play(bob, :add(:charm(bob, :key), :magnet)) fails :charm_on_magnet
  expect current.play(bob, :move(:clip(b1), :clip(b1))) fails :loops
  expect current.play(bob, :move(:clip(b1), :clip(a1))) fails :same_place
}

test "everyone plays once a round and leads equally often, and a tie is shared" {
  (players, rounds) = each((2, 8), (3, 9), (4, 8), (5, 10))
  var current = Game(players, Strengths(deal_of([]))), order = List<Int>()
  while not current.is_over() {
    order.push(current.seat_to_play())
    _ = current.play(current.seat_to_play(), :pass)
  }

  expect order.size == players * rounds
  expect order.chunks(players).all(round => Set.of(round).size == players)
  for seat in 0..players {
    expect order.chunks(players).filter(round => round[0] == seat).size == rounds / players
  }

  expect current.leaders().size == players
  expect current.play(current.seat_to_play(), :pass) fails :game_over
  expect current.boast(ann, a1, 9) fails :game_over
}

test "a whole game agrees with the plain model" (
  players: PlayerCount,
  deal: strengths.Deal,
  seed: u32,
) {
  var current = Game(players, Strengths(deal)), rng = random.new(seed)
  var plain = Model {}, scores = List.filled(players, 0), turns = 0
  rounds = [8, 9, 8, 10][players - 2]
  while not current.is_over() {
    boasted = Clip { owner: rng.below(players), number: rng.between(1, 6) }
    if current.refusal_to_boast(boasted.owner, boasted) is none {
      grams = random_boast(deal, boasted, edit rng)
      current.boast(boasted.owner, boasted, grams)
      plain.boasts[boasted] = grams
    }

    seat = current.seat_to_play()
    for _ in 0..rng.below(4) {
      (caller, called) = (rng.below(players), random_clip(current, edit rng))
      if caller == seat and plain.allows_call(caller, called) {
        _ = current.call_bluff(caller, called)
        plain.calls[called] = Bet { caller, stake: 2 * (rounds - turns / players) }
      } else {
        expect current.call_bluff(caller, called) fails _
      }
    }

    asker = rng.below(players)
    expect current.forecast(asker).scores
      == plain.forecast(deal, scores, rounds - turns / players, asker)

    play = random_play(current, edit rng)
    falls = current.play(seat, play).falls

    if play is :add(played, holder) | :move(played, holder) { plain.hooks[played] = holder }
    opened = plain.settle(deal)
    for clip, load in opened {
      scores[seat] -= load
      if clip.owner != seat { scores[clip.owner] += load }
    }

    if play is not :add(:clip(_), _) or not opened.is_empty() {
      turns += 1
      if turns % players == 0 {
        for earner in 0..players { scores[earner] += plain.earnings(earner) }
      }
    }

    shown = if turns == rounds * players { plain.calls.keys() } else { opened.keys() }
    plain.pay_calls(deal, shown, edit scores)

    expect Map.of(
      current.open_calls,
      call => (call.clip, Bet { caller: call.caller, stake: call.stake }),
    ) == plain.calls.filter((_, bet) => not bet.is_paid)
    expect Map.of(falls, fall => (fall.clip, fall.load)) == opened
    expect Map.of(current.chain.pieces(), held => (held, current.chain.holder_of(held)))
      == plain.hooks
    expect current.scores == scores and current.turns_taken == turns
  }
}

test "a player boasts once of each closed clip of their own, even out of turn" {
  var current = opening()
  current.boast(ann, a2, 9)
  expect current.boast(ann, a2, 16) fails :second_boast
  expect current.boast(bob, a1, 9) fails :not_yours
  _ = current.play(bob, :add(:charm(bob, :anchor), :clip(a1)))
  expect current.boast(ann, a1, 5) fails :has_opened
}

test "a boast that a clip has already outdone earns nothing, even once its load is lighter" {
  (boasted, earned) = each((2, 0), (3, 2), (5, 2), (16, 2))
  var current = opening()
  _ = current.play(bob, :add(:clip(b1), :magnet))
  _ = current.play(bob, :pass)
  _ = current.play(bob, :add(:charm(bob, :bead), :clip(b1)))
  current.boast(ann, a1, boasted)
  expect current.play(ann, :pass).earnings == [3 + earned, 1]
  _ = current.play(ann, :add(:clip(a2), :magnet))
  _ = current.play(ann, :move(:charm(ann, :key), :clip(a2)))
  expect current.boast_earnings(a1) == 0
  expect current.play(bob, :move(:charm(bob, :bead), :clip(a1))).earnings == [3 + earned, 1]
}

test "the last round pays a lie that only the ending shows, but not one that its last play shows" {
  (last_play, earnings) =
    each((Play.pass, [5, 0]), (Play.add(:charm(ann, :bead), :clip(a1)), [4, 0]))
  var current = opening()
  current.boast(ann, a1, 3)
  while current.turns_taken < 15 { _ = current.play(current.seat_to_play(), :pass) }
  expect current.play(ann, last_play).earnings is some(paid) and paid[..] == earnings[..]
  expect current.is_over()
}

test "a forecast counts a call for its clip's owner, and leaves it out for a rival" {
  (boasted, for_ann) = each((5, [56, -16]), (9, [24, 16]))
  var current = opening()
  current.boast(ann, a1, boasted)
  call = current.call_bluff(bob, a1)
  expect current.forecast(ann)
    == Forecast { scores: copy for_ann[..], counted: [call], left_out: [] }
  expect current.forecast(bob) == Forecast { scores: [40, 0], counted: [], left_out: [call] }
}
