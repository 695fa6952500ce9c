import random
import ./model { Model }
import ./samples { a1, a2, b1, b2, chain_of, deal_of, holders_on }

// a1 carries 8g: a key, and b1 with an anchor.
fn two_deep() -> Chain {
  chain_of([
    (:clip(a1), :magnet),
    (:charm(0, :key), :clip(a1)),
    (:clip(b1), :clip(a1)),
    (:charm(1, :anchor), :clip(b1)),
  ])
}

test "a clip bears a load equal to its strength, and only its owner knows how close that is" {
  var hanging = two_deep(), clips = Strengths(deal_of([(a1, 8), (b1, 4)]))
  expect clips.settle(edit hanging).is_empty() and hanging == two_deep()
  expect clips.known_to(0, a1) == :exactly(8) and clips.known_to(1, a1) == :at_least(8)
}

test "a lower clip that opens saves the one above, which only proves its recounted load" {
  var hanging = two_deep(), clips = Strengths(deal_of([(a1, 3), (b1, 3)]))
  expect clips.settle(edit hanging)
    == [Fall { clip: b1, strength: 3, load: 4, pieces: [:charm(1, :anchor)] }]
  expect hanging.pieces() == [:clip(a1), :charm(0, :key)]
  expect clips.known_to_all(b1) == :exactly(3) and clips.known_to_all(a1) == :at_least(3)
}

test "a clip that's still overloaded after the recount opens next" {
  var hanging = two_deep(), clips = Strengths(deal_of([(a1, 2), (b1, 3)]))
  expect clips.settle(edit hanging).map(fall => (fall.clip, fall.load)) == [(b1, 4), (a1, 3)]
  expect hanging.pieces().is_empty()
}

test "a clip that falls without opening keeps its secret, but proves what it held" {
  var hanging = two_deep(), clips = Strengths(deal_of([(a1, 7), (b1, 9)]))
  expect clips.settle(edit hanging).map(fall => fall.clip) == [a1]
  expect clips.known_to(0, b1) == :at_least(4)
  clips.reveal_all()
  expect clips.known_to(0, b1) == :exactly(9)
}

test "overloaded clips at the same depth both open before a higher one is judged" {
  var hanging = two_deep(), clips = Strengths(deal_of([(a1, 3), (a2, 2), (b1, 2), (b2, 2)]))
  hanging.add(:clip(b2), :magnet)
  hanging.add(:charm(1, :key), :clip(b2))
  hanging.add(:clip(a2), :clip(a1))
  hanging.add(:charm(0, :anchor), :clip(a2))
  expect clips.settle(edit hanging).map(fall => fall.clip) == [b1, a2, b2]
}

test "every piece in a heap settles as it does in the plain model" (deal: Deal, seed: u32) {
  var rng = random.new(seed), hanging = Chain(), plain = Model {}, clips = Strengths(deal)
  for owner in 0..max_players {
    hand = piece.clips_of(owner).map(clip => Piece.clip(clip))
      + piece.Charm.all.map(kind => Piece.charm(owner, kind))
    for added in hand {
      holder = rng.choice(holders_on(hanging).first_items(5)) else panic("there's the magnet")
      hanging.add(added, holder)
      plain.hooks[added] = holder
    }
  }

  expect Map.of(clips.settle(edit hanging), fall => (fall.clip, fall.load)) == plain.settle(deal)
  expect Set.of(hanging.pieces()) == Set.of(plain.hooks.keys())
}

test "a deal can hold every strength" {
  seen = Set.of(List.filled_by(500, _ => strength_in(Strengths.random().deal, b2)))
  expect seen.size == 15
}

// By chance, two clips match in about 20 deals of 300.
test "no clip's strength follows another's" {
  deals = List.filled_by(300, _ => Strengths.random().deal)
  clips = List.filled_by(max_players, owner => piece.clips_of(owner)).flat_map(hand => hand)
  for at, clip in clips {
    for other in clips[..at] {
      expect deals.count(deal => strength_in(deal, clip) == strength_in(deal, other)) < 50
    }
  }
}
