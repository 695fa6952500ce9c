// Players, pieces and chains for the tests.
import random
import ./chain { Chain, Holder }
import ./game { Game, Play }
import ./piece { Clip, Piece }
import ./strengths { Deal, Strength }

pub const names: List<Text> = ["ann", "bob", "cy", "di", "ed"]
pub const ann = 0
pub const bob = 1
pub const cy = 2

pub const a1: Clip = Clip { owner: 0, number: 1 }
pub const a2: Clip = Clip { owner: 0, number: 2 }
pub const b1: Clip = Clip { owner: 1, number: 1 }
pub const b2: Clip = Clip { owner: 1, number: 2 }

pub fn chain_of(hooks: [(Piece, Holder)]) -> Chain {
  var built = Chain()
  for (added, holder) in hooks { built.add(added, holder) }
  built
}

// Turns a generated number into one of the choices.
pub fn pick<T: Copy>(choices: [T], roll: u8) -> T { choices[Int(roll) % choices.size] }

pub fn holders_on(hanging: Chain) -> List<Holder> {
  hanging.clips().reversed().map(clip => Holder.clip(clip)) + [Holder.magnet]
}

// The clips that aren't listed are as strong as can be.
pub fn deal_of(listed: [(Clip, Strength)]) -> Deal {
  var deal: Deal = [[16; 6]; 5]
  for (clip, strength) in listed { deal[clip.owner][clip.number - 1] = strength }
  deal
}

// A random legal play, which favors the deep places where things go wrong.
pub fn random_play(current: Game, edit rng: random.Rng) -> Play {
  seat = current.seat_to_play()
  deepest = current.chain.clips().sorted_by(clip => current.chain.depth(:clip(clip))).last_items(4)
  holders = deepest.map(clip => Holder.clip(clip)) + [Holder.magnet]
  var plays: List<Play> = [:pass]
  for holder in holders {
    plays += current.hand(seat).map(held => Play.add(held, holder))
    plays += current.chain.pieces().map(top => Play.move(top, holder))
  }

  legal = plays.filter(play => current.refusal(seat, play) is none)
  rng.choice(legal) else panic("passing is always legal")
}

// The truth, a lie that's modest enough for a load to show it, or any number.
pub fn random_boast(deal: Deal, clip: Clip, edit rng: random.Rng) -> Strength {
  actual = deal[clip.owner][clip.number - 1]
  [actual, rng.between(2, actual), rng.between(2, 16)][rng.below(3)]
}

// Usually a clip that's on the chain, since only those can be called.
pub fn random_clip(current: Game, edit rng: random.Rng) -> Clip {
  any_clip = Clip { owner: rng.below(current.players), number: rng.between(1, 6) }
  rng.choice(current.chain.clips() + [any_clip]) else panic("there's at least one")
}
