// The clips' secret strengths, and what weight does to them. Other modules can only learn of a
// strength what this one chooses to tell them, so keep it small.
part hidden_strength, lowest_first

import ./chain { Chain }
import ./piece { Clip, Piece, Seat, clips_per_player, max_players }

pub const weakest = 2
pub const strongest = 16

// The most grams that a clip can bear.
pub type Strength = Int where weakest <= it <= strongest
pub type Deal = [[Strength; clips_per_player]; max_players]

pub type Knowledge = exactly(Strength) | at_least(Int)

// A clip that opened, and the pieces that were beneath it.
pub data Fall { clip: Clip, strength: Strength, load: Int, pieces: List<Piece> }

pub type Strengths {
  deal: Deal,
  most_held: Map<Clip, Int> = Map(),
  pub readonly opened: Set<Clip> = Set(),
  pub readonly is_revealed: Bool = false,
}
  claim every clip, grams in @most_held { grams <= strength_in(@deal, clip) }

fn strength_in(deal: Deal, clip: Clip) -> Strength { deal[clip.owner][clip.number - 1] }

// Only claims can call this, so it tells other modules' code nothing.
pub spec fn Strengths.actual(self, clip: Clip) -> Strength { strength_in(@deal, clip) }

pub fn Strengths.new(deal: Deal) -> Strengths { Strengths { deal } }

pub fn Strengths.random() -> Strengths {
  // Each strength is a draw of its own, from the whole range, so seeing some of them says nothing
  // about the rest.
  claim before Random.below(choices) { choices == 15 }
  claim Random.below.calls.size == max_players * clips_per_player
  claim every clip: Clip {
    Random.below.calls[clip.owner * clips_per_player + clip.number - 1].result
      == strength_in(result.deal, clip) - 2
  }

  var deal: Deal = [[weakest; clips_per_player]; max_players]
  for edit hand in deal {
    for edit strength in hand { strength = weakest + Random.below(strongest - weakest + 1) }
  }

  Strengths(deal)
}

pub fn Strengths.reveal_all(edit self) { @is_revealed = true }

pub spec fn Knowledge.allows(self, strength: Strength) -> Bool {
  match self {
    :exactly(known) => strength == known
    :at_least(grams) => strength >= grams
  }
}

pub fn Strengths.known_to_all(self, clip: Clip) -> Knowledge {
  // A strength is public once its clip has opened or all are revealed, and not before.
  claim (result is :exactly(_)) == (@opened.has(clip) or @is_revealed)

  // What's given as known is true.
  claim result.allows(strength_in(@deal, clip))

  if @opened.has(clip) or @is_revealed { return :exactly(strength_in(@deal, clip)) }
  :at_least(@proven_minimum(clip))
}

pub fn Strengths.known_to(self, viewer: Seat, clip: Clip) -> Knowledge {
  claim result.allows(strength_in(@deal, clip))

  if clip.owner == viewer { :exactly(strength_in(@deal, clip)) } else { @known_to_all(clip) }
}

// A copy with nothing in it that the viewer may not know: each strength that's hidden from them is
// replaced by the greatest. With no viewer, it's what the whole table may know.
pub fn Strengths.seen_by(self, viewer: Seat?) -> Strengths {
  claim identical(result, Strengths { ..self, deal: result.deal })
  claim every clip: Clip {
    result.actual(clip)
      == if @is_secret(clip) and clip.owner != viewer { strongest } else { @actual(clip) }
  }

  if @is_revealed { return self }
  var deal: Deal = [[strongest; clips_per_player]; max_players]
  if viewer is some(seat) { deal[seat] = @deal[seat] }
  for clip in @opened { deal[clip.owner][clip.number - 1] = strength_in(@deal, clip) }

  Strengths { ..self, deal }
}

// The least that a strength can be, given the loads that the table has seen its clip bear.
pub fn Strengths.proven_minimum(self, clip: Clip) -> Int {
  claim result <= strength_in(@deal, clip)

  @most_held.get(clip) else weakest
}

spec fn is_overloaded(deal: Deal, hanging: Chain, clip: Clip) -> Bool {
  hanging.has(:clip(clip)) and hanging.load(clip) > strength_in(deal, clip)
}

pub spec fn Strengths.can_bear(self, hanging: Chain) -> Bool {
  every clip: Clip { not is_overloaded(@deal, hanging, clip) }
}

// Each clip on the chain has proved that it bears the load that it has now.
pub spec fn Strengths.has_noted(self, hanging: Chain) -> Bool {
  every clip: Clip {
    if hanging.has(:clip(clip)) { hanging.load(clip) <= @proven_minimum(clip) }
  }
}

spec fn is_lowest_overloaded(deal: Deal, hanging: Chain, clip: Clip) -> Bool {
  is_overloaded(deal, hanging, clip) and every other: Clip {
    if is_overloaded(deal, hanging, other) {
      hanging.depth(:clip(other)) <= hanging.depth(:clip(clip))
    }
  }
}

fn lowest_overloaded(deal: Deal, hanging: Chain) -> Clip? {
  claim if result is some(clip) { is_lowest_overloaded(deal, hanging, clip) }
  claim if result is none {
    every clip: Clip { not is_overloaded(deal, hanging, clip) }
  }

  overloaded = hanging.clips().filter(clip => hanging.load(clip) > strength_in(deal, clip))
  overloaded.max_by(clip => hanging.depth(:clip(clip)))
}

// Opens clips until the chain holds, and returns the falls in the order that they happened.
pub fn Strengths.settle(edit self, edit hanging: Chain) -> List<Fall> {
  // The lowest overloaded clips open first, and loads are recounted before any higher one fails.
  claim @is_cascade(old hanging, result)

  // Each takes its branch with it, and every other piece stays where it was.
  claim is_remainder(hanging, old hanging, result)

  // Whatever leaves the chain is reported.
  claim every held: Piece {
    hanging.has(held)
      == ((old hanging).has(held)
        and not result.any(fall => held == :clip(fall.clip) or fall.pieces.has(held)))
  }

  // No clip is left overloaded, and nothing falls from a chain that had none.
  claim @can_bear(hanging)
  claim if (old self).can_bear(old hanging) {
    result.is_empty() and identical(hanging, old hanging)
  }

  // Each fall is of a clip that was too weak, and only those clips are given away.
  claim every fall in result {
    fall.strength == strength_in(@deal, fall.clip) and fall.load > fall.strength
  }

  claim every clip: Clip {
    @opened.has(clip) == ((old @opened).has(clip) or result.any(fall => fall.clip == clip))
  }

  claim @deal == old @deal and @is_revealed == old @is_revealed

  // What a clip has proved stays proved.
  claim every clip: Clip { @proven_minimum(clip) >= (old self).proven_minimum(clip) }

  // The loads that are left go on record, so settling the same chain again proves nothing new.
  claim @has_noted(hanging)
  claim if (old self).can_bear(old hanging) and (old self).has_noted(old hanging) {
    every clip: Clip { @proven_minimum(clip) == (old self).proven_minimum(clip) }
  }

  // For the proof of secrecy, this says all that it does, a step at a time.
  claim has_settled(old self, old hanging, self, hanging, result)

  var falls = List<Fall>()
  while lowest_overloaded(@deal, hanging) is some(clip) {
    invariant is_remainder(hanging, old hanging, falls)
    invariant every at, fall in falls { is_next_fall(@deal, old hanging, falls[..at], fall) }
    invariant every other: Clip { @proven_minimum(other) >= (old self).proven_minimum(other) }
    invariant is_reached(old self, old hanging, self, hanging, falls)

    spec earlier = falls
    spec before = hanging
    fall = @open(edit hanging, clip)
    proof fall_is_next(@deal, old hanging, earlier, before, fall)
    proof remainder_shrinks(old hanging, earlier, before, fall, hanging)
    falls.push(fall)
  }

  proof overloads_are_recounted(@deal, hanging, old hanging, falls)
  @note_loads(hanging, hanging.clips())
  falls
}

fn Strengths.open(edit self, edit hanging: Chain, clip: Clip) -> Fall {
  // A clip only opens under the load that it has now, and while no lower one is overloaded.
  proved require is_lowest_overloaded(@deal, hanging, clip)

  // What's reported to have fallen is what was beneath it, and nothing else leaves the chain.
  claim result.load == (old hanging).load(clip)
  claim every other: Piece {
    result.pieces.has(other) == (old hanging).is_beneath(other, clip)
  }

  claim every other: Piece {
    hanging.has(other)
      == ((old hanging).has(other) and not (old hanging).is_in_branch(other, :clip(clip)))
  }

  claim hanging.paths.entry_list() == (old hanging).paths.entry_list()
    .filter(entry => not (old hanging).is_in_branch(entry.key, :clip(clip)))

  // Nothing but this clip's strength goes into what's reported or recorded.
  claim result.clip == clip
    and result.strength == strength_in(@deal, clip)
    and result.pieces == (old hanging).beneath(clip)
  claim identical(
    @most_held,
    with_loads(old @most_held, old hanging, (old hanging).clips_beneath(clip)),
  )
  claim identical(@opened, with_clip(old @opened, clip))
  claim identical(hanging, without_branch(old hanging, clip))
  claim @deal == old @deal and @is_revealed == old @is_revealed

  // The clips beneath it would have opened first, so they've proved that they bear their loads.
  lower_clips = hanging.clips_beneath(clip)
  prove every lower in lower_clips {
    hanging.has(:clip(lower)) and hanging.depth(:clip(lower)) > hanging.depth(:clip(clip))
  } by {
    chain.beneath_is_deeper(hanging, :clip(lower), clip)
  }

  @note_loads(hanging, lower_clips)
  fall = Fall {
    clip,
    strength: strength_in(@deal, clip),
    load: hanging.load(clip),
    pieces: hanging.beneath(clip),
  }

  @opened.add(clip)
  hanging.drop_branch(:clip(clip))
  fall
}

fn Strengths.note_loads(edit self, hanging: Chain, clips: [Clip]) {
  proved require every clip in clips { hanging.load(clip) <= strength_in(@deal, clip) }

  @most_held = with_loads(@most_held, hanging, clips)
}

// This isn't given the deal, so what's recorded can't depend on a strength.
fn with_loads(take most_held: Map<Clip, Int>, hanging: Chain, clips: [Clip]) -> Map<Clip, Int> {
  claim every clip, grams in result {
    most_held.get(clip) == grams or (clips.has(clip) and grams == hanging.load(clip))
  }

  claim every clip: Clip {
    held = most_held.get(clip) else weakest
    (result.get(clip) else weakest)
      == if clips.has(clip) { max(held, hanging.load(clip)) } else { held }
  }

  var raised = most_held
  for clip in clips {
    load = hanging.load(clip)
    if load > (raised.get(clip) else weakest) { raised[clip] = load }
  }

  raised
}
