// Proves that a strength makes no difference to what falls, for as long as its clip stays closed.
// Only claims and proofs use what's here.
part of strengths

pub spec fn Strengths.is_secret(self, clip: Clip) -> Bool {
  not (@opened.has(clip) or @is_revealed)
}

// The two are the same in everything but one clip's strength.
pub spec fn Strengths.differs_only_in(self, other: Strengths, secret: Clip) -> Bool {
  identical(@most_held, other.most_held)
    and identical(@opened, other.opened)
    and @is_revealed == other.is_revealed
    and every clip: Clip { clip == secret or @actual(clip) == other.actual(clip) }
}

pub proof fn copies_keep_secret(a: Strengths, b: Strengths, secret: Clip, viewer: Seat?) {
  require a.differs_only_in(b, secret) and a.is_secret(secret) and viewer != secret.owner

  claim identical(a.seen_by(viewer), b.seen_by(viewer))

  prove every owner in 0..max_players {
    every at in 0..clips_per_player {
      a.seen_by(viewer).actual(Clip { owner, number: at + 1 })
        == b.seen_by(viewer).actual(Clip { owner, number: at + 1 })
    }
  }
}

// A point in the loop of `settle`. A proof can't compare two runs of a loop, so `settle` claims to
// go through these stages, and the lemmas below compare those.
pub data Stage { clips: Strengths, hanging: Chain, falls: List<Fall> }

pub spec fn Stage.differs_only_in(self, other: Stage, secret: Clip) -> Bool {
  @clips.differs_only_in(other.clips, secret)
    and identical(@hanging, other.hanging)
    and @falls == other.falls
}

fn Stage.next(self) -> Stage? {
  clip = try lowest_overloaded(@clips.deal, @hanging)
  var clips = copy @clips, hanging = copy @hanging, falls = copy @falls
  falls.push(clips.open(edit hanging, clip))
  Stage { clips, hanging, falls }
}

spec fn stage_after(clips: Strengths, hanging: Chain, steps: Int) -> Stage? {
  if steps <= 0 { return Stage { clips, hanging, falls: [] } }
  (try stage_after(clips, hanging, steps - 1)).next()
}

spec fn is_reached(
  clips: Strengths,
  start: Chain,
  now: Strengths,
  rest: Chain,
  falls: [Fall],
) -> Bool {
  stage_after(clips, start, falls.size) is some(stage)
    and identical(stage.clips, now)
    and identical(stage.hanging, rest)
    and stage.falls == falls
}

// `now`, `rest` and `falls` are what `settle` makes of `clips` and `start`.
pub spec fn has_settled(
  clips: Strengths,
  start: Chain,
  now: Strengths,
  rest: Chain,
  falls: [Fall],
) -> Bool {
  stage_after(clips, start, falls.size) is some(stage)
    and identical(stage.hanging, rest)
    and stage.falls == falls
    and now.deal == stage.clips.deal
    and now.is_revealed == stage.clips.is_revealed
    and identical(now.opened, stage.clips.opened)
    and identical(now.most_held, with_loads(stage.clips.most_held, rest, rest.clips()))
    and lowest_overloaded(now.deal, rest) is none
}

pub proof fn settling_keeps_secret(
  a: Strengths,
  b: Strengths,
  start: Chain,
  secret: Clip,
  one: Stage,
  two: Stage,
) {
  require a.differs_only_in(b, secret)
  require has_settled(a, start, one.clips, one.hanging, one.falls)
  require has_settled(b, start, two.clips, two.hanging, two.falls)
  require not one.clips.opened.has(secret) and not two.clips.opened.has(secret)

  claim one.differs_only_in(two, secret)

  steps = min(one.falls.size, two.falls.size)
  if steps < one.falls.size { went_on(a, start, steps, one.falls.size) }
  if steps < two.falls.size { went_on(b, start, steps, two.falls.size) }
  same_stages(a, b, start, secret, steps)
  if stage_after(a, start, steps) is some(first) and stage_after(b, start, steps) is some(second) {
    same_choice(first.clips.deal, second.clips.deal, first.hanging, secret)
  }
}

// Unless the secret clip is the one to open, the same clip opens whatever its strength is.
proof fn same_choice(a: Deal, b: Deal, hanging: Chain, secret: Clip) {
  require every clip: Clip {
    clip == secret or strength_in(a, clip) == strength_in(b, clip)
  }

  claim lowest_overloaded(a, hanging) == secret
    or lowest_overloaded(b, hanging) == secret
    or lowest_overloaded(a, hanging) == lowest_overloaded(b, hanging)
}

proof fn same_step(a: Stage, b: Stage, secret: Clip) {
  require a.differs_only_in(b, secret)

  claim if a.next() is some(one)
      and b.next() is some(two)
      and not one.clips.opened.has(secret)
      and not two.clips.opened.has(secret) {
    one.differs_only_in(two, secret)
  }

  same_choice(a.clips.deal, b.clips.deal, a.hanging, secret)
}

proof fn same_stages(a: Strengths, b: Strengths, start: Chain, secret: Clip, steps: Int) {
  require a.differs_only_in(b, secret) and steps >= 0
  decreases steps

  claim if stage_after(a, start, steps) is some(one)
      and stage_after(b, start, steps) is some(two)
      and not one.clips.opened.has(secret)
      and not two.clips.opened.has(secret) {
    one.differs_only_in(two, secret)
  }

  if steps > 0
      and stage_after(a, start, steps - 1) is some(one)
      and stage_after(b, start, steps - 1) is some(two) {
    went_on(a, start, steps - 1, steps)
    went_on(b, start, steps - 1, steps)
    same_stages(a, b, start, secret, steps - 1)
    if one.differs_only_in(two, secret) { same_step(one, two, secret) }
  }
}

// An earlier stage had a clip to open, and no clip closes again.
proof fn went_on(clips: Strengths, start: Chain, steps: Int, more_steps: Int) {
  require 0 <= steps < more_steps
  decreases more_steps

  claim if stage_after(clips, start, more_steps) is some(later) {
    stage_after(clips, start, steps) is some(stage)
      and lowest_overloaded(stage.clips.deal, stage.hanging) is some(next)
      and later.clips.opened.has(next)
      and every clip in stage.clips.opened { later.clips.opened.has(clip) }
  }

  if steps < more_steps - 1 { went_on(clips, start, steps, more_steps - 1) }
}

// A claim can't call a method that edits, so these two make the edit on a copy.
fn with_clip(clips: Set<Clip>, clip: Clip) -> Set<Clip> {
  var more = copy clips
  more.add(clip)
  more
}

fn without_branch(hanging: Chain, top: Clip) -> Chain {
  var rest = copy hanging
  rest.drop_branch(:clip(top))
  rest
}
