// Says which clips open, and in what order. It goes by the chain as it hung before anything fell,
// and by the list of falls, so it doesn't rely on the code that finds a clip or drops a branch.
part of strengths

// Whether a piece of `start` still hangs after these falls.
pub spec fn is_left(start: Chain, falls: [Fall], held: Piece) -> Bool {
  start.has(held) and every fall in falls { not start.is_in_branch(held, :clip(fall.clip)) }
}

// A clip's load, recounted after these falls.
spec fn load_left(start: Chain, falls: [Fall], clip: Clip) -> Int {
  start.paths.entry_list().sum(entry => {
    if is_left(start, falls, entry.key) and entry.value.has(clip) { entry.key.grams() } else { 0 }
  })
}

spec fn is_left_overloaded(deal: Deal, start: Chain, falls: [Fall], clip: Clip) -> Bool {
  is_left(start, falls, :clip(clip)) and load_left(start, falls, clip) > strength_in(deal, clip)
}

// After the `earlier` falls, this clip is overloaded and no lower one is. Its fall reports the load
// and the pieces that were left beneath it.
spec fn is_next_fall(deal: Deal, start: Chain, earlier: [Fall], fall: Fall) -> Bool {
  is_left_overloaded(deal, start, earlier, fall.clip)
    and (every other: Clip {
      if is_left_overloaded(deal, start, earlier, other) {
        start.depth(:clip(other)) <= start.depth(:clip(fall.clip))
      }
    })
    and fall.load == load_left(start, earlier, fall.clip)
    and every held: Piece {
      fall.pieces.has(held) == (is_left(start, earlier, held) and start.is_beneath(held, fall.clip))
    }
}

// Each fall is of a lowest clip that's overloaded by then, and they go on until there's none.
pub spec fn Strengths.is_cascade(self, start: Chain, falls: [Fall]) -> Bool {
  (every at, fall in falls { is_next_fall(@deal, start, falls[..at], fall) })
    and every clip: Clip { not is_left_overloaded(@deal, start, falls, clip) }
}

// `rest` is just the pieces of `start` that are left after these falls, each where it was.
pub spec fn is_remainder(rest: Chain, start: Chain, falls: [Fall]) -> Bool {
  rest.paths.entry_list()
    == start.paths.entry_list().filter(entry => is_left(start, falls, entry.key))
}

// The rest is the proof that `settle` does this.
pub proof fn remainder_is_in_place(rest: Chain, start: Chain, falls: [Fall]) {
  require is_remainder(rest, start, falls)

  claim every held: Piece { rest.has(held) == is_left(start, falls, held) }
  claim every held: Piece {
    if rest.has(held) { rest.paths.get(held) == start.paths.get(held) }
  }
}

proof fn load_is_recounted(rest: Chain, start: Chain, falls: [Fall], clip: Clip) {
  require is_remainder(rest, start, falls)

  claim rest.load(clip) == load_left(start, falls, clip)
}

proof fn overloads_are_recounted(deal: Deal, rest: Chain, start: Chain, falls: [Fall]) {
  require is_remainder(rest, start, falls)

  claim every clip: Clip {
    is_overloaded(deal, rest, clip) == is_left_overloaded(deal, start, falls, clip)
  } by {
    remainder_is_in_place(rest, start, falls)
    load_is_recounted(rest, start, falls, clip)
  }
}

proof fn fall_is_next(deal: Deal, start: Chain, earlier: [Fall], rest: Chain, fall: Fall) {
  require is_remainder(rest, start, earlier) and is_lowest_overloaded(deal, rest, fall.clip)
  require fall.load == rest.load(fall.clip)
  require every held: Piece { fall.pieces.has(held) == rest.is_beneath(held, fall.clip) }

  claim is_next_fall(deal, start, earlier, fall)

  remainder_is_in_place(rest, start, earlier)
  overloads_are_recounted(deal, rest, start, earlier)
  load_is_recounted(rest, start, earlier, fall.clip)
}

proof fn remainder_shrinks(start: Chain, earlier: [Fall], rest: Chain, fall: Fall, after: Chain) {
  require is_remainder(rest, start, earlier)
  require after.paths.entry_list()
    == rest.paths.entry_list().filter(entry => not rest.is_in_branch(entry.key, :clip(fall.clip)))

  claim is_remainder(after, start, earlier + [fall])

  filter_twice(
    start.paths.entry_list(),
    entry => is_left(start, earlier, entry.key),
    entry => not rest.is_in_branch(entry.key, :clip(fall.clip)),
    entry => is_left(start, earlier + [fall], entry.key),
  )
}

proof fn filter_twice<T: Exact>(
  items: [T],
  first: fn(T) -> Bool,
  second: fn(T) -> Bool,
  both: fn(T) -> Bool,
) {
  require every item in items { both(item) == (first(item) and second(item)) }

  claim identical(items.filter(first).filter(second), items.filter(both))
}
