import ./model { Model }
import ./samples { a1, a2, b1, b2, chain_of, holders_on, pick }

fn forked() -> Chain {
  chain_of([
    (:clip(a1), :magnet),
    (:clip(b1), :clip(a1)),
    (:clip(a2), :clip(a1)),
    (:clip(b2), :clip(b1)),
    (:charm(0, :key), :clip(b2)),
    (:charm(1, :bell), :clip(a2)),
  ])
}

fn loads(hanging: Chain) -> List<Int> { [a1, a2, b1, b2].map(clip => hanging.load(clip)) }

test "a load counts every branch beneath, and not the clip itself" {
  expect loads(forked()) == [8, 2, 4, 3]
}

test "a moved branch takes its weight and its shape along" {
  var hanging = forked()
  hanging.move_branch(:clip(b1), :clip(a2))
  expect loads(hanging) == [8, 7, 4, 3] and hanging.depth(:charm(0, :key)) == 4
  hanging.move_branch(:clip(b2), :magnet)
  expect loads(hanging) == [4, 3, 0, 3] and hanging.depth(:charm(0, :key)) == 1
}

test "a branch can't hang from itself" {
  expect forked().would_loop(:clip(b1), :clip(each(b1, b2)))
  expect not forked().would_loop(:clip(b1), :clip(each(a1, a2)))
}

type Step = add(Piece, holder: u8) | move(top: u8, holder: u8) | drop(top: u8)

test "a chain agrees with the plain model" (steps: List<Step>) {
  var hanging = forked(), plain = Model {}
  for start in hanging.pieces() { plain.hooks[start] = hanging.holder_of(start) }
  for step in steps {
    pieces = hanging.pieces()
    match step {
      :add(added, roll) if not hanging.has(added) => {
        holder = pick(holders_on(hanging), roll)
        hanging.add(added, holder)
        plain.hooks[added] = holder
      }
      :move(top_roll, roll) if not pieces.is_empty() => {
        top = pick(pieces, top_roll)
        holder = pick(holders_on(hanging).filter(to => not hanging.would_loop(top, to)), roll)
        hanging.move_branch(top, holder)
        plain.hooks[top] = holder
      }
      :drop(roll) if not pieces.is_empty() => {
        hanging.drop_branch(pick(pieces, roll))
        plain.drop_branch(pick(pieces, roll))
      }
      else => {}
    }

    expect Map.of(hanging.pieces(), held => (held, hanging.holder_of(held))) == plain.hooks
    for clip in hanging.clips() { expect hanging.load(clip) == plain.load(:clip(clip)) }
  }
}
