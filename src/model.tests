// A plain chain to test against, written from the spec. It only records what each piece is hooked
// onto, and works out the rest by recursion.
import ./chain { Holder }
import ./piece { Piece }

pub data Model { hooks: Map<Piece, Holder> = Map() }

table grams(weighed: Piece) -> Int {
  :clip(_)           => 1
  :charm(_, :bead)   => 1
  :charm(_, :bell)   => 2
  :charm(_, :key)    => 3
  :charm(_, :anchor) => 4
}

fn Model.held_by(self, top: Piece) -> List<Piece> {
  :clip(clip) = top else return []
  @hooks.filter((_, holder) => holder == :clip(clip)).keys()
}

pub fn Model.load(self, top: Piece) -> Int { @held_by(top).sum(held => grams(held) + @load(held)) }

pub fn Model.drop_branch(edit self, top: Piece) {
  for held in @held_by(top) { @drop_branch(held) }
  @hooks.swap_remove(top)
}
