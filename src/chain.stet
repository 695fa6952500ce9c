// The chain's shape: what hangs from what, and so what each clip carries. It knows no strengths.
import ./piece { Clip, Piece }

// What a piece can be hooked onto. Nothing hangs from a charm.
pub type Holder = magnet | clip(Clip)

// A hanging piece's path is the clips above it, from the magnet down.
pub type Paths = Map<Piece, List<Clip>>

pub type Chain { pub readonly paths: Paths = Map() }
  // Nothing hangs in mid-air: the clip that holds a piece is on the chain, one step up its path.
  claim every _, path in @paths { is_supported(@paths, path) }

spec fn is_supported(paths: Paths, path: [Clip]) -> Bool {
  holder = path.last() else return true
  paths.get(:clip(holder)) is some(above) and above == path[..path.size - 1]
}

pub fn Chain.new() -> Chain { Chain {} }

pub fn Chain.has(self, piece: Piece) -> Bool { @paths.has(piece) }

pub fn Chain.has_holder(self, holder: Holder) -> Bool {
  if holder is :clip(clip) { @has(:clip(clip)) } else { true }
}

pub fn Chain.pieces(self) -> List<Piece> { @paths.keys() }

pub fn Chain.clips(self) -> List<Clip> {
  claim every clip: Clip { result.has(clip) == @has(:clip(clip)) }

  @pieces().filter_map(piece => if piece is :clip(clip) { clip } else { none })
}

// The number of clips above a hanging piece.
pub fn Chain.depth(self, piece: Piece) -> Size { @paths[piece].size }

pub fn Chain.holder_of(self, piece: Piece) -> Holder {
  if @paths[piece].last() is some(clip) { :clip(clip) } else { :magnet }
}

// What a piece hangs from. It's none if the piece isn't on the chain.
pub spec fn Chain.hook_of(self, piece: Piece) -> Holder? {
  path = try @paths.get(piece)
  if path.last() is some(clip) { Holder.clip(clip) } else { Holder.magnet }
}

pub fn Chain.is_beneath(self, piece: Piece, clip: Clip) -> Bool {
  @paths.get(piece) is some(path) and path.has(clip)
}

// The paths agree with the hooks: a piece is beneath the clip that holds it, and beneath whatever
// that clip is beneath, and nothing else.
pub proof fn beneath_follows_the_hooks(chain: Chain, piece: Piece, clip: Clip) {
  require chain.has(piece)

  claim chain.is_beneath(piece, clip)
    == (chain.holder_of(piece) is :clip(holder)
      and (holder == clip or chain.is_beneath(:clip(holder), clip)))
}

pub proof fn depth_follows_the_hooks(chain: Chain, piece: Piece) {
  require chain.has(piece)

  claim chain.depth(piece)
    == if chain.holder_of(piece) is :clip(holder) { chain.depth(:clip(holder)) + 1 } else { 0 }
}

pub proof fn beneath_is_deeper(chain: Chain, piece: Piece, clip: Clip) {
  require chain.is_beneath(piece, clip)
  decreases chain.depth(piece)

  claim chain.has(:clip(clip)) and chain.depth(piece) > chain.depth(:clip(clip))

  if chain.holder_of(piece) is :clip(holder) and holder != clip {
    beneath_is_deeper(chain, :clip(holder), clip)
  }
}

// A branch is its top piece and everything beneath that.
pub fn Chain.is_in_branch(self, piece: Piece, top: Piece) -> Bool {
  piece == top or (top is :clip(clip) and @is_beneath(piece, clip))
}

pub fn Chain.beneath(self, clip: Clip) -> List<Piece> {
  @pieces().filter(piece => @is_beneath(piece, clip))
}

pub fn Chain.clips_beneath(self, clip: Clip) -> List<Clip> {
  @clips().filter(lower => @is_beneath(:clip(lower), clip))
}

pub fn Chain.load(self, clip: Clip) -> Int {
  // A clip's load is exactly the weight of everything beneath it.
  claim result == @pieces().filter(piece => @is_beneath(piece, clip)).sum(piece => piece.grams())

  @pieces().sum(piece => if @is_beneath(piece, clip) { piece.grams() } else { 0 })
}

fn Chain.path_under(self, holder: Holder) -> List<Clip> {
  claim is_supported(@paths, result)

  match holder {
    :magnet => []
    :clip(clip) => @paths[:clip(clip)] + [clip]
  }
}

pub fn Chain.add(edit self, piece: Piece, holder: Holder) {
  proved require not @has(piece) and @has_holder(holder)
  claim @has(piece) and @holder_of(piece) == holder
  claim every other: Piece {
    other == piece or @paths.get(other) == (old @paths).get(other)
  }

  @paths[piece] = @path_under(holder)
}

pub fn Chain.drop_branch(edit self, top: Piece) {
  // The whole branch goes, and all the rest stays where it was.
  claim every piece: Piece {
    if (old self).is_in_branch(piece, top) {
      not @has(piece)
    } else {
      @paths.get(piece) == (old @paths).get(piece)
    }
  }

  claim @paths.entry_list()
    == (old @paths).entry_list().filter(entry => not (old self).is_in_branch(entry.key, top))

  prove every piece, path in @paths {
    if path.last() is some(holder) and @is_in_branch(:clip(holder), top) {
      @is_in_branch(piece, top)
    }
  }

  @paths = @paths.filter((piece, _) => not @is_in_branch(piece, top))
}

// A branch can't be hooked onto a part of itself.
pub fn Chain.would_loop(self, top: Piece, holder: Holder) -> Bool {
  holder is :clip(clip) and @is_in_branch(:clip(clip), top)
}

pub fn Chain.move_branch(edit self, top: Piece, holder: Holder) {
  proved require @has(top) and @has_holder(holder) and not @would_loop(top, holder)

  // Nothing is lost or gained, and only the top piece is hooked onto something else.
  claim every piece: Piece { @has(piece) == (old self).has(piece) }
  claim every piece, _ in @paths {
    @holder_of(piece) == if piece == top { holder } else { (old self).holder_of(piece) }
  }

  top_path = @path_under(holder)
  moved = moved_paths(@paths, top, top_path)
  prove every piece, path in moved {
    is_supported(moved, path) and (piece == top or path.last() == @paths[piece].last())
  } by {
    move_keeps_support(@paths, moved, top, top_path, piece)
  }

  @paths = moved
}

fn moved_paths(paths: Paths, top: Piece, top_path: [Clip]) -> Paths {
  claim is_move_of(result, paths, top, top_path)

  var moved = Map<Piece, List<Clip>>()
  for piece, path in paths { moved[piece] = moved_path(piece, path, top, top_path) }
  moved
}

// A piece's path, once the branch at `top` has been moved to `top_path`.
fn moved_path(piece: Piece, path: [Clip], top: Piece, top_path: [Clip]) -> List<Clip> {
  claim result == path_after_move(piece, path, top, top_path)
  claim terminates

  if piece == top { return copy top_path }
  holder = path.last() else return []

  // allow(deep-input): it goes one level for each clip above the piece, and a game has at most 30.
  moved_path(:clip(holder), path[..path.size - 1], top, top_path) + [holder]
}

// The rest is the proof that a move leaves nothing in mid-air. It needs a spec of `moved_path`.
spec fn path_after_move(piece: Piece, path: [Clip], top: Piece, top_path: [Clip]) -> [Clip] {
  if piece == top { return top_path }
  holder = path.last() else return []
  path_after_move(:clip(holder), path[..path.size - 1], top, top_path) + [holder]
}

spec fn is_move_of(moved: Paths, paths: Paths, top: Piece, top_path: [Clip]) -> Bool {
  (every piece, _ in moved { paths.has(piece) }) and every piece, path in paths {
    moved.get(piece) is some(after) and after == path_after_move(piece, path, top, top_path)
  }
}

proof fn others_stay(piece: Piece, path: [Clip], top: Piece, top_path: [Clip]) {
  require piece != top and not (top is :clip(clip) and path.has(clip))
  claim path_after_move(piece, path, top, top_path) == path

  if path.last() is some(holder) {
    others_stay(:clip(holder), path[..path.size - 1], top, top_path)
  }
}

proof fn move_keeps_support(
  paths: Paths,
  moved: Paths,
  top: Piece,
  top_path: [Clip],
  piece: Piece,
) {
  require every _, path in paths { is_supported(paths, path) }
  require is_supported(paths, top_path) and not (top is :clip(clip) and top_path.has(clip))
  require is_move_of(moved, paths, top, top_path) and moved.has(piece)
  claim is_supported(moved, moved[piece])

  if top_path.last() is some(holder) {
    others_stay(:clip(holder), top_path[..top_path.size - 1], top, top_path)
  }
}
