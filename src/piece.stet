// The things that hang on the chain. All that's here is public, so a clip's strength isn't.

pub const max_players = 5
pub const clips_per_player = 6
pub const clip_grams = 1

pub type Seat = Int where 0 <= it < max_players
pub type ClipNumber = Int where 1 <= it <= clips_per_player

pub data Clip { owner: Seat, number: ClipNumber }

pub table Charm | grams: Int {
  bead          | 1
  bell          | 2
  key           | 3
  anchor        | 4
}

// Each player has one charm of each kind.
pub type Piece = clip(Clip) | charm(owner: Seat, kind: Charm)

pub fn Piece.owner(self) -> Seat {
  match self {
    :clip(clip) => clip.owner
    :charm(owner, _) => owner
  }
}

pub fn Piece.grams(self) -> Int {
  match self {
    :clip(_) => clip_grams
    :charm(_, kind) => kind.grams
  }
}

pub fn clips_of(owner: Seat) -> List<Clip> {
  List.filled_by(clips_per_player, index => Clip { owner, number: index + 1 })
}

// The first player's clips are a1 to a6, the second's are b1 to b6, and so on.
pub fn Clip.label(self) -> Text { "{Char(u8('a') + u8(@owner))}{@number}" }

pub fn Clip.from_label(label: Str) -> Clip? {
  [letter, digit] = label.bytes else return none
  owner = try Seat.of(Int(letter) - Int('a'))
  Clip { owner, number: try ClipNumber.of(try digit.to_digit(10)) }
}

test "a clip's label reads back" (clip: Clip) { expect Clip.from_label(clip.label()) == clip }

expect Clip.from_label("b6") == Clip { owner: 1, number: 6 }
expect Clip.from_label(each("", "a", "a0", "a7", "f1", "a11", "11", "é")) is none
