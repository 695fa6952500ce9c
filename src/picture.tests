import random
import ./game_table { game_at, pass_turn, table_with, type_lines }
import ./model { Model }
import ./samples { a1, ann, b1, b2, bob, deal_of, names, random_play }

fn forked() -> Game {
  var current = Game(2, strengths.Strengths(deal_of([(a1, 12), (b1, 5), (b2, 7)])))
  _ = current.play(0, :add(:clip(a1), :magnet))
  _ = current.play(0, :add(:charm(0, :key), :clip(a1)))
  _ = current.play(1, :add(:clip(b1), :clip(a1)))
  _ = current.play(1, :add(:charm(1, :bell), :clip(b1)))
  _ = current.play(1, :add(:clip(b2), :magnet))
  current
}

test "a player sees their own strengths, and what's proved of the others" {
  expect draw(forked(), names[..2], 1) == """
    [MAGNET]
      |- ann's a1          load 6g    strength 6+
      |  |- ann's key      weighs 3g  earns 3
      |  `- bob's b1       load 2g    strength 5
      |     `- bob's bell  weighs 2g  earns 4
      `- bob's b2          load 0g    strength 7
    Your clips: b3 strength 16, b4 strength 16, b5 strength 16, b6 strength 16
    Your charms: bead 1g, key 3g, anchor 4g
    Scores: ann 3, bob 4
    """
  expect draw(forked(), names[..2], 0).contains("bob's b1       load 2g    strength ?\n")
}

test "a player who has played every piece has none in their hand" {
  var table = table_with(2, deal_of([(a1, each(10, 16))]))
  for at, last_play in [
    "hang bead on a1", "hang bell on a1", "hang key on a1", "hang anchor on a1", "pass", "pass",
  ] {
    while game_at(table)?.seat_to_play() == bob { pass_turn(edit table) }
    _ = type_lines(edit table, ann, ["hook a{at + 1} on magnet", last_play])
  }

  expect type_lines(edit table, ann, ["look"]).contains("\nYour clips: none\nYour charms: none\n")
}

// Reads a picture back as a plain chain. Also returns the words after each piece's name.
fn read_back(drawn: Str) -> (Model, Map<Piece, List<Text>>) {
  var plain = Model {}, notes = Map<Piece, List<Text>>(), holders: List<Holder> = [:magnet]
  for line in drawn.lines() {
    (stems, some(row)) = line.cut_text("- ") else continue
    words = row.words().map(word => "{word}")
    owner = names.find(words[0].trim_suffix("'s")) else panic("no such name")
    holders.truncate(stems.size / 3)
    shown = if piece.Charm.from_name(words[1]) is some(kind) {
      Piece.charm(owner, kind)
    } else {
      Piece.clip(Clip.from_label(words[1]) else panic("no such piece"))
    }

    expect shown.owner() == owner and not notes.has(shown)
    plain.hooks[shown] = holders[holders.size - 1]
    notes[shown] = copy words[2..]
    if shown is :clip(clip) { holders.push(:clip(clip)) }
  }

  (plain, notes)
}

test "a picture shows where each piece hangs, its true load, and only the viewer's strengths" (
  players: game.PlayerCount,
  deal: strengths.Deal,
  seed: u32,
) {
  var current = Game(players, strengths.Strengths(deal)), rng = random.new(seed)
  for seat in current.seats() {
    for clip in piece.clips_of(seat)[..4] { current.boast(seat, clip, rng.between(2, 16)) }
  }

  for _ in 0..15 {
    _ = current.play(current.seat_to_play(), random_play(current, edit rng))
  }

  viewer = rng.below(players)
  (plain, notes) = read_back(draw(current, names[..players], viewer))
  expect plain.hooks
    == Map.of(current.chain.pieces(), held => (held, current.chain.holder_of(held)))
  for shown, words in notes {
    :clip(clip) = shown else {
      expect words == [
        "weighs",
        "{model.grams(shown)}g",
        "earns",
        "{model.grams(shown) * plain.clips_above(shown)}",
      ]
      continue
    }

    strength = deal[clip.owner][clip.number - 1]
    expect words[..3] == ["load", "{plain.load(shown)}g", "strength"]
    if clip.owner == viewer {
      expect words[3] == "{strength}"
    } else if words[3] != "?" {
      expect words[3].strip_suffix("+")?.to_int() is some(least) and least <= strength
    }

    // Even its owner only sees a boast about a hanging clip judged by the loads that it has borne.
    remark = match current.boasts.get(clip) {
      some(grams) if grams < current.strengths.proven_minimum(clip) => "(boasted {grams}: a lie)"
      some(grams) if plain.load(shown) > 0 => "(boasted {grams}) earns 2"
      some(grams) => "(boasted {grams})"
      none => ""
    }

    expect words[4..].join(" ") == remark
  }
}
