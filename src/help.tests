// What a player is told after a slip.
import random
import ./command
import ./game_table { table_with, type_lines }
import ./samples { deal_of }

const verbs: List<Text> = ["hook", "hang", "move", "boast", "call", "say"]

fn random_line(first_word: Str, edit rng: random.Rng) -> Text {
  words = ["a1", "b7", "key", "on", "magnet", "ann's", "12", "17", "say", "é", "\u{1b}[2J", "a\rb"]
  gaps = [" ", "  ", "\t"]
  var line = " ".repeat(rng.below(2))
  line.add(if rng.below(2) == 0 { first_word } else { first_word.upper_ascii() })
  for _ in 0..rng.below(5) {
    line.add(gaps[rng.below(gaps.size)] + words[rng.below(words.size)])
  }

  line
}

test "a line that isn't understood gets an example that works, if it began as a command does" (
  seat: Seat,
  seed: u32,
) {
  var rng = random.new(seed), table = table_with(5, deal_of([]))
  for first_word in verbs + ["hooks", "sayonara", "pass", "join", "a1"] {
    line = random_line(first_word, edit rng)
    if command.parse(line, seat) is not none { continue }
    before = copy table
    reply = type_lines(edit table, seat, [line])
    expect table == before and reply.starts_with("! ") and reply.lines().size == 1
    if not verbs.has(first_word) {
      expect reply.starts_with("! That isn't a command.")
      continue
    }

    example = reply.cut_last(':').1?.trim() else panic("no example")
    expect example.starts_with("{first_word} ")
    match command.parse(example, seat) {
      some(:play(:add(named, _) | :move(named, _))) => expect named.owner() == seat
      some(:boast(clip, _)) => expect clip.owner == seat and reply.contains("2 to 16")
      some(:call(clip)) => expect clip.owner != seat and clip.owner < game.min_players
      else => expect command.parse(example, seat) is some(:say(_))
    }
  }
}
