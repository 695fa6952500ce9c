import random
import ./game_table { table_with, type_lines }
import ./samples { ann, bob, deal_of }

fn ann_says(text: Str) -> List<Text> {
  lines("ann", text).map(line => Text(line.strip_prefix("<ann> ") else panic("it isn't ann's")))
}

test "chat that fits is left as it is" {
  text = each("x".repeat(73), "a  b", "a{" ".repeat(71)}b")
  expect ann_says(text) == [text]
}

test "a line takes as many whole words as fit, and the spaces at a break are dropped" {
  expect ann_says("bluff ".repeat(12) + "bluff") == ["bluff ".repeat(11) + "bluff", "bluff"]

  full = "a  " + "x".repeat(70)
  expect ann_says("{full}{" ".repeat(each(1, 2, 200))}b  c") == [full, "b  c"]
  expect ann_says("{full}x") == ["a", "x".repeat(71)]
}

test "a word that's too long for any line starts a new one, and is split between characters" {
  expect ann_says("x".repeat(508)) == List.filled(6, "x".repeat(73)) + ["x".repeat(70)]
  expect ann_says("€".repeat(25)) == ["€".repeat(24), "€"]
  expect ann_says("so {"x".repeat(74)} there") == ["so", "x".repeat(73), "x there"]
}

test "a longer name leaves less room" {
  name = "a".repeat(16)
  expect lines(name, "x".repeat(61)) == ["<{name}> {"x".repeat(60)}", "<{name}> x"]
}

// Words of any length, and whatever might pad them out: spaces, dots, and characters that are wide
// or can't be seen.
fn random_chat(edit rng: random.Rng) -> Text {
  characters = ["x", ".", " ", " ", "é", "€", "📎", "\u{a0}", "\u{200b}", "\u{3000}", "\u{fffd}"]
  var text = "x"
  for _ in 0..rng.below(30) {
    text.add(characters[rng.below(characters.size)].repeat(rng.between(1, [4, 90][rng.below(2)])))
  }

  text
}

test "whatever is said, each row of an 80-column terminal shows who said it, and nothing is lost" (
  seed: u32,
) {
  var rng = random.new(seed)
  name = "a".repeat(rng.between(1, command.max_name_size))
  var table = table_with(2, deal_of([]), named: [name, "bob"])
  said = random_chat(edit rng)
  heard = type_lines(edit table, ann, ["say {said}"])
  expect table.take_output(bob).text == heard
  expect heard.lines().all(line => line.starts_with("<{name}> ") and line.size < 80)
  expect heard.replace("<{name}>", "").words().list().join("") == said.words().list().join("")
}
