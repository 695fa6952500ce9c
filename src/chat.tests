fn ann_says(text: Str) -> List<Text> {
  lines("ann", text).map(line => Text(line.strip_prefix("<ann> ") else panic("it isn't ann's")))
}

test "chat that fits is left as it is" {
  text = each("x".repeat(73), "a  b", "a{" ".repeat(71)}b")
  expect ann_says(text) == [text]
}

test "a line takes as many whole words as fit, and the spaces at a break are dropped" {
  expect ann_says("bluff ".repeat(12) + "bluff") == ["bluff ".repeat(11) + "bluff", "bluff"]

  full = "a  " + "x".repeat(70)
  expect ann_says("{full}{" ".repeat(each(1, 2, 200))}b  c") == [full, "b  c"]
  expect ann_says("{full}x") == ["a", "x".repeat(71)]
}

test "a word that's too long for any line starts a new one, and is split between characters" {
  expect ann_says("x".repeat(508)) == List.filled(6, "x".repeat(73)) + ["x".repeat(70)]
  expect ann_says("€".repeat(25)) == ["€".repeat(24), "€"]
  expect ann_says("so {"x".repeat(74)} there") == ["so", "x".repeat(73), "x there"]
}

test "a longer name leaves less room" {
  name = "a".repeat(16)
  expect lines(name, "x".repeat(61)) == ["<{name}> {"x".repeat(60)}", "<{name}> x"]
}
