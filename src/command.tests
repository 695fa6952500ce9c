import ./samples { a1, b2 }

test "a name is up to 16 letters and digits, in either case" {
  expect parse_at_door("JOIN Ann") == :join("ann", "main")
  expect parse_at_door(" join  abcdefghijklmno6 Den ") == :join("abcdefghijklmno6", "den")

  name = each("abcdefghijklmnop7", "ann:", "zoë")
  expect parse_at_door("join {name}") is none
  expect parse_at_door("join ann {name}") is none
}

test "chat keeps its case, and can't hold a control character" {
  expect parse("  Say  Trust me, Zoë ", 0) == :say("Trust me, Zoë")
  expect parse(each("say", "say a\rb", "say \u{1b}[2J", "say a\u{202e}b"), 0) is none
}

test "a play names a piece and a holder" {
  expect parse(each("hook b2 on a1", "Hook B2 A1"), 1) == :play(:add(:clip(b2), :clip(a1)))
  expect parse("hang key on a1", 1) == :play(:add(:charm(1, :key), :clip(a1)))
  expect parse("move b2 to magnet", 1) == :play(:move(:clip(b2), :magnet))
  expect parse(each("hook b2", "hook b7 a1", "hang key on bell", "drop b2 a1", "pass 1"), 1) is none
}

test "a boast has to be a strength that a clip could have" {
  grams = each(2, 16)
  expect parse("boast a1 {grams}", 0) == :boast(a1, grams)
  expect parse("boast a1 {each("1", "17", "-3", "99999999999999999999", "lots")}", 0) is none
}

test "a call names one clip" {
  expect parse(each("call b2", " CALL  B2 "), 0) == :call(b2)
  expect parse(each("call", "call b7", "call key", "call b2 a1", "call b2 on a1"), 0) is none
}
