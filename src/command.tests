test "a name is up to 16 letters and digits, in either case" {
  expect parse_at_door("JOIN Ann") == :join("ann", "main")
  expect parse_at_door(" join  abcdefghijklmno6 Den ") == :join("abcdefghijklmno6", "den")

  name = each("abcdefghijklmnop7", "ann:", "zoë")
  expect parse_at_door("join {name}") is none
  expect parse_at_door("join ann {name}") is none
}

test "chat keeps its case, and can't hold a control character" {
  expect parse("  Say  Trust me, Zoë ") == :say("Trust me, Zoë")
  expect parse(each("say", "say a\rb", "say \u{1b}[2J", "say a\u{202e}b")) is none
}
