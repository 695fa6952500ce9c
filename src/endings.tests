fn Endings.end_game(edit self, table_name: Name, take codes: List<Text>, text: Str) {
  @add(Ending { table_name, codes, text, at: Clock.monotonic() })
}

test "an ending is found for five minutes, by one of its own codes and its table's name" {
  var endings = Endings()
  endings.end_game("den", ["ann", "bob"], "ann wins!")
  now = Clock.monotonic()
  expect endings.find("den", each("ann", "bob"), now + each(0s, 5m - 1ms)) == "ann wins!"
  expect endings.find("den", "bob", now + 5m) is none
  expect endings.find("main", "bob", now) is none
  for guess in ["cy", "bo", "bobby", ""] { expect endings.find("den", guess, now) is none }
}

test "a code gets the latest ending at which it still worked" {
  var endings = Endings()
  endings.end_game("den", ["ann", "bob"], "first")
  endings.end_game("den", ["ann", "cy"], "second")
  expect endings.find("den", "ann", Clock.monotonic()) == "second"
  expect endings.find("den", "bob", Clock.monotonic()) == "first"
}

test "only the latest 1,000 endings are kept" {
  var endings = Endings()
  for i in 0..1001 { endings.end_game("den", ["code{i}"], "game {i}") }
  expect endings.find("den", "code0", Clock.monotonic()) is none
  for i in [1, 1000] {
    expect endings.find("den", "code{i}", Clock.monotonic()) == "game {i}"
  }
}
