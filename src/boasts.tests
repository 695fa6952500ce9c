// What a table reads of boasts. game.tests has the rules' own tests.
import ./game_table { after_opening, hear, pass_to_end, table_with, type_lines }
import ./samples { a1, ann, b1, bob, deal_of }

test "a clip that opens settles its boast" {
  (boasted, finding) = each((3, "told the truth"), (12, "LIED"))
  var table = table_with(2, deal_of([(a1, 3)]))
  _ = type_lines(edit table, ann, ["hook a1 on magnet", "boast a1 {boasted}", "pass"])
  expect type_lines(edit table, bob, ["look"]).contains("strength ? (boasted {boasted})\n")
  told = type_lines(edit table, bob, ["hang anchor on a1"])
  expect told.contains("  So ann {finding} in boasting that a1's strength is {boasted}.\n")
}

test "a clip that holds more than was boasted shows the lie, and keeps its secret" {
  var table = table_with(2, deal_of([(a1, 13)]))
  _ = type_lines(edit table, ann, ["hook a1 on magnet", "boast a1 3", "pass"])
  expect type_lines(edit table, bob, ["hang anchor on a1"]).contains("  So ann LIED")
  expect type_lines(edit table, bob, ["look"]).contains("strength 4+ (boasted 3: a lie)\n")
}

test "a boast earns 2 points a round, to the very end" {
  var table = after_opening(7)
  expect type_lines(edit table, bob, ["look"]).contains("strength ? (boasted 14)  earns 2\n")
  expect type_lines(edit table, ann, ["look"]).contains("strength 7 (boasted 14)  earns 2\n")
  expect type_lines(edit table, bob, ["pass"]).contains("Round 1 pays ann 4, bob 0.\n")
  expect pass_to_end(edit table, bob).contains("Final scores: ann 32, bob 0\n")
}

test "the end of a game reveals every strength, and settles every boast" {
  var table = table_with(2, deal_of([(a1, 3), (b1, 9)]))
  hear(edit table, ann, "boast a1 12")
  hear(edit table, bob, "boast b1 9")
  ending = """
    ann passes.
    Round 8 pays ann 0, bob 0.
    The game is over. The strengths were:
      ann: a1 3 (boasted 12: a lie), a2 16, a3 16, a4 16, a5 16, a6 16
      bob: b1 9 (boasted 9: true), b2 16, b3 16, b4 16, b5 16, b6 16
    Final scores: ann 0, bob 0
    ann and bob share the win!
    To play again, type: start

    """
  expect pass_to_end(edit table, each(ann, bob)).ends_with(ending)
}
