// What a table reads of calls. game.tests checks them against the plain model.
import ./game_table {
  after_opening, expect_refusal, game_at, hear, pass_to_end, pass_turn, table_with, type_lines,
  with_three_calls,
}
import ./samples { a1, a2, ann, b1, bob, cy, deal_of }

test "a call is announced, and leaves the turn and the scores as they were" {
  var table = after_opening(7)
  _ = table.take_output(ann)
  expect type_lines(edit table, bob, ["call a1"]) == "bob calls ann's bluff on a1, for 16 points.\n"
  expect table.take_output(ann).text == "bob calls ann's bluff on a1, for 16 points.\n"
  expect type_lines(edit table, each(ann, bob), ["look"])
    .ends_with("\nOpen calls: bob on a1 for 16\nScores: ann 0, bob 0\nIt's bob's turn.\n")
}

test "each illegal call is refused for its own reason" {
  var table = table_with(2, deal_of([]))
  _ = type_lines(edit table, ann, ["hook a1 on magnet", "boast a1 14"])
  expect_refusal(edit table, bob, "call a1", "It isn't your turn.")
  expect_refusal(edit table, ann, "call a1", "You can only call a rival's bluff.")
  _ = type_lines(edit table, ann, ["boast a2 9", "pass"])
  expect_refusal(edit table, bob, "call {each("a2", "e6")}", "That isn't on the chain.")
  expect_refusal(
    edit table,
    bob,
    "call",
    "To bet that a rival's boast is a lie, type something like: call a1",
  )
  expect type_lines(edit table, bob, ["hook b1 on a1", "call a1"])
    .starts_with("bob calls ann's bluff")
  expect_refusal(edit table, bob, "call a1", "That boast has already been called.")
  _ = type_lines(edit table, bob, ["pass", "pass"])
  expect_refusal(edit table, ann, "call b1", "There's been no boast about that clip.")
  _ = type_lines(edit table, ann, ["hang anchor on b1"])
  hear(edit table, bob, "boast b1 3")
  expect_refusal(edit table, ann, "call b1", "That boast is already known to be a lie.")
}

test "open calls are listed in order of clip, with the stakes that they were made for" {
  var table = with_three_calls(deal_of([]))
  listed = "Open calls: bob on a1 for 12, bob on a2 for 14, ann on b1 for 12\nScores: "
  expect type_lines(edit table, ann, ["look"]).contains(listed)
  expect type_lines(edit table, bob, ["pass"]).contains("{listed}ann 4, bob 0\nYour turn")
}

test "the end of a game settles a call, and until then a lie reads just as the truth does" {
  [lie, truth] = [7, 14].map(strength => {
    var table = after_opening(strength)
    for line in ["call a1", "look"] { hear(edit table, bob, line) }
    pass_to_end(edit table, bob)
  }) else panic("there are two")

  expect lie.cut_text("The strengths were:").0 == truth.cut_text("The strengths were:").0
  expect lie.contains("""
    b6 16
    ann pays bob 16 points for the call on a1.
    Final scores: ann 16, bob 16
    ann and bob share the win!
    """)
  expect truth.contains("""
    b6 16
    bob pays ann 16 points for the call on a1.
    Final scores: ann 48, bob -16
    ann wins!
    """)
}

test "a clip that opens settles its call, on top of the fall" {
  var table = after_opening(5)
  expect type_lines(edit table, bob, ["call a1", "hang anchor on a1"]).contains("""
      bob pays ann 6 points.
      So ann LIED in boasting that a1's strength is 14.
    ann pays bob 16 points for the call on a1.
    Round 1 pays ann 0, bob 0.
    Scores: ann -10, bob 10
    """)
  rest = pass_to_end(edit table, bob)
  expect rest.contains("Final scores: ann -10, bob 10\n") and not rest.contains("call")
}

test "a clip that bears more than was boasted settles its call at once, and keeps its secret" {
  var table = after_opening(12, boasted: 3)
  expect type_lines(edit table, bob, ["call a1", "hang key on a1"]).contains("""
      So ann LIED in boasting that a1's strength is 3.
    ann pays bob 16 points for the call on a1.
    Round 1 pays ann 2, bob 3.
    Scores: ann -14, bob 19
    """)
  view = type_lines(edit table, bob, ["look"])
  expect view.contains("strength 5+ (boasted 3: a lie)\n") and not view.contains("Open calls")
  expect_refusal(edit table, bob, "call a1", "That boast is already known to be a lie.")
}

test "a call stays open when its clip falls back to the hand" {
  var table = table_with(2, deal_of([(a1, 3), (a2, 9)]))
  _ = type_lines(edit table, ann, ["hook a1 on magnet", "pass"])
  _ = type_lines(edit table, bob, ["pass", "pass"])
  expect type_lines(edit table, ann, ["hook a2 on a1", "boast a2 9", "pass"])
    .contains("Round 2 pays ann 0, bob 0.\n")
  hear(edit table, ann, "pass")
  expect type_lines(edit table, bob, ["call a2"]) == "bob calls ann's bluff on a2, for 12 points.\n"
  expect type_lines(edit table, bob, ["hang anchor on a2"]).contains("  bob pays ann 5 points.\n")
  view = type_lines(edit table, ann, ["look"])
  expect view.contains("Your clips: a2 ") and view.contains("Open calls: bob on a2 for 12\n")
  expect pass_to_end(edit table, bob)
    .contains("bob pays ann 12 points for the call on a2.\nFinal scores: ann 17, bob -17\n")
}

test "a caller who quits still pays, and nobody else can call that boast" {
  var table = after_opening(14, players: 3)
  hear(edit table, bob, "pass")
  expect type_lines(edit table, cy, ["call a1"]) == "cy calls ann's bluff on a1, for 18 points.\n"
  hear(edit table, cy, "quit")
  table.leave(cy, Clock.monotonic())
  _ = table.pass_if_late(Clock.monotonic())
  expect_refusal(edit table, bob, "call a1", "That boast has already been called.")
  expect pass_to_end(edit table, bob).contains("Final scores: ann 54, bob 0, cy -18\n")
}

test "bearing 16g settles nothing about a boast of 16" {
  var table = after_opening(16, boasted: 16)
  _ = type_lines(edit table, bob, ["call a1", "hang anchor on a1", "hang key on a1"])
  _ = type_lines(edit table, ann, ["hang anchor on a1", "hang key on a1"])
  view = type_lines(edit table, bob, ["look"])
  expect view.contains("strength 16+ (boasted 16)  earns 2\n") and view.contains("Open calls")
  expect type_lines(edit table, bob, ["hang bead on a1"]).contains("""
      So ann told the truth in boasting that a1's strength is 16.
    bob pays ann 16 points for the call on a1.
    """)
}

test "a call that the last play settles is paid after its verdict, and the rest in order of clip" {
  (strength, before_round, after_strengths) = each(
    (2, "is 2.\nbob pays ann 14 points for the call on a2.", ""),
    (9, "a2 bears 4g.", "ann pays bob 14 points for the call on a2.\n"),
  )
  var table = with_three_calls(deal_of([(a2, strength), (b1, 9)]))
  while game_at(table) is some(current) and current.turns_taken < 15 { pass_turn(edit table) }
  ending = type_lines(edit table, ann, ["hang key on a2"])
  expect ending.contains("{before_round}\nRound 8 pays ") and ending.count("for the call") == 3
  expect ending.contains("""
    b6 16
    ann pays bob 12 points for the call on a1.
    {after_strengths}ann pays bob 12 points for the call on b1.
    Final scores:
    """)
}
