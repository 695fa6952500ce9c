// The examples in README.md.
import server/scenarios
import ./game_table { hear, table_with, type_lines }
import ./main { with_server }
import ./samples { a1, ann, b1, bob, deal_of }
import ./scenes/helpers { receive, send }

// Who types what once the game has begun, and what both read.
const first_round: List<(Int, Text, Text)> = [
  (ann, "hook a1 on magnet", "ann hooks a1 on the magnet."),
  (ann, "boast a1 14", "ann boasts that a1's strength is 14."),
  (ann, "hang bead on a1", "ann hangs the bead on ann's a1."),
  (bob, "hook b1 on magnet", "bob hooks b1 on the magnet."),
  (
    bob,
    "hang bell on b1",
    """
      bob hangs the bell on bob's b1.
      Round 1 pays ann 3, bob 2.
      Scores: ann 3, bob 2
      --- Round 2 of 8 ---
      It's bob's turn.
      """,
  ),
]

test "the first game in README.md runs as shown, whatever strengths a1 and b1 have" {
  var table = table_with(2, deal_of([(a1, each(2..=16)), (b1, each(2..=16))]))
  for (seat, line, told) in first_round {
    hear(edit table, seat, line)
    for reader in [ann, bob] {
      expect table.take_output(reader).text.starts_with("{told}\n")
    }
  }
}

test "the first game in README.md begins as shown" with scenarios {
  with_server(() => {
    _ = send("ann", "join ann")
    joined = "bob sits down at table main. Here now: ann, bob.\n"
    expect send("bob", "join bob").contains(joined) and receive("ann") == joined
    for heard in [send("ann", "start"), receive("bob")] {
      expect heard.starts_with("ann starts the game.\n")
    }
  })
}

test "the bluff, the call and the forecast in README.md" {
  var table = table_with(2, deal_of([(a1, 7), (b1, 9)]))
  _ = type_lines(edit table, ann, ["hook a1 on magnet", "boast a1 14", "hang key on a1"])
  expect type_lines(edit table, bob, ["hook b1 on a1", "hang bell on b1"]).contains("""
    [MAGNET]
      `- ann's a1          load 6g    strength 6+ (boasted 14)  earns 2
         |- ann's key      weighs 3g  earns 3
         `- bob's b1       load 2g    strength 9
            `- bob's bell  weighs 2g  earns 4
    """)
  (calls, next_line) =
    each(("", "It's ann's turn."), ("call a1", "ann pays bob 14 points for the call on a1."))
  if calls != "" {
    hear(edit table, bob, calls)
    expect type_lines(edit table, bob, ["forecast"]) == """
      On course for: ann 40, bob 32
      Calls left out, since they depend on a rival's secret: bob on a1 for 14.

      """
  }

  expect type_lines(edit table, bob, ["hang anchor on b1"]).starts_with("""
    bob hangs the anchor on bob's b1.
    SNAP! ann's a1 opens under 10g. Its strength was 7.
      What fell: ann's key, bob's b1, bob's bell, bob's anchor.
      bob pays ann 10 points.
      Fell unopened, which proves: b1 bears 6g.
      So ann LIED in boasting that a1's strength is 14.
    {next_line}
    """)
}
