import ./samples { a1, b1, deal_of }

const ann = 0
const bob = 1

fn table_with(players: PlayerCount, deal: strengths.Deal) -> GameTable {
  var table = GameTable("main")
  for seat, name in ["ann", "bob", "cy", "di", "ed"].first_items(players) {
    table.players.push(Player { name, client: Client { id: ClientId(seat) } })
  }

  table.game = Game(players, Strengths(deal))
  table
}

// Runs the lines, and returns what the last of them made the server tell its sender.
fn GameTable.after(edit self, seat: Seat, lines: [Str]) -> Text {
  for line in lines {
    _ = @take_output(seat)
    @run(seat, line)
  }

  @take_output(seat).text
}

test "the table is told what fell, and what that proves" {
  var table = table_with(2, deal_of([(a1, 4), (b1, 3)]))
  _ = table.after(ann, ["hook a1 on magnet", "hang key on a1"])
  expect table.after(bob, ["hook b1 on a1"]) == """
    bob hooks b1 on ann's a1.
      Proved: ann's a1 holds, so its strength is at least 4.
    Still your turn: hang a charm, move a branch or pass.

    """
  expect table.after(bob, ["hang anchor on b1"]).starts_with("""
    bob hangs the anchor on bob's b1.
    SNAP! bob's b1 opens under 4g. Its strength was 3.
      What fell: bob's anchor.
      bob loses 4 points.
    Round 1 pays ann 3, bob 0.
    Scores: ann 3, bob -4
    --- Round 2 of 8 ---
    It's bob's turn.
    """)
}

test "a moved branch can bring a clip down" {
  var table = table_with(2, deal_of([(a1, 4), (b1, 9)]))
  _ = table.after(ann, ["hook a1 on magnet", "pass"])
  expect table.after(bob, ["hook b1 on magnet", "hang anchor on b1", "move b1 to a1"])
    .starts_with("""
      bob moves the branch at b1 to ann's a1.
      SNAP! ann's a1 opens under 5g. Its strength was 4.
        What fell: bob's b1, bob's anchor.
        bob pays ann 5 points.
      """)
}

test "a clip that falls unopened proves its load" {
  var table = table_with(2, deal_of([(a1, 4), (b1, 9)]))
  _ = table.after(ann, ["hook a1 on magnet", "pass"])
  told = table.after(bob, ["hook b1 on a1", "hang anchor on b1"])
  expect told.contains("  Proved: bob's b1 fell unopened, so its strength is at least 4.\n")
}
