// Helpers for typing at a table, and reading what its players are told. The tests that use them
// are beside the code that they're about, as in calls.tests and narration.tests.
import ./samples { a1, ann, bob, deal_of, names }

// A table whose game has just begun. Each seat's code is its player's name.
pub fn table_with(players: PlayerCount, deal: Deal, named: [Text] = names) -> GameTable {
  var table = GameTable("main", 2m)
  for seat, name in named.first_items(players) {
    table.players.push(Player { name, client: Client { id: ClientId(seat) }, seat_code: name })
  }

  table.game = Game(players, Strengths(deal))
  table
}

pub fn game_at(table: GameTable) -> Game? { table.game }

// The table hears one line, and nobody reads anything yet.
pub fn hear(edit table: GameTable, seat: Seat, line: Str) {
  _ = table.run(seat, line, Clock.monotonic())
}

// Returns what the last of the lines made the server tell its sender.
pub fn type_lines(edit table: GameTable, seat: Seat, lines: [Str]) -> Text {
  for line in lines {
    _ = table.take_output(seat)
    hear(edit table, seat, line)
  }

  table.take_output(seat).text
}

pub fn pass_turn(edit table: GameTable) {
  hear(edit table, table.game?.seat_to_play() else panic("the game is over"), "pass")
}

// Returns all that a seat hadn't read.
pub fn pass_to_end(edit table: GameTable, listener: Seat) -> Text {
  while table.game is not none { pass_turn(edit table) }
  table.take_output(listener).text
}

// The sender reads just the reply, the others read nothing, and nothing changes.
pub fn expect_reply(edit table: GameTable, seat: Seat, line: Str, reply: Str) {
  for listener in 0..table.players.size {
    if table.has_output(listener) { _ = table.take_output(listener) }
  }

  before = copy table
  expect type_lines(edit table, seat, [line]) == "{reply}\n"
  expect table == before
}

pub fn expect_refusal(edit table: GameTable, seat: Seat, line: Str, reason: Str) {
  expect_reply(edit table, seat, line, "! {reason}")
}

// ann hooks a1, boasts of it and hangs her bell on it. Then it's bob's turn.
pub fn after_opening(
  strength: Strength,
  boasted: Strength = 14,
  players: PlayerCount = 2,
) -> GameTable {
  var table = table_with(players, deal_of([(a1, strength)]))
  _ = type_lines(edit table, ann, ["hook a1 on magnet", "boast a1 {boasted}", "hang bell on a1"])
  table
}

// In round 2, bob calls a2. In round 3, ann calls b1, and then bob calls a1.
pub fn with_three_calls(deal: Deal) -> GameTable {
  var table = table_with(2, deal)
  _ = type_lines(edit table, ann, ["boast a1 9", "boast a2 2", "hook a2 on magnet", "pass"])
  _ = type_lines(edit table, bob, ["boast b1 9", "hook b1 on magnet", "pass", "call a2", "pass"])
  _ = type_lines(edit table, ann, ["hook a1 on a2", "pass", "call b1", "pass"])
  hear(edit table, bob, "call a1")
  table
}
