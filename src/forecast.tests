// What a player reads of a forecast. game.tests checks its figures against the plain model.
import random
import ./game_table {
  GameTable, after_opening, expect_reply, game_at, hear, pass_to_end, pass_turn, table_with,
  type_lines, with_three_calls,
}
import ./random_games { unfinished_game }
import ./samples { a1, ann, b1, bob, cy, deal_of, names }
import ./scorekeeper
import ./strengths { Deal }

// Both ann and bob are given these figures, on one line.
fn expect_forecast(edit table: GameTable, figures: Str) {
  for seat in [ann, bob] {
    expect_reply(edit table, seat, "forecast", "On course for: {figures}")
  }
}

test "a forecast is the same on every turn that's passed, and gives the final scores" {
  var table = table_with(2, deal_of([(a1, 7)]))
  _ = type_lines(edit table, ann, ["hook a1 on magnet", "hang bell on a1"])
  expect_forecast(edit table, "ann 16, bob 0")
  hear(edit table, ann, "boast a1 7")
  while game_at(table) is not none {
    expect_forecast(edit table, "ann 32, bob 0")
    pass_turn(edit table)
  }

  expect table.take_output(ann).text.contains("Final scores: ann 32, bob 0\n")
}

test "a forecast follows each play, and a fall" {
  (strength, scores, figures) =
    each((12, "ann 3, bob 4", "ann 24, bob 88"), (7, "ann 13, bob -6", "ann 13, bob -6"))
  var table = table_with(2, deal_of([(a1, strength), (b1, 9)]))
  _ = type_lines(edit table, ann, ["hook a1 on magnet", "hang key on a1"])
  hear(edit table, bob, "hook b1 on a1")
  expect_forecast(edit table, "ann 24, bob 0")
  expect type_lines(edit table, bob, ["hang bell on b1"]).contains("Scores: ann 3, bob 4\n")
  expect_forecast(edit table, "ann 24, bob 32")
  expect type_lines(edit table, bob, ["hang anchor on b1", "look"]).contains("Scores: {scores}\n")
  expect_forecast(edit table, figures)
}

test "a forecast counts a settled call once, and nothing for a boast that's known to be a lie" {
  var table = after_opening(12, boasted: 3)
  expect type_lines(edit table, bob, ["call a1", "hang key on a1"])
    .contains("Scores: ann -14, bob 19\n")
  expect_forecast(edit table, "ann 0, bob 40")
}

test "a forecast lists a player who has quit, and counts nine rounds for three" {
  var table = table_with(3, deal_of([(a1, 12)]))
  _ = type_lines(edit table, ann, ["hook a1 on magnet", "pass"])
  hear(edit table, bob, "pass")
  _ = type_lines(edit table, cy, ["hang key on a1", "quit"])
  table.leave(cy, Clock.monotonic())
  expect_forecast(edit table, "ann 0, bob 0, cy 27")
}

test "a forecast tells a rival that it leaves out an open call, and not who would win it" {
  (strength, final) = each((7, "ann 16, bob 16"), (14, "ann 48, bob -16"))
  var table = after_opening(strength)
  hear(edit table, bob, "call a1")
  expect_reply(
    edit table,
    bob,
    "forecast",
    """
      On course for: ann 32, bob 0
      Calls left out, since they depend on a rival's secret: bob on a1 for 16.
      """,
  )
  expect_reply(
    edit table,
    ann,
    "forecast",
    """
      On course for: {final}
      Calls counted, since you know your own clips: bob on a1 for 16.
      """,
  )
  expect pass_to_end(edit table, bob).contains("Final scores: {final}\n")
}

test "a forecast names all the open calls on one line, in order of clip" {
  var table = with_three_calls(deal_of([(a1, 9)]))
  left_out = "Calls left out, since they depend on a rival's secret: ann on b1 for 12."
  counted = "Calls counted, since you know your own clips: bob on a1 for 12, bob on a2 for 14."
  expect_reply(edit table, ann, "forecast", "On course for: ann 12, bob 2\n{left_out} {counted}")
}

test "a forecast leaves out a call on a rival's boast of 16, even once the clip has borne 16g" {
  var table = after_opening(16, boasted: 16)
  _ = type_lines(edit table, bob, ["call a1", "hang anchor on a1", "hang key on a1"])
  _ = type_lines(edit table, ann, ["hang anchor on a1", "hang key on a1"])
  expect_reply(
    edit table,
    bob,
    "forecast",
    """
      On course for: ann 78, bob 53
      Calls left out, since they depend on a rival's secret: bob on a1 for 16.
      """,
  )
  expect pass_to_end(edit table, bob).contains("Final scores: ann 94, bob 37\n")
}

// The final scores that a forecast's words promise, given what the ending says of each call that
// they leave out. None of those may be on the reader's own clip.
fn promised_scores(forecast: Str, reader: Seat, ending: Str) -> List<Int> {
  figures = forecast.cut('\n').0.strip_prefix("On course for: ") else panic("not a forecast")
  var scores = scorekeeper.by_seat(figures)
  left_out = forecast.cut_text("a rival's secret: ").1 else return scores
  for item in left_out.cut('.').0.split_text(", ") {
    [caller, "on", label, "for", stake] = item.words().list() else panic("not a call")
    owner = Clip.from_label(label)?.owner else panic("not a clip")
    expect owner != reader
    has_won = ending.contains("{names[owner]} pays {caller} {stake} points for the call on {label}")
    winnings = (stake.to_int() else panic("not a stake")) * if has_won { 1 } else { -1 }
    scores[names.find_where(name => name == caller) else panic("no such name")] += winnings
    scores[owner] -= winnings
  }

  scores
}

test "every forecast comes true if all pass, but for the calls that it says it leaves out" (
  players: PlayerCount,
  deal: Deal,
  seed: u32,
) {
  var rng = random.new(seed), table = table_with(players, deal)
  script = unfinished_game(players, deal, edit rng)
    .flat_map(step => step.lines.map(line => (step.seat, line)))
  for (seat, line) in script.first_items(rng.between(0, script.size)) {
    hear(edit table, seat, line)
  }

  forecasts = List.filled_by(players, seat => type_lines(edit table, seat, ["forecast"]))
  ending = pass_to_end(edit table, ann)
  final = (ending.cut_text("Final scores: ").1 else panic("no ending")).cut('\n').0
  for seat, forecast in forecasts {
    expect promised_scores(forecast, seat, ending) == scorekeeper.by_seat(final)
    expect forecast.lines().size == if ending.contains("for the call") { 2 } else { 1 }
  }
}
