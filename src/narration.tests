// What a table is told of each play, and of what falls.
import random
import ./game { PlayerCount }
import ./game_table { hear, table_with, type_lines }
import ./piece { Piece }
import ./random_games { Step, random_game }
import ./samples { a1, ann, b1, bob, cy, deal_of, names }
import ./scorekeeper { Notes, Snap }
import ./strengths { Deal }

test "the table is told what fell, and what that proves" {
  var table = table_with(2, deal_of([(a1, 4), (b1, 3)]))
  _ = type_lines(edit table, ann, ["hook a1 on magnet", "hang key on a1"])
  expect type_lines(edit table, bob, ["hook b1 on a1"]) == """
    bob hooks b1 on ann's a1.
      Held, which proves: a1 bears 4g.
    Still your turn: hang a charm, move a branch or pass.

    """
  expect type_lines(edit table, bob, ["hang anchor on b1"]).starts_with("""
    bob hangs the anchor on bob's b1.
    SNAP! bob's b1 opens under 4g. Its strength was 3.
      What fell: bob's anchor.
      bob loses 4 points.
    Round 1 pays ann 3, bob 0.
    Scores: ann 3, bob -4
    --- Round 2 of 8 ---
    It's bob's turn.
    """)
}

test "a moved branch can bring a clip down" {
  var table = table_with(2, deal_of([(a1, 4), (b1, 9)]))
  _ = type_lines(edit table, ann, ["hook a1 on magnet", "pass"])
  expect type_lines(edit table, bob, ["hook b1 on magnet", "hang anchor on b1", "move b1 to a1"])
    .starts_with("""
      bob moves the branch at b1 to ann's a1.
      SNAP! ann's a1 opens under 5g. Its strength was 4.
        What fell: bob's b1, bob's anchor.
        bob pays ann 5 points.
      """)
}

test "with three players, a fall is paid for to the clip's owner" {
  var table = table_with(3, deal_of([(b1, 3)]))
  _ = type_lines(edit table, ann, ["pass"])
  _ = type_lines(edit table, bob, ["hook b1 on magnet", "pass"])
  expect type_lines(edit table, cy, ["hang anchor on b1"]).contains("""
      cy pays bob 4 points.
    Round 1 pays ann 0, bob 0, cy 0.
    Scores: ann 0, bob 4, cy -4
    """)
}

test "a clip that falls unopened proves its load" {
  var table = table_with(2, deal_of([(a1, 4), (b1, 9)]))
  _ = type_lines(edit table, ann, ["hook a1 on magnet", "pass"])
  told = type_lines(edit table, bob, ["hook b1 on a1", "hang anchor on b1"])
  expect told.contains("  Fell unopened, which proves: b1 bears 4g.\n")
}

fn spoken_name(named: Piece) -> Text {
  match named {
    :clip(clip) => "{names[clip.owner]}'s {clip.label()}"
    :charm(owner, kind) => "{names[owner]}'s {kind.name}"
  }
}

fn spoken_play(seat: Seat, play: Play) -> Text {
  (:add(played, holder) | :move(played, holder)) = play else return "{names[seat]} passes."
  place = if holder is :clip(clip) { spoken_name(:clip(clip)) } else { "the magnet" }
  action = match played {
    :clip(clip) if play is :add(_, _) => "hooks {clip.label()} on"
    :clip(clip) => "moves the branch at {clip.label()} to"
    :charm(_, kind) if play is :add(_, _) => "hangs the {kind.name} on"
    :charm(_, kind) => "moves the {kind.name} to"
  }

  "{names[seat]} {action} {place}."
}

test "all that a table is told in a whole game is true, and adds up to the scores" (
  players: PlayerCount,
  deal: Deal,
  seed: u32,
) {
  var table = table_with(players, deal)
  var rng = random.new(seed), notes = Notes { scores: List.filled(players, 0) }
  listener = rng.below(players)
  steps = random_game(players, deal, edit rng)
  seats = steps[0].led_to.seats()
  clips = seats.flat_map(seat => piece.clips_of(seat))
  actual = Map.of(clips, clip => (clip, Int(deal[clip.owner][clip.number - 1])))
  for step in steps {
    Step { seat, lines, play, falls, led_to: current } = step
    for line in lines { hear(edit table, seat, line) }
    notes.snaps = []
    notes.hear(table.take_output(listener).text)
    expect notes.last_play == spoken_play(seat, play)
    expect current.is_over() or notes.seat_to_play == current.seat_to_play()
    expect notes.scores == current.scores
    expect notes.snaps == falls.map(fall => Snap {
      clip: fall.clip,
      load: fall.load,
      strength: actual[fall.clip],
      fallen: fall.pieces.map(spoken_name),
    })

    expect notes.borne.all((clip, load) => load <= actual[clip])
    expect current.chain.clips()
      .all(clip => current.chain.load(clip) <= (notes.borne.get(clip) else 2))
    expect notes.was_honest.all((clip, was) => was == (notes.boasts[clip] == actual[clip]))
    expect notes.calls.all((clip, bet) => bet.is_paid == notes.was_honest.has(clip))
  }

  expect notes.revealed == actual and notes.was_honest.size == notes.boasts.size
  expect notes.winners
    == seats.filter(seat => notes.scores[seat] == notes.scores.max()).map(seat => Int(seat))
}
