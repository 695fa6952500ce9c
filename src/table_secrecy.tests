// A player reads the same, whatever their rivals' closed clips could have been.
import random
import ./random_games { line_for, unfinished_game }
import ./samples { a1, ann, bob, deal_of, names, random_clip, random_play }

// Gives the rivals' closed clips other strengths, with which the game could have gone the same way.
fn redealt(deal: Deal, played: Game, viewer: Seat, edit rng: random.Rng) -> Deal {
  var other_deal = deal
  for owner in 0..played.players {
    for clip in piece.clips_of(owner) {
      if owner == viewer or played.strengths.opened.has(clip) { continue }
      other_deal[owner][clip.number - 1] = rng.between(played.strengths.proven_minimum(clip), 16)
    }
  }

  other_deal
}

test "a player reads exactly the same, whatever strengths their rivals' closed clips have" (
  players: PlayerCount,
  deal: Deal,
  seed: u32,
) {
  var rng = random.new(seed)
  viewer = rng.below(players)
  steps = unfinished_game(players, deal, edit rng)
  played = steps[steps.size - 1].led_to
  other_deal = redealt(deal, played, viewer, edit rng)
  var table = table_with(players, deal), other = table_with(players, other_deal)
  for step in steps {
    for line in step.lines {
      hear(edit table, step.seat, line)
      hear(edit other, step.seat, line)
      expect table.take_output(viewer) == other.take_output(viewer)
    }
  }

  expect table.game?.chain == played.chain
  for line in ["look", "forecast"] {
    expect type_lines(edit table, viewer, [line]) == type_lines(edit other, viewer, [line])
  }
}

// Anything that can happen at a table during a game.
type Act = types(Seat, Text) | leaves(Seat) | rejoins(code: Text, id: Int) | joins | dawdles | waits

// Returns what the viewer is sent, or the refusal if it comes at the door.
fn GameTable.reply_to(edit self, act: Act, viewer: Seat) -> Text {
  {
    match act {
      :types(seat, line) => hear(edit self, seat, line)
      :leaves(seat) => if seat != viewer { @leave(seat, Clock.monotonic()) }
      :rejoins(code, id) => @rejoin(code, ClientId(id), Clock.monotonic(), none)
      :joins => @join("spy", ClientId(99))
      :dawdles => _ = @pass_if_late((@turn_began else Clock.monotonic()) + 2m)
      :waits => {
        for seat in 0..@players.size { @leave(seat, Clock.monotonic()) }
        _ = @pass_if_late(Clock.monotonic() + 4m)
        @rejoin(names[viewer], ClientId(viewer), Clock.monotonic(), none)
      }
    }
  } catch failure {
    return "{failure}"
  }

  @take_output(viewer).text
}

fn random_act(current: Game, edit rng: random.Rng) -> Act {
  seat = rng.below(current.players)
  clip = Clip { owner: rng.below(current.players), number: rng.between(1, 6) }
  holder = Clip { owner: rng.below(current.players), number: rng.between(1, 6) }
  acts: List<Act> = [
    :types(seat, "boast {clip.label()} {rng.between(2, 16)}"),
    :types(seat, "call {clip.label()}"),
    :types(current.seat_to_play(), "call {random_clip(current, edit rng).label()}"),
    :types(seat, "hook {clip.label()} on {holder.label()}"),
    :types(seat, "move {clip.label()} to {holder.label()}"),
    :types(seat, "hang anchor on {holder.label()}"),
    :types(seat, ["look", "start", "say hi", "help", "rules", "dance", "hook"][rng.below(7)]),
    :types(seat, "forecast"),
    :leaves(seat),
    :rejoins(names[rng.below(names.size)], rng.between(10, 1000)),
    :joins,
    :dawdles,
    :waits,
  ]

  if rng.below(3) > 0 { return acts[rng.below(acts.size)] }
  :types(current.seat_to_play(), line_for(random_play(current, edit rng)))
}

test "refusals, rejoining and timeouts say nothing of a rival's closed clips either" (
  players: PlayerCount,
  deal: Deal,
  seed: u32,
) {
  var rng = random.new(seed), table = table_with(players, deal), heard = List<(Act, Text)>()
  viewer = rng.below(players)
  last_turn = game.rounds_for(players) * players - 1
  while table.game is some(current) and current.turns_taken < last_turn {
    act = random_act(current, edit rng)
    heard.push((act, table.reply_to(act, viewer)))
  }

  played = table.game else panic("there's a turn left")
  var other = table_with(players, redealt(deal, played, viewer, edit rng))
  for (act, reply) in heard { expect other.reply_to(act, viewer) == reply }
}

test "a guess at a rival's strength is refused in the same words, right or wrong" {
  var table = table_with(2, deal_of([(a1, 9)]))
  if each(true, false) { hear(edit table, ann, "hook a1 on magnet") }
  for guess in 2..=16 {
    expect type_lines(edit table, bob, ["boast a1 {guess}"]) == "! That isn't yours.\n"
  }
}
