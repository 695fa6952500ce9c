import random
import ./piece { Piece }
import ./random_games { line_for, unfinished_game }
import ./samples {
  a1, a2, ann, b1, bob, cy, deal_of, names, random_boast, random_clip, random_play,
}

// A table whose game has just begun. Each seat's code is its player's name.
pub fn table_with(players: PlayerCount, deal: Deal, named: [Text] = names) -> GameTable {
  var table = GameTable("main", 2m)
  for seat, name in named.first_items(players) {
    table.players.push(Player { name, client: Client { id: ClientId(seat) }, seat_code: name })
  }

  table.game = Game(players, Strengths(deal))
  table
}

pub fn game_at(table: GameTable) -> Game? { table.game }

// The table hears one line, and nobody reads anything yet.
pub fn hear(edit table: GameTable, seat: Seat, line: Str) {
  _ = table.run(seat, line, Clock.monotonic())
}

// Returns what the last of the lines made the server tell its sender.
pub fn type_lines(edit table: GameTable, seat: Seat, lines: [Str]) -> Text {
  for line in lines {
    _ = table.take_output(seat)
    hear(edit table, seat, line)
  }

  table.take_output(seat).text
}

pub fn pass_turn(edit table: GameTable) {
  hear(edit table, table.game?.seat_to_play() else panic("the game is over"), "pass")
}

// Returns all that a seat hadn't read.
pub fn pass_to_end(edit table: GameTable, listener: Seat) -> Text {
  while table.game is not none { pass_turn(edit table) }
  table.take_output(listener).text
}

// The sender reads just the reply, the others read nothing, and nothing changes.
pub fn expect_reply(edit table: GameTable, seat: Seat, line: Str, reply: Str) {
  for listener in 0..table.players.size {
    if table.has_output(listener) { _ = table.take_output(listener) }
  }

  before = copy table
  expect type_lines(edit table, seat, [line]) == "{reply}\n"
  expect table == before
}

pub fn expect_refusal(edit table: GameTable, seat: Seat, line: Str, reason: Str) {
  expect_reply(edit table, seat, line, "! {reason}")
}

// ann hooks a1, boasts of it and hangs her bell on it. Then it's bob's turn.
pub fn after_opening(
  strength: Strength,
  boasted: Strength = 14,
  players: PlayerCount = 2,
) -> GameTable {
  var table = table_with(players, deal_of([(a1, strength)]))
  _ = type_lines(edit table, ann, ["hook a1 on magnet", "boast a1 {boasted}", "hang bell on a1"])
  table
}

// In round 2, bob calls a2. In round 3, ann calls b1, and then bob calls a1.
pub fn with_three_calls(deal: Deal) -> GameTable {
  var table = table_with(2, deal)
  _ = type_lines(edit table, ann, ["boast a1 9", "boast a2 2", "hook a2 on magnet", "pass"])
  _ = type_lines(edit table, bob, ["boast b1 9", "hook b1 on magnet", "pass", "call a2", "pass"])
  _ = type_lines(edit table, ann, ["hook a1 on a2", "pass", "call b1", "pass"])
  hear(edit table, bob, "call a1")
  table
}

test "a player who has played every piece has none in their hand" {
  var table = table_with(2, deal_of([(a1, each(10, 16))]))
  for at, last_play in [
    "hang bead on a1", "hang bell on a1", "hang key on a1", "hang anchor on a1", "pass", "pass",
  ] {
    while game_at(table)?.seat_to_play() == bob { pass_turn(edit table) }
    _ = type_lines(edit table, ann, ["hook a{at + 1} on magnet", last_play])
  }

  expect type_lines(edit table, ann, ["look"]).contains("\nYour clips: none\nYour charms: none\n")
}

test "the example in README.md" {
  var table = table_with(2, deal_of([(a1, 7), (b1, 9)]))
  _ = type_lines(edit table, ann, ["hook a1 on magnet", "boast a1 14", "hang key on a1"])
  expect type_lines(edit table, bob, ["hook b1 on a1", "hang bell on b1"]).contains("""
    [MAGNET]
      `- ann's a1          load 6g    strength 6+ (boasted 14)  earns 2
         |- ann's key      weighs 3g  earns 3
         `- bob's b1       load 2g    strength 9
            `- bob's bell  weighs 2g  earns 4
    """)
  (calls, next_line) =
    each(("", "It's ann's turn."), ("call a1", "ann pays bob 14 points for the call on a1."))
  if calls != "" {
    hear(edit table, bob, calls)
    expect type_lines(edit table, bob, ["forecast"]) == """
      On course for: ann 40, bob 32
      Calls left out, since they depend on a rival's secret: bob on a1 for 14.

      """
  }

  expect type_lines(edit table, bob, ["hang anchor on b1"]).starts_with("""
    bob hangs the anchor on bob's b1.
    SNAP! ann's a1 opens under 10g. Its strength was 7.
      What fell: ann's key, bob's b1, bob's bell, bob's anchor.
      bob pays ann 10 points.
      Fell unopened, which proves: b1 bears 6g.
      So ann LIED in boasting that a1's strength is 14.
    {next_line}
    """)
}

// Gives the rivals' closed clips other strengths, with which the game could have gone the same way.
fn redealt(deal: Deal, played: Game, viewer: Seat, edit rng: random.Rng) -> Deal {
  var other_deal = deal
  for owner in 0..played.players {
    for clip in piece.clips_of(owner) {
      if owner == viewer or played.strengths.opened.has(clip) { continue }
      other_deal[owner][clip.number - 1] = rng.between(played.strengths.proven_minimum(clip), 16)
    }
  }

  other_deal
}

test "a player reads exactly the same, whatever strengths their rivals' closed clips have" (
  players: PlayerCount,
  deal: Deal,
  seed: u32,
) {
  var rng = random.new(seed)
  viewer = rng.below(players)
  steps = unfinished_game(players, deal, edit rng)
  played = steps[steps.size - 1].led_to
  other_deal = redealt(deal, played, viewer, edit rng)
  var table = table_with(players, deal), other = table_with(players, other_deal)
  for step in steps {
    for line in step.lines {
      hear(edit table, step.seat, line)
      hear(edit other, step.seat, line)
      expect table.take_output(viewer) == other.take_output(viewer)
    }
  }

  expect table.game?.chain == played.chain
  for line in ["look", "forecast"] {
    expect type_lines(edit table, viewer, [line]) == type_lines(edit other, viewer, [line])
  }
}

// Anything that can happen at a table during a game.
type Act = types(Seat, Text) | leaves(Seat) | rejoins(code: Text, id: Int) | joins | dawdles | waits

// Returns what the viewer is sent, or the refusal if it comes at the door.
fn GameTable.reply_to(edit self, act: Act, viewer: Seat) -> Text {
  {
    match act {
      :types(seat, line) => hear(edit self, seat, line)
      :leaves(seat) => if seat != viewer { @leave(seat, Clock.monotonic()) }
      :rejoins(code, id) => @rejoin(code, ClientId(id), Clock.monotonic(), none)
      :joins => @join("spy", ClientId(99))
      :dawdles => _ = @pass_if_late((@turn_began else Clock.monotonic()) + 2m)
      :waits => {
        for seat in 0..@players.size { @leave(seat, Clock.monotonic()) }
        _ = @pass_if_late(Clock.monotonic() + 4m)
        @rejoin(names[viewer], ClientId(viewer), Clock.monotonic(), none)
      }
    }
  } catch failure {
    return "{failure}"
  }

  @take_output(viewer).text
}

fn random_act(current: Game, edit rng: random.Rng) -> Act {
  seat = rng.below(current.players)
  clip = Clip { owner: rng.below(current.players), number: rng.between(1, 6) }
  holder = Clip { owner: rng.below(current.players), number: rng.between(1, 6) }
  acts: List<Act> = [
    :types(seat, "boast {clip.label()} {rng.between(2, 16)}"),
    :types(seat, "call {clip.label()}"),
    :types(current.seat_to_play(), "call {random_clip(current, edit rng).label()}"),
    :types(seat, "hook {clip.label()} on {holder.label()}"),
    :types(seat, "move {clip.label()} to {holder.label()}"),
    :types(seat, "hang anchor on {holder.label()}"),
    :types(seat, ["look", "start", "say hi", "help", "rules", "dance", "hook"][rng.below(7)]),
    :types(seat, "forecast"),
    :leaves(seat),
    :rejoins(names[rng.below(names.size)], rng.between(10, 1000)),
    :joins,
    :dawdles,
    :waits,
  ]

  if rng.below(3) > 0 { return acts[rng.below(acts.size)] }
  :types(current.seat_to_play(), line_for(random_play(current, edit rng)))
}

test "refusals, rejoining and timeouts say nothing of a rival's closed clips either" (
  players: PlayerCount,
  deal: Deal,
  seed: u32,
) {
  var rng = random.new(seed), table = table_with(players, deal), heard = List<(Act, Text)>()
  viewer = rng.below(players)
  last_turn = game.rounds_for(players) * players - 1
  while table.game is some(current) and current.turns_taken < last_turn {
    act = random_act(current, edit rng)
    heard.push((act, table.reply_to(act, viewer)))
  }

  played = table.game else panic("there's a turn left")
  var other = table_with(players, redealt(deal, played, viewer, edit rng))
  for (act, reply) in heard { expect other.reply_to(act, viewer) == reply }
}

test "a guess at a rival's strength is refused in the same words, right or wrong" {
  var table = table_with(2, deal_of([(a1, 9)]))
  if each(true, false) { hear(edit table, ann, "hook a1 on magnet") }
  for guess in 2..=16 {
    expect type_lines(edit table, bob, ["boast a1 {guess}"]) == "! That isn't yours.\n"
  }
}

const verbs: List<Text> = ["hook", "hang", "move", "boast", "call", "say"]

fn random_line(first_word: Str, edit rng: random.Rng) -> Text {
  words = ["a1", "b7", "key", "on", "magnet", "ann's", "12", "17", "say", "é", "\u{1b}[2J", "a\rb"]
  gaps = [" ", "  ", "\t"]
  var line = " ".repeat(rng.below(2))
  line.add(if rng.below(2) == 0 { first_word } else { first_word.upper_ascii() })
  for _ in 0..rng.below(5) {
    line.add(gaps[rng.below(gaps.size)] + words[rng.below(words.size)])
  }

  line
}

test "a line that isn't understood gets an example that works, if it began as a command does" (
  seat: Seat,
  seed: u32,
) {
  var rng = random.new(seed), table = table_with(5, deal_of([]))
  for first_word in verbs + ["hooks", "sayonara", "pass", "join", "a1"] {
    line = random_line(first_word, edit rng)
    if command.parse(line, seat) is not none { continue }
    before = copy table
    reply = type_lines(edit table, seat, [line])
    expect table == before and reply.starts_with("! ") and reply.lines().size == 1
    if not verbs.has(first_word) {
      expect reply.starts_with("! That isn't a command.")
      continue
    }

    example = reply.cut_last(':').1?.trim() else panic("no example")
    expect example.starts_with("{first_word} ")
    match command.parse(example, seat) {
      some(:play(:add(named, _) | :move(named, _))) => expect named.owner() == seat
      some(:boast(clip, _)) => expect clip.owner == seat and reply.contains("2 to 16")
      some(:call(clip)) => expect clip.owner != seat and clip.owner < game.min_players
      else => expect command.parse(example, seat) is some(:say(_))
    }
  }
}

// Words of any length, and whatever might pad them out: spaces, dots, and characters that are wide
// or can't be seen.
fn random_chat(edit rng: random.Rng) -> Text {
  characters = ["x", ".", " ", " ", "é", "€", "📎", "\u{a0}", "\u{200b}", "\u{3000}", "\u{fffd}"]
  var text = "x"
  for _ in 0..rng.below(30) {
    text.add(characters[rng.below(characters.size)].repeat(rng.between(1, [4, 90][rng.below(2)])))
  }

  text
}

test "whatever is said, each row of an 80-column terminal shows who said it, and nothing is lost" (
  seed: u32,
) {
  var rng = random.new(seed)
  name = "a".repeat(rng.between(1, command.max_name_size))
  var table = table_with(2, deal_of([]), named: [name, "bob"])
  said = random_chat(edit rng)
  heard = type_lines(edit table, ann, ["say {said}"])
  expect table.take_output(bob).text == heard
  expect heard.lines().all(line => line.starts_with("<{name}> ") and line.size < 80)
  expect heard.replace("<{name}>", "").words().list().join("") == said.words().list().join("")
}
