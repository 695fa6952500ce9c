// These tests call the lobby as connections do, with its clock running, and compare it with a plain
// model of who's there, when turns are passed and how long a game lasts.
import random
import ./samples { names }

type TurnSeconds = Int where 1 <= it <= 120

type Act =
  | is_cut_off(Seat)
  | all_are_cut_off
  | rejoins(Seat)
  | quits(Seat)
  | passes(Seat)
  | stranger_knocks

type Presence = here | cut_off(at: MonotonicTime) | quit

data Model {
  turn_time: Duration,
  turn_began: MonotonicTime,
  seats: [Presence; 3] = [:here; 3],
  turns_taken: Int = 0,
  last_left: MonotonicTime = MonotonicTime.distant_past(),
  has_expired: Bool = false,
}

fn Model.is_deserted(self) -> Bool { not @seats.has(:here) }

fn Model.is_gone(self) -> Bool { @has_expired or @seats.all(seat => seat is :quit) }

fn Model.is_over(self) -> Bool { @turns_taken == 3 * 9 }

fn Model.seat_to_play(self) -> Int { (@turns_taken / 3 + @turns_taken) % 3 }

fn Model.is_time_up(self, now: MonotonicTime) -> Bool {
  now >= @turn_began + @turn_time or match @seats[@seat_to_play()] {
    :here => false
    :cut_off(at) => now >= @turn_began + 20s and now >= at + 20s
    :quit => true
  }
}

// Returns the line that the table hears.
fn Model.pass(edit self, now: MonotonicTime) -> Text {
  line = "{names[@seat_to_play()]} passes."
  @turns_taken += 1
  @turn_began = now
  line
}

// Returns the lines that the table hears.
fn Model.tick(edit self, now: MonotonicTime) -> List<Text> {
  if @is_deserted() {
    @has_expired = now >= @last_left + 5m
    return []
  }

  if @is_time_up(now) { [@pass(now)] } else { [] }
}

fn join(name: Str, table_name: Str) -> Ticket {
  shared_state.change(Shared, (state, tx) => state.join(edit tx, name, table_name))
}

fn rejoin(table_name: Str, code: Str) -> Ticket {
  rejoined = shared_state.change(Shared, (state, tx) => state.rejoin(edit tx, table_name, code))
  :seated(ticket) = rejoined else panic("no game has ended")
  ticket
}

fn leave(ticket: Ticket) {
  shared_state.change(Shared, (state, tx) => state.leave(edit tx, ticket))
}

fn send(ticket: Ticket, line: Str) {
  expect shared_state.change(Shared, (state, tx) => state.run(edit tx, ticket, line)) is :allowed
}

fn receive(ticket: Ticket) -> Text {
  shared_state.change(Shared, (state, _) => state.take_output(ticket)).text
}

// Each seat's latest connection, and its code.
data Party { tickets: List<Ticket>, codes: List<Text> }

fn start_game(table_name: Str, players: Int) -> Party {
  tickets = names.first_items(players).map(name => join(name, table_name))
  codes = tickets.map(ticket => {
    Text(receive(ticket).cut_text("rejoin {table_name} ").1?.first_bytes(32) else panic("no code"))
  })

  send(tickets[0], "start")
  Party { tickets, codes }
}

fn Party.expect_passes(self, model: Model, expected: [Text]) {
  for seat, ticket in @tickets {
    if model.seats[seat] is not :here { continue }
    heard = receive(ticket)
    expect heard.lines().filter(line => line.ends_with(" passes.")).join("") == expected.join("")
  }
}

fn Party.act(edit self, edit model: Model, act: Act) {
  now = Clock.monotonic()
  match act {
    :is_cut_off(seat) if model.seats[seat] is :here => {
      leave(@tickets[seat])
      model.seats[seat] = :cut_off(now)
      model.last_left = now
    }
    :all_are_cut_off => for seat in 0..3 { @act(edit model, :is_cut_off(seat)) }
    :rejoins(seat) if model.seats[seat] is :quit => {
      expect rejoin("den", @codes[seat]) fails game_table.Refusal.no_such_seat
    }
    :rejoins(seat) => {
      replaced = replace(edit @tickets[seat], rejoin("den", @codes[seat]))
      leave(replaced)
      if model.is_deserted() { model.turn_began = now }
      model.seats[seat] = :here

      // ann's bead has earned a point in each round.
      rounds = model.turns_taken / 3
      view = receive(@tickets[seat])
      expect view.contains("--- Round {rounds + 1} of 9 ---")
      expect view.contains("Scores: ann {rounds}, bob 0, cy 0\n")
      expect view.ends_with("It's {names[model.seat_to_play()]}'s turn.\n")
    }
    :quits(seat) if model.seats[seat] is :here => {
      send(@tickets[seat], "quit")
      leave(@tickets[seat])
      model.seats[seat] = :quit
      model.last_left = now
    }
    :passes(seat) if model.seats[seat] is :here and seat == model.seat_to_play() => {
      send(@tickets[seat], "pass")
      line = model.pass(now)
      @expect_passes(model, [line])
    }
    :stranger_knocks => {
      reason = if model.is_deserted() { "waiting for its players" } else { "the middle of a game" }
      expect join("spy", "den") fails game_table.Refusal(given) and given.message.contains(reason)
      expect rejoin("den", "abc") fails game_table.Refusal.no_such_seat
    }
    else => {}
  }
}

// The lobby looks at its clocks each second, and the players act halfway between.
fn Party.wait_a_second(self, edit model: Model) {
  _ = tasks.sleep(500ms)
  expected = model.tick(Clock.monotonic())
  _ = tasks.sleep(500ms)
  @expect_passes(model, expected)
}

fn Party.expect_table_is_free(self) {
  for code in @codes {
    expect rejoin("den", code) fails game_table.Refusal.no_such_seat
  }

  expect receive(join("di", "den")).contains("Here now: di.\n")
}

fn random_act(edit rng: random.Rng) -> Act {
  seat = rng.below(3)
  match rng.below(20) {
    0 => :quits(seat)
    1..=2 => :passes(seat)
    3..=4 => :stranger_knocks
    5..=6 => :all_are_cut_off
    7..=11 => :is_cut_off(seat)
    else => :rejoins(seat)
  }
}

// At an empty table, this often lands within a second or two of the end of the wait.
fn random_seconds(model: Model, edit rng: random.Rng) -> Int {
  if not model.is_deserted() or rng.below(3) > 0 { return rng.between(1, 25) }
  max(1, (model.last_left + 5m - Clock.monotonic()).seconds() - rng.below(4))
}

fn come_and_go(turn_time: Duration, edit rng: random.Rng) {
  _ = tasks.sleep(500ms)
  var party = start_game("den", 3)
  var model = Model { turn_time, turn_began: Clock.monotonic(), turns_taken: 1 }
  for line in ["hook a1 on magnet", "hang bead on a1"] { send(party.tickets[0], line) }
  for _ in 0..60 {
    party.act(edit model, random_act(edit rng))
    for _ in 0..random_seconds(model, edit rng) {
      if not model.is_over() and not model.is_gone() { party.wait_a_second(edit model) }
    }

    if model.is_over() { return }
    if model.is_gone() { return party.expect_table_is_free() }
  }
}

test "however players come and go, turns and games last just as long as they should" (
  turn_seconds: TurnSeconds,
  seed: u32,
) {
  turn_time = Duration.from_seconds(turn_seconds)
  var rng = random.new(seed)
  with Shared = new(turn_time) {
    tasks.cancel_when(() => come_and_go(turn_time, edit rng), watch_clocks)
  }
}

// Returns a code for one of its seats.
fn desert_game(table_name: Str) -> Text {
  party = start_game(table_name, 2)
  for ticket in party.tickets { leave(ticket) }
  party.codes[0]
}

test "a game that's rejoined or runs out of time makes room for one more to wait"
    with Shared = new(2m) {
  tasks.cancel_when(() => {
    oldest = desert_game("oldest")
    _ = tasks.sleep(1m)
    codes = List.filled_by(999, i => desert_game("table{i}"))
    if each(true, false) { _ = rejoin("oldest", oldest) } else { _ = tasks.sleep(4m + 2s) }

    (kept, dropped) = (desert_game("kept"), desert_game("dropped"))
    expect rejoin("dropped", dropped) fails game_table.Refusal.no_such_seat
    _ = rejoin("kept", kept)
    for i, code in codes { _ = rejoin("table{i}", code) }
  }, watch_clocks)
}

// Plays a game to its end, and hangs up. Returns a code for one of its seats, and what that read.
fn finish_game(table_name: Str) -> (Text, Text) {
  party = start_game(table_name, 2)
  for turn in 0..16 { send(party.tickets[(turn / 2 + turn) % 2], "pass") }
  heard = receive(party.tickets[0])
  for ticket in party.tickets { leave(ticket) }
  (party.codes[0], heard)
}

test "the latest 1,000 endings are kept, and take no table or waiting place" with Shared = new(2m) {
  games = List.filled_by(1001, i => finish_game("table{i}"))
  expect shared_state.read(Shared, state => state.rooms.is_empty())
  expect rejoin("table0", games[0].0) fails game_table.Refusal.no_such_seat
  for i in [1, 1000] {
    (code, heard) = games[i]
    rejoined = shared_state.change(Shared, (state, tx) => state.rejoin(edit tx, "table{i}", code))
    expect rejoined is :too_late(ending)
      and heard.ends_with("bob 0.\n{ending}\nTo play again, type: start\n")
  }

  expect receive(rejoin("den", desert_game("den"))).starts_with("ann is back.\n--- Round 1 ")
}
