// These tests call the lobby as connections do, with its clock running, and compare it with a plain
// model of who's there and when turns are passed.
import random
import ./scorekeeper { names }

type TurnSeconds = Int where 1 <= it <= 120

type Act = is_cut_off(Seat) | rejoins(Seat) | quits(Seat) | passes(Seat)
type Presence = here | cut_off(at: MonotonicTime) | quit

data Model {
  turn_time: Duration,
  turn_began: MonotonicTime,
  seats: [Presence; 3] = [:here; 3],
  turns_taken: Int = 0,
}

fn Model.is_over(self) -> Bool { @turns_taken == 3 * 9 }

fn Model.seat_to_play(self) -> Int { (@turns_taken / 3 + @turns_taken) % 3 }

fn Model.is_time_up(self, now: MonotonicTime) -> Bool {
  now >= @turn_began + @turn_time or match @seats[@seat_to_play()] {
    :here => false
    :cut_off(at) => now >= @turn_began + 20s and now >= at + 20s
    :quit => true
  }
}

// Returns the line that the table hears.
fn Model.pass(edit self, now: MonotonicTime) -> Text {
  line = "{names[@seat_to_play()]} passes."
  @turns_taken += 1
  @turn_began = now
  line
}

fn join(name: Str, table_name: Str) -> Ticket {
  shared_state.change(Shared, (state, tx) => state.join(edit tx, name, table_name))
}

fn rejoin(table_name: Str, code: Str) -> Ticket {
  shared_state.change(Shared, (state, tx) => state.rejoin(edit tx, table_name, code))
}

fn leave(ticket: Ticket) {
  shared_state.change(Shared, (state, tx) => state.leave(edit tx, ticket))
}

fn send(ticket: Ticket, line: Str) {
  expect shared_state.change(Shared, (state, tx) => state.run(edit tx, ticket, line)) is :allowed
}

fn receive(ticket: Ticket) -> Text {
  shared_state.change(Shared, (state, _) => state.take_output(ticket)).text
}

// Each seat's latest connection, and its code.
data Party { tickets: List<Ticket>, codes: List<Text> }

fn start_game(table_name: Str, players: Int) -> Party {
  tickets = names.first_items(players).map(name => join(name, table_name))
  codes = tickets.map(ticket => {
    Text(receive(ticket).cut_text("rejoin {table_name} ").1?.first_bytes(32) else panic("no code"))
  })

  send(tickets[0], "start")
  Party { tickets, codes }
}

fn Party.expect_passes(self, model: Model, expected: [Text]) {
  for seat, ticket in @tickets {
    if model.seats[seat] is not :here { continue }
    heard = receive(ticket)
    expect heard.lines().filter(line => line.ends_with(" passes.")).join("") == expected.join("")
  }
}

fn Party.act(edit self, edit model: Model, act: Act) {
  now = Clock.monotonic()
  match act {
    :is_cut_off(seat) if model.seats[seat] is :here => {
      leave(@tickets[seat])
      model.seats[seat] = :cut_off(now)
    }
    :rejoins(seat) if model.seats[seat] is :quit => {
      expect rejoin("den", @codes[seat]) fails game_table.Refusal.no_such_seat
    }
    :rejoins(seat) => {
      replaced = replace(edit @tickets[seat], rejoin("den", @codes[seat]))
      leave(replaced)
      model.seats[seat] = :here
    }
    :quits(seat) if model.seats[seat] is :here => {
      send(@tickets[seat], "quit")
      leave(@tickets[seat])
      model.seats[seat] = :quit
    }
    :passes(seat) if model.seats[seat] is :here and seat == model.seat_to_play() => {
      send(@tickets[seat], "pass")
      line = model.pass(now)
      @expect_passes(model, [line])
    }
    else => {}
  }
}

// The lobby looks at its clocks each second, and the players act halfway between.
fn Party.wait_a_second(self, edit model: Model) {
  _ = tasks.sleep(500ms)
  now = Clock.monotonic()
  expected: List<Text> = if model.is_time_up(now) { [model.pass(now)] } else { [] }
  _ = tasks.sleep(500ms)
  @expect_passes(model, expected)
}

// The third player stays connected.
fn random_act(edit rng: random.Rng) -> Act {
  seat = rng.below(2)
  match rng.below(20) {
    0 => :quits(seat)
    1..=3 => :passes(seat)
    4..=11 => :is_cut_off(seat)
    else => :rejoins(seat)
  }
}

fn come_and_go(turn_time: Duration, edit rng: random.Rng) {
  _ = tasks.sleep(500ms)
  var party = start_game("den", 3), model = Model { turn_time, turn_began: Clock.monotonic() }
  for _ in 0..40 {
    party.act(edit model, random_act(edit rng))
    for _ in 0..=rng.below(25) {
      if not model.is_over() { party.wait_a_second(edit model) }
    }

    if model.is_over() { return }
  }
}

test "however players come and go, a turn is passed just when its time is up" (
  turn_seconds: TurnSeconds,
  seed: u32,
) {
  turn_time = Duration.from_seconds(turn_seconds)
  var rng = random.new(seed)
  with Shared = new(turn_time) {
    tasks.cancel_when(() => come_and_go(turn_time, edit rng), watch_turn_clocks)
  }
}
