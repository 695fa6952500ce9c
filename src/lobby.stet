// The tables, which are all the state that connections share. A change runs on a draft, so if it
// fails or panics, the tables stay as they were.
import shared_state { SharedState, Table, Tx, Visitor }
import tasks
import ./command { Name }
import ./game_table { ClientId, GameTable }
import ./outbox { Outbox }
import ./piece { Seat }

const any_table_changed = tasks.Notify.new()

pub shared port Shared = SharedState<Lobby>

// A table only lasts while someone is connected to it, so the listener's limit on connections
// limits the tables too.
pub type Lobby {
  turn_time: Duration,
  tables: Table<Text, GameTable> = Table(),
  tickets_issued: Int = 0,
}
  // With the claims of `join` and `rejoin`, this means that no two connections get the same id.
  claim every method { @tickets_issued >= old @tickets_issued }

// What a connection holds to find its seat.
pub type Ticket { pub readonly table_name: Name, client: ClientId }

fn Lobby.visit_tables(edit self, edit visitor: Visitor) { @tables.visit(edit visitor) }

pub fn new(turn_time: Duration) -> SharedState<Lobby> {
  shared_state.new(Lobby { turn_time }, Lobby.visit_tables)
}

pub fn table_changed(table_name: Str) -> tasks.Notify {
  any_table_changed.derive_from_text(table_name)
}

fn Lobby.issue_ticket(edit self, table_name: Name) -> Ticket {
  @tickets_issued += 1
  Ticket { table_name, client: ClientId(@tickets_issued) }
}

// This is none once another connection has taken the seat over.
fn Lobby.seat_of(self, ticket: Ticket) -> Seat? {
  (try @tables.get(ticket.table_name)).seat_of(ticket.client)
}

pub fn Lobby.join(edit self, edit tx: Tx, name: Name, table_name: Name) -> Ticket {
  claim before GameTable.join(_, _, id) { Int(id) == old @tickets_issued + 1 }
  claim if succeeds {
    result == Ticket { table_name, client: ClientId(@tickets_issued) }
      and @tickets_issued == old @tickets_issued + 1
  }

  ticket = @issue_ticket(table_name)
  @tables.get_or_insert(table_name, GameTable(table_name, @turn_time)).join(name, ticket.client)
  tx.wake_all(table_changed(table_name))
  ticket
}

pub fn Lobby.rejoin(edit self, edit tx: Tx, table_name: Name, code: Str) -> Ticket {
  claim before GameTable.rejoin(_, given, id) {
    given == code and Int(id) == old @tickets_issued + 1
  }

  claim if succeeds {
    result == Ticket { table_name, client: ClientId(@tickets_issued) }
      and @tickets_issued == old @tickets_issued + 1
  }

  ticket = @issue_ticket(table_name)
  edit table = @tables.get_to_edit(table_name) else fail game_table.Refusal.no_such_seat
  table.rejoin(code, ticket.client)
  tx.wake_all(table_changed(table_name))
  ticket
}

pub fn Lobby.leave(edit self, edit tx: Tx, ticket: Ticket) {
  seat = @seat_of(ticket) else return
  edit table = @tables.at_to_edit(ticket.table_name)
  table.leave(seat)
  if table.is_deserted() { @tables.remove(ticket.table_name) }
  tx.wake_all(table_changed(ticket.table_name))
}

pub fn Lobby.run(edit self, edit tx: Tx, ticket: Ticket, line: Str) {
  // A connection only acts for its own seat.
  claim before GameTable.run(_, seat, _, _) { (old self).seat_of(ticket) == seat }

  seat = @seat_of(ticket) else return
  @tables.at_to_edit(ticket.table_name).run(seat, line, Clock.monotonic())
  tx.wake_all(table_changed(ticket.table_name))
}

pub fn Lobby.has_output(self, ticket: Ticket) -> Bool {
  seat = @seat_of(ticket) else return true
  @tables.at(ticket.table_name).has_output(seat)
}

pub fn Lobby.take_output(edit self, ticket: Ticket) -> Outbox {
  // A connection is only sent its own seat's text.
  claim before GameTable.take_output(_, seat) { (old self).seat_of(ticket) == seat }

  seat = @seat_of(ticket)
    else return Outbox { text: "You've rejoined from somewhere else.\n", is_last: true }
  @tables.at_to_edit(ticket.table_name).take_output(seat)
}

// Passes for each player whose time is up, until the server stops.
pub fn watch_turn_clocks() {
  while tasks.sleep(1s) is :woke {
    now = Clock.monotonic()
    for name in shared_state.read(Shared, state => state.late_tables(now)) {
      // A bug at one table mustn't end the server.
      tasks.isolated(() => {
        shared_state.change(Shared, (state, tx) => state.pass_if_late(edit tx, name, now))
      }) catch why {
        Log.line("couldn't pass a late turn: {why}")
      }
    }
  }
}

fn Lobby.late_tables(self, now: MonotonicTime) -> List<Text> {
  @tables.keys_where((_, table) => table.late_seat(now) is not none)
}

fn Lobby.pass_if_late(edit self, edit tx: Tx, table_name: Str, now: MonotonicTime) {
  edit table = @tables.get_to_edit(table_name) else return
  table.pass_if_late(now)
  tx.wake_all(table_changed(table_name))
}
