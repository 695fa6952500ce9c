// The tables, which are all the state that connections share. A change runs on a draft, so if it
// fails or panics, the tables stay as they were.
import rate_limit { Decision }
import shared_state { SharedState, Table, Tx, Visitor }
import tasks
import ./command { Name }
import ./endings { Endings }
import ./game { Game }
import ./game_table { ClientId, GameTable }
import ./outbox { Outbox }
import ./pace { Pace }
import ./piece { Seat }

const wait_time = 5m  // how long a game waits, once all its players have gone
const max_waiting = 1000
const any_table_changed = tasks.Notify.new()

pub shared port Shared = SharedState<Lobby>

data Room { table: GameTable, pace: Pace }

// A table only lasts while someone is connected to it or its game is waiting, so the listener's
// limit on connections and `max_waiting` limit the tables too.
pub type Lobby {
  turn_time: Duration,
  rooms: Table<Text, Room> = Table(),
  waiting_since: Table<Text, MonotonicTime> = Table(),  // for each room that's deserted
  endings: Endings = Endings(),
  tickets_issued: Int = 0,
}
  claim @waiting_since.size() <= 1000

  // No table is forgotten with nobody at it. A change that fails is dropped, so it doesn't count.
  claim every method {
    if succeeds and (old self).times_deserted_rooms() { @times_deserted_rooms() }
  }

  // With the claims of `join` and `rejoin`, this means that no two connections get the same id.
  claim every method { @tickets_issued >= old @tickets_issued }

// Every table that has nobody at it is on the clock, and only a waiting game is.
spec fn Lobby.times_deserted_rooms(self) -> Bool {
  every name: Text {
    if @waiting_since.has(name) {
      @rooms.get(name) is some(room) and room.table.is_waiting()
    } else {
      not (@rooms.get(name) is some(room) and room.table.is_deserted())
    }
  }
}

// What a connection holds to find its seat.
pub type Ticket { pub readonly table_name: Name, client: ClientId }

// What a seat code gets: its seat, or if it no longer holds one, just how its game ended.
pub type Rejoined = seated(Ticket) | too_late(ending: Text)

fn Lobby.visit_tables(edit self, edit visitor: Visitor) {
  @rooms.visit(edit visitor)
  @waiting_since.visit(edit visitor)
  @endings.visit(edit visitor)
}

pub proof fn new_lobby_times_deserted_rooms(turn_time: Duration) {
  claim Lobby { turn_time }.times_deserted_rooms()
}

pub fn new(turn_time: Duration) -> SharedState<Lobby> {
  shared_state.new(Lobby { turn_time }, Lobby.visit_tables)
}

pub fn table_changed(table_name: Str) -> tasks.Notify {
  any_table_changed.derive_from_text(table_name)
}

fn Lobby.issue_ticket(edit self, table_name: Name) -> Ticket {
  @tickets_issued += 1
  Ticket { table_name, client: ClientId(@tickets_issued) }
}

// This is none once another connection has taken the seat over.
fn Lobby.seat_of(self, ticket: Ticket) -> Seat? {
  (try @rooms.get(ticket.table_name)).table.seat_of(ticket.client)
}

fn Lobby.has_seat_for(self, table_name: Str, code: Str) -> Bool {
  @rooms.get(table_name) is some(room) and room.table.has_seat_for(code)
}

// If this fails, so does the change that seated the client, and the table never hears of them.
fn Room.count_arrival(edit self, client: ClientId) {
  seat = @table.seat_of(client) else panic("the client has just been seated")
  if @pace.take_arrival(seat, Clock.monotonic()) is :wait(_) { fail game_table.Refusal.too_soon }
}

pub fn Lobby.join(edit self, edit tx: Tx, name: Name, table_name: Name) -> Ticket {
  claim before GameTable.join(_, _, id) { Int(id) == old @tickets_issued + 1 }
  claim if succeeds {
    result == Ticket { table_name, client: ClientId(@tickets_issued) }
      and @tickets_issued == old @tickets_issued + 1
  }

  ticket = @issue_ticket(table_name)
  empty_room = Room { table: GameTable(table_name, @turn_time), pace: Pace(Clock.monotonic()) }
  edit room = @rooms.get_or_insert(table_name, empty_room)
  room.table.join(name, ticket.client)
  room.count_arrival(ticket.client)
  tx.wake_all(table_changed(table_name))
  ticket
}

pub fn Lobby.rejoin(edit self, edit tx: Tx, table_name: Name, code: Str) -> Rejoined {
  claim before GameTable.rejoin(_, given, id, _, _) {
    given == code and Int(id) == old @tickets_issued + 1
  }

  claim if succeeds and result is :seated(ticket) {
    ticket == Ticket { table_name, client: ClientId(@tickets_issued) }
      and @tickets_issued == old @tickets_issued + 1
  }

  // An ending gives nobody a seat, and changes nothing. A code that holds a seat never gets just
  // that.
  claim if succeeds and result is :too_late(_) { identical(self, old self) }
  claim if succeeds {
    (result is :seated(_)) == (old self).has_seat_for(table_name, code)
  }

  now = Clock.monotonic()
  ending = @endings.find(table_name, code, now)
  if not @has_seat_for(table_name, code) {
    return :too_late(ending else fail game_table.Refusal.no_such_seat)
  }

  ticket = @issue_ticket(table_name)
  edit room = @rooms.at_to_edit(table_name)
  room.table.rejoin(code, ticket.client, now, ending)
  room.count_arrival(ticket.client)
  @waiting_since.remove(table_name)
  tx.wake_all(table_changed(table_name))
  :seated(ticket)
}

pub fn Lobby.leave(edit self, edit tx: Tx, ticket: Ticket) {
  // While fewer than 1,000 wait, a game isn't lost if any seat's code still works.
  claim if (old @rooms).get(ticket.table_name) is some(room)
      and room.table.can_be_rejoined()
      and old @waiting_since.size() < 1000 {
    @rooms.has(ticket.table_name)
  }

  seat = @seat_of(ticket) else return
  edit table = @rooms.at_to_edit(ticket.table_name).table
  now = Clock.monotonic()
  table.leave(seat, now)
  if table.is_waiting() and @waiting_since.size() < max_waiting {
    @waiting_since.put(ticket.table_name, now)
  } else if table.is_deserted() {
    @rooms.remove(ticket.table_name)
  }

  tx.wake_all(table_changed(ticket.table_name))
}

// If the seat is ahead of its pace, this does nothing, and says when to try the line again.
pub fn Lobby.run(edit self, edit tx: Tx, ticket: Ticket, line: Str) -> Decision {
  // A connection only acts for its own seat.
  claim before GameTable.run(_, seat, _, _) { (old self).seat_of(ticket) == seat }
  claim before Game.play(_, seat, _) { (old self).seat_of(ticket) == seat }
  claim before Game.boast(_, seat, _, _) { (old self).seat_of(ticket) == seat }
  claim before Game.call_bluff(_, seat, _) { (old self).seat_of(ticket) == seat }

  claim after GameTable.run returned some(ending) { Endings.add(_, ending) called }

  seat = @seat_of(ticket) else return :allowed
  edit room = @rooms.at_to_edit(ticket.table_name)
  now = Clock.monotonic()
  if room.pace.take_line(seat, now) is :wait(delay) { return :wait(delay) }
  if room.table.run(seat, line, now) is some(ending) { @endings.add(ending) }
  tx.wake_all(table_changed(ticket.table_name))
  :allowed
}

pub fn Lobby.has_output(self, ticket: Ticket) -> Bool {
  seat = @seat_of(ticket) else return true
  @rooms.at(ticket.table_name).table.has_output(seat)
}

pub fn Lobby.take_output(edit self, ticket: Ticket) -> Outbox {
  // A connection is only sent its own seat's text.
  claim before GameTable.take_output(_, seat) { (old self).seat_of(ticket) == seat }

  seat = @seat_of(ticket)
    else return Outbox { text: "You've rejoined from somewhere else.\n", is_last: true }
  @rooms.at_to_edit(ticket.table_name).table.take_output(seat)
}

// Frees each table that has waited too long, and passes for each player whose time is up, until the
// server stops.
pub fn watch_clocks() {
  while tasks.sleep(1s) is :woke {
    now = Clock.monotonic()
    shared_state.change(Shared, (state, _) => state.free_abandoned_tables(now))
    for name in shared_state.read(Shared, state => state.late_tables(now)) {
      // A bug at one table mustn't end the server.
      tasks.isolated(() => {
        shared_state.change(Shared, (state, tx) => state.pass_if_late(edit tx, name, now))
      }) catch why {
        Log.line("couldn't pass a late turn: {why}")
      }
    }
  }
}

fn Lobby.free_abandoned_tables(edit self, now: MonotonicTime) {
  for name in @waiting_since.keys_where((_, since) => now - since >= wait_time) {
    @waiting_since.remove(name)
    @rooms.remove(name)
  }
}

fn Lobby.late_tables(self, now: MonotonicTime) -> List<Text> {
  @rooms.keys_where((_, room) => room.table.late_seat(now) is not none)
}

fn Lobby.pass_if_late(edit self, edit tx: Tx, table_name: Str, now: MonotonicTime) {
  claim after GameTable.pass_if_late returned some(ending) { Endings.add(_, ending) called }

  edit room = @rooms.get_to_edit(table_name) else return
  if room.table.pass_if_late(now) is some(ending) { @endings.add(ending) }
  tx.wake_all(table_changed(table_name))
}
