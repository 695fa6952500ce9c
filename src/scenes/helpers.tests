// What the scenes share. Each connection is named after its player.
import server/scenarios { Checkpoint, checkpoint, close, wait, write_bytes, write_bytes_until }

pub const no_such_seat = "! No seat there has that code."

// Sends a line, and returns all that the connection hadn't read, up to the next pause.
pub fn send(connection: Str, line: Str) -> Text {
  write_bytes(connection, "{line}\n", 1s).bytes().utf8_lossy()
}

pub fn receive(connection: Str) -> Text { write_bytes(connection, "", 1s).bytes().utf8_lossy() }

// Sends a line from a new connection, and returns what follows the welcome.
pub fn knock(connection: Str, line: Str) -> Text {
  send(connection, line).cut('\n').1 else panic("no welcome")
}

pub fn rest_of_line(text: Str, start: Str) -> Text {
  (text.cut_text(start).1 else panic("no such line")).cut('\n').0
}

// Seats these players at the main table, and reads all that they're told.
pub fn seat(names: [Text]) {
  for name in names { _ = send(name, "join {name}") }
  for name in names { _ = receive(name) }
}

// Returns the line that gets the seat back.
pub fn join(name: Str, table: Str = "main") -> Text {
  rest_of_line(send(name, "join {name} {table}"), "in a game, type: ")
}

pub fn code_in(rejoin: Str) -> Text { rejoin.cut_last(' ').1 else panic("no code") }

// The lines that get each seat back, what ann was dealt, and when her turn began.
pub data Den { ann: Text, bob: Text, clips: Text, began: Checkpoint }

// Starts a game between ann and bob at table den, and reads all that they're told.
pub fn start_game() -> Den {
  ann = join("ann", "den")
  bob = join("bob", "den")
  began = checkpoint()
  clips = rest_of_line(send("ann", "start"), "Your clips: ")
  _ = receive("bob")
  Den { ann, bob, clips, began }
}

// Passes each turn after those that have been taken, but for the game's last. The lead rotates each
// round, so two players' turns go ann, bob, bob, ann, ann and so on, and the last is ann's.
pub fn pass_to_last_turn(turns_taken: Int, names: [Text] = ["ann", "bob"], rounds: Int = 8) {
  for turn in turns_taken..rounds * names.size - 1 {
    name = names[(turn / names.size + turn) % names.size]
    expect not send(name, "pass").contains("! It isn't your turn.")
  }
}

pub fn cut_off_both() {
  close("ann")
  close("bob")
}

// Starts a game, and cuts both its players off. Returns the line that gets the first seat back.
pub fn desert_game(table: Str) -> Text {
  rejoin = join("one", table)
  _ = send("two", "join two {table}\nstart")
  close("one")
  close("two")
  rejoin
}

pub fn time_since(start: Checkpoint) -> Duration { Duration.from_ms(checkpoint().at - start.at) }

pub fn Den.wait_until(self, into_turn: Duration) { wait(into_turn - time_since(@began)) }

// What a connection read, and when the last of it came, in milliseconds.
pub data Heard { text: Text, at: Int }

// Reads on through any pauses until `text` comes, which it has to in the time given.
pub fn listen_for(connection: Str, text: Str, timeout: Duration = 5m) -> Heard {
  reply = write_bytes_until(connection, "", timeout, so_far => so_far.contains(text))
  expect reply.contains(text)

  // A read ends with 100 ms of silence.
  Heard { text: reply.bytes().utf8_lossy(), at: checkpoint().at - 100 }
}

pub fn Heard.time_after(self, start: Checkpoint) -> Duration { Duration.from_ms(@at - start.at) }

// For generated scenes. It goes a little past a seat's burst of 40 lines.
pub type Count = Int where 0 <= it <= 45
