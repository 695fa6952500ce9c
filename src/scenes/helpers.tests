// What the scenes share. Each connection is named after its player.
import server/scenarios { checkpoint, close, write_bytes }

pub const no_such_seat = "! No seat there has that code."

// Sends a line, and returns all that the connection hadn't read, up to the next pause.
pub fn send(connection: Str, line: Str) -> Text {
  write_bytes(connection, "{line}\n", 1s).bytes().utf8_lossy()
}

pub fn receive(connection: Str) -> Text { write_bytes(connection, "", 1s).bytes().utf8_lossy() }

// Sends a line from a new connection, and returns what follows the welcome.
pub fn knock(connection: Str, line: Str) -> Text {
  send(connection, line).cut('\n').1 else panic("no welcome")
}

pub fn rest_of_line(text: Str, start: Str) -> Text {
  (text.cut_text(start).1 else panic("no such line")).cut('\n').0
}

// Seats these players at the main table, and reads all that they're told.
pub fn seat(names: [Str]) {
  for name in names { _ = send(name, "join {name}") }
  for name in names { _ = receive(name) }
}

// Starts a game, and cuts both its players off. Returns the line that gets the first seat back.
pub fn desert_game(table: Str) -> Text {
  rejoin = rest_of_line(send("one", "join one {table}"), "in a game, type: ")
  _ = send("two", "join two {table}\nstart")
  close("one")
  close("two")
  rejoin
}

pub fn time_since(start: scenarios.Checkpoint) -> Duration {
  Duration.from_ms(checkpoint().at - start.at)
}
