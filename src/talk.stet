// Handles one connection: first at the door, until it has a seat, and then at its table.
import net
import shared_state
import tasks
import server/listener { Connection }
import ./command
import ./game_table
import ./help
import ./lobby { Shared, Ticket }
import ./outbox
import ./piece

// This also limits a message of chat, so a longer line would need a larger `outbox.max_size`.
pub const max_line_size = 512

// One full outbox can be on its way to the client while the next fills up.
const memory_per_connection = 2 * outbox.max_size

// A connection is also charged for its changes. Each copies the table, with every seat's outbox,
// and a copy doubles its room when it's added to. The limit is the next power of two above all
// that.
const memory_limit = 8 << 20
expect memory_limit > memory_per_connection + piece.max_players * 2 * outbox.max_size

const welcome = "Welcome to One More Paperclip. Type rules, help, or to sit down: join NAME"

const how_to_join =
  "Connect again, and type: join NAME (up to {command.max_name_size} letters and digits)"

pub const options: listener.Options = listener.Options {
  idle_timeout: 10m,
  shutdown_timeout: 4s,
  files_per_connection: 0,
  memory_per_connection,
  limits: tasks.Limits { cpu: :per_slice(10s), memory: memory_limit },
}

// However the connection ends, even in a panic, this is dropped, and the player leaves the table.
unique type Seated { ticket: Ticket } cleanup leave(ticket)

fn leave(ticket: Ticket) {
  shared_state.change(Shared, (state, tx) => state.leave(edit tx, ticket))
}

pub fn handle_connection(edit connection: Connection) {
  connection.send("{welcome}\n")
  seated = serve_at_door(edit connection) else return
  serve_at_table(edit connection, seated.ticket)
}

// Returns none if the connection should end.
fn serve_at_door(edit connection: Connection) -> Seated? {
  loop {
    connection.mark_idle()
    line = connection.read_line(max_line_size).utf8_lossy()
    if line.is_blank() {
      pass_over_blank_line(edit connection)
      continue
    }

    // Here a bad line ends the connection, since the client may be speaking some other protocol.
    request = command.parse_at_door(line) else {
      refuse(edit connection, how_to_join)
      return none
    }

    {
      match request {
        :join(name, table_name) => return join(name, table_name)
        :rejoin(table_name, code) => if rejoin(edit connection, table_name, code) is some(seated) {
          return seated
        }
        :help => connection.send("{help.commands}\n")
        :rules => connection.send("{help.rules}\n")
        :quit => {
          connection.send("Goodbye.\n")
          return none
        }
      }
    } catch game_table.Refusal(refusal) {
      refuse(edit connection, refusal.message)
    }
  }
}

fn join(name: command.Name, table_name: command.Name) -> Seated {
  ticket = shared_state.change(Shared, (state, tx) => state.join(edit tx, name, table_name))
  Seated { ticket }
}

// Returns none if the code only got an ending, and the client is still at the door.
fn rejoin(edit connection: Connection, table_name: command.Name, code: Str) -> Seated? {
  match shared_state.change(Shared, (state, tx) => state.rejoin(edit tx, table_name, code)) {
    :seated(ticket) => Seated { ticket }
    :too_late(ending) => {
      connection.send("{ending}\nTo take a new seat there, type: join NAME {table_name}\n")
      none
    }
  }
}

// Where a seated player's input has got to.
type Input =
  | next_line
  | rest_of_long_line  // It's dropped, and then the line is refused.
  | early_line(Text)   // It's waiting for the seat's pace.

// Any wait for input or for the pace has to end when there's output, and come back here to send it.
// Otherwise the outbox would fill up, through no fault of the player's.
fn serve_at_table(edit connection: Connection, ticket: Ticket) {
  connection.read_timeout = options.idle_timeout
  connection.idle_timeout = forever  // A player may only listen. TCP keepalive drops a dead one.
  var input = Input.next_line
  while not tasks.is_canceled() {
    // Even an empty outbox would be taken by copying the table, which is too much for a blank line.
    if has_output(ticket) {
      output = shared_state.change(Shared, (state, _) => state.take_output(ticket))
      connection.send(output.text)
      if output.is_last { return }
    }

    input = if input is :early_line(line) {
      run_or_wait(edit connection, ticket, line)
    } else {
      read_on(edit connection, ticket, input)
    }
  }
}

fn read_on(edit connection: Connection, ticket: Ticket, input: Input) -> Input {
  connection.mark_idle()
  changed = lobby.table_changed(ticket.table_name)
  received = connection.read_line_or(
    max_line_size,
    changed,
    () => has_output(ticket),
  ) catch :too_long {
    connection.skip(max_line_size)
    return :rest_of_long_line
  }

  line = received else return input
  if input is :rest_of_long_line {
    refuse(edit connection, "That line is too long.")
    return :next_line
  }

  // Only a line that's answered may wait for the pace, since it takes a write to notice that the
  // sender of a backlog has hung up.
  text = line.utf8_lossy()
  if not text.is_blank() { return run_or_wait(edit connection, ticket, text) }
  pass_over_blank_line(edit connection)
  :next_line
}

// `send` holds output back while there's more input to read, and blank lines may never stop coming.
fn pass_over_blank_line(edit connection: Connection) { connection.flush() }

fn run_or_wait(edit connection: Connection, ticket: Ticket, line: Str) -> Input {
  decision = shared_state.change(Shared, (state, tx) => state.run(edit tx, ticket, line))
  :wait(delay) = decision else return :next_line
  connection.flush()
  _ = lobby.table_changed(ticket.table_name).wait_until(delay, () => has_output(ticket))
  :early_line(line)
}

fn has_output(ticket: Ticket) -> Bool {
  shared_state.read(Shared, state => state.has_output(ticket))
}

fn refuse(edit connection: Connection, reason: Str) { connection.send("! {reason}\n") }

// The listener calls this whenever a connection ends, unless handle_connection returned normally.
pub fn send_goodbye(socket: net.Conn, reason: listener.EndReason) {
  match reason {
    :full => _ = Net.write(socket, "The server is full. Try again later.\n")
    :draining => _ = Net.write(socket, "The server is shutting down.\n")
    :idle => _ = Net.write(socket, "You were silent for too long.\n")
    :too_long => _ = Net.write(socket, "! That line is too long.\n")
    :stopped(_) | :closed | :aborted => {}
  }
}
