// paperclip --listen HOST:PORT [--turn-time 2m]
//
// Serves One More Paperclip, a bluffing game, to plain line-by-line clients.

import cli
import net
import tasks
import server/listener
import ./lobby { Shared }
import ./talk

type TurnTime = Duration where it >= 1s, "has to be at least 1s"

data Options is cli.Cli {
  listen: net.Address,       // where players connect
  turn_time: TurnTime = 2m,  // how long a turn may take before it's passed
}

// The exit code is 2 for a bad option, and 1 for any other failure.
fn main() {
  Options { listen: address, turn_time } = cli.read<Options>("paperclip")
  with Shared = lobby.new(turn_time) {
    has_listened = listener.serve(
      address.host,
      address.port,
      talk.options,
      port => Console.line("listening on {address.line_with_port(port)}"),
      connection => talk.handle_connection(edit connection),
      talk.send_goodbye,
      background: lobby.watch_clocks,
    )
    if not has_listened { tasks.quit(1) }
  }
}
