// A scene runs the real main on a simulated network and clock. These are about starting and
// stopping the server, and the rest are in scenes/, by subject.
import tasks
import server/scenarios { checkpoint, close, send_sigterm, wait, write_bytes, write_bytes_until }
import ./scenes/helpers {
  code_in, cut_off_both, desert_game, join, knock, listen_for, pass_to_last_turn, no_such_seat,
  receive, rest_of_line, seat, send, start_game, time_since,
}

with scenarios

pub fn with_server(options: [Str] = [], scene: fn()) {
  scenarios.run(main, settings: ["--listen", "127.0.0.1:8090"] + options, scene)
}

test "a shutdown tells the players, and doesn't wait for them" {
  with_server(() => {
    seat(["ann"])
    since = checkpoint()
    send_sigterm()
    expect since.exit_codes() == [0]
    expect checkpoint().at - since.at < 1000
    expect receive("ann") == "The server is shutting down.\n"
  })
}
