// A scene runs the real main on a simulated network and clock. These are about starting and
// stopping the server, and the rest are in scenes/, by subject.
import server/scenarios { checkpoint, run_command, send_sigterm }
import ./scenes/helpers { receive, seat, send }

with scenarios

pub fn with_server(options: [Str] = [], scene: fn()) {
  scenarios.run(main, settings: ["--listen", "127.0.0.1:8090"] + options, scene)
}

test "a bad or missing option is named, and the exit code is 2" {
  (arguments, message) = each(
    ("--listen 127.0.0.1:8090 --turn-time 500ms", "error: --turn-time: has to be at least 1s"),
    ("", "error: --listen is needed"),
  )
  scenarios.run(main, autostart: false, () => {
    ended = run_command(arguments)
    expect ended.exit_code == 2 and ended.stdout == "" and ended.stderr.lines().has(message)
  })
}

test "a turn may be as short as a second" {
  with_server(["--turn-time", "1s"], () => {
    seat(["ann", "bob"])
    expect send("ann", "start").contains("\nYour turn (1s)")
  })
}

test "on a port that's in use, the server exits with 1, and never says that it's listening" {
  with_server(() => {
    second = run_command("--listen 127.0.0.1:8090")
    expect second.exit_code == 1 and not (second.stdout + second.stderr).contains("listening on")
  })
}

test "a shutdown tells the players, and doesn't wait for them" {
  with_server(() => {
    seat(["ann"])
    since = checkpoint()
    send_sigterm()
    expect since.exit_codes() == [0]
    expect checkpoint().at - since.at < 1000
    expect receive("ann") == "The server is shutting down.\n"
  })
}
