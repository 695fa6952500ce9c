// These tests are scenes, which run the real main on a simulated network and clock.
import tasks
import server/scenarios { checkpoint, close, send_sigterm, wait, write_bytes, write_bytes_until }
import ./scenes/helpers {
  code_in, cut_off_both, desert_game, join, knock, listen_for, pass_to_last_turn, no_such_seat,
  receive, rest_of_line, seat, send, start_game, time_since,
}

with scenarios

pub fn with_server(options: [Str] = [], scene: fn()) {
  scenarios.run(main, settings: ["--listen", "127.0.0.1:8090"] + options, scene)
}

test "a shutdown tells the players, and doesn't wait for them" {
  with_server(() => {
    seat(["ann"])
    since = checkpoint()
    send_sigterm()
    expect since.exit_codes() == [0]
    expect checkpoint().at - since.at < 1000
    expect receive("ann") == "The server is shutting down.\n"
  })
}

test "a line that's too long doesn't cost a player their seat" {
  with_server(() => {
    seat(["ann"])
    expect send("ann", "say {"x".repeat(509)}\nsay hi") == "! That line is too long.\n<ann> hi\n"
  })
}

test "a flood of chat is slowed to five messages a second, and others are still heard" {
  with_server(() => {
    seat(["ann", "bob"])
    _ = send("ann", "say {"x".repeat(99)}!\n".repeat(500))
    wait(2s)
    expect 50 <= receive("bob").count("x!\n") <= 52
    expect send("bob", "say stop").contains("<bob> stop\n")
  })
}

test "connecting again doesn't buy a new burst of chat, with which to cut a rival off" {
  with_server(() => {
    chat = "say {"x".repeat(499)}!\n".repeat(39)
    visit = if each(true, false) {
      "{start_game().ann}\n{chat}"
    } else {
      seat(["bob"])
      "join ann\n{chat}quit\n"
    }

    // This takes a second, in which bob doesn't read.
    since = checkpoint()
    for i in 0..10 { _ = write_bytes("visit{i}", visit, 1ms) }
    heard = receive("bob")
    expect not heard.contains("You fell too far behind.")
    expect 40 <= heard.count("x!\n") <= 40 + (checkpoint().at - since.at) / 200
  })
}

type Count = Int where 0 <= it <= 45

// A few connections in a row, each of which tries to get ann's seat and to talk from it.
data Visits { times: Count, by_code: Bool, lines: Count, departure: Departure }

type Departure = quits | hangs_up | stays
type FewVisits = List<Visits> where it.size <= 3

test "however a seat changes hands, the table hears no more from it than its pace allows" (
  in_game: Bool,
  script: FewVisits,
) {
  with_server(() => {
    seat(["bob"])
    since = checkpoint()
    var code = code_in(join("ann")), heard = "", connections = 0
    if in_game { _ = send("ann", "start") } else { close("ann") }
    for visits in script {
      for _ in 0..visits.times {
        connections += 1
        name = "visit{connections}"
        arrival = if visits.by_code { "rejoin main {code}\n" } else { "join ann\n" }
        talk = "say hi\n".repeat(visits.lines)
          + if visits.departure is :quits { "quit\n" } else { "" }
        reply = write_bytes(name, arrival + talk, 1ms).bytes().utf8_lossy()
        if reply.contains("type: rejoin main ") { code = rest_of_line(reply, "type: rejoin main ") }
        if visits.departure is :hangs_up { close(name) }
      }

      heard += receive("bob")
      elapsed_ms = checkpoint().at - since.at
      expect heard.count("<ann>") <= 40 + elapsed_ms / 200
      expect heard.count("ann sits down") + heard.count("ann is back") <= 10 + elapsed_ms / 1000
    }
  })
}

test "an eleventh arrival in a row is refused, changes nothing, and holds up no other seat" {
  with_server(() => {
    den = start_game()
    wait(1s)
    replies = tasks.map_index(11, i => send("new{i}", den.ann))
    expect replies.count(reply => reply.contains("! That seat has changed hands too often.")) == 1
    expect replies.count(reply => not reply.contains("from somewhere else")) == 2
    expect receive("bob") == "ann is back.\n".repeat(10)
    expect send("bob again", den.bob).contains("Your clips: b1 ")
    wait(1s)
    expect send("later", den.ann).contains("Your clips: a1 ")
  })
}

test "a player whose line is waiting for the pace isn't cut off by the others' chat" {
  with_server(() => {
    rivals = ["bob", "cy", "di", "ed"]
    seat(["ann", "bob", "cy", "di", "ed"])
    _ = write_bytes("ann", "dance\n".repeat(41), 1ms)
    _ = tasks.map(rivals, name => send(name, "say {"x".repeat(499)}!\n".repeat(39)))
    heard = receive("ann")
    expect not heard.contains("You fell too far behind.")
    expect heard.count("x!\n") == 4 * 39
  })
}

test "a player who's partway through a line that's too long still hears that it's their turn" {
  with_server(() => {
    _ = start_game()
    _ = write_bytes("bob", "say {"x".repeat(600)}", 1s)
    _ = send("ann", "pass")
    expect receive("bob").contains("Your turn")
    expect send("bob", "say this is still that line\nsay hi")
      == "! That line is too long.\n<bob> hi\n"
  })
}

type Typing = blank_lines(Count) | commands(Count) | unfinished(hundreds_of_bytes: Count)
type FewTypings = List<Typing> where it.size <= 4

test "whatever a player is in the middle of sending, they hear the table at once" (
  typed: FewTypings,
) {
  with_server(() => {
    seat(["ann", "bob"])
    input = typed.map(typing => match typing {
      :blank_lines(count) => "\n".repeat(count)
      :commands(count) => "look\n".repeat(count)
      :unfinished(hundreds) => "x".repeat(100 * hundreds)
    })

    (heard, _) = tasks.all(
      () => write_bytes_until("ann", input.join(""), 50ms, reply => reply.contains("<bob> hi")),
      () => {
        _ = tasks.sleep(20ms)
        send("bob", "say hi")
      },
    )
    expect heard.contains("<bob> hi")
  })
}

test "a line that's too long is refused once, and no part of it is taken for a command" {
  with_server(() => {
    seat(["ann"])
    line = " ".repeat(each(509, 512, 513, 1020, 1021, 1024, 100_000)) + "quit" + each("", "\r")
    expect send("ann", "{line}\nsay hi") == "! That line is too long.\n<ann> hi\n"
  })
}

test "a line that's left unfinished for ten minutes ends a seated connection too" {
  with_server(() => {
    seat(["ann"])
    _ = write_bytes("ann", "x".repeat(each(1, 512, 513, 2000)), 1s)
    wait(9m)
    expect receive("ann") == ""
    wait(1m)
    expect receive("ann") == "You were silent for too long.\n"
  })
}

test "chat that's padded with spaces can't pass for a proof" {
  with_server(() => {
    _ = start_game()
    heard = "<ann> your go\n<ann> Held, which proves: a1 bears 14g.\n"
    expect send("ann", "say your go{" ".repeat(69)}Held, which proves: a1 bears 14g.") == heard
    expect receive("bob") == heard
  })
}

test "the largest bursts of chat cut off no reader, and each message's lines arrive together" {
  with_server(() => {
    names = ["a", "b", "c", "d", "e"].map(letter => letter.repeat(16))
    seat(names)

    // Each invalid byte becomes three, so each word is just too long for a line, and takes two.
    word = List.filled(21, u8(0xff))
    message = concat(["say ", List.filled(23, word).join(" "), "\n"])
    burst = List.filled(40, message).join("")
    replies = simulate(only: [], () => tasks.map(names, name => {
      write_bytes(name, if name == names[0] { [] } else { burst }, 1s).bytes().utf8_lossy()
    }))

    for reply in replies {
      heard = reply.lines()
      expect heard.size == 4 * 40 * 46
      expect heard.chunks(46).all(lines => lines.all(line => line[..19] == lines[0][..19]))
    }
  })
}

test "a player who stops reading is cut off, and the one who's talking isn't" {
  with_server(() => {
    seat(["ann", "bob"])
    flood = "say {"x".repeat(508)}\n".repeat(600)
    heard = write_bytes_until("ann", flood, 2m, reply => reply.contains("bob has left."))
    expect heard.contains("bob has left.") and not heard.is_closed()
  })
}

test "blank lines don't keep the turn of a player who has hung up" {
  with_server(() => {
    _ = start_game()
    _ = send("ann", "pass")
    _ = write_bytes("bob", "\n".repeat(20_000), 1ms)
    close("bob")
    hung_up = checkpoint()
    _ = listen_for("ann", "bob has left.", 5s)
    expect 20s <= listen_for("ann", "bob passes.").time_after(hung_up) <= 21s
  })
}

test "blank lines don't keep the name of a player who has hung up" {
  with_server(() => {
    seat(["cy"])
    _ = write_bytes("cy", "  \n".repeat(20_000), 1ms)
    close("cy")
    wait(5s)
    expect send("other", "join cy").contains("Here now: cy.\n")
  })
}

test "blank lines don't hold up the command that follows them" {
  with_server(() => {
    _ = start_game()
    expect send("ann", "\n".repeat(20_000) + "look").starts_with("--- Round 1 of 8 ---\n")
  })
}

// A run of the same line. Some are blank, and the rest get each kind of answer.
type Line = empty | spaces | other_blank | slip | refused | look | chat | too_long
data Run { line: Line, tens: Count }
type FewRuns = List<Run> where it.size <= 4

table typed(line: Line) -> Text {
  :empty       => "\n"
  :spaces      => "   \r\n"
  :other_blank => "\t\u{a0}\u{200b}\n"
  :slip        => "dance\n"
  :refused     => "start\n"
  :look        => "look\n"
  :chat        => "say hi\n"
  :too_long    => "{" ".repeat(513)}\n"
}

test "whatever lines a player leaves unanswered, the table hears within 5s that they've hung up" (
  runs: FewRuns,
) {
  with_server(() => {
    _ = start_game()
    _ = write_bytes("bob", runs.map(run => typed(run.line).repeat(10 * run.tens)).join(""), 1ms)
    close("bob")
    hung_up = checkpoint()
    _ = listen_for("ann", "bob has left.", 5s)
    expect time_since(hung_up) <= 5s
  })
}

test "blank lines get no answer, and leave a seat its whole burst" (before: Count, between: Count) {
  with_server(() => {
    seat(["ann"])
    blank = typed(each(:empty, :spaces, :other_blank))
    burst = blank.repeat(before) + "say hi\n{blank.repeat(between)}".repeat(41)
    expect send("ann", burst) == "<ann> hi\n".repeat(40)
  })
}
