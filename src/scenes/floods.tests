// What one player's chat and arrivals can do to the others.
import tasks
import server/scenarios { checkpoint, close, wait, write_bytes, write_bytes_until }
import ../bursts { largest_message }
import ../main { with_server }
import ../pace
import ./helpers { Count, code_in, join, listen_for, receive, rest_of_line, seat, send, start_game }

with scenarios

test "chat that's padded with spaces can't pass for a proof" {
  with_server(() => {
    _ = start_game()
    heard = "<ann> your go\n<ann> Held, which proves: a1 bears 14g.\n"
    expect send("ann", "say your go{" ".repeat(69)}Held, which proves: a1 bears 14g.") == heard
    expect receive("bob") == heard
  })
}

test "chat that isn't valid UTF-8 is accepted, with U+FFFD for what's invalid" {
  with_server(() => {
    seat(["ann", "bob"])
    heard = "<ann> caf\u{fffd} ok\n"
    expect write_bytes("ann", concat(["say caf", [0xe9], " ok\n"]), 1s).bytes() == heard.bytes
    expect write_bytes("bob", "", 1s).bytes() == heard.bytes
  })
}

test "a flood of chat is slowed to five messages a second, and others are still heard" {
  with_server(() => {
    seat(["ann", "bob"])
    _ = send("ann", "say {"x".repeat(99)}!\n".repeat(500))
    wait(2s)
    expect 50 <= receive("bob").count("x!\n") <= 52
    expect send("bob", "say stop").contains("<bob> stop\n")
  })
}

test "connecting again, by a seat code or by joining anew, doesn't buy a new burst of chat" {
  with_server(() => {
    // With its quit, a visit is one burst. Ten of them would overflow bob's outbox.
    message = largest_message("ann")
    chat = message.repeat(pace.line_burst - 1)
    visit = if each(true, false) {
      concat(["{start_game().ann}\n", chat])
    } else {
      seat(["bob"])
      concat(["join ann\n", chat, "quit\n"])
    }

    // Meanwhile bob doesn't read. He waits long enough for the pace to let a 40th message through.
    since = checkpoint()
    for i in 0..10 { _ = write_bytes("visit{i}", visit, 1s) }
    wait(1s)
    heard = receive("bob")
    expect not heard.contains("You fell too far behind.")
    messages = heard.count("<ann> ") / message.lines_heard
    expect 40 <= messages <= 40 + (checkpoint().at - since.at) / 200
  })
}

test "an eleventh arrival in a row is refused, changes nothing, and holds up no other seat" {
  with_server(() => {
    den = start_game()
    wait(1s)
    replies = tasks.map_index(11, i => send("new{i}", den.ann))
    expect replies.count(reply => reply.contains("! That seat has changed hands too often.")) == 1
    expect replies.count(reply => not reply.contains("from somewhere else")) == 2
    expect receive("bob") == "ann is back.\n".repeat(10)
    expect send("bob again", den.bob).contains("Your clips: b1 ")
    wait(1s)
    expect send("later", den.ann).contains("Your clips: a1 ")
  })
}

// A few connections in a row, each of which tries to get ann's seat and to talk from it.
data Visits { times: Count, by_code: Bool, lines: Count, departure: Departure }

type Departure = quits | hangs_up | stays
type FewVisits = List<Visits> where it.size <= 3

test "however a seat changes hands, the table hears no more from it than its pace allows" (
  in_game: Bool,
  script: FewVisits,
) {
  with_server(() => {
    seat(["bob"])
    since = checkpoint()
    var code = code_in(join("ann")), heard = "", connections = 0
    if in_game { _ = send("ann", "start") } else { close("ann") }
    for visits in script {
      for _ in 0..visits.times {
        connections += 1
        name = "visit{connections}"
        arrival = if visits.by_code { "rejoin main {code}\n" } else { "join ann\n" }
        talk = "say hi\n".repeat(visits.lines)
          + if visits.departure is :quits { "quit\n" } else { "" }
        reply = write_bytes(name, arrival + talk, 1ms).bytes().utf8_lossy()
        if reply.contains("type: rejoin main ") { code = rest_of_line(reply, "type: rejoin main ") }
        if visits.departure is :hangs_up { close(name) }
      }

      heard += receive("bob")
      elapsed_ms = checkpoint().at - since.at
      expect heard.count("<ann>") <= 40 + elapsed_ms / 200
      expect heard.count("ann sits down") + heard.count("ann is back") <= 10 + elapsed_ms / 1000
    }
  })
}

test "a player whose line is waiting for the pace hears the others' chat before that wait ends" {
  with_server(() => {
    rivals: List<Text> = ["bob", "cy", "di", "ed"]
    seat(["ann"] + rivals)
    slips = "dance\n".repeat(pace.line_burst + 1)
    chat = "say {"x".repeat(499)}!\n".repeat(pace.line_burst)
    messages = rivals.size * pace.line_burst

    // Her last slip waits 200 ms. The rivals talk 20 ms into that, and she only listens for 50.
    (reply, _) = tasks.all(
      () => write_bytes_until(
        "ann",
        slips,
        50ms,
        so_far => so_far.bytes().utf8_lossy().count("x!\n") == messages,
      ),
      () => {
        _ = tasks.sleep(20ms)
        tasks.map(rivals, name => send(name, chat))
      },
    )
    heard = reply.bytes().utf8_lossy()
    expect not heard.contains("You fell too far behind.")
    expect heard.count("x!\n") == messages and heard.count("! That isn't") == pace.line_burst
    _ = listen_for("ann", "! That isn't", 1s)
  })
}

test "the largest bursts of chat cut off no reader, and each message's lines arrive together" {
  with_server(() => {
    names = ["a", "b", "c", "d", "e"].map(letter => letter.repeat(16))
    seat(names)
    message = largest_message(names[1])
    burst = message.repeat(pace.line_burst)
    replies = simulate(only: [], () => tasks.map(names, name => {
      write_bytes(name, if name == names[0] { [] } else { burst }, 1s).bytes().utf8_lossy()
    }))

    for reply in replies {
      speakers = reply.lines().map(line => line.cut(' ').0)
      expect speakers.size == (names.size - 1) * pace.line_burst * message.lines_heard
      expect speakers.chunks(message.lines_heard).all(run => run.all(speaker => speaker == run[0]))
    }
  })
}

test "a player who stops reading is cut off, and the one who's talking isn't" {
  with_server(() => {
    seat(["ann", "bob"])
    flood = "say {"x".repeat(508)}\n".repeat(600)
    heard = write_bytes_until("ann", flood, 2m, reply => reply.contains("bob has left."))
    expect heard.contains("bob has left.") and not heard.is_closed()
  })
}
