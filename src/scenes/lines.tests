// Lines that are too long, unfinished or blank.
import tasks
import server/scenarios { checkpoint, close, wait, write_bytes, write_bytes_until }
import ../main { with_server }
import ./helpers { Count, listen_for, receive, seat, send, start_game, time_since }

with scenarios

test "a line that's too long doesn't cost a player their seat" {
  with_server(() => {
    seat(["ann"])
    expect send("ann", "say {"x".repeat(509)}\nsay hi") == "! That line is too long.\n<ann> hi\n"
  })
}

test "a line that's too long is refused once, and no part of it is taken for a command" {
  with_server(() => {
    seat(["ann"])
    line = " ".repeat(each(509, 512, 513, 1020, 1021, 1024, 100_000)) + "quit" + each("", "\r")
    expect send("ann", "{line}\nsay hi") == "! That line is too long.\n<ann> hi\n"
  })
}

test "a player who's partway through a line that's too long still hears that it's their turn" {
  with_server(() => {
    _ = start_game()
    _ = write_bytes("bob", "say {"x".repeat(600)}", 1s)
    _ = send("ann", "pass")
    expect receive("bob").contains("Your turn")
    expect send("bob", "say this is still that line\nsay hi")
      == "! That line is too long.\n<bob> hi\n"
  })
}

test "a line that's left unfinished for ten minutes ends a seated connection too" {
  with_server(() => {
    seat(["ann"])
    _ = write_bytes("ann", "x".repeat(each(1, 512, 513, 2000)), 1s)
    wait(9m)
    expect receive("ann") == ""
    wait(1m)
    expect receive("ann") == "You were silent for too long.\n"
  })
}

type Typing = blank_lines(Count) | commands(Count) | unfinished(hundreds_of_bytes: Count)
type FewTypings = List<Typing> where it.size <= 4

test "whatever a player is in the middle of sending, they hear the table at once" (
  typed: FewTypings,
) {
  with_server(() => {
    seat(["ann", "bob"])
    input = typed.map(typing => match typing {
      :blank_lines(count) => "\n".repeat(count)
      :commands(count) => "look\n".repeat(count)
      :unfinished(hundreds) => "x".repeat(100 * hundreds)
    })

    (heard, _) = tasks.all(
      () => write_bytes_until("ann", input.join(""), 50ms, reply => reply.contains("<bob> hi")),
      () => {
        _ = tasks.sleep(20ms)
        send("bob", "say hi")
      },
    )
    expect heard.contains("<bob> hi")
  })
}

test "blank lines don't keep the turn of a player who has hung up" {
  with_server(() => {
    _ = start_game()
    _ = send("ann", "pass")
    _ = write_bytes("bob", "\n".repeat(20_000), 1ms)
    close("bob")
    hung_up = checkpoint()
    _ = listen_for("ann", "bob has left.", 5s)
    expect 20s <= listen_for("ann", "bob passes.").time_after(hung_up) <= 21s
  })
}

test "blank lines don't keep the name of a player who has hung up" {
  with_server(() => {
    seat(["cy"])
    _ = write_bytes("cy", "  \n".repeat(20_000), 1ms)
    close("cy")
    wait(5s)
    expect send("other", "join cy").contains("Here now: cy.\n")
  })
}

test "blank lines don't hold up the command that follows them" {
  with_server(() => {
    _ = start_game()
    expect send("ann", "\n".repeat(20_000) + "look").starts_with("--- Round 1 of 8 ---\n")
  })
}

// A run of the same line. Some are blank, and the rest get each kind of answer.
type Line = empty | spaces | other_blank | slip | refused | look | chat | too_long
data Run { line: Line, tens: Count }
type FewRuns = List<Run> where it.size <= 4

table typed(line: Line) -> Text {
  :empty       => "\n"
  :spaces      => "   \r\n"
  :other_blank => "\t\u{a0}\u{200b}\n"
  :slip        => "dance\n"
  :refused     => "start\n"
  :look        => "look\n"
  :chat        => "say hi\n"
  :too_long    => "{" ".repeat(513)}\n"
}

test "whatever lines a player leaves unanswered, the table hears within 5s that they've hung up" (
  runs: FewRuns,
) {
  with_server(() => {
    _ = start_game()
    _ = write_bytes("bob", runs.map(run => typed(run.line).repeat(10 * run.tens)).join(""), 1ms)
    close("bob")
    hung_up = checkpoint()
    _ = listen_for("ann", "bob has left.", 5s)
    expect time_since(hung_up) <= 5s
  })
}

test "blank lines get no answer, and leave a seat its whole burst" (before: Count, between: Count) {
  with_server(() => {
    seat(["ann"])
    blank = typed(each(:empty, :spaces, :other_blank))
    burst = blank.repeat(before) + "say hi\n{blank.repeat(between)}".repeat(41)
    expect send("ann", burst) == "<ann> hi\n".repeat(40)
  })
}
