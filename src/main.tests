// These tests are scenes, which run the real main on a simulated network and clock.
import random
import tasks
import server/scenarios { checkpoint, close, send_sigterm, wait, write_bytes, write_bytes_until }
import ./scenes/helpers {
  code_in, cut_off_both, desert_game, join, knock, listen_for, pass_to_last_turn, no_such_seat,
  receive, rest_of_line, seat, send, start_game, time_since,
}

with scenarios

pub fn with_server(options: [Str] = [], scene: fn()) {
  scenarios.run(main, settings: ["--listen", "127.0.0.1:8090"] + options, scene)
}

test "a shutdown tells the players, and doesn't wait for them" {
  with_server(() => {
    seat(["ann"])
    since = checkpoint()
    send_sigterm()
    expect since.exit_codes() == [0]
    expect checkpoint().at - since.at < 1000
    expect receive("ann") == "The server is shutting down.\n"
  })
}

test "a line that's too long doesn't cost a player their seat" {
  with_server(() => {
    seat(["ann"])
    expect send("ann", "say {"x".repeat(509)}\nsay hi") == "! That line is too long.\n<ann> hi\n"
  })
}

test "a flood of chat is slowed to five messages a second, and others are still heard" {
  with_server(() => {
    seat(["ann", "bob"])
    _ = send("ann", "say {"x".repeat(99)}!\n".repeat(500))
    wait(2s)
    expect 50 <= receive("bob").count("x!\n") <= 52
    expect send("bob", "say stop").contains("<bob> stop\n")
  })
}

test "connecting again doesn't buy a new burst of chat, with which to cut a rival off" {
  with_server(() => {
    chat = "say {"x".repeat(499)}!\n".repeat(39)
    visit = if each(true, false) {
      "{start_game().ann}\n{chat}"
    } else {
      seat(["bob"])
      "join ann\n{chat}quit\n"
    }

    // This takes a second, in which bob doesn't read.
    since = checkpoint()
    for i in 0..10 { _ = write_bytes("visit{i}", visit, 1ms) }
    heard = receive("bob")
    expect not heard.contains("You fell too far behind.")
    expect 40 <= heard.count("x!\n") <= 40 + (checkpoint().at - since.at) / 200
  })
}

type Count = Int where 0 <= it <= 45

// A few connections in a row, each of which tries to get ann's seat and to talk from it.
data Visits { times: Count, by_code: Bool, lines: Count, departure: Departure }

type Departure = quits | hangs_up | stays
type FewVisits = List<Visits> where it.size <= 3

test "however a seat changes hands, the table hears no more from it than its pace allows" (
  in_game: Bool,
  script: FewVisits,
) {
  with_server(() => {
    seat(["bob"])
    since = checkpoint()
    var code = code_in(join("ann")), heard = "", connections = 0
    if in_game { _ = send("ann", "start") } else { close("ann") }
    for visits in script {
      for _ in 0..visits.times {
        connections += 1
        name = "visit{connections}"
        arrival = if visits.by_code { "rejoin main {code}\n" } else { "join ann\n" }
        talk = "say hi\n".repeat(visits.lines)
          + if visits.departure is :quits { "quit\n" } else { "" }
        reply = write_bytes(name, arrival + talk, 1ms).bytes().utf8_lossy()
        if reply.contains("type: rejoin main ") { code = rest_of_line(reply, "type: rejoin main ") }
        if visits.departure is :hangs_up { close(name) }
      }

      heard += receive("bob")
      elapsed_ms = checkpoint().at - since.at
      expect heard.count("<ann>") <= 40 + elapsed_ms / 200
      expect heard.count("ann sits down") + heard.count("ann is back") <= 10 + elapsed_ms / 1000
    }
  })
}

test "an eleventh arrival in a row is refused, changes nothing, and holds up no other seat" {
  with_server(() => {
    den = start_game()
    wait(1s)
    replies = tasks.map_index(11, i => send("new{i}", den.ann))
    expect replies.count(reply => reply.contains("! That seat has changed hands too often.")) == 1
    expect replies.count(reply => not reply.contains("from somewhere else")) == 2
    expect receive("bob") == "ann is back.\n".repeat(10)
    expect send("bob again", den.bob).contains("Your clips: b1 ")
    wait(1s)
    expect send("later", den.ann).contains("Your clips: a1 ")
  })
}

test "a player whose line is waiting for the pace isn't cut off by the others' chat" {
  with_server(() => {
    rivals = ["bob", "cy", "di", "ed"]
    seat(["ann", "bob", "cy", "di", "ed"])
    _ = write_bytes("ann", "dance\n".repeat(41), 1ms)
    _ = tasks.map(rivals, name => send(name, "say {"x".repeat(499)}!\n".repeat(39)))
    heard = receive("ann")
    expect not heard.contains("You fell too far behind.")
    expect heard.count("x!\n") == 4 * 39
  })
}

test "a player who's partway through a line that's too long still hears that it's their turn" {
  with_server(() => {
    _ = start_game()
    _ = write_bytes("bob", "say {"x".repeat(600)}", 1s)
    _ = send("ann", "pass")
    expect receive("bob").contains("Your turn")
    expect send("bob", "say this is still that line\nsay hi")
      == "! That line is too long.\n<bob> hi\n"
  })
}

type Typing = blank_lines(Count) | commands(Count) | unfinished(hundreds_of_bytes: Count)
type FewTypings = List<Typing> where it.size <= 4

test "whatever a player is in the middle of sending, they hear the table at once" (
  typed: FewTypings,
) {
  with_server(() => {
    seat(["ann", "bob"])
    input = typed.map(typing => match typing {
      :blank_lines(count) => "\n".repeat(count)
      :commands(count) => "look\n".repeat(count)
      :unfinished(hundreds) => "x".repeat(100 * hundreds)
    })

    (heard, _) = tasks.all(
      () => write_bytes_until("ann", input.join(""), 50ms, reply => reply.contains("<bob> hi")),
      () => {
        _ = tasks.sleep(20ms)
        send("bob", "say hi")
      },
    )
    expect heard.contains("<bob> hi")
  })
}

test "a line that's too long is refused once, and no part of it is taken for a command" {
  with_server(() => {
    seat(["ann"])
    line = " ".repeat(each(509, 512, 513, 1020, 1021, 1024, 100_000)) + "quit" + each("", "\r")
    expect send("ann", "{line}\nsay hi") == "! That line is too long.\n<ann> hi\n"
  })
}

test "a line that's left unfinished for ten minutes ends a seated connection too" {
  with_server(() => {
    seat(["ann"])
    _ = write_bytes("ann", "x".repeat(each(1, 512, 513, 2000)), 1s)
    wait(9m)
    expect receive("ann") == ""
    wait(1m)
    expect receive("ann") == "You were silent for too long.\n"
  })
}

test "chat that's padded with spaces can't pass for a proof" {
  with_server(() => {
    _ = start_game()
    heard = "<ann> your go\n<ann> Held, which proves: a1 bears 14g.\n"
    expect send("ann", "say your go{" ".repeat(69)}Held, which proves: a1 bears 14g.") == heard
    expect receive("bob") == heard
  })
}

test "the largest bursts of chat cut off no reader, and each message's lines arrive together" {
  with_server(() => {
    names = ["a", "b", "c", "d", "e"].map(letter => letter.repeat(16))
    seat(names)

    // Each invalid byte becomes three, so each word is just too long for a line, and takes two.
    word = List.filled(21, u8(0xff))
    message = concat(["say ", List.filled(23, word).join(" "), "\n"])
    burst = List.filled(40, message).join("")
    replies = simulate(only: [], () => tasks.map(names, name => {
      write_bytes(name, if name == names[0] { [] } else { burst }, 1s).bytes().utf8_lossy()
    }))

    for reply in replies {
      heard = reply.lines()
      expect heard.size == 4 * 40 * 46
      expect heard.chunks(46).all(lines => lines.all(line => line[..19] == lines[0][..19]))
    }
  })
}

test "a player who stops reading is cut off, and the one who's talking isn't" {
  with_server(() => {
    seat(["ann", "bob"])
    flood = "say {"x".repeat(508)}\n".repeat(600)
    heard = write_bytes_until("ann", flood, 2m, reply => reply.contains("bob has left."))
    expect heard.contains("bob has left.") and not heard.is_closed()
  })
}

test "blank lines don't keep the turn of a player who has hung up" {
  with_server(() => {
    _ = start_game()
    _ = send("ann", "pass")
    _ = write_bytes("bob", "\n".repeat(20_000), 1ms)
    close("bob")
    hung_up = checkpoint()
    _ = listen_for("ann", "bob has left.", 5s)
    expect 20s <= listen_for("ann", "bob passes.").time_after(hung_up) <= 21s
  })
}

test "blank lines don't keep the name of a player who has hung up" {
  with_server(() => {
    seat(["cy"])
    _ = write_bytes("cy", "  \n".repeat(20_000), 1ms)
    close("cy")
    wait(5s)
    expect send("other", "join cy").contains("Here now: cy.\n")
  })
}

test "blank lines don't hold up the command that follows them" {
  with_server(() => {
    _ = start_game()
    expect send("ann", "\n".repeat(20_000) + "look").starts_with("--- Round 1 of 8 ---\n")
  })
}

// A run of the same line. Some are blank, and the rest get each kind of answer.
type Line = empty | spaces | other_blank | slip | refused | look | chat | too_long
data Run { line: Line, tens: Count }
type FewRuns = List<Run> where it.size <= 4

table typed(line: Line) -> Text {
  :empty       => "\n"
  :spaces      => "   \r\n"
  :other_blank => "\t\u{a0}\u{200b}\n"
  :slip        => "dance\n"
  :refused     => "start\n"
  :look        => "look\n"
  :chat        => "say hi\n"
  :too_long    => "{" ".repeat(513)}\n"
}

test "whatever lines a player leaves unanswered, the table hears within 5s that they've hung up" (
  runs: FewRuns,
) {
  with_server(() => {
    _ = start_game()
    _ = write_bytes("bob", runs.map(run => typed(run.line).repeat(10 * run.tens)).join(""), 1ms)
    close("bob")
    hung_up = checkpoint()
    _ = listen_for("ann", "bob has left.", 5s)
    expect time_since(hung_up) <= 5s
  })
}

test "blank lines get no answer, and leave a seat its whole burst" (before: Count, between: Count) {
  with_server(() => {
    seat(["ann"])
    blank = typed(each(:empty, :spaces, :other_blank))
    burst = blank.repeat(before) + "say hi\n{blank.repeat(between)}".repeat(41)
    expect send("ann", burst) == "<ann> hi\n".repeat(40)
  })
}

const how_to_join_den = "To take a new seat there, type: join NAME den\n"

// ann's bead earns her a point in each round, and then the last turn is hers.
fn lead_to_last_turn() {
  _ = send("ann", "hook a1 on magnet\nhang bead on a1")
  pass_to_last_turn(turns_taken: 1)
}

// The lines from "The game is over." to the winners.
fn ending_in(heard: Str) -> Text {
  rest = heard.cut_text("The game is over.").1 else panic("the game isn't over")
  "The game is over.{rest.cut_text("To play again").0}"
}

test "a player who's cut off as the game ends can read its ending, and gets no seat by it" {
  with_server(() => {
    den = start_game()
    lead_to_last_turn()
    close("bob")
    ending = ending_in(send("ann", "pass"))
    expect ending.starts_with("The game is over. The strengths were:\n  ann: a1 ")
    expect ending.ends_with("Final scores: ann 8, bob 0\nann wins!\n") and ending.count("\n") == 5
    _ = send("ann", "quit")
    _ = send("cy", "join cy den")
    wait(4m)
    expect knock("bob", den.bob) == ending + how_to_join_den
    expect send("bob", den.bob) == ending + how_to_join_den
    expect receive("cy") == ""
    expect send("bob", "join bob den").starts_with("bob sits down at table den. Here now: cy, bob.")
  })
}

test "a player who still has their seat reads the ending on rejoining, until a new game begins" {
  with_server(() => {
    den = start_game()
    lead_to_last_turn()
    ending = ending_in(send("ann", "pass"))
    expect knock("second", den.bob) == "bob is back.\n{ending}"
    expect receive("ann") == "bob is back.\n"
    _ = send("ann", "start")
    back = knock("third", den.bob)
    expect back == "bob is back.\n{send("third", "look")}" and back.contains("Round 1 of 8")
  })
}

// A line that bob can rejoin with, and the last ending that ann read while its code worked.
data Keepsake { line: Text, ending: (Text, scenarios.Checkpoint)? = none }

// What has become of bob at table den, where ann stays. Only his newest code can hold a seat.
data Bob {
  codes: List<Keepsake>,
  connection: Text? = "bob",
  visits: Int = 0,
  has_seat: Bool = true,
  is_playing: Bool = true,
}

fn Bob.act(edit self, edit rng: random.Rng) {
  match rng.below(8) {
    0 => @leave(quits: true)
    1..=2 => @leave(quits: false)
    3 => @join_anew()
    4 => @rejoin(rng.below(@codes.size))
    else => @rejoin(@codes.size - 1)
  }
}

fn Bob.leave(edit self, quits: Bool) {
  connection = @connection.take() else return
  if quits { _ = send(connection, "quit") }
  close(connection)
  @has_seat = @is_playing and not quits
}

fn Bob.join_anew(edit self) {
  if @has_seat or @is_playing { return }
  @codes.push(Keepsake { line: join("bob", "den") })
  @connection = "bob"
  @has_seat = true
}

fn Bob.rejoin(edit self, code: Int) {
  kept = @codes[code]
  _ = receive("ann")

  // A scene only knows when a game ended to within a moment.
  if kept.ending is some((_, at)) and 299s < time_since(at) < 301s { wait(2s) }
  owed = if kept.ending is some((text, at)) and time_since(at) < 5m { text } else { "" }
  @visits += 1
  visit = "visit{@visits}"
  reply = knock(visit, kept.line)
  if not @has_seat or code < @codes.size - 1 {
    expect if owed == "" {
      reply.starts_with(no_such_seat)
    } else {
      reply == owed + how_to_join_den
    }

    expect receive("ann") == ""
    return
  }

  expect reply == "bob is back.\n{if @is_playing { send(visit, "look") } else { owed }}"
  expect receive("ann") == "bob is back.\n"
  if @connection is some(replaced) { close(replaced) }
  @connection = visit
}

fn Bob.finish_game(edit self) {
  loop {
    at = checkpoint()
    heard = send("ann", "pass")
    if heard.contains("The game is over.") {
      if @has_seat { @codes[@codes.size - 1].ending = (ending_in(heard), at) }
      @has_seat = @connection is not none
      @is_playing = false
      return
    }

    if @connection is some(connection) { _ = send(connection, "pass") } else { wait(21s) }
  }
}

test "however a player comes and goes, each of their codes gets just the ending that it's owed" (
  seed: u32,
) {
  with_server(() => {
    den = start_game()
    var rng = random.new(seed), bob = Bob { codes: [Keepsake { line: den.bob }] }
    for _ in 0..4 {
      for _ in 0..rng.below(5) { bob.act(edit rng) }
      bob.finish_game()
      for _ in 0..rng.below(6) {
        wait(Duration.from_seconds(rng.below([5, 200][rng.below(2)])))
        bob.act(edit rng)
      }

      bob.join_anew()
      _ = send("ann", "start")
      bob.is_playing = true
    }
  })
}

test "an ending lasts five minutes, however often it's asked for" {
  with_server(() => {
    den = start_game()
    lead_to_last_turn()
    close("bob")
    ended = checkpoint()
    ending = ending_in(send("ann", "pass"))
    _ = send("ann", "quit")
    wait(299s - time_since(ended))
    expect knock("bob", den.bob) == ending + how_to_join_den
    wait(305s - time_since(ended))
    expect send("bob", den.bob).starts_with(no_such_seat)
  })
}

test "an ending is refused to a wrong code, at another table, and to a player who quit" {
  with_server(() => {
    den = start_game()
    lead_to_last_turn()
    _ = send("bob", "quit")
    ending = ending_in(send("ann", "pass"))
    close("ann")
    wait(1s)
    for i, line in ["rejoin den {"0".repeat(32)}", den.ann.replace(" den ", " main "), den.bob] {
      expect knock("spy{i}", line) == "{no_such_seat} To take a new one, type: join NAME\n"
    }

    expect knock("ann", den.ann) == ending + how_to_join_den
  })
}

test "a game that the clock ends has an ending too, with what its calls paid" {
  with_server(() => {
    den = start_game()
    _ = send("ann", "hook a1 on magnet\nboast a1 14\npass")
    _ = send("bob", "call a1")
    close("bob")
    ending = ending_in(listen_for("ann", "To play again", 30m).text)
    expect ending.contains(" 16 points for the call on a1.\nFinal scores: ")
    expect knock("bob", den.bob) == ending + how_to_join_den
  })
}

test "an ending says nothing of the game that others now play there, even while that waits" {
  with_server(() => {
    den = start_game()
    lead_to_last_turn()
    ending = ending_in(send("ann", "pass"))
    cut_off_both()
    wait(1s)
    _ = desert_game("den")
    wait(1s)
    expect knock("bob", den.bob) == ending + how_to_join_den
    expect send("bob", "join bob den").starts_with("! That table's game is waiting")
  })
}

test "a player who rejoins just as the last turn is passed reads the ending once" {
  with_server(() => {
    den = start_game()
    lead_to_last_turn()
    if each(true, false) { close("bob") }
    (heard, back) =
      simulate(only: [], () => tasks.all(() => send("ann", "pass"), () => send("new", den.bob)))
    expect back.count(ending_in(heard)) == 1
  })
}
