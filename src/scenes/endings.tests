// What `rejoin` tells a player whose game has ended.
import random
import tasks
import server/scenarios { checkpoint, close, wait }
import ../main { with_server }
import ./helpers {
  cut_off_both, desert_game, join, knock, listen_for, no_such_seat, pass_to_last_turn, receive,
  send, start_game, time_since,
}

with scenarios

const how_to_join_den = "To take a new seat there, type: join NAME den\n"

// ann's bead earns her a point in each round, and then the last turn is hers.
fn lead_to_last_turn() {
  _ = send("ann", "hook a1 on magnet\nhang bead on a1")
  pass_to_last_turn(turns_taken: 1)
}

// The lines from "The game is over." to the winners.
fn ending_in(heard: Str) -> Text {
  rest = heard.cut_text("The game is over.").1 else panic("the game isn't over")
  "The game is over.{rest.cut_text("To play again").0}"
}

test "a player who's cut off as the game ends can read its ending, and gets no seat by it" {
  with_server(() => {
    den = start_game()
    lead_to_last_turn()
    close("bob")
    ending = ending_in(send("ann", "pass"))
    expect ending.starts_with("The game is over. The strengths were:\n  ann: a1 ")
    expect ending.ends_with("Final scores: ann 8, bob 0\nann wins!\n") and ending.count("\n") == 5
    _ = send("ann", "quit")
    _ = send("cy", "join cy den")
    wait(4m)
    expect knock("bob", den.bob) == ending + how_to_join_den
    expect send("bob", den.bob) == ending + how_to_join_den
    expect receive("cy") == ""
    expect send("bob", "join bob den").starts_with("bob sits down at table den. Here now: cy, bob.")
  })
}

test "a player who still has their seat reads the ending on rejoining, until a new game begins" {
  with_server(() => {
    den = start_game()
    lead_to_last_turn()
    ending = ending_in(send("ann", "pass"))
    expect knock("second", den.bob) == "bob is back.\n{ending}"
    expect receive("ann") == "bob is back.\n"
    _ = send("ann", "start")
    back = knock("third", den.bob)
    expect back == "bob is back.\n{send("third", "look")}" and back.contains("Round 1 of 8")
  })
}

test "an ending lasts five minutes, however often it's asked for" {
  with_server(() => {
    den = start_game()
    lead_to_last_turn()
    close("bob")
    ended = checkpoint()
    ending = ending_in(send("ann", "pass"))
    _ = send("ann", "quit")
    wait(299s - time_since(ended))
    expect knock("bob", den.bob) == ending + how_to_join_den
    wait(305s - time_since(ended))
    expect send("bob", den.bob).starts_with(no_such_seat)
  })
}

test "an ending is refused to a wrong code, at another table, and to a player who quit" {
  with_server(() => {
    den = start_game()
    lead_to_last_turn()
    _ = send("bob", "quit")
    ending = ending_in(send("ann", "pass"))
    close("ann")
    wait(1s)
    for i, line in ["rejoin den {"0".repeat(32)}", den.ann.replace(" den ", " main "), den.bob] {
      expect knock("spy{i}", line) == "{no_such_seat} To take a new one, type: join NAME\n"
    }

    expect knock("ann", den.ann) == ending + how_to_join_den
  })
}

test "a game that the clock ends has an ending too, with what its calls paid" {
  with_server(() => {
    den = start_game()
    _ = send("ann", "hook a1 on magnet\nboast a1 14\npass")
    _ = send("bob", "call a1")
    close("bob")
    ending = ending_in(listen_for("ann", "To play again", 30m).text)
    expect ending.contains(" 16 points for the call on a1.\nFinal scores: ")
    expect knock("bob", den.bob) == ending + how_to_join_den
  })
}

test "an ending says nothing of the game that others now play there, even while that waits" {
  with_server(() => {
    den = start_game()
    lead_to_last_turn()
    ending = ending_in(send("ann", "pass"))
    cut_off_both()
    wait(1s)
    _ = desert_game("den")
    wait(1s)
    expect knock("bob", den.bob) == ending + how_to_join_den
    expect send("bob", "join bob den").starts_with("! That table's game is waiting")
  })
}

test "a player who rejoins just as the last turn is passed reads the ending once" {
  with_server(() => {
    den = start_game()
    lead_to_last_turn()
    if each(true, false) { close("bob") }
    (heard, back) =
      simulate(only: [], () => tasks.all(() => send("ann", "pass"), () => send("new", den.bob)))
    expect back.count(ending_in(heard)) == 1
  })
}

// A line that bob can rejoin with, and the last ending that ann read while its code worked.
data Keepsake { line: Text, ending: (Text, scenarios.Checkpoint)? = none }

// What has become of bob at table den, where ann stays. Only his newest code can hold a seat.
data Bob {
  codes: List<Keepsake>,
  connection: Text? = "bob",
  visits: Int = 0,
  has_seat: Bool = true,
  is_playing: Bool = true,
}

fn Bob.act(edit self, edit rng: random.Rng) {
  match rng.below(8) {
    0 => @leave(quits: true)
    1..=2 => @leave(quits: false)
    3 => @join_anew()
    4 => @rejoin(rng.below(@codes.size))
    else => @rejoin(@codes.size - 1)
  }
}

fn Bob.leave(edit self, quits: Bool) {
  connection = @connection.take() else return
  if quits { _ = send(connection, "quit") }
  close(connection)
  @has_seat = @is_playing and not quits
}

fn Bob.join_anew(edit self) {
  if @has_seat or @is_playing { return }
  @codes.push(Keepsake { line: join("bob", "den") })
  @connection = "bob"
  @has_seat = true
}

fn Bob.rejoin(edit self, code: Int) {
  kept = @codes[code]
  _ = receive("ann")

  // A scene only knows when a game ended to within a moment.
  if kept.ending is some((_, at)) and 299s < time_since(at) < 301s { wait(2s) }
  owed = if kept.ending is some((text, at)) and time_since(at) < 5m { text } else { "" }
  @visits += 1
  visit = "visit{@visits}"
  reply = knock(visit, kept.line)
  if not @has_seat or code < @codes.size - 1 {
    expect if owed == "" {
      reply.starts_with(no_such_seat)
    } else {
      reply == owed + how_to_join_den
    }

    expect receive("ann") == ""
    return
  }

  expect reply == "bob is back.\n{if @is_playing { send(visit, "look") } else { owed }}"
  expect receive("ann") == "bob is back.\n"
  if @connection is some(replaced) { close(replaced) }
  @connection = visit
}

fn Bob.finish_game(edit self) {
  loop {
    at = checkpoint()
    heard = send("ann", "pass")
    if heard.contains("The game is over.") {
      if @has_seat { @codes[@codes.size - 1].ending = (ending_in(heard), at) }
      @has_seat = @connection is not none
      @is_playing = false
      return
    }

    if @connection is some(connection) { _ = send(connection, "pass") } else { wait(21s) }
  }
}

test "however a player comes and goes, each of their codes gets just the ending that it's owed" (
  seed: u32,
) {
  with_server(() => {
    den = start_game()
    var rng = random.new(seed), bob = Bob { codes: [Keepsake { line: den.bob }] }
    for _ in 0..4 {
      for _ in 0..rng.below(5) { bob.act(edit rng) }
      bob.finish_game()
      for _ in 0..rng.below(6) {
        wait(Duration.from_seconds(rng.below([5, 200][rng.below(2)])))
        bob.act(edit rng)
      }

      bob.join_anew()
      _ = send("ann", "start")
      bob.is_playing = true
    }
  })
}
