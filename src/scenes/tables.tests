// Coming in at the door, and sitting down at a table.
import tasks
import server/scenarios { close, wait, write_bytes }
import ../main { with_server }
import ./helpers { receive, seat, send, start_game }

with scenarios

test "players at a table hear each other, and other tables don't" {
  with_server(() => {
    expect receive("ann")
      == "Welcome to One More Paperclip. Type rules, help, or to sit down: join NAME\n"
    seat(["ann"])
    _ = send("bob", "join Bob\r")
    expect receive("ann") == "bob sits down at table main. Here now: ann, bob.\n"
    expect send("cy", "join cy den").contains("cy sits down at table den. Here now: cy.\n")

    expect send("ann", "say Hello") == "<ann> Hello\n"
    expect receive("bob") == "<ann> Hello\n"
    expect receive("cy") == ""
  })
}

test "a name is free again once its player quits or hangs up" {
  with_server(() => {
    seat(["ann", "bob"])
    expect send("other", "join bob").ends_with("! Someone at that table has that name.\n")
    if each(true, false) { expect send("bob", "quit") == "Goodbye.\n" } else { close("bob") }
    expect receive("ann") == "bob has left.\n"
    expect send("other", "join bob").contains("Here now: ann, bob.\n")
  })
}

test "of six who join at once, five get a seat" {
  with_server(() => {
    replies = simulate(only: [], () => tasks.map_index(6, i => send("p{i}", "join p{i}")))
    expect replies.count(reply => reply.contains("sits down")) == 5
    expect replies.count(reply => reply.contains("! That table is full.")) == 1
  })
}

test "a table is cleared when its last player leaves" {
  with_server(() => {
    _ = start_game()
    _ = send("ann", "quit")
    _ = send("bob", "quit")
    expect send("cy", "join cy den").contains("Here now: cy.\n")
  })
}

test "a bad line ends a connection at the door, but not at a table" {
  with_server(() => {
    expect write_bytes("stranger", "EHLO there\njoin ann\n", 1s).is_closed()
    seat(["ann"])
    expect send("ann", "dance").starts_with("! That isn't a command.")
    expect send("ann", "\nsay still here") == "<ann> still here\n"
  })
}

test "a slip at the door is still told how to join" {
  with_server(() => {
    expect send("ann", each("hook a1", "say")).contains("\n! Connect again, and type: join NAME")
  })
}

test "at the door, quitting, a long line or ten minutes of silence ends a connection" {
  with_server(() => {
    seat(["ann"])
    expect send("one", "\nquit").ends_with("Goodbye.\n")
    expect send("two", "x".repeat(513)).ends_with("! That line is too long.\n")
    _ = receive("three")
    wait(9m)
    expect receive("three") == ""
    wait(1m)
    expect receive("three") == "You were silent for too long.\n"
    expect send("ann", "say still here") == "<ann> still here\n"
  })
}

test "the help and the rules can be read with or without a seat" {
  with_server(() => {
    if each(true, false) { seat(["ann"]) }
    expect send("ann", "help").contains("hook a1 on magnet")
    expect send("ann", "rules").contains("bead 1g, bell 2g, key 3g, anchor 4g")
    expect send("ann", "help").contains("call b2")
    expect send("ann", "help").contains("  forecast  ")
    rules = send("ann", "rules")
    expect rules.contains("A boast earns 2 points") and rules.contains("A call bets that")
  })
}
