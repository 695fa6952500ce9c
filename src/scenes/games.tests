// Playing a game: turns, slips, calls and forecasts.
import tasks
import server/scenarios { checkpoint, wait, write_bytes }
import ../main { with_server }
import ./helpers {
  cut_off_both, listen_for, pass_to_last_turn, receive, rest_of_line, seat, send, start_game,
}

with scenarios

test "a game needs two players, and takes no more once it has begun" {
  with_server(() => {
    seat(["ann"])
    expect send("ann", "start") == "! A game needs at least two players.\n"
    expect send("ann", each("pass", "look", "boast a1 9", "call b1"))
      .starts_with("! No game is being played.")
    seat(["bob"])
    expect send("ann", "start").contains("Your turn")
    expect send("ann", "start") == "! The game has already started.\n"
    expect send("cy", "join cy").contains("! That table is in the middle of a game.")
  })
}

test "hook and hang mean the same, and so do on, onto and to" {
  with_server(() => {
    _ = start_game()
    for (name, line, told) in [
      ("ann", "hang a1 onto magnet", "ann hooks a1 on the magnet."),
      ("ann", "hook bead to a1", "ann hangs the bead on ann's a1."),
      ("bob", "pass", "bob passes.\nRound 1 pays ann 1, bob 0."),
    ] {
      expect send(name, line).starts_with("{told}\n")
      expect receive(if name == "ann" { "bob" } else { "ann" }).starts_with("{told}\n")
    }
  })
}

test "a game is played to its end, and another can follow" {
  with_server(() => {
    _ = start_game()
    _ = send("ann", "hook a1 on magnet\nhang bell on a1")
    pass_to_last_turn(turns_taken: 1)
    ending = send("ann", "pass")
    expect ending.contains("The game is over. The strengths were:\n  ann: a1 ")
    expect ending.contains("Final scores: ann 16, bob 0\nann wins!\n")
    expect send("bob", "start\nlook").contains("(nothing hangs here)")
  })
}

test "three players who pass all 27 turns share the win" {
  with_server(() => {
    seat(["ann", "bob", "cy"])
    _ = send("ann", "start")
    pass_to_last_turn(turns_taken: 0, names: ["ann", "bob", "cy"], rounds: 9)
    for heard in [send("bob", "pass"), receive("ann"), receive("cy")] {
      expect heard.contains(
        "\nFinal scores: ann 0, bob 0, cy 0\nann and bob and cy share the win!\n"
      )
    }
  })
}

test "each game has a new deal" {
  with_server(() => {
    den = start_game()
    pass_to_last_turn(turns_taken: 0)
    _ = send("ann", "pass")
    expect rest_of_line(send("ann", "start"), "Your clips: ") != den.clips
  })
}

test "when everyone plays at once, turns are still taken in order" {
  with_server(() => {
    names = ["ann", "bob", "cy"]
    seat(["ann", "bob", "cy", "di"])
    _ = send("di", "start")
    replies = simulate(only: [], () => tasks.map(names, name => send(name, "pass")))
    accepted = replies.count(reply => not reply.contains("! It isn't your turn."))
    heard = receive("di")
    passes = heard.lines().filter_map(line => line.strip_suffix(" passes."))
    expect accepted >= 1 and passes == names[..accepted]
  })
}

test "a slip in a command gets an example of it, which only its player reads" {
  with_server(() => {
    _ = start_game()
    slips = [
      ("boast a1 17", "To claim a strength from 2 to 16, type something like: boast a1 12"),
      ("hook a1", "To add a clip, type something like: hook a1 on magnet"),
      ("hang key on ann's a1", "To add a charm, type something like: hang key on a1"),
      ("move a1", "To move a branch or a charm, type something like: move a1 to magnet"),
      ("call", "To bet that a rival's boast is a lie, type something like: call b1"),
      ("say", "Chat can't be empty or hold control characters. Type something like: say hello"),
      ("dance", "That isn't a command. For examples, type: help"),
    ]

    for (line, refusal) in slips { expect send("ann", line) == "! {refusal}\n" }
    expect receive("bob") == ""
    expect send("ann", "look").ends_with("It's ann's turn.\n")
  })
}

test "a call buys no time, outlasts a wait, and ends with its game" {
  with_server(() => {
    den = start_game()
    _ = send("ann", "hook a1 on magnet\nboast a1 14")
    began = checkpoint()
    _ = send("ann", "hang bell on a1")
    wait(100s)
    expect send("bob", "call a1").ends_with("bob calls ann's bluff on a1, for 16 points.\n")
    expect 120s <= listen_for("bob", "bob passes.").time_after(began) <= 121s

    cut_off_both()
    wait(1m)
    expect send("bob", den.bob).contains("\nOpen calls: bob on a1 for 16\nScores: ann 4, bob 0\n")
    _ = send("ann", den.ann)
    pass_to_last_turn(turns_taken: 2)
    expect send("ann", "pass").count(" 16 points for the call on a1.\n") == 1

    next_game = send("ann", "start\nhook a1 on magnet\nhang bell on a1\nlook")
    expect not next_game.contains("boasted") and not next_game.contains("Open calls")
    expect send("bob", "call a1").ends_with("! There's been no boast about that clip.\n")
  })
}

test "when rivals call a boast at once, just one call is taken" {
  with_server(() => {
    seat(["ann", "bob", "cy", "di"])
    _ = send("ann", "start\nhook a1 on magnet\nboast a1 9\npass")
    lines = "call a1\ncall a1\npass"
    _ = simulate(only: [], () => tasks.map(["bob", "cy", "di"], name => send(name, lines)))
    heard = send("ann", "look")
    expect heard.count(" calls ann's bluff") == 1 and heard.contains("calls: bob on a1 for 16\n")
  })
}

test "a forecast is only read by whoever asked, and is refused as a look is" {
  with_server(() => {
    expect send("one", "forecast") == send("two", "look")
    expect write_bytes("three", "forecast\n", 1s).is_closed()
    seat(["ann", "bob"])
    no_game = send("ann", "look")
    expect no_game.starts_with("! No game") and send("ann", "forecast") == no_game

    _ = send("ann", "start")
    _ = receive("bob")
    expect send("bob", "FORECAST") == "On course for: ann 0, bob 0\n"
    for more in ["now", "a1 magnet", "a1 on magnet"] {
      expect send("bob", "forecast {more}") == send("bob", "look {more}")
    }

    expect receive("ann") == ""
    pass_to_last_turn(turns_taken: 0)
    expect send("ann", "pass").contains("The game is over.")
    expect send("ann", "forecast") == no_game
  })
}

test "a forecast buys no time" {
  with_server(() => {
    _ = start_game()
    began = checkpoint()
    _ = send("ann", "pass")
    wait(100s)
    expect send("bob", "forecast").ends_with("\nOn course for: ann 0, bob 0\n")
    expect 120s <= listen_for("bob", "bob passes.").time_after(began) <= 121s
  })
}

test "when everyone asks for a forecast as turns are passed, each reads just their own" {
  with_server(() => {
    seat(["ann", "bob", "cy"])
    _ = send("ann", "start\nhook a1 on magnet\nhang bell on a1")
    lines = "forecast\npass\nforecast\npass\nforecast"
    replies = simulate(only: [], () => tasks.map(["ann", "bob", "cy"], name => send(name, lines)))
    for reply in replies {
      expect reply.count("On course") == 3
      expect reply.count("On course for: ann 18, bob 0, cy 0\n") == 3
    }
  })
}
