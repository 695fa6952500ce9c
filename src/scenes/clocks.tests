// How long a turn lasts, and how long a game waits once everyone is cut off.
import tasks
import server/scenarios { checkpoint, close, wait }
import ../main { with_server }
import ./helpers {
  cut_off_both, desert_game, listen_for, no_such_seat, receive, rest_of_line, seat, send,
  start_game, time_since,
}

with scenarios

test "a turn is passed when its time is up, and a new clip or a boast buys no more" {
  with_server(["--turn-time", "60s"], () => {
    seat(["ann", "bob"])
    expect send("ann", "start").contains("Your turn (60s)")
    wait(58s)
    expect send("ann", "hook a1 on magnet\nboast a1 9").ends_with("strength is 9.\n")
    wait(3s)
    expect receive("ann") == "ann is out of time.\nann passes.\nIt's bob's turn.\n"
    wait(55s)
    expect receive("ann") == ""
  })
}

test "chat, a look, the help and the rules buy no time" {
  with_server(() => {
    den = start_game()
    den.wait_until(100s)
    _ = send("ann", each("say hi", "look", "help", "rules"))
    expect 120s <= listen_for("bob", "ann passes.").time_after(den.began) <= 121s
  })
}

test "a game goes on without a player who quits, and their seat is freed when it ends" {
  with_server(["--turn-time", "60s"], () => {
    _ = start_game()
    _ = send("ann", "hook a1 on magnet\nquit")
    wait(1s)
    expect receive("bob").contains("ann has left.\nann is away.\nann passes.\nIt's bob's turn.\n")
    _ = send("bob", "hang bead on a1")
    wait(8m)
    expect receive("bob").contains("Final scores: ann 0, bob 8\nbob wins!\n")
    expect send("cy", "join cy den").contains("Here now: bob, cy.\n")
    expect send("bob", "start").contains("Your clips: a1 ")
  })
}

test "a turn waits 20 seconds for a player who was cut off, who can still return" {
  with_server(() => {
    den = start_game()
    close("ann")
    wait(21s)
    expect receive("bob").contains("ann is away.\nann passes.\n")
    expect send("ann", den.ann).ends_with("It's bob's turn.\n")
  })
}

test "a player who's cut off partway through their turn has 20 seconds to return" {
  with_server(() => {
    den = start_game()
    den.wait_until(30s)
    close("ann")
    heard = listen_for("bob", "ann passes.")
    expect heard.text.starts_with("ann has left.\nann is away.\nann passes.\n")
    expect 50s <= heard.time_after(den.began) <= 51s
  })
}

test "a player who returns in time has until the turn's usual end" {
  with_server(() => {
    den = start_game()
    den.wait_until(30s)
    close("ann")
    den.wait_until(45s)
    _ = send("ann", den.ann)
    heard = listen_for("bob", "ann passes.")
    expect heard.text.starts_with("ann has left.\nann is back.\nann is out of time.\nann passes.\n")
    expect 120s <= heard.time_after(den.began) <= 121s
  })
}

test "being cut off again and again doesn't take a turn past its usual end" {
  with_server(() => {
    den = start_game()
    den.wait_until(100s)
    close("ann")
    den.wait_until(110s)
    _ = send("ann", den.ann)
    den.wait_until(115s)
    close("ann")
    heard = listen_for("bob", "ann passes.")
    expect heard.text.contains("ann is back.\nann has left.\nann is away.\nann passes.\n")
    expect 120s <= heard.time_after(den.began) <= 121s
  })
}

test "a game waits as it was, when everyone is cut off" {
  with_server(() => {
    den = start_game()
    before = send("ann", "hook a1 on magnet\nlook").cut_text("or pass.\n").1 else panic("no view")
    cut_off_both()
    wait(4m)
    back = send("ann", den.ann)
    expect back.ends_with("ann is back.\n{before}")
    expect back.contains("--- Round 1 of 8 ---\n[MAGNET]\n  `- ann's a1 ")
    expect den.clips.ends_with(rest_of_line(back, "Your clips: "))
    expect back.ends_with("Scores: ann 0, bob 0\nIt's ann's turn.\n")
    expect send("ann", "hook a2 on a1").starts_with("! Only one more paperclip a turn.")
    expect send("ann", "hang bead on a1").starts_with("ann hangs the bead on ann's a1.\n")
  })
}

test "a waiting game keeps strangers out, and frees its table after five minutes" {
  with_server(() => {
    den = start_game()
    cut_off_both()
    wait(4m)
    expect send("cy", "join cy den").ends_with(
      "! That table's game is waiting for its players. Rejoin, or try another: join NAME TABLE\n"
    )
    expect send("cy", "rejoin den abc").starts_with(no_such_seat)
    wait(65s)
    expect send("ann", den.ann).contains(no_such_seat)
    expect send("cy", "join cy den").contains("Here now: cy.\n")
  })
}

test "the turn begins again when the first player returns to a waiting game" {
  with_server(() => {
    den = start_game()
    den.wait_until(100s)
    cut_off_both()
    wait(3m)
    returned = checkpoint()
    _ = send("bob", den.bob)
    heard = listen_for("bob", "ann passes.")
    expect heard.text.starts_with("ann is away.\nann passes.\n")
    expect 20s <= heard.time_after(returned) <= 21s
  })
}

test "a game waits for a player who was cut off, but not for those who quit" {
  with_server(() => {
    den = start_game()
    close("ann")
    _ = send("bob", "quit")
    wait(1m)
    expect send("bob", den.bob).contains(no_such_seat)
    expect rest_of_line(send("ann", den.ann), "Your clips: ") == den.clips
    _ = send("ann", "quit")
    expect send("cy", "join cy den").contains("Here now: cy.\n")
  })
}

test "at most 1,000 games wait, and no newcomer pushes one out" {
  set_time_limit(120s)
  with_server(() => {
    den = start_game()
    cut_off_both()
    rejoins = List.filled_by(1000, i => desert_game("table{i}"))
    expect send("last", rejoins[999]).contains(no_such_seat)
    expect send("last but one", rejoins[998]).contains("one is back.\n")
    expect rest_of_line(send("ann", den.ann), "Your clips: ") == den.clips
    expect time_since(den.began) < 5m
  })
}

test "when players and strangers come to a waiting game at once, just the players get in" {
  with_server(() => {
    den = start_game()
    cut_off_both()
    wait(4m)
    lines = [den.ann, "join cy den", den.bob, "rejoin den abc"]
    replies = simulate(only: [], () => tasks.map_index(4, i => send("new{i}", lines[i])))
    expect replies[0].contains("Your clips: a1 ") and replies[2].contains("Your clips: b1 ")
    expect replies[1].contains("! That table") and replies[3].contains(no_such_seat)

    // The wait has ended, so its five minutes no longer count.
    wait(90s)
    expect send("new0", "pass").contains("ann passes.\n")
  })
}
