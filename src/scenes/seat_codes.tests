// Who gets a seat back by `rejoin`, and what they see there.
import tasks
import server/scenarios { close, wait, write_bytes }
import ../main { with_server }
import ./helpers { code_in, join, knock, receive, rest_of_line, seat, send, start_game }

with scenarios

test "only the seat code brings a player back to their secrets" {
  with_server(() => {
    den = start_game()
    close("ann")
    expect send("spy", "join ann den").contains("! That table is in the middle of a game.")
    expect send("spy", "rejoin den {"0".repeat(32)}").starts_with("! No seat there")
    expect send("spy", den.ann.replace(" den ", " main ")).starts_with("! No seat there")

    wait(15s)
    expect rest_of_line(send("ann", den.ann), "Your clips: ") == den.clips
    _ = send("ann", "pass")
    expect receive("bob").starts_with("ann has left.\nann is back.\nann passes.\n")
  })
}

test "a part of a seat code isn't enough" {
  with_server(() => {
    rejoin = start_game().ann
    guess =
      each(rejoin[..rejoin.size - 1], rejoin[..rejoin.size - 31], "{rejoin}0", "rejoin den ann")
    expect send("spy", guess).contains("! No seat there")
    expect receive("ann") == ""
  })
}

test "the line for rejoining works in upper case, code and all" {
  with_server(() => {
    den = start_game()
    view = send("bob", "look")
    expect view.contains("Your clips: b1 ")
    expect knock("new", den.bob.upper_ascii()) == "bob is back.\n{view}"
  })
}

test "a player who has a seat can't join or rejoin, and keeps that seat" {
  with_server(() => {
    den = start_game()
    for line in ["join ann den", den.ann] {
      expect send("ann", line) == "! That isn't a command. For examples, type: help\n"
    }

    expect rest_of_line(send("ann", "look"), "Your clips: ") == den.clips
    expect receive("bob") == ""
  })
}

test "quitting gives up the seat code" {
  with_server(() => {
    den = start_game()
    _ = send("ann", "quit")
    expect send("again", den.ann).contains("! No seat there")
  })
}

test "a seat code is only sent to its player" {
  with_server(() => {
    seat(["ann"])
    rejoin = join("bob")
    _ = send("bob", "start")
    _ = send("bob again", rejoin)
    expect not (send("ann", "look") + send("cy", "join bob")).contains(code_in(rejoin))
  })
}

test "a seat code is new each time, even for the same name at the same table" {
  with_server(() => {
    codes = List.filled_by(3, _ => {
      code = code_in(join("ann"))
      close("ann")
      wait(1s)
      code
    })

    expect Set.of(codes).size == 3 and codes.all(code => code.size == 32)
  })
}

test "each connection only sees its own seat's clips, after seats shift and players rejoin" {
  with_server(() => {
    _ = send("eve", "join eve den")
    seat(["zed"])
    names = ["ann", "bob", "cy"]
    rejoins = names.map(name => join(name))
    close("zed")
    wait(1s)
    _ = send("ann", "start")
    for at, name in names {
      letter = "abc"[at..=at]
      looked = send(name, "look")
      back = send("{name} again", rejoins[at])
      expect looked.count("Your clips: {letter}1 ") == looked.count("Your clips: ")
      expect back.count("Your clips: ") == 1
      expect rest_of_line(back, "Your clips: ") == rest_of_line(looked, "Your clips: ")
      expect rejoins.all(rejoin => not (looked + back).contains(code_in(rejoin)))
    }

    expect receive("eve") == ""
  })
}

test "a connection that has lost its seat can't play from it, or free it" {
  with_server(() => {
    den = start_game()

    // After a full burst, the pass waits 200 ms for the rate limit. The seat changes hands by then.
    wait(1s)
    _ = write_bytes("ann", "dance\n".repeat(40) + "pass\n", 50ms)
    _ = send("new", den.ann)
    wait(5s)
    expect receive("bob") == "ann is back.\n"
    expect send("new", "pass").starts_with("ann passes.\n")
  })
}

test "of the connections that claim a seat at once, just one keeps it" {
  with_server(() => {
    den = start_game()
    replies = simulate(only: [], () => tasks.map_index(3, i => send("new{i}", den.ann)))
    expect replies.count(reply => not reply.contains("from somewhere else")) == 1
    expect receive("ann") == "You've rejoined from somewhere else.\n"
    expect receive("bob") == "ann is back.\n".repeat(3)
  })
}
