# One More Paperclip

A bluffing game for 2 to 5 players, on a branching chain of paperclips that dangles from a magnet. You know the strength of only your own clips, and you score for hanging low.

## Running it

    stet build
    tmp/main --listen 127.0.0.1:9000

Each player connects with any line-by-line client, such as `nc 127.0.0.1 9000`, and types `join NAME`. Once everyone is there, one of them types `start`. A turn is passed after two minutes, unless the server is given something like `--turn-time 5m`. Games are kept in memory, and end if the server stops.

## The rules

- You have six **clips** of 1g each. The first player's are a1 to a6, the second's b1 to b6, and so on. Each has a random, secret **strength** from 2 to 16.
- You have four **charms**: a bead (1g), a bell (2g), a key (3g) and an anchor (4g). They hang from clips, and nothing hangs from them.
- **On your turn** you may hook one more paperclip onto the magnet or anyone's clip. Then hang a charm, or move a piece of yours with everything beneath it, or pass.
- You may **boast** of each of your clips once, at any time, and you may lie.
- A clip's **load** is the weight of everything beneath it. If that's more than its strength, it **opens**, shows its strength and is out of the game. The lowest opens first and loads are recounted, which may save those above. All else that falls goes back to its owner's hand.
- If your play opens a clip, your turn ends and you **lose its load in points**. They go to the clip's owner, unless that's you. So a weak clip with a good story is a trap.
- After each round, every hanging charm **earns its grams times the number of clips above it**.
- The lead rotates each round. A game has 8 rounds, or 9 for three players and 10 for five, so that everyone leads equally often. Then all strengths are revealed, and the highest score wins. A tie is shared.

| Type | To |
|-|-|
| `join ann`, `join ann den` | sit at the table called main, or at one that you name |
| `start` | begin a game |
| `hook a1 on magnet` | add a clip |
| `hang key on a1` | add a charm |
| `move a1 to b2`, `move key to b2` | move a branch, or a charm |
| `pass` | end your turn |
| `boast a1 12` | claim a strength |
| `look` | see the chain, your hand and the scores |
| `say trust me` | talk to the table |
| `rejoin main CODE` | return to a game, with the code that you were given on joining |
| `help`, `rules`, `quit` | see the commands, see the rules, or leave |

Here bob is about to believe ann. `6+` means that her clip has been seen to bear 6g, and `?` would mean that it hasn't proved anything yet.

    [MAGNET]
      `- ann's a1          load 6g    strength 6+ (boasted 14)
         |- ann's key      weighs 3g  earns 3
         `- bob's b1       load 2g    strength 9
            `- bob's bell  weighs 2g  earns 4

He types `hang anchor on b1`:

    bob hangs the anchor on bob's b1.
    SNAP! ann's a1 opens under 10g. Its strength was 7.
      What fell: ann's key, bob's b1, bob's bell, bob's anchor.
      bob pays ann 10 points.
      Fell unopened, which proves: b1 bears 6g.
      So ann LIED in boasting that a1's strength is 14.

## What's proved

These hold for every call that returns. It isn't proved that nothing panics, but a panic in a command leaves the game as it was, and only ends that connection.

- A clip's load is exactly the weight of everything beneath it.
- A clip only opens if its load at that moment is more than its strength, and no lower clip is overloaded. Just what's beneath it falls with it, and no play leaves a clip overloaded.
- Asking what a player knows of a rival's clip gives its strength only once it has opened or the last turn has been taken. Until then the answer depends only on the record of what it has borne. That the server sends each player no more than this is only tested.
- Any strength or minimum that's given as known is true. Judging a boast by what's known never calls the truth a lie, or a lie the truth.
- No seat plays out of turn or picks up another's piece, a refused play changes nothing, and the seat to play can always pass.
- Moving a branch loses nothing and rehooks only its top piece. Nothing ever hangs from a clip that isn't on the chain.
- A charm earns more when it's deeper. In a play where nothing falls, a score changes only if the round ends, and then by what that player's charms earn.

## What's only tested

- **Secrecy on the wire.** Random games are replayed with other strengths for the rivals' closed clips, and a player has to read exactly the same text.
- **The exact points** for charms and falls, and when a turn ends. Random games are compared with a plain model.
- **The rest,** by examples: which other plays are refused, the order of turns, the winner, parsing, wording, matching a connection to its seat, seat codes, the turn clock, and players who act at once. test/run.py plays 40 five-player games at once against the built server.

## The code

The rules are in src/piece, chain, strengths, boast and game. The words are in command, picture, narration and help. game_table joins those for one table, lobby holds the tables, and talk and outbox serve each connection.
