# One More Paperclip

One More Paperclip is a bluffing game for 2 to 5 players, and this program is its server. Players connect over TCP with any line-by-line client, such as `nc`.

They take turns hooking paperclips and small charms onto a branching chain that dangles from a magnet. The lower a charm hangs, the more it earns, but a clip that carries too much opens and drops everything beneath it. You know the strength of only your own clips, and you may lie about them.

## Running it

Build the server with the Stet toolchain, and tell it where to listen:

    stet build
    tmp/main --listen 127.0.0.1:9000

It prints `listening on 127.0.0.1:9000`, and runs until you stop it. A turn is passed after two minutes, unless you add something like `--turn-time 5m`. Games are kept in memory, and end if the server stops.

## A first game

With the server running, open a terminal for ann and another for bob, and run `nc 127.0.0.1 9000` in each. Then type these lines in order. Each player also reads some other lines, such as a picture of the chain and their hand when their turn begins.

| Who | Types | And both read |
|-|-|-|
| ann | `join ann` | (Only ann is here so far.) |
| bob | `join bob` | `bob sits down at table main. Here now: ann, bob.` |
| ann | `start` | `ann starts the game.` |
| ann | `hook a1 on magnet` | `ann hooks a1 on the magnet.` |
| ann | `boast a1 14` | `ann boasts that a1's strength is 14.` |
| ann | `hang bead on a1` | `ann hangs the bead on ann's a1.` |
| bob | `hook b1 on magnet` | `bob hooks b1 on the magnet.` |
| bob | `hang bell on b1` | `bob hangs the bell on bob's b1.` |

That ends the first round, and both read:

    Round 1 pays ann 3, bob 2.
    Scores: ann 3, bob 2
    --- Round 2 of 8 ---
    It's bob's turn.

ann's bead earns 1 point and her boast earns 2, even if it's a lie. bob's bell earns 2. The strengths are dealt at random, but this round always goes the same way, since even the weakest clip bears 2g. From here on, a heavier load is a gamble. Type `help` for the commands, or `rules` for the rules.

## The rules

- You have six **clips** of 1g each. The first player's are a1 to a6, the second's b1 to b6, and so on. Each has a random, secret **strength** from 2 to 16.
- You have four **charms**: a bead (1g), a bell (2g), a key (3g) and an anchor (4g). They hang from clips, and nothing hangs from them.
- **On your turn** you may hook one more paperclip onto the magnet or anyone's clip. Then hang a charm, or move a piece of yours with everything beneath it, or pass.
- You may **boast** of each of your clips once, at any time, and you may lie. Only an exact boast is true.
- A clip's **load** is the weight of everything beneath it. If that's more than its strength, it **opens**, shows its strength and is out of the game. The lowest opens first and loads are recounted, which may save those above. All else that falls goes back to its owner's hand.
- If your play opens a clip, your turn ends and you **lose its load in points**. They go to the clip's owner, unless that's you. So a weak clip with a good story is a trap.
- After each round, every hanging charm **earns its grams times the number of clips above it**.
- After each round, a **boast earns 2 points** if its clip is on the chain with something beneath it, and the table can't yet tell that it's a lie. The number boasted makes no difference. A round's last play counts before the round is paid, and the last round is paid as if the strengths weren't yet revealed.
- On your turn, before or after hooking a clip, you may **call** a boast about a rival's clip on the chain, unless it's known to be a lie or has been called before. That bets that it's a lie, for a stake of **2 points for each round left**, counting this one. You may call several. A call doesn't end your turn or give it more time, doesn't stop the boast from earning, and can't be taken back.
- A call is **settled** as soon as the table can tell: when its clip opens, or is proved to bear more than was boasted, or the game ends. Whoever was wrong pays the stake to whoever was right, on top of any payment for a fall. Until then it stays open, even if the clip falls back to the hand or either player leaves.
- The lead rotates each round. A game has 8 rounds, or 9 for three players and 10 for five, so that everyone leads equally often. Then all strengths are revealed, and the highest score wins. A tie is shared.

## The commands

| Type | To |
|-|-|
| `join ann`, `join ann den` | sit at the table called main, or at one that you name |
| `start` | begin a game |
| `hook a1 on magnet` | add a clip |
| `hang key on a1` | add a charm |
| `move a1 to b2`, `move key to b2` | move a branch, or a charm |
| `pass` | end your turn |
| `boast a1 12` | claim a strength |
| `call b2` | bet that a rival's boast is a lie |
| `look` | see the chain, your hand, the open calls and the scores |
| `forecast` | see the final scores if every turn from here is passed |
| `say trust me` | talk to the table |
| `rejoin main CODE` | return to a game, or read how it ended, with the code that you were given on joining |
| `help`, `rules`, `quit` | see the commands, see the rules, or leave |

Every line of chat begins with its speaker's name, as in `<ann> trust me`, and long chat is sent in lines of at most 79 bytes. So on a terminal of 80 columns or more, chat can't pass for the server's words. A narrower one isn't protected.

## A bluff, a call and a forecast

This example depends on the deal: a1's strength is 7, and b1's is 9. In the first round, ann typed `hook a1 on magnet`, `boast a1 14` and `hang key on a1`, and bob typed `hook b1 on a1` and `hang bell on b1`. Now he leads the second, and is about to believe her. In his picture, `6+` means that her clip has been seen to bear 6g, and `?` would mean that it hasn't proved anything yet.

    [MAGNET]
      `- ann's a1          load 6g    strength 6+ (boasted 14)  earns 2
         |- ann's key      weighs 3g  earns 3
         `- bob's b1       load 2g    strength 9
            `- bob's bell  weighs 2g  earns 4

He types `hang anchor on b1`:

    bob hangs the anchor on bob's b1.
    SNAP! ann's a1 opens under 10g. Its strength was 7.
      What fell: ann's key, bob's b1, bob's bell, bob's anchor.
      bob pays ann 10 points.
      Fell unopened, which proves: b1 bears 6g.
      So ann LIED in boasting that a1's strength is 14.

If he had typed `call a1` first, in this second round, the next line would be:

    ann pays bob 14 points for the call on a1.

To see who's really ahead, type `forecast` at any time in a game. Only you read the answer. It adds what each player would earn in every round that's left, counting this one. An open call is counted if it's on your own clip. One on a rival's clip is left out, since who wins it is their secret, and a second line says so. Had bob typed `forecast` just after that call, he'd have read:

    On course for: ann 40, bob 32
    Calls left out, since they depend on a rival's secret: bob on a1 for 14.

## If you're cut off

When you join, you're given a line such as `rejoin main CODE`. If you're cut off, connect again and type it to get your seat back. If everyone is cut off, the game waits five minutes for them. For five minutes after a game ends, that line tells you how it ended, if the game is among the latest 1,000.

A cut counts from when the server notices it. If your network drops silently, that can take over a quarter of an hour. Until then you count as connected, so your turns run out as usual and the game doesn't wait.

## What's proved

`stet prove` proves each rule in this section for every input. The proofs rely on a few things that are only tested, and the next section lists those, with all else that the proofs leave out.

**Loads.** A clip's load is exactly the weight of everything beneath it.

**Lowest first.** Once a piece is played, each clip that opens is overloaded by what's still beneath it, and no deeper clip is. That goes on until none is overloaded. Just those clips and what was beneath them leave the chain, and a clip that has opened never hangs again.

**Secrecy.** Take two tables whose games differ only in one clip's strength. From the deal on, and for as long as that clip is closed at both and the game goes on, every player but its owner is given exactly the same text to read. That holds whatever anyone types, including forecasts, calls, their payments and refusals, and whoever leaves, rejoins, tries to join or runs out of time. It's proved from the line that's typed to the text that's written.
- Each strength is a random draw of its own, made anew for each game.
- A seat code is 16 random bytes. Rejoining only takes over the seat that has that code, and nobody joins a game that has begun.
- At its table, a connection only plays, boasts and calls for its own seat, and is only handed that seat's text.

**Calls.**
- A call is accepted exactly when the rules allow it, for 2 points for each round left, and a boast can only be called once. Making one changes no score, no other call, and neither the turn nor its clock. A refused one changes nothing.
- Each play pays and closes just those calls whose clips have opened or have been seen to bear more than was boasted, and the last play pays all the rest. So by the end of a game, every call has been paid exactly once.
- Whoever was wrong about the clip's real strength pays the stake to whoever was right.

**Forecasts.**
- A forecast's figures are the final scores that passing every turn would really give, apart from the payments for the calls that it lists as left out. Those are only ever open calls on a rival's clip, so with none of those, it's exact.
- Asking for one changes neither the game, the turn's clock nor any seat, and nobody else is sent anything.

**Being cut off.**
- Leaving a game and rejoining it change nothing in the game, and no turn is passed while it waits.
- A game that some seat's code still opens is kept when its last player goes, unless 1,000 are waiting. No more than that ever wait.
- Every table that has nobody at it is on the list of those that are waiting.
- While anyone else is connected, leaving and rejoining don't restart a turn's clock.
- While anyone is connected, a turn is due to be passed once the turn time is up. It's never due sooner, unless its player has quit, or has been away for the last 20 seconds of it.

**Endings.**
- Whenever a game ends, by a play or by the clock, its ending is kept for just the seat codes that still worked. A table gives out no ending while its game goes on.
- Just the latest 1,000 are kept. Looking one up finds the latest that has that code and that table's name, and is less than five minutes old, and never any other.
- Getting an ending for a code that holds no seat changes nothing, so it gives no seat.

**Chat.** Chat is only sent in lines that begin with its speaker's name and have at most 79 bytes.

**The other rules.**
- Any strength that the game gives as known is true, as is any minimum such as `6+`, and a clip keeps the strength that it was dealt. A verdict on a boast is never wrong, and a boast can't be changed.
- A play is accepted exactly when the rules allow it. So no seat plays out of turn or picks up another's piece, and the seat to play can always pass. A refused play changes nothing.
- A played piece hangs where its player said, and every other from what it did before, unless it's listed as having opened or fallen. Nothing ever hangs from a clip that isn't on the chain.
- A turn ends with any play but a new clip that brings nothing down.
- A score changes only by what's paid for falls and calls, and at the end of each round, by what that player's charms and boasts earn. A charm earns more when it's deeper.
- A boast earns 2 points for a round just when, after that round's last play, its clip is on the chain with something beneath it, and hasn't been seen to bear more than was boasted. That goes for the last round too.

## What's only tested

The proved rules rely on these, which are only tested:
- A typed line is turned into the right action, and the result is put into the right words. Only the proof of secrecy doesn't rely on that.
- Turns come in the right order, rounds end when they should, and a game has the right number of them.
- Each player has the right pieces, those weigh what they should, and a charm earns the right amount.
- A clip that falls unopened counts as having been seen to bear its load. Boasts and calls are judged by that.

These go beyond what's proved, and are only tested too:
- **Lowest first.** Clips at the same depth open in the right order.
- **Secrecy.** The server finds a connection's own table, sends it its text, and keeps its seat code from other players.
- **Being cut off.** A waiting table is taken off the list and freed after five minutes, and no sooner. The turn of a player who has quit or is away does end early, and a turn is passed within a second of being due. Chat, `look`, `help` and `rules` don't restart a turn's clock.
- **Endings.** `rejoin` shows the ending that was found, and its words are those that the table read.
- **Chat.** Its lines hold no line break or other control character, they break in the right places, and no word is lost.
- **Floods.** A seat never gets ahead of its limits on lines and arrivals, and blank lines use none of them. A player hears the table at once, whatever they're in the middle of sending. A hang-up is noticed within five seconds behind a backlog of lines, and four rivals' largest bursts of chat cut off no reader.
- **Slips.** A line that begins as a command does, but can't be understood, gets an example of that command. It names the player's own piece, or a rival's for a call.
- **The rest.** A refusal gives the right reason, each connection receives what it should, and the rules hold when players act at once.

A few things are neither proved nor tested:
- A command could hit an internal error (a panic), since no proof rules that out. That leaves the game as it was, and only ends that connection.
- Nothing checks whether timing or a panic depends on a strength, and the proof of secrecy trusts the system's random numbers. It only covers the actions at a table that src/table_secrecy.stet lists, which today is all of them.

### How it's tested

`stet test --scripts` runs all the tests. Most are examples, and those of floods and slips also use random input. These compare the program with something that was written apart from it:
- In random games of 2 to 5 players, a scorekeeper who has only the text follows each play, fall, call, payment, proof and verdict, and is compared with the game.
- Weights and earnings in random games, with boasts and calls, are compared with a plain model. Pictures are read back into that model.
- At a random point in a random game, each player's forecast is read back from its text, and compared with the ending once all have passed.
- A player drops, quits, rejoins and joins anew at random over four games, and what each of their codes gets is compared with a plain model.
- Random runs of cuts, rejoins, quits and strangers are compared each second with a plain model of when a turn is passed and how long a game waits.

test/run.py tries the built server over real TCP. It plays 40 five-player games at once, full of boasts and calls, and then one in which all 30 clips are called and a forecast names every call. It ends 1,001 more, and deserts another 1,001. It also streams blank lines without a pause, and sends the largest bursts of chat to a reader on a narrow connection.

## The code

The program is in src/, and main starts it.
- The rules are in piece, chain, strengths and game, whose parts boasts, calls and forecast each have one subject.
- The words are in command, chat, picture, narration and help.
- game_table joins the rules and the words for one table. lobby holds the tables and times those that wait, endings keeps how the latest games ended, and pace limits each seat.
- talk and outbox serve each connection.

The server runs nothing in the other .stet files, which are for the proofs. lowest_first, play_rules and table_terms define the terms that claims use. Secrecy is proved of falls in hidden_strength, of a game in game_secrecy, and of what players read in table_secrecy.

Most .tests files are named after the code that they test. These are the others:
- scenes/ has the tests that run the whole server on a simulated network and clock, by subject, and their helpers. main.tests starts the server for them.
- game_table.tests has the helpers for typing at one table, and samples and random_games supply players, pieces and games.
- model and scorekeeper are what the game is compared with, so they work nothing out by its code.
- bursts works out the most that rivals can say at once, and readme tests the examples above.
