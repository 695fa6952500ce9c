# Reviews

## 2027-01-09, at 7d11af7
**No bug found.**

### What I tried
All of it was over TCP, against the built server.
- **Rules.** 2,000 random games of 2 to 5 players, at 1,000 tables at once, with illegal plays and rejoins among them. Every fall, proof, verdict, payment, ending, `look` and forecast matched a separate model of the rules. They had 13,223 falls, 28,251 forecasts, 32 ties, and 155 calls settled by a clip that opened on the very last play.
- **Text.** Upper case, tabs, CR LF split at the limit, lines of 512 and 513 bytes, a command at the end of a line that's too long, invalid UTF-8, terminal escapes, huge numbers, clips of players who aren't there, and HTTP.
- **Seats.** Eight connections with one code at once, a code from another table, a code after `quit`, a shutdown and a restart.
- **Clocks, in real time.** The 20 seconds after a cut, four players quitting together, a return at 297 and at 302 seconds, ten minutes of silence at the door, at a table and partway through a line, and a 12-minute backlog of lines. Chat, `look`, `help`, `forecast`, refusals and rejoining gave a turn no more time.
- **Load.** Endless lines and floods at the door delayed another table by 5 ms at most. Four rivals' largest bursts of chat cut nobody off. A client that never read was cut off, and could rejoin. 14,934 tables took 210 MB.

I didn't try a network that drops silently, or measure whether timing depends on a strength.

### For the owner to decide
These follow NOTES.md, so they aren't bugs, but each could hurt a player.
1. **A forecast can show the wrong leader while a call is open.** ann hooks a1, lies about it and hangs her bead on it, and bob calls. He reads `ann 24, bob 0`, and that his call for 16 is left out. She reads `ann 8, bob 16`, which is how it would end. This is the open question in NOTES.md.
2. **A player who's cut off as the game ends never learns the result.** bob drops, and ann passes the last turn. His `rejoin`, a moment later, gets "No seat there has that code", just as a wrong code would. Should he be told the final scores?
3. **Silent players can fill the server, and then nobody at that address can rejoin.** A seated connection may stay silent for ever. Once one client had taken 14,934 seats, a player's `rejoin` from the same address got "The server is full". Another address still got in.
4. **Blank lines keep a seat after its player has gone.** Alone at a table, ann sent 20,000 blank lines and hung up. Ten minutes later, her name was still taken there, since lines are taken at five a second.

The owner has already accepted these three, and each is as NOTES.md says.
- A stranger sat down at ann's table and typed `start`, which shut bob out, even after the stranger quit.
- One client deserted 1,000 games. The next game whose players were all cut off was lost at once.
- A rival could call a boast of 16 on a clip that had borne 16g, which is a sure loss. His forecast left that call out as depending on "a rival's secret".

## 2027-01-09, a second review, at 5d5e0b5
**No bug found.**

### What I tried
I looked where the review above didn't, again over TCP against the built server.
- **Silent drops,** by having a client's socket ignore every packet: between games, in a game, both players at once, and for just 45 seconds. A player who rejoined before the server noticed got their seat, and still had it 20 minutes later.
- **Timing.** Over 300 deals, I timed a rival's `call`, `hang`, `look`, `forecast` and a refusal, with a boast that was too high, true or too low. The medians differed by about a microsecond at most, out of 26 to 43. Twenty restarts repeated no deal or seat code.
- **One game after another.** 480 games, four in a row at each table, with players coming and going so that seats shifted, turns running out, and names like `magnet7` and `pass1`. The final scores, and the chain, loads, scores and forecast in 17,713 views, matched a separate model. Chains reached 16 clips deep, and all 50 pieces.
- **Chat.** Joined emoji, Persian, Unicode spaces and line separators, and invalid bytes, which triple in size. Four rivals' bursts of those, arriving at the same instant, cut nobody off. Nor did five players sending them for 15 minutes, after which the server held 4 MB.
- **Slow and odd clients.** A `join` typed over 13 minutes, a line left unfinished at the door or amid chat, a half-closed connection, and hearing the table while sending an endless line.
- **Running it.** Turn times from 1s to 292 years, bad ones, a port in use, and a server paused for six turns' time, which then passed just one.

### For the owner to decide
Neither breaks NOTES.md, but each could hurt a player. The four above are still open.
1. **Chat can pass for the server's own words, once a terminal wraps it.** a1's strength is 7. ann types `say your go`, 69 spaces, and `Held, which proves: a1 bears 14g.` Wrapped at 80 columns, bob reads the lines below, and the second is just like a real proof. `look` would show him the truth. Is that fair bluffing?

       <ann> your go
         Held, which proves: a1 bears 14g.

2. **A silent drop in a game takes over a quarter of an hour to notice.** You accepted that it "takes minutes". With nothing sent to the player it took 3, but in a game it took nearly 16, and each of their turns ran its full two minutes until then. When both players dropped, the game only began to wait after nearly 18 minutes, which is about half of its 16 turns.
