# Notes

## Rules that must always hold
1. A clip's load is exactly the weight of everything beneath it.
2. The lowest overloaded clips open first, and loads are recounted before any higher one fails. A clip that can bear its load never opens, and none is left overloaded.
3. Nobody else learns my clip's strength until it opens or the game ends. No refusal, call, payment or other strength tells them more of it than they could already tell, and no ending gives away any secret of a game that's still being played.
4. Nobody gets my seat without its code, which can't be guessed. That goes for a game that's waiting too, and an ending gives nobody a seat.
5. Whatever the server says is proved about a clip is true.
6. Nobody plays out of turn or with my pieces, and a play that's refused changes nothing.
7. Moving a branch loses nothing, and nothing is left hanging in mid-air.
8. My score changes only by falls, charms, boasts and calls, each just as the rules say. Every round pays me for each of my charms on the chain, and pays more for a deeper one.
9. By the end of a game, every call has been paid exactly once, by whoever was wrong to whoever was right.
10. A forecast's figures are the final scores if we all passed, but for the open calls that it says it leaves out. Asking for one changes nothing in the game, and gives nobody more time.
11. While a rival stays connected, no cutting off and rejoining makes my turn last longer than the turn time.
12. A game that waited is exactly as we left it, and one that nobody returns to always frees its table.
13. If I'm cut off and rejoin within five minutes of the end, I learn the true result, unless I'm in a new game or 1,000 have ended since.
14. No rival gets around the limit on lines by connecting again, and nothing that I send holds up what I'm told.
15. Every line of chat shows who said it, and none wraps at 80 columns.

## Other rules that a player would notice
SPEC.md and README.md give the rest. "(Owner)" marks a sentence that the owner has decided.

### Playing
- The magnet and each clip can hold any number of pieces.
- A move has to go somewhere new, and not onto the branch itself.
- One play opens one clip at most, since the lowest takes all the new weight down with it (Owner).
- A boast has to be from 2 to 16. A lie only costs points if it's called.
- A clip that has borne 16g is shown as `16+`, and a boast of 16 isn't called true until it opens or the game ends (Owner). Until then, a rival's forecast leaves out a call on it.
- A call is refused for the first of these that applies: it isn't your turn, the clip is your own, it isn't on the chain, it has no boast, the boast is known to be a lie, or it has already been called.

### What players read
- A boast's earnings are part of the total in "Round 1 pays". In the picture, the row of a clip that would earn now ends with `earns 2`, even for an owner who knows that it's a lie.
- While any calls are open, a player's view lists them just above the scores, in order of clip.
- A call's payment is told just after its verdict, even on the game's last play (Owner). So if that play opens the clip, it's told before the last round is paid. The rest of that play's payments come after the strengths and before the final scores, in order of clip.
- A forecast has a second line just when some call is open. It lists the calls that are left out and then those that are counted, each in order of clip. So two players can then read different figures (Owner).
- A refusal begins with `!`. If a seated player's line begins with the word `hook`, `hang`, `move`, `boast`, `call` or `say` and can't be understood, the refusal is one line with an example of that command. That names the player's own first clip if it needs one, or for `call`, a rival's. For `boast` it also gives the range, and for `say` it says that chat can't be empty or hold control characters.

### What players type
- A name, of a player or a table, is 1 to 16 ASCII letters and digits. Case is ignored everywhere but in chat.
- `hook` and `hang` mean the same, and so do `on`, `onto` and `to`, which may be left out.
- Chat that holds a control character is refused. Chat that isn't valid UTF-8 is accepted (Owner), and what's invalid is sent as U+FFFD.
- A line of chat takes as many whole words as fit after its `<name> `, and the spaces at a break are dropped. Only a plain space ends a word. A word too long for any line starts a new one, and is split between code points, and more words may follow its last part. A message's lines arrive together.

### Seats and cuts
- Anyone may join a table between games, and any player there may start one. So a stranger who knows its name can sit there for as long as they like, and start before everyone has come (Owner). Nobody can join or watch a game that has begun.
- A player who leaves a game keeps their pieces and goes on scoring. If they were cut off, each of their turns is passed 20 seconds after it began or after they were last cut off, whichever is later, but never after its usual end. If they return in time, they have until that usual end. If they quit, their turn is passed within a second, and they can't return. Empty seats are freed when the game ends.
- Rejoining closes any other connection to that seat.
- A game waits when its last connected player goes, if some seat's code still works. Meanwhile no turn is passed and no round is paid, a `join` there gets a refusal of its own, and neither that nor a wrong code changes the wait. When the first player rejoins, the current turn's time begins again in full, and if everyone goes again, there's a new five minutes. If nobody returns in time, the game is gone with its open calls, and has no ending.
- At most 1,000 games wait at once, and one client can fill all those places (Owner). While they're full, another game that's deserted is gone at once. So is a deserted table between games, or one where everybody has quit.

### Endings
- An ending is what the table read, from "The game is over." to the winners. By `rejoin`, with that table's name, a code gets the latest ending at which it still worked, and only the asker reads it. So quitting gives up the ending of the game that's being played, but not of one that has already ended. Asking again gives the same, and doesn't extend the five minutes.
- If that code no longer holds a seat, the ending is followed by a line on how to `join` that table, and the connection stays open without a seat, whoever is at the table now. If it still holds one, it gets it back, and the ending follows "bob is back.", but only between games.
- An ending takes no waiting place, and keeps no table or name in use.

### Limits on a connection
- A line may have 512 bytes, even if it's blank. Before a client has a seat, a longer line, a line that isn't a command or ten minutes of silence closes its connection. Once it has a seat, only ten minutes of silence partway through a line does. Otherwise it may stay silent for ever, though one client can then fill the server for its own address (Owner).
- After a burst of 40 lines, a seat's lines are taken at five a second. A message of chat counts as one. A blank line, which is empty or only white space, is ignored at once, and doesn't count.
- A seat can be joined or rejoined ten times in a row, and after that, more than once a second is refused. This limit and the one on lines stay with the seat, whoever takes it next.
- A client is cut off if it falls 448 KiB behind in reading (Owner), or takes nothing that's waiting for it for a minute. Rivals' largest bursts of chat fit in that, so they cut off nobody who keeps reading.
