# Notes

## Open questions
- **Is it all right that a client may now fall 448 KiB behind, and not 64?** Four rivals' largest bursts of chat come to about 380 KB, and over a real network that cut off a player who kept reading. The price is that the server sets aside 896 KiB for each connection, so it takes about 580 for each GiB of memory, and not 4,000. Refusing chat that isn't valid UTF-8 would bring the bursts down to about 135 KB.

## Rules that must always hold
1. A clip's load is exactly the weight of everything beneath it.
2. The lowest overloaded clips open first, and loads are recounted before any higher one fails. A clip that can bear its load never opens, and none is left overloaded.
3. Nobody else learns my clip's strength until it opens or the game ends. No refusal or other strength hints at it, and nobody can take my seat without its code, which can't be guessed.
4. Whatever the server says is proved about a clip is true.
5. Nobody plays out of turn or with my pieces, and a play that's refused changes nothing.
6. Moving a branch loses nothing, and nothing is left hanging in mid-air.
7. Every round pays me for each of my charms on the chain, and pays more for a deeper one.
8. No rival gets around the limit on lines by connecting again, and nothing that I send holds up what I'm told.
9. While a rival stays connected, no cutting off and rejoining makes my turn last longer than the turn time.
10. A game that waited is exactly as we left it, and only a seat's own code gets anyone into it.
11. A game that nobody returns to always frees its table.
12. By the end of a game, every call has been paid exactly once, by whoever was wrong to whoever was right.
13. No call, refusal or payment tells anyone more of my clip's strength than they could already tell.
14. My score changes only by falls, charms, boasts and calls, each just as the rules say.
15. A forecast never misleads me about how the game would end if we all passed. Its figures are those final scores, but for the open calls that it says it leaves out.
16. Asking for a forecast changes nothing in the game, and gives nobody more time.
17. Every line of chat shows who said it, and none wraps at 80 columns.
18. If I'm cut off and rejoin within five minutes of the end, I learn the true result, unless I'm in a new game or 1,000 have ended since.
19. An ending gives nobody a seat, or any secret of a game that's still being played.

## Other rules that a player would notice
- A name, of a player or a table, is 1 to 16 ASCII letters and digits. Case is ignored everywhere but in chat.
- The magnet and each clip can hold any number of pieces. A charm can't hang from the magnet.
- A move has to go somewhere new, and not onto the branch itself.
- A boast has to be from 2 to 16. It's a lie unless it's exact, even if it's too modest. A lie only costs points if it's called.
- A boast's earnings are part of the total in "Round 1 pays". In the picture, the row of a clip that would earn now ends with `earns 2`, even for an owner who knows that it's a lie.
- A call is refused for the first of these that applies: it isn't your turn, the clip is your own, it isn't on the chain, it has no boast, the boast is known to be a lie, or it has already been called.
- While any calls are open, a player's view lists them just above the scores, in order of clip.
- Each call's payment is told just after its verdict. At the game's end they come after the strengths and before the final scores, in order of clip.
- A call stays open if its clip falls back to the hand, if either player is cut off or quits, and while the game waits. A game that nobody returns to has no ending, so its calls go with it.
- A forecast has a second line just when some call is open. It lists the calls that are left out and then those that are counted, each in order of clip. A call on a rival's boast of 16 is left out even if the clip has borne 16g, since that boast isn't called true yet.
- `hook` and `hang` mean the same, and the `on` or `to` may be left out.
- A refusal begins with `!`, and chat with `<name>`. Chat that holds a control character is refused.
- Chat is sent in lines of at most 79 bytes, counting the `<name> ` that begins each. A line takes as many whole words as fit, and the spaces at a break are dropped. Only a plain space ends a word. A word too long for any line starts a new one, and is split between code points, and more words may follow its last part.
- A message's lines arrive together, and count as one line against its sender's limit.
- If a seated player's line begins with the word `hook`, `hang`, `move`, `boast`, `call` or `say` and can't be understood, the refusal is one line with an example of that command, which names the player's own first clip if it needs one, or for `call`, a rival's. For `boast` it also gives the range, and for `say` it says that chat can't be empty or hold control characters.
- Anyone may join a table between games, and any player there may start one. Nobody can join or watch a game that has begun.
- A player who leaves a game keeps their pieces and goes on scoring. If they were cut off, each of their turns is passed 20 seconds after it began or after they were last cut off, whichever is later, but never after its usual end. If they return in time, they have until that usual end. If they quit, their turn is passed within a second, and they can't return. Empty seats are freed when the game ends.
- Rejoining closes any other connection to that seat.
- For five minutes after a game ends, each seat code that still worked at its end gets its ending by `rejoin`, with that table's name. That's what the table read, from "The game is over." to the winners, and only the asker reads it. Asking again gives the same, and doesn't extend the time.
- If that code no longer holds a seat, the ending is followed by a line on how to `join` that table, and the connection stays open without a seat, whoever is at the table now. If it still holds one, it gets it back, and the ending follows "bob is back.", but only between games.
- A code that was in several games gets the latest ending at which it still worked. So quitting gives up the ending of the game that's being played, but not of one that has already ended.
- Only the latest 1,000 endings are kept. They take no waiting place, and keep no table or name in use.
- When a game's last connected player goes, and some seat's code still works, the game waits for five minutes, in which no turn is passed and no round is paid. The first to rejoin finds it as it was, and the current turn's time begins again in full. If everyone goes again, there's a new five minutes. If nobody returns in time, the table and its game are gone.
- A `join` at a waiting table gets a refusal of its own. Neither that nor a wrong code makes the wait longer or shorter.
- At most 1,000 games wait at once. While that many do, another that's deserted is gone at once. So is a deserted table between games, or one where everybody has quit.
- A line may have 512 bytes. Before a client has a seat, a longer line, a line that isn't a command or ten minutes of silence closes its connection. Once it has a seat, only ten minutes of silence partway through a line does.
- After a burst of 40 lines, a seat's lines are taken at five a second. A seat can be joined or rejoined ten times in a row, and after that, more than once a second is refused. Both limits stay with the seat, whoever takes it next.
- A blank line, which is empty or only white space, is ignored at once, and uses none of the seat's limit. One of over 512 bytes is still too long.
- A client is cut off if it falls 448 KiB behind in reading, or takes nothing that's waiting for it for a minute. Rivals' largest bursts of chat fit in that, so they cut off nobody who keeps reading.

### Decided by the owner
- A player may only move a branch whose top piece is theirs, though it carries everyone's pieces beneath.
- A clip opens only when its load is greater than its strength, and not when they're equal.
- A clip that opened is out of the game. The rest of what falls goes back to its owners' hands, and a clip that only fell keeps its secret.
- A game ends after a fixed number of rounds.
- One play opens one clip at most. The lowest takes all the new weight down with it, so there are no chain reactions.
- A clip that has borne 16g is shown as `16+`, and a boast of 16 isn't called true until it opens or the game ends.
- A table can't keep a stranger out between games. Anyone who knows its name can sit there for as long as they like, and start a game before everyone has come.
- A restart ends every game, including those that are waiting.
- A cut counts from when the server notices it, which can take over a quarter of an hour if a network drops silently. Until then the player counts as connected, so their turns run out as usual, and the game doesn't wait.
- There's no share of the waiting places for each address, so one client can fill all 1,000.
- If the game's very last play settles a call, its line follows the verdict, wherever that's given. So if the clip opens, it comes before the last round is paid. If the clip is only proved to bear more, it comes after the strengths.
- A forecast counts the open calls on the asker's own clips, leaves out those on anyone else's, and names both on its second line, since exact figures would tell a rival whether a boast is true. So while a call is open, two players can read different figures.
- A seated player may stay silent for ever, though one client can then fill the server for its own address.
