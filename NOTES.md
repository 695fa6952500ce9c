# Notes

## Open questions
SPEC.md is a short brief, so these were decided here. README.md has the rules in full.
- **Which branches may a player move?** Only one whose top piece is theirs, though it carries everyone's pieces beneath. If any branch could be moved, you could always drop a rival's on your own weakest clip, and nobody would need to bluff.
- **Does a clip open when its load equals its strength?** No, only when the load is greater.
- **What becomes of what falls?** The clip that opened is out of the game. The rest goes back to its owners' hands, and a clip that only fell keeps its secret.
- **When does a game end?** After a fixed number of rounds.

## Rules that must always hold
1. A clip's load is exactly the weight of everything beneath it.
2. The lowest overloaded clips open first, and loads are recounted before any higher one fails. A clip that can bear its load never opens, and none is left overloaded.
3. Nobody else learns my clip's strength until it opens or the game ends.
4. Whatever the server says is proved about a clip is true.
5. Nobody plays out of turn or with my pieces, and a play that's refused changes nothing.
6. Moving a branch loses nothing, and nothing is left hanging in mid-air.
7. Every round pays me for each of my charms on the chain, and pays more for a deeper one.
