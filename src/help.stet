// What the server says to teach the game, so that a player needs nothing else.
import ./game { boast_points, min_players, stake_per_round }
import ./piece { Charm, Clip, Seat, clip_grams, clips_per_player, max_players }
import ./strengths { strongest, weakest }

pub const commands = """
  Before you have a seat:
    join NAME [TABLE]   sit down, at table main unless you name another
    rejoin TABLE CODE   return to a game after you were cut off,
                        or read how it ended
  At a table:
    start               begin a game for the {min_players} to {max_players} players here
    hook a1 on magnet   add a clip, to the magnet or any clip (once a turn)
    hang key on b2      add a charm, to any clip (ends your turn)
    move a1 to b2       move your piece and all beneath it (ends your turn)
    pass                end your turn
    boast a1 12         claim a strength, {weakest} to {strongest}, for your clip (any time),
                        which can earn {boast_points} points a round
    call b2             bet that a rival's boast is a lie (on your turn),
                        for {stake_per_round} points for each round left
    look                see the chain, your hand, the open calls and the scores
    forecast            see the final scores if every turn from here is passed
    say TEXT            talk to the table
  Anywhere: help, rules, quit
  """

const charms = Charm.all.map(kind => "{kind.name} {kind.grams}g").join(", ")

pub const rules = """
  You have {clips_per_player} clips of {clip_grams}g each, and these charms: {charms}.
  Each clip has a strength from {weakest} to {strongest}, which only its owner knows. You may
  boast of each of yours once, and you may lie.

  On your turn you may hook one more paperclip onto the chain. Then hang a
  charm, or move a piece of yours with everything beneath it, or pass.

  A clip's load is the weight of everything beneath it. If that's more than its
  strength, it opens and is out of the game. The lowest opens first, which may
  save those above. All else that falls goes back to its owner's hand.
  If your play opens a clip, your turn ends and you lose its load in points.
  They go to the clip's owner, unless that's you.

  After each round, every hanging charm earns its grams times the number of
  clips above it. A boast earns {boast_points} points if its clip is on the chain with
  something beneath it, and the table can't yet tell that it's a lie. Only an
  exact boast is true, but the number makes no difference to what it earns.
  The last round is paid before the strengths are revealed.

  On your turn you may call a boast about a rival's clip on the chain, unless
  it's known to be a lie or has been called before. You may call several, and
  your turn goes on, with no more time. A call bets that the boast is a lie, for
  {stake_per_round} points for each round left, counting this one. It can't be taken back, and
  doesn't stop the boast from earning.

  A call is settled when the clip opens or bears more than was boasted, or when
  the game ends. Then whoever was wrong pays the stake to whoever was right, on
  top of any payment for a fall. Until then it stays open, even if the clip
  falls back to the hand or either player leaves.

  The highest score after the last round wins.
  """

// For a line that begins as a command does, but can't be understood. The clip in the example is the
// player's own, or for a call, a rival's.
pub fn hint_for(line: Str, seat: Seat) -> Text? {
  own = Clip { owner: seat, number: 1 }.label()
  rivals = Clip { owner: if seat == 0 { 1 } else { 0 }, number: 1 }.label()
  lowered = line.lower_ascii()
  match try lowered.words().first() {
    "hook" => "To add a clip, type something like: hook {own} on magnet"
    "hang" => "To add a charm, type something like: hang key on {own}"
    "move" => "To move a branch or a charm, type something like: move {own} to magnet"
    "boast" =>
      "To claim a strength from {weakest} to {strongest}, type something like: boast {own} 12"
    "call" => "To bet that a rival's boast is a lie, type something like: call {rivals}"
    "say" => "Chat can't be empty or hold control characters. Type something like: say hello"
    else => none
  }
}
