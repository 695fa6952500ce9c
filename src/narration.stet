// What the whole table is told, so it only draws on what's known to all. `names` has the players'
// names, by seat.
import ./chain { Holder }
import ./game { Call, Game, Outcome, Play }
import ./picture { by_player, piece_name }
import ./piece { Clip, Seat }
import ./strengths { Fall, Strength }

pub fn round_heading(current: Game) -> Text {
  "--- Round {current.rounds_played() + 1} of {game.rounds_for(current.players)} ---"
}

pub fn turn_line(names: [Text], current: Game) -> Text {
  "It's {names[current.seat_to_play()]}'s turn."
}

pub fn boast_line(names: [Text], seat: Seat, clip: Clip, boasted: Strength) -> Text {
  "{names[seat]} boasts that {clip.label()}'s strength is {boasted}."
}

pub fn call_line(names: [Text], call: Call) -> Text {
  bluff = "{names[call.clip.owner]}'s bluff on {call.clip.label()}"
  "{names[call.caller]} calls {bluff}, for {call.stake} points."
}

// What the table is told of the play that led from `before` to `after`, apart from any ending.
pub fn play_report(names: [Text], before: Game, play: Play, after: Game, outcome: Outcome) -> Text {
  headline = play_line(names, before.seat_to_play(), play)
  ([headline] + outcome_lines(names, before, after, outcome)).join("\n")
}

fn play_line(names: [Text], seat: Seat, play: Play) -> Text {
  action = match play {
    :add(:clip(clip), holder) => "hooks {clip.label()} on {holder_name(names, holder)}"
    :add(:charm(_, kind), holder) => "hangs the {kind.name} on {holder_name(names, holder)}"
    :move(:clip(clip), holder) =>
      "moves the branch at {clip.label()} to {holder_name(names, holder)}"
    :move(:charm(_, kind), holder) => "moves the {kind.name} to {holder_name(names, holder)}"
    :pass => "passes"
  }

  "{names[seat]} {action}."
}

fn holder_name(names: [Text], holder: Holder) -> Text {
  if holder is :clip(clip) { piece_name(names, :clip(clip)) } else { "the magnet" }
}

// What fell, what that proves, and what was scored.
fn outcome_lines(names: [Text], before: Game, after: Game, outcome: Outcome) -> List<Text> {
  var lines = outcome.falls.flat_map(fall => fall_lines(names, before.seat_to_play(), fall))
  clips = all_clips(after)
  lines += survivor_lines(before, after, clips)

  for clip in clips {
    if is_judged_in_ending(after, clip) { continue }
    if verdict_line(names, before, after, clip) is some(verdict) {
      lines += [verdict] + payment_lines(names, outcome, clip)
    }
  }

  earnings = outcome.earnings else return lines
  lines.push("Round {after.rounds_played()} pays {by_player(names, earnings)}.")
  if after.is_over() { return lines }
  lines + ["Scores: {by_player(names, after.scores)}", round_heading(after)]
}

// A call's payment is told just after its boast's verdict. Both are in the play's report, unless
// the game is over and the clip never opened. Then they're in the ending, with the strengths.
fn is_judged_in_ending(after: Game, clip: Clip) -> Bool {
  after.is_over() and not after.strengths.opened.has(clip)
}

fn all_clips(current: Game) -> List<Clip> { current.seats().flat_map(seat => piece.clips_of(seat)) }

fn fall_lines(names: [Text], culprit: Seat, fall: Fall) -> List<Text> {
  owner = fall.clip.owner
  penalty = if owner == culprit { "loses" } else { "pays {names[owner]}" }
  opened = piece_name(names, :clip(fall.clip))
  [
    "SNAP! {opened} opens under {fall.load}g. Its strength was {fall.strength}.",
    "  What fell: {fall.pieces.map(fallen => piece_name(names, fallen)).join(", ")}.",
    "  {names[culprit]} {penalty} {fall.load} points.",
  ]
}

// Names the clips that have just borne more than they were known to.
fn survivor_lines(before: Game, after: Game, clips: [Clip]) -> List<Text> {
  var held = List<Text>(), fallen = List<Text>(), lines = List<Text>()
  for clip in clips {
    grams = after.strengths.proven_minimum(clip)
    if grams == before.strengths.proven_minimum(clip) { continue }
    edit survivors = if after.chain.has(:clip(clip)) { held } else { fallen }
    survivors.push("{clip.label()} bears {grams}g")
  }

  if not fallen.is_empty() {
    lines.push("  Fell unopened, which proves: {fallen.join(", ")}.")
  }

  if not held.is_empty() { lines.push("  Held, which proves: {held.join(", ")}.") }
  lines
}

fn verdict_line(names: [Text], before: Game, after: Game, clip: Clip) -> Text? {
  if after.verdict(clip) == before.verdict(clip) { return none }
  finding = if after.verdict(clip) == :truth { "told the truth" } else { "LIED" }
  boasted = "{clip.label()}'s strength is {after.boasts[clip]}"
  "  So {names[clip.owner]} {finding} in boasting that {boasted}."
}

fn payment_lines(names: [Text], outcome: Outcome, clip: Clip) -> List<Text> {
  outcome.settlements.filter(paid => paid.call.clip == clip).map(paid => {
    amount = "{paid.call.stake} points"
    "{names[paid.payer]} pays {names[paid.payee]} {amount} for the call on {clip.label()}."
  })
}

// How the game ended. `outcome` is its last play's.
pub fn ending(names: [Text], finished: Game, outcome: Outcome) -> Text {
  var lines: List<Text> = ["The game is over. The strengths were:"]
  for owner, name in names {
    clips = piece.clips_of(owner).map(clip => revealed_clip(finished, clip))
    lines.push("  {name}: {clips.join(", ")}")
  }

  lines += all_clips(finished)
    .filter(clip => is_judged_in_ending(finished, clip))
    .flat_map(clip => payment_lines(names, outcome, clip))
  winners = finished.leaders().map(seat => names[seat])
  lines.push("Final scores: {by_player(names, finished.scores)}")
  lines.push("{winners.join(" and ")} {if winners.size == 1 { "wins" } else { "share the win" }}!")
  lines.join("\n")
}

fn revealed_clip(finished: Game, clip: Clip) -> Text {
  :exactly(strength) = finished.strengths.known_to_all(clip) else panic("the game is over")
  "{clip.label()} {strength}{picture.boast_note(finished, clip)}"
}
