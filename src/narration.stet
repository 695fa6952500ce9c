// What the whole table is told, so it only draws on what's known to all. `names` has the players'
// names, by seat.
import ./chain { Holder }
import ./game { Game, Outcome, Play }
import ./picture { by_player, piece_name }
import ./piece { Clip, Seat }
import ./strengths { Fall }

pub fn round_heading(current: Game) -> Text {
  "--- Round {current.rounds_played() + 1} of {game.rounds_for(current.players)} ---"
}

pub fn turn_line(names: [Text], current: Game) -> Text {
  "It's {names[current.seat_to_play()]}'s turn."
}

pub fn play_line(names: [Text], seat: Seat, play: Play) -> Text {
  action = match play {
    :add(:clip(clip), holder) => "hooks {clip.label()} on {holder_name(names, holder)}"
    :add(:charm(_, kind), holder) => "hangs the {kind.name} on {holder_name(names, holder)}"
    :move(:clip(clip), holder) =>
      "moves the branch at {clip.label()} to {holder_name(names, holder)}"
    :move(:charm(_, kind), holder) => "moves the {kind.name} to {holder_name(names, holder)}"
    :pass => "passes"
  }

  "{names[seat]} {action}."
}

fn holder_name(names: [Text], holder: Holder) -> Text {
  if holder is :clip(clip) { piece_name(names, :clip(clip)) } else { "the magnet" }
}

// What fell, what that proves, and what was scored, in the play that led from `before` to `after`.
pub fn outcome_lines(names: [Text], before: Game, after: Game, outcome: Outcome) -> List<Text> {
  var lines = outcome.falls.flat_map(fall => fall_lines(names, before.seat_to_play(), fall))
  for owner in 0..after.players {
    for clip in piece.clips_of(owner) { lines += proof_lines(names, before, after, clip) }
  }

  earnings = outcome.earnings else return lines
  lines.push("Round {after.rounds_played()} pays {by_player(names, earnings)}.")
  if after.is_over() { return lines + ending_lines(names, after) }
  lines + ["Scores: {by_player(names, after.scores)}", round_heading(after)]
}

fn fall_lines(names: [Text], culprit: Seat, fall: Fall) -> List<Text> {
  owner = fall.clip.owner
  penalty = if owner == culprit { "loses" } else { "pays {names[owner]}" }
  [
    "SNAP! {piece_name(names, :clip(fall.clip))} opens under {fall.load}g. Its strength was {fall.strength}.",
    "  What fell: {fall.pieces.map(fallen => piece_name(names, fallen)).join(", ")}.",
    "  {names[culprit]} {penalty} {fall.load} points.",
  ]
}

fn proof_lines(names: [Text], before: Game, after: Game, clip: Clip) -> List<Text> {
  var lines = List<Text>()
  owner = names[clip.owner]
  grams = after.strengths.proven_minimum(clip)
  if grams > before.strengths.proven_minimum(clip) {
    fate = if after.chain.has(:clip(clip)) { "holds" } else { "fell unopened" }
    lines.push("  Proved: {owner}'s {clip.label()} {fate}, so its strength is at least {grams}.")
  }

  if after.verdict(clip) != before.verdict(clip) {
    finding = if after.verdict(clip) == :truth { "told the truth" } else { "LIED" }
    lines.push(
      "  Proved: {owner} {finding} in boasting that {clip.label()}'s strength is {after.boasts[clip]}."
    )
  }

  lines
}

fn ending_lines(names: [Text], finished: Game) -> List<Text> {
  var lines: List<Text> = ["The game is over. The strengths were:"]
  for owner, name in names {
    clips = piece.clips_of(owner).map(clip => revealed_clip(finished, clip))
    lines.push("  {name}: {clips.join(", ")}")
  }

  winners = finished.leaders().map(seat => names[seat])
  lines + [
    "Final scores: {by_player(names, finished.scores)}",
    "{winners.join(" and ")} {if winners.size == 1 { "wins" } else { "share the win" }}!",
    "To play again, type: start",
  ]
}

fn revealed_clip(finished: Game, clip: Clip) -> Text {
  :exactly(strength) = finished.strengths.known_to_all(clip) else panic("the game is over")
  "{clip.label()} {strength}{picture.boast_note(finished, clip)}"
}
