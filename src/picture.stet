// Draws a game as one player sees it. `names` has the players' names, by seat.
import unicode
import ./chain { Holder }
import ./game { Call, Forecast, Game }
import ./piece { Clip, Piece, Seat }
import ./strengths

pub fn draw(current: Game, names: [Text], viewer: Seat) -> Text {
  rows = rows_under(current, names, viewer, :magnet, "  ")
  hanging = if rows.is_empty() {
    "  (nothing hangs here)\n"
  } else {
    unicode.format_table(rows, [])
  }

  calls = calls_line(names, current.open_calls)
  "[MAGNET]\n{hanging}{hand(current, viewer)}\n{calls}Scores: {by_player(names, current.scores)}"
}

fn calls_line(names: [Text], open_calls: [Call]) -> Text {
  if open_calls.is_empty() { "" } else { "Open calls: {by_clip(names, open_calls)}\n" }
}

// While any calls are open, a second line says which of them the figures count.
pub fn forecast(current: Game, names: [Text], viewer: Seat) -> Text {
  Forecast { scores, counted, left_out } = current.forecast(viewer)
  var notes = List<Text>()
  if not left_out.is_empty() {
    notes.push("Calls left out, since they depend on a rival's secret: {by_clip(names, left_out)}.")
  }

  if not counted.is_empty() {
    notes.push("Calls counted, since you know your own clips: {by_clip(names, counted)}.")
  }

  figures = "On course for: {by_player(names, scores)}"
  if notes.is_empty() { figures } else { "{figures}\n{notes.join(" ")}" }
}

fn by_clip(names: [Text], calls: [Call]) -> Text {
  calls
    .sorted_by(call => call.clip.label())
    .map(call => "{names[call.caller]} on {call.clip.label()} for {call.stake}")
    .join(", ")
}

pub fn by_player(names: [Text], points: [Int]) -> Text {
  List.filled_by(names.size, seat => "{names[seat]} {points[seat]}").join(", ")
}

pub fn piece_name(names: [Text], named: Piece) -> Text {
  match named {
    :clip(clip) => "{names[clip.owner]}'s {clip.label()}"
    :charm(owner, kind) => "{names[owner]}'s {kind.name}"
  }
}

fn rows_under(
  current: Game,
  names: [Text],
  viewer: Seat,
  holder: Holder,
  indent: Str,
) -> List<List<Text>> {
  hooked = current.chain.pieces().filter(held => current.chain.holder_of(held) == holder)
  var rows = List<List<Text>>()

  // Charms come first, so that each is drawn close to its clip.
  for at, held in hooked.sorted_by(other => other is :clip(_)) {
    (stem, stem_below) = if at == hooked.size - 1 { ("`- ", "   ") } else { ("|- ", "|  ") }
    title = "{indent}{stem}{piece_name(names, held)}"
    match held {
      :charm(owner, kind) => {
        earnings = game.charm_earnings(current.chain, owner, kind)
        rows.push([title, "weighs {kind.grams}g", "earns {earnings}"])
      }
      :clip(clip) => {
        var row: List<Text> = [
          title,
          "load {current.chain.load(clip)}g",
          clip_note(current, viewer, clip),
        ]
        earnings = current.boast_earnings(clip)
        if earnings > 0 { row.push("earns {earnings}") }
        rows.push(row)

        // allow(may-not-terminate): each call goes one clip deeper, and a chain has no loops.
        rows += rows_under(current, names, viewer, :clip(clip), "{indent}{stem_below}")
      }
    }
  }

  rows
}

fn clip_note(current: Game, viewer: Seat, clip: Clip) -> Text {
  strength_note(current, viewer, clip) + boast_note(current, clip)
}

pub fn boast_note(current: Game, clip: Clip) -> Text {
  verdict = current.verdict(clip) else return ""
  remark = match verdict {
    :truth => ": true"
    :lie => ": a lie"
    :unproved => ""
  }

  " (boasted {current.boasts[clip]}{remark})"
}

fn strength_note(current: Game, viewer: Seat, clip: Clip) -> Text {
  match current.strengths.known_to(viewer, clip) {
    :exactly(grams) => "strength {grams}"
    :at_least(grams) if grams > strengths.weakest => "strength {grams}+"
    :at_least(_) => "strength ?"
  }
}

fn hand(current: Game, viewer: Seat) -> Text {
  var clips = List<Text>(), charms = List<Text>()
  for held in current.hand(viewer) {
    match held {
      :clip(clip) => clips.push("{clip.label()} {clip_note(current, viewer, clip)}")
      :charm(_, kind) => charms.push("{kind.name} {kind.grams}g")
    }
  }

  "Your clips: {listed(clips)}\nYour charms: {listed(charms)}"
}

fn listed(items: [Text]) -> Text {
  if items.is_empty() { "none" } else { items.join(", ") }
}
