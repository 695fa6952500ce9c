// Someone at the table who writes down what's announced. They only have the text to go on, so their
// notes can be held against what really happened.
import ./model { Bet }
import ./piece { Clip }
import ./samples { names }

pub data Snap { clip: Clip, load: Int, strength: Int, fallen: List<Text> = [] }

pub data Notes {
  scores: List<Int>,  // added up from each payment
  snaps: List<Snap> = [],
  borne: Map<Clip, Int> = Map(),  // the latest load that each clip was said to bear
  boasts: Map<Clip, Int> = Map(),
  was_honest: Map<Clip, Bool> = Map(),  // the verdicts on those boasts
  calls: Map<Clip, Bet> = Map(),
  revealed: Map<Clip, Int> = Map(),
  winners: List<Int> = [],
  last_play: Text = "",
  seat_to_play: Int = 0,
}

pub fn Notes.hear(edit self, text: Str) {
  for line in text.lines() { @hear_line(line) }
}

fn Notes.hear_line(edit self, line: Str) {
  items = (line.cut_text(": ").1 else "").trim_suffix(".").split_text(", ").list()
  match line.words().list() {
    ["SNAP!", owner, label, "opens", "under", load, "Its", "strength", "was", strength] =>
      @snaps.push(Snap {
        clip: clip_of(owner.trim_suffix("'s"), label),
        load: number(load),
        strength: number(strength),
      })
    [_, "hooks" | "hangs" | "moves" | "passes.", ..] if not line.starts_with(" ") =>
      @last_play = line
    ["It's", name, "turn."] => @seat_to_play = seat_of(name.trim_suffix("'s"))
    ["What", "fell:", ..] => @snaps[@snaps.size - 1].fallen = items.map(item => "{item}")
    [payer, "pays", payee, points, "points."] => {
      @scores[seat_of(payer)] -= number(points)
      @scores[seat_of(payee)] += number(points)
    }
    [caller, "calls", owner, "bluff", "on", label, "for", points, "points."] => {
      clip = clip_of(owner.trim_suffix("'s"), label.trim_suffix(","))
      expect @boasts.has(clip) and not @was_honest.has(clip) and not @calls.has(clip)
      @calls[clip] = Bet { caller: seat_of(caller), stake: number(points) }
    }
    [payer, "pays", payee, points, "points", "for", "the", "call", "on", label] => @hear_call_paid(
      labeled(label.trim_suffix(".")),
      seat_of(payer),
      seat_of(payee),
      number(points),
    )
    ["Open", "calls:", ..] => {
      open = @calls.keys().filter(clip => not @calls[clip].is_paid).sorted_by(clip => clip.label())
      expect items.join(", ")
        == open
          .map(clip => "{names[@calls[clip].caller]} on {clip.label()} for {@calls[clip].stake}")
          .join(", ")
    }
    [loser, "loses", points, "points."] => @scores[seat_of(loser)] -= number(points)
    ["Round", _, "pays", ..] => for seat, points in by_seat(line.cut_text("pays ").1 else "") {
      @scores[seat] += points
    }
    ["Scores:", ..] | ["Final", "scores:", ..] => expect by_seat(items.join(", ")) == @scores
    ["Held,", ..] | ["Fell", "unopened,", ..] => for item in items {
      [label, "bears", grams] = item.words().list() else panic("not a load")
      @borne[labeled(label)] = number(grams)
    }
    [name, "boasts", "that", label, "strength", "is", grams] =>
      @boasts[clip_of(name, label.trim_suffix("'s"))] = number(grams)
    ["So", name, .., label, "strength", "is", grams] => {
      clip = clip_of(name, label.trim_suffix("'s"))
      expect @boasts.get(clip) == number(grams) and not @was_honest.has(clip)
      @was_honest[clip] = line.contains("told the truth")
    }
    [name, ..] if line.starts_with("  ") and name.ends_with(":") => for item in items {
      @hear_revealed(name.trim_suffix(":"), item)
    }
    [.., "wins!" | "win!"] =>
      @winners = line.words().filter_map(word => names.find_where(name => name == word))
    else => {}
  }
}

// A call is paid once, after its verdict, by whoever that showed to be wrong.
fn Notes.hear_call_paid(edit self, clip: Clip, payer: Int, payee: Int, points: Int) {
  edit bet = @calls[clip]
  expect not bet.is_paid and points == bet.stake
  owner = Int(clip.owner)
  expect (payer, payee) == if @was_honest[clip] { (bet.caller, owner) } else { (owner, bet.caller) }
  bet.is_paid = true
  @scores[payer] -= points
  @scores[payee] += points
}

// Reads one clip from the ending, such as "a1 3 (boasted 12: a lie)".
fn Notes.hear_revealed(edit self, name: Str, item: Str) {
  [label, grams, ..] = item.words().list() else panic("not a strength")
  clip = clip_of(name, label)
  @revealed[clip] = number(grams)
  if item.ends_with(": true)") or item.ends_with(": a lie)") {
    expect item.contains("(boasted {@boasts[clip]}:")
    @was_honest[clip] = item.ends_with(": true)")
  }
}

// Reads "ann 3, bob -4".
pub fn by_seat(text: Str) -> List<Int> {
  var points = List<Int>()
  for item in text.split_text(", ") {
    [name, amount] = item.words().list() else panic("not a score")
    expect seat_of(name) == points.size
    points.push(number(amount))
  }

  points
}

fn seat_of(name: Str) -> Int {
  names.find_where(known => known == name) else panic("no such name")
}

fn labeled(label: Str) -> Clip { Clip.from_label(label) else panic("not a clip") }

fn clip_of(name: Str, label: Str) -> Clip {
  expect labeled(label).owner == seat_of(name)
  labeled(label)
}

fn number(word: Str) -> Int {
  word.trim_chars(ascii_set("g.")).to_int() else panic("not a number")
}
