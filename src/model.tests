// A plain chain to test against, written from the spec. It only records what each piece is hooked
// onto, and works out the rest by recursion.
import ./chain { Holder }
import ./piece { Clip, Piece }
import ./strengths { Deal }

pub data Bet { caller: Int, stake: Int, is_paid: Bool = false }

pub data Model {
  hooks: Map<Piece, Holder> = Map(),
  boasts: Map<Clip, Int> = Map(),
  borne: Map<Clip, Int> = Map(),  // the most that each clip has been seen to bear
  calls: Map<Clip, Bet> = Map(),
}

pub table grams(weighed: Piece) -> Int {
  :clip(_)           => 1
  :charm(_, :bead)   => 1
  :charm(_, :bell)   => 2
  :charm(_, :key)    => 3
  :charm(_, :anchor) => 4
}

fn Model.held_by(self, top: Piece) -> List<Piece> {
  :clip(clip) = top else return []
  @hooks.filter((_, holder) => holder == :clip(clip)).keys()
}

pub fn Model.load(self, top: Piece) -> Int { @held_by(top).sum(held => grams(held) + @load(held)) }

pub fn Model.drop_branch(edit self, top: Piece) {
  for held in @held_by(top) { @drop_branch(held) }
  @hooks.swap_remove(top)
}

// Returns the clips that opened, and their loads.
pub fn Model.settle(edit self, deal: Deal) -> Map<Clip, Int> {
  var opened = Map<Clip, Int>()
  for top in @hooks.filter((_, holder) => holder == :magnet).keys() {
    @settle_branch(top, deal, edit opened)
  }

  opened
}

// A clip is only judged once everything beneath it has settled.
fn Model.settle_branch(edit self, top: Piece, deal: Deal, edit opened: Map<Clip, Int>) {
  for held in @held_by(top) { @settle_branch(held, deal, edit opened) }
  :clip(clip) = top else return
  if @load(top) > deal[clip.owner][clip.number - 1] {
    opened[clip] = @load(top)
    @drop_branch(top)
  } else {
    @borne[clip] = max(@load(top), @borne.get(clip) else 0)
  }
}

pub fn Model.clips_above(self, low: Piece) -> Int {
  if @hooks[low] is :clip(holder) { 1 + @clips_above(:clip(holder)) } else { 0 }
}

pub fn Model.has_outdone_boast(self, clip: Clip) -> Bool {
  (@borne.get(clip) else 0) > @boasts[clip]
}

pub fn Model.earnings(self, seat: Int) -> Int {
  earning = @boasts.keys().filter(clip => {
    clip.owner == seat and @hooks.values().has(:clip(clip)) and not @has_outdone_boast(clip)
  })

  charms = @hooks.keys().filter(held => held is :charm(owner, _) and owner == seat)
  charms.sum(charm => grams(charm) * @clips_above(charm)) + 2 * earning.size
}

// Whether a player may make this call, if it's their turn.
pub fn Model.allows_call(self, caller: Int, clip: Clip) -> Bool {
  clip.owner != caller
    and @hooks.has(:clip(clip))
    and @boasts.has(clip)
    and not @has_outdone_boast(clip)
    and not @calls.has(clip)
}

// The scores once everyone has passed for these rounds, and the calls on the asker's clips are
// paid.
pub fn Model.forecast(self, deal: Deal, scores: [Int], rounds: Int, asker: Int) -> List<Int> {
  var ending = copy self, final = copy scores
  for _ in 0..rounds {
    for seat in 0..final.size { final[seat] += @earnings(seat) }
  }

  ending.pay_calls(deal, @calls.keys().filter(clip => clip.owner == asker), edit final)
  final
}

// Pays each call that has yet to be paid, if its clip is among those whose strengths have just been
// shown, or has borne more than was boasted.
pub fn Model.pay_calls(edit self, deal: Deal, shown: [Clip], edit scores: [Int]) {
  for clip in @calls.keys() {
    bet = copy @calls[clip]
    if bet.is_paid or not (shown.has(clip) or @has_outdone_boast(clip)) { continue }
    was_true = @boasts[clip] == deal[clip.owner][clip.number - 1]
    winnings = if was_true { -bet.stake } else { bet.stake }
    scores[bet.caller] += winnings
    scores[clip.owner] -= winnings
    @calls[clip].is_paid = true
  }
}
