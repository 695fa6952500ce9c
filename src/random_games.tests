// Random games, as the lines that their players type.
import random
import ./game { Game, Play, PlayerCount }
import ./piece { Clip, Seat }
import ./samples { random_boast, random_clip, random_play }
import ./strengths { Deal, Fall, Strengths }

pub fn line_for(play: Play) -> Text {
  (verb, played, holder) = match play {
    :add(added, to) => ("hook", added, to)
    :move(top, to) => ("move", top, to)
    :pass => return "pass"
  }

  what = match played {
    :clip(clip) => clip.label()
    :charm(_, kind) => "{kind.name}"
  }

  "{verb} {what} {if holder is :clip(clip) { clip.label() } else { "magnet" }}"
}

// A boast, a call and a play: the lines that ask for them, what fell, and where that led.
pub data Step { seat: Seat, lines: List<Text>, play: Play, falls: List<Fall>, led_to: Game }

// A whole game. Every play is legal, but a boast or a call may be refused.
pub fn random_game(players: PlayerCount, deal: Deal, edit rng: random.Rng) -> List<Step> {
  var current = Game(players, Strengths(deal)), steps = List<Step>()
  while not current.is_over() {
    seat = current.seat_to_play()
    boasted = Clip { owner: seat, number: rng.between(1, 6) }
    grams = random_boast(deal, boasted, edit rng)
    called = random_clip(current, edit rng)
    play = random_play(current, edit rng)
    current.boast(seat, boasted, grams) catch _ {}
    _ = current.call_bluff(seat, called) catch _ {}
    falls = current.play(seat, play).falls
    lines: List<Text> = ["boast {boasted.label()} {grams}", "call {called.label()}", line_for(play)]
    steps.push(Step { seat, lines, play, falls, led_to: current })
  }

  steps
}

// A random game, up to the step that would end it.
pub fn unfinished_game(players: PlayerCount, deal: Deal, edit rng: random.Rng) -> List<Step> {
  random_game(players, deal, edit rng).filter(step => not step.led_to.is_over())
}
