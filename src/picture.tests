import ./samples { a1, b1, b2, deal_of }

const names: List<Text> = ["ann", "bob"]

fn forked() -> Game {
  var current = Game(2, strengths.Strengths(deal_of([(a1, 12), (b1, 5), (b2, 7)])))
  _ = current.play(0, :add(:clip(a1), :magnet))
  _ = current.play(0, :add(:charm(0, :key), :clip(a1)))
  _ = current.play(1, :add(:clip(b1), :clip(a1)))
  _ = current.play(1, :add(:charm(1, :bell), :clip(b1)))
  _ = current.play(1, :add(:clip(b2), :magnet))
  current
}

test "a player sees their own strengths, and what's proved of the others" {
  expect draw(forked(), names, 1) == """
    [MAGNET]
      |- ann's a1          load 6g    strength 6+
      |  |- ann's key      weighs 3g  earns 3
      |  `- bob's b1       load 2g    strength 5
      |     `- bob's bell  weighs 2g  earns 4
      `- bob's b2          load 0g    strength 7
    Your clips: b3 strength 16, b4 strength 16, b5 strength 16, b6 strength 16
    Your charms: bead 1g, key 3g, anchor 4g
    Scores: ann 3, bob 4
    """
  expect draw(forked(), names, 0).contains("bob's b1       load 2g    strength ?\n")
}
