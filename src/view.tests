import random
import ./sides { Both }

test "the rival sees the same thing however your cards fall" (seed: u32) {
  yours: List<Card> = [:strut, :trip, :hook, :barge, :jab, :nudge]
  var rng = random.new(seed)
  decks = Decks(Both { you: yours, rival: List.filled(6, Card.ram) }, edit rng)
  expect View(decks, Bout(), :rival) == View {
    hand: [:ram, :ram, :ram],
    unseen: [:nudge, :jab, :barge, :hook, :trip, :strut],
    lead: 0,
    clashes_left: 8,
  }
}
