// Proofs that neither side's view shows what the other holds, which the other proofs about secrets
// build on. The game calls none of this.
part of view

// If you own the same cards and have discarded the same ones, the rival sees the same thing,
// whatever is in your hand, however your draw pile is ordered, and however it will be shuffled.
pub proof fn your_hand_is_hidden(a: Decks, b: Decks, bout: Bout) {
  require a.piles.rival.hand == b.piles.rival.hand
  require a.piles.you.discards == b.piles.you.discards
  require every card: Card { a.copies(:you, card) == b.copies(:you, card) }
  claim View(a, bout, :rival) == View(b, bout, :rival)

  piles.has_one_table_order(a.piles.you.unseen(), b.piles.you.unseen())
}

// The same goes for what you see of the rival's cards.
pub proof fn rivals_hand_is_hidden(a: Decks, b: Decks, bout: Bout) {
  require a.piles.you.hand == b.piles.you.hand
  require a.piles.rival.discards == b.piles.rival.discards
  require every card: Card { a.copies(:rival, card) == b.copies(:rival, card) }
  claim View(a, bout, :you) == View(b, bout, :you)

  piles.has_one_table_order(a.piles.rival.unseen(), b.piles.rival.unseen())
}
