// A proof that the rival's moves in a spar don't depend on your hand or your draw order. It
// compares two spars, and the game calls none of this.
part of spar

// The rival plays the same card in two spars that differ only in what you hold, the order of your
// draw pile, the shuffles to come, and the card that you reveal.
pub fn rival_cannot_peek(take a: Spar, take b: Spar, slot_in_a: Slot, slot_in_b: Slot) -> Bool {
  proved require a.bout.verdict() is none
  proved require a.bout == b.bout and identical(a.rival_rng, b.rival_rng)
  proved require a.decks.piles.rival.hand == b.decks.piles.rival.hand
  proved require a.decks.piles.you.discards == b.decks.piles.you.discards
  proved require every card: Card { a.decks.copies(:you, card) == b.decks.copies(:you, card) }
  claim result

  proof view.your_hand_is_hidden(a.decks, b.decks, a.bout)
  a.play(slot_in_a).rival == b.play(slot_in_b).rival
}
