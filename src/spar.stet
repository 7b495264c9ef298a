// A practice bout that the player plays by hand. It deals its own decks from lists of cards, so it
// can neither change the season nor show how the season's cards lie.
import random
import ./bout { Bout }
import ./cards { Card }
import ./decks { Decks, swaps_in }
import ./piles { Slot, min_deck_size }
import ./sides { Both }
import ./tactics
import ./view { View }

pub type Spar {
  pub readonly decks: Decks,
  pub readonly bout: Bout = Bout(),
  // The computer's generator is separate from those that shuffle the decks.
  rival_rng: random.Rng,
}
  // Counting cards never gives a hand away.
  claim @decks.piles.you.hides_hand() and @decks.piles.rival.hides_hand()

pub fn Spar.new(lists: Both<List<Card>>, edit rng: random.Rng) -> Spar {
  require lists.you.size >= min_deck_size, lists.rival.size >= min_deck_size
  claim result.decks.first == lists and result.decks.log.is_empty()
  claim result.bout.clashes.is_empty()

  Spar { decks: Decks(lists, edit rng), rival_rng: random.new(rng.next()) }
}

pub fn Spar.your_view(self) -> View { View(@decks, @bout, :you) }

// Reveals your card together with the rival's.
pub fn Spar.play(edit self, slot: Slot) -> Both<Card> {
  require @bout.verdict() is none
  claim result.you == (old @decks).piles.you.hand[slot]
  claim (old @decks).piles.rival.hand.has(result.rival)
  claim @bout.clashes == (old @bout).clashes + [result]

  // Only a swap changes the decks, so even a defeat leaves no bruise.
  claim @decks.first == old @decks.first and @decks.log == old @decks.log + swaps_in(result)

  rival = tactics.choose(View(@decks, @bout, :rival), edit @rival_rng)
  played = @decks.play(Both { you: slot, rival })
  @bout.record(played)
  played
}

// The rival plays the same card in two spars that differ only in what you hold, the order of your
// draw pile, the shuffles to come, and the card that you reveal. The game never calls this proof.
pub fn rival_cannot_peek(take a: Spar, take b: Spar, slot_in_a: Slot, slot_in_b: Slot) -> Bool {
  proved require a.bout.verdict() is none
  proved require a.bout == b.bout and identical(a.rival_rng, b.rival_rng)
  proved require a.decks.piles.rival.hand == b.decks.piles.rival.hand
  proved require a.decks.piles.you.discards == b.decks.piles.you.discards
  proved require every card: Card { a.decks.copies(:you, card) == b.decks.copies(:you, card) }
  claim result

  proof view.your_hand_is_hidden(a.decks, b.decks, a.bout)
  a.play(slot_in_a).rival == b.play(slot_in_b).rival
}
