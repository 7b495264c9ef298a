// A practice bout that the player plays by hand. It deals its own decks from lists of cards, so it
// can neither change the season nor show how the season's cards lie.
import random
import ./bout { Bout }
import ./cards { Card }
import ./decks { Decks, swaps_in }
import ./piles { Slot, min_deck_size }
import ./sides { Both }
import ./tactics
import ./view { View }

part proofs/rival_cannot_peek_in_a_spar

pub type Spar {
  pub readonly decks: Decks,
  pub readonly bout: Bout = Bout(),
  // The computer's generator is separate from those that shuffle the decks.
  rival_rng: random.Rng,
}
  // Counting cards never gives a hand away.
  claim @decks.piles.you.hides_hand() and @decks.piles.rival.hides_hand()

pub fn Spar.new(lists: Both<List<Card>>, edit rng: random.Rng) -> Spar {
  require lists.you.size >= min_deck_size, lists.rival.size >= min_deck_size
  claim result.decks.first == lists and result.decks.log.is_empty()
  claim result.bout.clashes.is_empty()

  Spar { decks: Decks(lists, edit rng), rival_rng: random.new(rng.next()) }
}

pub fn Spar.your_view(self) -> View { View(@decks, @bout, :you) }

// Reveals your card together with the rival's.
pub fn Spar.play(edit self, slot: Slot) -> Both<Card> {
  require @bout.verdict() is none
  claim result.you == (old @decks).piles.you.hand[slot]
  claim (old @decks).piles.rival.hand.has(result.rival)
  claim @bout.clashes == (old @bout).clashes + [result]

  // Only a swap changes the decks, so even a defeat leaves no bruise.
  claim @decks.first == old @decks.first and @decks.log == old @decks.log + swaps_in(result)

  rival = tactics.choose(View(@decks, @bout, :rival), edit @rival_rng)
  played = @decks.play(Both { you: slot, rival })
  @bout.record(played)
  played
}
