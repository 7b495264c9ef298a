// Imagined bouts, which the computer plays against itself to see how good a deck is. The rival's
// shopping and the player's `try` both go by them. They're dealt afresh from lists of cards.
import random
import ./bout { Bout, max_clashes }
import ./cards { Card }
import ./decks { Decks }
import ./figures { Figure }
import ./piles { min_deck_size }
import ./sides { Both, Side }
import ./tactics
import ./view { View }

// How many bouts to imagine for each deck.
pub type Effort = Int where it >= 1

// How a deck does as it is, which changed decks are measured against. They all get the same luck,
// so that less of a difference is chance.
pub type Baseline { opposing: List<Card>, effort: Effort, seed: u64, total: F64 }
  claim @opposing.size >= min_deck_size

pub fn Baseline.new(deck: [Card], opposing: [Card], effort: Effort, seed: u64) -> Baseline {
  require deck.size >= min_deck_size, opposing.size >= min_deck_size

  Baseline { opposing, effort, seed, total: total_margin(deck, opposing, effort, seed) }
}

// Each bout is shuffled from this list, so the same cards in another order get another gain.
pub fn Baseline.gain(self, changed: [Card]) -> Gain {
  require changed.size >= min_deck_size

  Gain { before: @total, after: total_margin(changed, @opposing, @effort, @seed), bouts: @effort }
}

// A deck's total margins before and after a change.
pub data Gain { before: F64, after: F64, bouts: Effort }

// How many more hearts a bout the change is worth. Subtracting first would round differently, and
// could change which of two equally good orders the rival places.
pub fn Gain.per_bout(self) -> F64 { @after / F64(@bouts) - @before / F64(@bouts) }

// The same, as `try` prints it. This does subtract first, so that a half is rounded exactly.
pub fn Gain.figure(self) -> Figure { figures.average(@after - @before, @bouts) }

// How much better it went for the deck that's tried, added up over the imagined bouts.
pub fn total_margin(tried: [Card], opposing: [Card], effort: Effort, seed: u64) -> F64 {
  require tried.size >= min_deck_size, opposing.size >= min_deck_size
  claim never panics

  // Here the sides are only seats, and the deck that's tried takes :rival's even if it's the
  // player's. Neither seat has an edge, but each gets its own luck, so swapping them would change
  // every figure.
  seats = Both<List<Card>> { you: opposing, rival: tried }
  var total = 0.0
  for index in 0..effort {
    var rng = random.stream(seed, index)
    total += margin_of(:rival, seats, edit rng)
  }

  total
}

// Plays both sides of a bout, by the real rules, and returns how much better it went for this one.
fn margin_of(side: Side, lists: Both<List<Card>>, edit rng: random.Rng) -> F64 {
  var decks = Decks(lists, edit rng), bout = Bout()
  loop {
    decreases max_clashes - bout.clashes.size

    if bout.verdict() is some(verdict) {
      hearts = bout.total_hearts(side) - bout.total_hearts(side.other())
      bruises = verdict.bruises(side.other()) - verdict.bruises(side)
      traded = worth(decks.cards(side)) - worth(lists.of(side))
      return F64(hearts) + tactics.bruise_value * F64(bruises) + tactics.fern_value * F64(traded)
    }

    you = tactics.choose(View(decks, bout, :you), edit rng)
    rival = tactics.choose(View(decks, bout, :rival), edit rng)
    bout.record(decks.play(Both { you, rival }))
  }
}

fn worth(deck: [Card]) -> Int { deck.sum(card => Int(card.price)) }
