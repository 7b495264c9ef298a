// One side's deck, as it's spread over a hand, a draw pile and a discard pile. The draw pile is
// private, so no other module can read its order.
import random
import ./cards { Card }

pub const hand_size = 3

// If the draw pile ran out, counting the discards would give the hand away.
const min_draw_size = 2

// Enough for a hand, a draw pile, and a discard to shuffle back in.
pub const min_deck_size = hand_size + min_draw_size + 1

// A position in the hand.
pub type Slot = Int where 0 <= it < hand_size

pub type Piles {
  pub readonly hand: List<Card>,
  draw: List<Card>,
  pub readonly discards: List<Card>,
  rng: random.Rng,
}
  claim @hand.size == 3 and @draw.size >= min_draw_size
  claim @hand.size + @draw.size + @discards.size >= min_deck_size

// How many of this card the deck has, wherever they are.
pub spec fn Piles.copies(self, card: Card) -> Int {
  @hand.count_of(card) + @draw.count_of(card) + @discards.count_of(card)
}

pub fn Piles.size(self) -> Int { @hand.size + @draw.size + @discards.size }

// Whether an opponent's count leaves more than one possible hand, which takes two different cards
// among the unseen ones. Nothing can hide the hand if the whole deck is copies of one card.
pub spec fn Piles.hides_hand(self) -> Bool {
  every card: Card {
    @hand.count_of(card) + @draw.count_of(card) < @hand.size + @draw.size
      or @copies(card) == @hand.size + @draw.size + @discards.size
  }
}

// Shuffles the cards, and deals a hand.
pub fn Piles.new(take deck: List<Card>, take rng: random.Rng) -> Piles {
  require deck.size >= min_deck_size
  claim every card: Card { result.copies(card) == (old deck).count_of(card) }
  claim result.discards.is_empty()

  rng.shuffle(edit deck)
  draw = deck.split_off(hand_size)
  Piles { hand: deck, draw, discards: [], rng }
}

// The whole deck.
pub fn Piles.cards(self) -> List<Card> {
  claim every card: Card { result.count_of(card) == @copies(card) }
  claim is_in_table_order(result)

  in_table_order(@hand + @draw + @discards)
}

// What an opponent can count: the cards that are either in the hand or still to be drawn.
pub fn Piles.unseen(self) -> List<Card> {
  claim every card: Card {
    result.count_of(card) == @copies(card) - @discards.count_of(card)
  }

  claim is_in_table_order(result)

  // It always has more cards than the hand.
  claim result.size >= @hand.size + 2

  in_table_order(@hand + @draw)
}

pub spec fn is_in_table_order(cards: [Card]) -> Bool {
  every i in 1..cards.size { Int(cards[i - 1]) <= Int(cards[i]) }
}

pub proof fn has_one_table_order(a: [Card], b: [Card]) {
  require is_in_table_order(a), is_in_table_order(b)
  require every card: Card { a.count_of(card) == b.count_of(card) }
  claim a == b

  permutation_sorted(a, b, (x, y) => Int(x) < Int(y))
}

fn in_table_order(cards: [Card]) -> List<Card> {
  claim is_permutation(result, cards) and is_in_table_order(result)

  cards.sorted_by(card => Int(card))
}

// Gathers all the cards, shuffles them and deals a new hand.
pub fn Piles.redeal(edit self) {
  claim every card: Card { @copies(card) == (old self).copies(card) }
  claim @discards.is_empty()

  self = Piles(@cards(), @rng)
}

// Plays the card in this slot, and draws another. `discarded` goes on the discard pile, and is the
// played card unless that was swapped.
pub fn Piles.play(edit self, slot: Slot, discarded: Card) {
  claim every card: Card {
    @copies(card)
      == (old self).copies(card) - Int(card == (old @hand)[slot]) + Int(card == discarded)
  }

  claim every kept in 0..hand_size { kept == slot or @hand[kept] == (old @hand)[kept] }

  claim @hides_hand()

  // The discards are shuffled back in when drawing would leave fewer than two cards, or when the
  // cards that haven't been played are all the same.
  spec unplayed = (old @hand)[..slot] + (old @hand)[slot + 1..] + old @draw
  spec reshuffles = old @draw.size - 1 < 2 or unplayed.all(card => card == unplayed[0])
  claim @discards == if reshuffles { [] } else { old @discards + [discarded] }

  _ = @hand.remove(slot)
  @discards.push(discarded)

  // This comes before the draw, so that any card that's counted as unseen could be in the hand.
  if @draw.size <= min_draw_size or are_all_alike(@hand + @draw) {
    @draw.extend(@discards)
    @discards.clear()
    @rng.shuffle(edit @draw)
  }

  @hand.insert(slot, @draw.pop() else panic("the draw pile never runs out"))
}

fn are_all_alike(cards: [Card]) -> Bool {
  claim result or every card: Card { cards.count_of(card) < cards.size }

  cards.all(card => card == cards[0])
}

pub fn Piles.add(edit self, added: Card) {
  claim every card: Card {
    @copies(card) == (old self).copies(card) + Int(card == added)
  }

  @discards.push(added)
}

// Removes one copy of the card, and deals again from what's left.
pub fn Piles.remove(edit self, removed: Card) {
  proved require @copies(removed) > 0, @size() > min_deck_size
  claim every card: Card {
    @copies(card) == (old self).copies(card) - Int(card == removed)
  }

  var deck = @cards()
  _ = deck.remove(deck.find(removed) else panic("the deck has the card"))
  self = Piles(deck, @rng)
}
