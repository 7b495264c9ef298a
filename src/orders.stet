// What a side can do to its deck between bouts. decks.Change says how an order and its undo are
// logged, and narration.stet how they're worded.
import ./cards { Card }

pub type Order = buy(Card) | drop(Card)

pub fn Order.opposite(self) -> Order {
  match self {
    :buy(card) => :drop(card)
    :drop(card) => :buy(card)
  }
}

// How many copies of the card this order adds to the deck, which is negative for a loss.
pub spec fn Order.gain(self, card: Card) -> Int {
  Int(self == :buy(card)) - Int(self == :drop(card))
}
