// Both decks, and the log of every card that has entered or left one. Other modules can only change
// a deck through these methods.
import random
import ./cards { Card }
import ./clash
import ./orders { Order }
import ./piles { Piles, Slot, min_deck_size }
import ./sides { Both, Side }

// An entry in the log.
pub type Change =
  | order(Side, Order)
  | undo(Side, Order)  // The order that was taken back. Its own entry stays in the log.
  | swap(Both<Card>)   // The card that each side gave up.
  | bruise(Side)

pub type Decks {
  pub readonly first: Both<List<Card>>,
  pub readonly piles: Both<Piles>,
  pub readonly log: List<Change>,
}
  // Each deck is exactly its first cards, with the logged changes.
  claim every side: Side, card: Card {
    @copies(side, card)
      == @first.of(side).count_of(card) + @log.sum(change => change.gain(side, card))
  }

pub spec fn Decks.copies(self, side: Side, card: Card) -> Int { @piles.of(side).copies(card) }

// How many copies of the card this change adds to a side's deck, which is negative for a loss.
pub spec fn Change.gain(self, side: Side, card: Card) -> Int {
  match self {
    :order(owner, order) => if owner == side { order.gain(card) } else { 0 }
    :undo(owner, order) => if owner == side { -order.gain(card) } else { 0 }
    :swap(given) => Int(given.of(side.other()) == card) - Int(given.of(side) == card)
    :bruise(loser) => Int(loser == side and card == :bruise)
  }
}

// Equal shoves swap owners, and no other cards do.
pub spec fn swaps_in(played: Both<Card>) -> [Change] {
  are_equal_shoves = played.you.kind == :shove
    and played.rival.kind == :shove
    and played.you.force == played.rival.force
  if are_equal_shoves { [:swap(played)] } else { [] }
}

// Each deck has its own generator, so that one side's shuffles never affect the other's.
pub fn Decks.new(first: Both<List<Card>>, edit rng: random.Rng) -> Decks {
  require first.you.size >= min_deck_size, first.rival.size >= min_deck_size
  claim result.first == first and result.log.is_empty()

  you = Piles(first.you, random.new(rng.next()))
  rival = Piles(first.rival, random.new(rng.next()))
  Decks { first, piles: Both { you, rival }, log: [] }
}

pub fn Decks.cards(self, side: Side) -> List<Card> {
  claim every card: Card { result.count_of(card) == @copies(side, card) }
  claim result.size == @piles.of(side).size() and result.size >= min_deck_size
  claim piles.is_in_table_order(result)

  @piles.of(side).cards()
}

// Both decks' cards, which tell nothing of the hands, the draw orders or the shuffles to come.
pub fn Decks.lists(self) -> Both<List<Card>> { Both { you: @cards(:you), rival: @cards(:rival) } }

pub fn Decks.redeal(edit self) {
  claim @first == old @first and @log == old @log
  claim every side: Side { @piles.of(side).discards.is_empty() }

  @piles.you.redeal()
  @piles.rival.redeal()
}

// Plays a card from each hand, and returns them. Each goes to its owner's discards, or to the other
// side's if they lock horns.
pub fn Decks.play(edit self, slots: Both<Slot>) -> Both<Card> {
  claim every side: Side {
    result.of(side) == (old @piles).of(side).hand[slots.of(side)]
  }

  claim @first == old @first
  claim @log == old @log + swaps_in(result)
  claim @piles.you.hides_hand() and @piles.rival.hides_hand()

  played = Both { you: @piles.you.hand[slots.you], rival: @piles.rival.hand[slots.rival] }
  if clash.locks_horns(played.you, played.rival) {
    @piles.you.play(slots.you, played.rival)
    @piles.rival.play(slots.rival, played.you)
    @log.push(:swap(played))
  } else {
    @piles.you.play(slots.you, played.you)
    @piles.rival.play(slots.rival, played.rival)
  }

  played
}

pub fn Decks.purchase(edit self, side: Side, card: Card) {
  claim @first == old @first and @log == old @log + [:order(side, :buy(card))]
  claim @piles.of(side).size() == (old @piles).of(side).size() + 1

  @piles.of(side).add(card)
  @log.push(:order(side, :buy(card)))
}

pub fn Decks.remove(edit self, side: Side, card: Card) {
  proved require @copies(side, card) > 0, @piles.of(side).size() > min_deck_size
  claim @first == old @first and @log == old @log + [:order(side, :drop(card))]
  claim @piles.of(side).size() == (old @piles).of(side).size() - 1

  @piles.of(side).remove(card)
  @log.push(:order(side, :drop(card)))
}

// Takes an order back by restoring the side's earlier piles, with the shuffles that were to come.
// They must differ from the present ones by just that order.
pub fn Decks.undo(edit self, side: Side, order: Order, take earlier: Piles) {
  proved require every card: Card {
    earlier.copies(card) == @copies(side, card) - order.gain(card)
  }

  claim @first == old @first and @log == old @log + [:undo(side, order)]

  @piles.of(side) = earlier
  @log.push(:undo(side, order))
}

pub fn Decks.bruise(edit self, side: Side) {
  claim @first == old @first and @log == old @log + [:bruise(side)]

  @piles.of(side).add(:bruise)
  @log.push(:bruise(side))
}
