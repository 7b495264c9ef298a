// What a side may add or drop between bouts, and what that costs.
import random
import ./bout { Bout }
import ./cards { Card }
import ./decks { Decks }
import ./orders { Order }
import ./piles { Piles, min_deck_size }
import ./sides { Both, Side }

pub const income = 5
pub const drop_price = 2

// A thinner deck would draw its best cards so often that dropping would beat any purchase.
pub const smallest_deck = 10
pub const lesson_discount = 2
const stock_size = 3
const max_lessons = 2

pub type Refusal = not_on_offer | not_in_deck | deck_too_small | too_few_ferns(Int)

// Whether this order turns the one deck into the other.
spec fn turns(order: Order, before: Piles, after: Piles) -> Bool {
  after.size() == before.size() + (if order is :buy(_) { 1 } else { -1 }) and every card: Card {
    after.copies(card) == before.copies(card) + Int(order == :buy(card)) - Int(order == :drop(card))
  }
}

// One side's ferns, and the cards that it may buy, once each, before the next bout.
pub type Stall {
  pub readonly ferns: Size = 0,
  pub readonly offers: List<Card> = [],
  pub readonly lessons: List<Card> = [],  // These offers are cheaper.
}
  claim not @offers.has(:bruise)

pub fn Stall.new() -> Stall { Stall {} }

// Draws the cards that both sides are offered after a bout.
pub fn draw_stock(edit rng: random.Rng) -> List<Card> {
  claim result.size == 3 and not result.has(:bruise)

  rng.sample(Card.all.filter(card => card != :bruise), stock_size)
}

// The best moves that the other side used in this bout, going by their prices.
pub fn lessons_from(bout: Bout, pupil: Side) -> List<Card> {
  // A lesson only tells a side of a card that it has already seen.
  claim every card in result {
    card != :bruise and bout.clashes.any(played => played.of(pupil.other()) == card)
  }

  // Every bout teaches something, unless the other side played nothing but bruises.
  claim if bout.clashes.any(played => played.of(pupil.other()) != :bruise) { not result.is_empty() }

  var shown = Card.all.filter(card => {
    card != :bruise and bout.clashes.any(played => played.of(pupil.other()) == card)
  })

  shown.sort_by(card => -card.price)
  shown.truncate(max_lessons)
  shown
}

// Pays the side its ferns, and replaces its offers.
pub fn Stall.restock(edit self, stock: [Card], lessons: [Card]) {
  proved require not stock.has(:bruise) and not lessons.has(:bruise)
  claim @ferns == old @ferns + income
  claim @lessons == lessons
  claim every card: Card { @offers.has(card) == (stock.has(card) or lessons.has(card)) }

  @ferns += income
  @lessons = lessons
  @offers = lessons + stock.filter(card => not lessons.has(card))
}

pub fn Stall.price(self, order: Order) -> Int {
  claim if order != :buy(:bruise) { result >= 1 }
  claim result == match order {
    :buy(card) => if @lessons.has(card) { max(card.price - 2, 1) } else { card.price }
    :drop(_) => 2
  }

  match order {
    :buy(card) if @lessons.has(card) => max(card.price - lesson_discount, 1)
    :buy(card) => card.price
    :drop(_) => drop_price
  }
}

pub spec fn Stall.accepts(self, deck: Piles, order: Order) -> Bool {
  @price(order) <= @ferns and match order {
    :buy(card) => @offers.has(card)
    :drop(card) => deck.copies(card) > 0 and deck.size() > 10
  }
}

pub fn Stall.refusal(self, deck: [Card], order: Order) -> Refusal? {
  match order {
    :buy(card) if not @offers.has(card) => :not_on_offer
    :drop(card) if not deck.has(card) => :not_in_deck
    :drop(_) if deck.size <= smallest_deck => :deck_too_small
    _ if @price(order) > @ferns => :too_few_ferns(@price(order))
    else => none
  }
}

// Every order that wouldn't be refused.
pub fn Stall.possible_orders(self, deck: [Card]) -> List<Order> {
  claim every order in result { @refusal(deck, order) is none }

  orders = @offers.map(card => Order.buy(card)) + Card.all.map(card => Order.drop(card))
  orders.filter(order => @refusal(deck, order) is none)
}

// Carries out an order for the side that owns this stall, or fails with a Refusal.
pub fn Stall.place(edit self, edit decks: Decks, side: Side, order: Order) {
  claim succeeds == (old self).accepts((old decks).piles.of(side), order)
  claim if fails { identical(self, old self) and identical(decks, old decks) }
  claim if succeeds { @ferns == old @ferns - (old self).price(order) }
  claim if succeeds { decks.log == old decks.log + [:order(side, order)] }
  claim if succeeds {
    every card: Card {
      @offers.has(card) == ((old @offers).has(card) and order != :buy(card))
    }
  }

  claim if succeeds {
    turns(order, (old decks).piles.of(side), decks.piles.of(side))
  }

  // Nothing is free.
  claim if succeeds { @ferns < old @ferns }

  claim @lessons == old @lessons
  claim decks.first == old decks.first

  if @refusal(decks.cards(side), order) is some(refusal) { fail refusal }

  @ferns -= @price(order)
  match order {
    :buy(card) => {
      @offers.retain(offer => offer != card)
      decks.purchase(side, card)
    }
    :drop(card) => decks.remove(side, card)
  }
}

// An order that went through, with the stall and the deck as they were just before.
pub data Receipt { order: Order, stall: Stall, deck: Piles }

pub fn Receipt.price(self) -> Int { @stall.price(@order) }

// Whether this stall's ferns and this deck's cards are those that the order left.
spec fn Receipt.leaves(self, stall: Stall, deck: Piles) -> Bool {
  stall.ferns == @stall.ferns - @price() and turns(@order, @deck, deck)
}

// Whether each order started from what the one before it left, and the last left this.
pub spec fn lead_up_to(receipts: [Receipt], stall: Stall, deck: Piles) -> Bool {
  last = receipts.last() else return true
  last.leaves(stall, deck) and every at in 1..receipts.size {
    receipts[at - 1].leaves(receipts[at].stall, receipts[at].deck)
  }
}

// The deck that placing these orders in turn would leave, in the table's order. It fails with the
// first Refusal.
pub fn Stall.deck_after(self, deck: [Card], plan: [Order]) -> List<Card> {
  require deck.size >= min_deck_size

  // These two fix the list, which `try`'s figures depend on, so plans that lead to the same cards
  // get the same figure.
  claim if succeeds { piles.is_in_table_order(result) }
  claim if succeeds {
    every card: Card {
      result.count_of(card)
        == deck.count_of(card) + plan.count_of(:buy(card)) - plan.count_of(:drop(card))
    }
  }

  // You can only practice with a deck that you could pay for, and that can be dealt.
  claim if succeeds {
    plan.sum(order => @price(order)) <= @ferns and result.size >= min_deck_size
  }

  claim if succeeds {
    every card: Card { plan.count_of(:buy(card)) <= Int(@offers.has(card)) }
  }

  claim if plan.is_empty() { succeeds }
  claim if plan is [order] { succeeds == (@refusal(deck, order) is none) }

  // The orders are really placed, but on copies. Those are never played from, so any shuffle will
  // do.
  var stall = copy self, any_shuffle = random.new(0)
  var decks = Decks(Both { you: deck, rival: deck }, edit any_shuffle)
  for at, order in plan {
    invariant every card: Card {
      decks.copies(:you, card)
        == deck.count_of(card) + plan[..at].count_of(:buy(card)) - plan[..at].count_of(:drop(card))
    }

    invariant every card: Card {
      plan[..at].count_of(:buy(card)) + Int(stall.offers.has(card)) == Int(@offers.has(card))
    }

    invariant stall.lessons == @lessons
    invariant stall.ferns == @ferns - plan[..at].sum(done => @price(done))
    invariant if at == 0 { decks.piles.you.size() == deck.size }
    invariant if at > 0 { @refusal(deck, plan[0]) is none }

    stall.place(edit decks, :you, order)
  }

  decks.cards(:you)
}
