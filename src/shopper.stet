// How the computer shops: it tries out each order in imagined bouts. It's given the lists of both
// decks, and never where their cards lie.
import random
import ./cards { Card }
import ./decks { Change, Decks }
import ./market { Stall }
import ./orders { Order }
import ./sides { Both }
import ./simulation { Baseline, Effort }
import ./tryouts { Tryout }

// How many bouts the rival imagines for each order.
pub const rival_effort = 600

// Below this gain in hearts per bout for each fern, the ferns are better saved.
const min_gain_per_fern = 0.08

// What the rival does in a break, and how many orders it tried out.
pub data Errands { placed: List<Tryout> = [], tried: Size = 0 }

fn Errands.has(self, order: Order) -> Bool { @placed.any(tryout => tryout.order == order) }

pub spec fn Errands.changes(self) -> [Change] {
  @placed.map(tryout => :order(:rival, tryout.order))
}

pub spec fn Errands.cost(self, stall: Stall) -> Int {
  @placed.sum(tryout => stall.price(tryout.order))
}

// Keeps choosing the order that's the best value, until none is worth its price. It shops with
// copies of the stall and the decks, so the caller still has to place the orders.
pub fn plan_errands(
  take stall: Stall,
  mine: [Card],
  theirs: [Card],
  effort: Effort,
  edit rng: random.Rng,
) -> Errands {
  // No ferns go on two orders that cancel out.
  claim every card: Card { not (result.has(:buy(card)) and result.has(:drop(card))) }

  // These copies are never played from, so any shuffle will do.
  var any_shuffle = random.new(0)
  var decks = Decks(Both { you: theirs, rival: mine }, edit any_shuffle), errands = Errands {}
  loop {
    invariant every card: Card { not (errands.has(:buy(card)) and errands.has(:drop(card))) }
    decreases stall.ferns

    // Each round has its own luck, so an order and its opposite could both look like gains.
    deck = decks.cards(:rival)
    orders = stall.possible_orders(deck).filter(order => not errands.has(order.opposite()))
    results = try_orders(orders, deck, theirs, effort, edit rng)
    errands.tried += results.size
    best = best_value(results, stall) else return errands
    stall.place(edit decks, :rival, best.order) catch _ {
      panic("the rival only tries orders that its stall accepts")
    }

    prove not errands.has(best.order.opposite())
    errands.placed.push(best)
  }
}

fn try_orders(
  orders: [Order],
  mine: [Card],
  theirs: [Card],
  effort: Effort,
  edit rng: random.Rng,
) -> List<Tryout> {
  claim every tryout in result { orders.has(tryout.order) }

  if orders.is_empty() { return [] }

  baseline = Baseline(mine, theirs, effort, rng.next())
  orders.map(order => Tryout { order, gain: baseline.gain(unsorted_deck_after(mine, order)) })
}

// The tryout that gained the most for its price, or none if nothing was worth it.
fn best_value(results: [Tryout], stall: Stall) -> Tryout? {
  claim if result is some(tryout) { results.has(tryout) }

  best = try results.max_by(tryout => gain_per_fern(tryout, stall))
  if gain_per_fern(best, stall) >= min_gain_per_fern { best } else { none }
}

fn gain_per_fern(tryout: Tryout, stall: Stall) -> F64 {
  tryout.gain.per_bout() / F64(stall.price(tryout.order))
}

// A card that's bought goes last here, while Stall.deck_after, which `try` uses, sorts it in. The
// imagined bouts are shuffled from this list, so using that one would change the rival's figures,
// and so what it buys in a season with a given seed.
fn unsorted_deck_after(deck: [Card], order: Order) -> List<Card> {
  var changed = copy deck
  match order {
    :buy(card) => changed.push(card)
    :drop(card) => _ = changed.remove(deck.find(card) else panic("the stall accepted this drop"))
  }

  changed
}
