// Tries out the player's orders, as the computer does its own. It's given the lists of both decks,
// and never where their cards lie.
import ./cards { Card }
import ./figures { Figure }
import ./market { Order, Stall }
import ./sides { Both }
import ./simulation { Effort }

// How many bouts `try` imagines for each deck. With as few as the rival does, luck would move a
// figure by more than most orders differ.
pub const player_effort = 6000

// Some orders, their total price, and how many more hearts a bout they were worth than none.
pub data Tryout { plan: List<Order>, price: Int, gain: Figure }

// Tries each order that you could place, and puts the best first.
pub fn of_each_order(
  stall: Stall,
  lists: Both<List<Card>>,
  effort: Effort,
  seed: u64,
) -> List<Tryout> {
  baseline = simulation.total_margin(lists.you, lists.rival, effort, seed)
  ranked(stall.possible_orders(lists.you).map(order => {
    deck = stall.deck_after(lists.you, [order]) catch _ { panic("the stall listed this order") }
    total = simulation.total_margin(deck, lists.rival, effort, seed)
    Tryout {
      plan: [order],
      price: stall.price(order),
      gain: figures.average(total - baseline, effort),
    }
  }))
}

// Tries several orders together, or fails with a market.Refusal.
pub fn of_plan(
  plan: [Order],
  stall: Stall,
  lists: Both<List<Card>>,
  effort: Effort,
  seed: u64,
) -> Tryout {
  deck = stall.deck_after(lists.you, plan)
  baseline = simulation.total_margin(lists.you, lists.rival, effort, seed)
  total = simulation.total_margin(deck, lists.rival, effort, seed)
  Tryout {
    plan,
    price: plan.sum(order => stall.price(order)),
    gain: figures.average(total - baseline, effort),
  }
}

// Goes by the figures as they're printed, so that two that look alike are a tie.
fn ranked(tryouts: [Tryout]) -> List<Tryout> {
  tryouts.sorted_by(tryout => (-tryout.gain.tenths, tryout.plan.map(place_in_a_tie)))
}

fn place_in_a_tie(order: Order) -> (Int, Int) {
  match order {
    :buy(card) => (0, Int(card))
    :drop(card) => (1, Int(card))
  }
}
