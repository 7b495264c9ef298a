// Tries out orders in imagined bouts, for the player's `try`. It's given the lists of both decks,
// and never where their cards lie.
import ./cards { Card }
import ./market { Stall }
import ./orders { Order }
import ./sides { Both }
import ./simulation { Baseline, Effort, Gain }

// How many bouts `try` imagines for each deck. With as few as the rival does, luck would move a
// figure by more than most orders differ.
pub const player_effort = 6000

// An order that either side has tried out, and how much better its deck did with it.
pub data Tryout { order: Order, gain: Gain }

// Tries each order that you could place, and puts the best first.
pub fn of_each_order(
  stall: Stall,
  lists: Both<List<Card>>,
  effort: Effort,
  seed: u64,
) -> List<Tryout> {
  baseline = Baseline(lists.you, lists.rival, effort, seed)
  ranked(stall.possible_orders(lists.you).map(order => {
    deck = stall.deck_after(lists.you, [order]) catch _ { panic("the stall listed this order") }
    Tryout { order, gain: baseline.gain(deck) }
  }))
}

// Tries several orders together, or fails with a market.Refusal.
pub fn gain_of_plan(
  plan: [Order],
  stall: Stall,
  lists: Both<List<Card>>,
  effort: Effort,
  seed: u64,
) -> Gain {
  deck = stall.deck_after(lists.you, plan)
  Baseline(lists.you, lists.rival, effort, seed).gain(deck)
}

// Goes by the figures as they're printed, so that two that look alike are a tie.
fn ranked(tryouts: [Tryout]) -> List<Tryout> {
  tryouts.sorted_by(tryout => (-tryout.gain.figure().tenths, place_in_a_tie(tryout.order)))
}

fn place_in_a_tie(order: Order) -> (Int, Int) {
  match order {
    :buy(card) => (0, Int(card))
    :drop(card) => (1, Int(card))
  }
}
