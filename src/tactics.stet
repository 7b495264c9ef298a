// How the computer chooses a move. Values are in hearts.
import random
import ./bout { hearts_for_a_win, ring_radius }
import ./cards { Card }
import ./clash
import ./piles { Slot, hand_size }
import ./view { View }

// What a fern's worth of card, or a bruise, is thought to be worth over the rest of the season.
pub const fern_value = 0.5
pub const bruise_value = 1.5

// Up to this much is added to each move's value at random, so that close choices can't be read.
const whim = 1.0

// How far one clash typically moves the lead.
const typical_swing = 2.5

// Plays the card that does best against those that the other side might hold.
pub fn choose(view: View, edit rng: random.Rng) -> Slot {
  var best: Slot = 0, best_value = -F64.infinity()
  for slot in 0..hand_size {
    value = expected_value(view, view.hand[slot]) + whim * rng.float()
    if value > best_value {
      best = slot
      best_value = value
    }
  }

  best
}

fn expected_value(view: View, mine: Card) -> F64 {
  view.unseen.sum(theirs => likelihood(theirs) * clash_value(view, mine, theirs))
    / view.unseen.sum(likelihood)
}

// People hold on to their bruises for as long as they can.
fn likelihood(card: Card) -> F64 {
  if card == :bruise { 0.3 } else { 1.0 }
}

fn clash_value(view: View, mine: Card, theirs: Card) -> F64 {
  won = clash.winnings(mine, theirs)
  lost = clash.winnings(theirs, mine)
  trade = if clash.locks_horns(mine, theirs) { theirs.price - mine.price } else { 0 }
  outlook = prospects(view.lead + won.paces - lost.paces, view.clashes_left - 1)
  F64(won.hearts - lost.hearts)
    + fern_value * F64(trade)
    + (F64(hearts_for_a_win) + bruise_value) * outlook
}

// Runs from -1 for a certain defeat to 1 for a certain win. It's flat at both ends, so the computer
// turns to displays once a bout is as good as decided.
fn prospects(lead: Int, clashes_left: Int) -> F64 {
  if clashes_left == 0 or lead.abs() >= ring_radius { return F64(lead.sign()) }

  paces = F64(lead)
  paces / (paces * paces + typical_swing * typical_swing * F64(clashes_left)).sqrt()
}
