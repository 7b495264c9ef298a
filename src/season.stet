// A season of bouts, with a break for shopping between each and the next. The player's side is
// driven by the methods here, and the computer answers for the rival.
import random
import ./bout { Bout, Verdict }
import ./cards { Card }
import ./decks { Decks }
import ./market { Order, Stall }
import ./piles { Slot }
import ./practice { Effort, Trial }
import ./sides { Both, Side }
import ./tactics
import ./view { View }

pub const bouts_in_a_season = 7

const first_deck: List<Card> = [
  :nudge,
  :jab,
  :barge,
  :barge,
  :hook,
  :ram,
  :sidestep,
  :sidestep,
  :strut,
  :strut,
]

pub type Phase = fighting | shopping | over

// A bout that has ended. Its swaps and bruises are the last of the first `log_size` changes.
pub data Outcome { bout: Bout, verdict: Verdict, log_size: Size }

// What the rival did in a break, and how many orders it tried out.
pub data Errands { placed: List<Trial> = [], trials: Size = 0 }

pub type Season {
  pub readonly phase: Phase = :fighting,
  pub readonly decks: Decks,
  pub readonly bout: Bout = Bout(),
  pub readonly outcomes: List<Outcome> = [],
  pub readonly stalls: Both<Stall> = Both { you: Stall(), rival: Stall() },
  pub readonly errands: Errands = Errands {},
  pub readonly effort: Effort,
  stock_rng: random.Rng,
  // The computer's generator is separate from those that shuffle the decks.
  rival_rng: random.Rng,
}

pub fn Season.new(seed: u64, effort: Effort) -> Season {
  var deck_rng = random.stream(seed, 0)
  Season {
    decks: Decks(Both { you: first_deck, rival: first_deck }, edit deck_rng),
    effort,
    stock_rng: random.stream(seed, 1),
    rival_rng: random.stream(seed, 2),
  }
}

// Reveals your card together with the rival's, and ends the bout if that decides it.
pub fn Season.play(edit self, slot: Slot) -> Both<Card> {
  require @phase is :fighting

  rival = tactics.choose(View(@decks, @bout, :rival), edit @rival_rng)
  played = @decks.play(Both { you: slot, rival })
  @bout.record(played)
  if @bout.verdict() is some(verdict) { @end_bout(verdict) }
  played
}

fn Season.end_bout(edit self, verdict: Verdict) {
  for side in Side.all {
    for _ in 0..verdict.bruises(side) { @decks.bruise(side) }
  }

  @outcomes.push(Outcome { bout: @bout, verdict, log_size: @decks.log.size })
  if @outcomes.size == bouts_in_a_season {
    @phase = :over
    return
  }

  @phase = :shopping
  stock = market.draw_stock(edit @stock_rng)
  for side in Side.all {
    @stalls.of(side).restock(stock, market.lessons_from(@bout, side))
  }

  @run_rivals_errands()
}

// The rival shops first, so you get to answer what it buys.
fn Season.run_rivals_errands(edit self) {
  @errands = Errands {}
  loop {
    trials = practice.try_orders(
      @stalls.rival,
      @decks.cards(:rival),
      @decks.cards(:you),
      @effort,
      edit @rival_rng,
    )
    @errands.trials += trials.size
    best = practice.best_value(trials, @stalls.rival) else return
    @stalls.rival.place(edit @decks, :rival, best.order) catch _ {
      panic("the rival only tries orders that its stall accepts")
    }

    @errands.placed.push(best)
  }
}

// Buys or drops a card for you, or fails with a market.Refusal.
pub fn Season.order(edit self, order: Order) {
  require @phase is :shopping
  claim if fails { identical(self, old self) }

  @stalls.you.place(edit @decks, :you, order)
}

pub fn Season.start_next_bout(edit self) {
  require @phase is :shopping
  claim @decks.log == old @decks.log

  @decks.redeal()
  @bout = Bout()
  @phase = :fighting
}

// The hearts that a side has won so far, including those in a bout that's still going on.
pub fn Season.hearts(self, side: Side) -> Int {
  @outcomes.sum(outcome => outcome.bout.total_hearts(side))
    + if @phase is :fighting { @bout.total_hearts(side) } else { 0 }
}

pub fn Season.wins(self, side: Side) -> Int {
  @outcomes.count(outcome => outcome.verdict.winner() == side)
}

// Whom the mate prefers: the side with more hearts, or else more wins, or else neither.
pub fn Season.favorite(self) -> Side? {
  Side.all.first_where(side => {
    (@hearts(side), @wins(side)) > (@hearts(side.other()), @wins(side.other()))
  })
}
