// A season of bouts, with a break for shopping between each and the next. The player's side is
// driven by the methods here, and the computer answers for the rival.
import random
import ./bout { Bout, Verdict, max_clashes }
import ./cards { Card }
import ./decks { Change, Decks, swaps_in }
import ./market { Receipt, Stall }
import ./orders { Order }
import ./piles { Slot }
import ./shopper { Errands }
import ./sides { Both, Side }
import ./simulation { Effort }
import ./tactics
import ./view { View }

part proofs/rival_cannot_peek_in_the_season, proofs/undo_leaves_no_trace

pub const bouts_in_a_season = 7

const first_deck: List<Card> = [
  :nudge,
  :jab,
  :barge,
  :barge,
  :hook,
  :ram,
  :sidestep,
  :sidestep,
  :strut,
  :strut,
]

pub type Phase = fighting | shopping | over

// A bout that has ended. Its swaps and bruises are the last of the first `log_size` changes.
pub data Outcome { bout: Bout, verdict: Verdict, log_size: Size }

pub type Season {
  pub readonly phase: Phase = :fighting,
  pub readonly decks: Decks,
  pub readonly bout: Bout = Bout(),
  pub readonly outcomes: List<Outcome> = [],
  pub readonly stalls: Both<Stall> = Both { you: Stall(), rival: Stall() },
  // Your orders of this break that still stand, with the latest last.
  pub readonly receipts: List<Receipt> = [],
  pub readonly errands: Errands = Errands {},
  pub readonly effort: Effort,
  stock_rng: random.Rng,
  // The computer's generator is separate from those that shuffle the decks.
  rival_rng: random.Rng,
}
  // A bout that's being fought can always take another clash.
  claim if @phase is :fighting { @bout.clashes.size < max_clashes }
  claim @outcomes.size <= 7
  claim (@phase is :over) == (@outcomes.size == 7)
  claim (@phase is :fighting) == (@bout.verdict() is none)
  // Counting cards never gives a hand away.
  claim if @phase is :fighting {
    @decks.piles.you.hides_hand() and @decks.piles.rival.hides_hand()
  }
  // The report's winners are the real ones.
  claim every outcome in @outcomes { outcome.bout.verdict() == outcome.verdict }
  // An order can only be taken back in its own break, and only from where it left you.
  claim @phase is :shopping or @receipts.is_empty()
  claim market.lead_up_to(@receipts, @stalls.you, @decks.piles.you)
  // The log would account for any deck at all, if it or the first cards could be rewritten.
  claim every method {
    @decks.first == old @decks.first and (old @decks.log).is_prefix_of(@decks.log)
  }
  claim every method { (old @outcomes).is_prefix_of(@outcomes) }

pub fn Season.new(seed: u64, effort: Effort) -> Season {
  // Both sides start alike.
  claim result.decks.first.you == result.decks.first.rival and result.decks.log.is_empty()
  claim result.stalls.you.ferns == 0 and result.stalls.rival.ferns == 0
  claim result.outcomes.is_empty() and result.bout.clashes.is_empty()

  var deck_rng = random.stream(seed, 0)
  Season {
    decks: Decks(Both { you: first_deck, rival: first_deck }, edit deck_rng),
    effort,
    stock_rng: random.stream(seed, 1),
    rival_rng: random.stream(seed, 2),
  }
}

// Reveals your card together with the rival's, and ends the bout if that decides it. If a break
// follows, the rival does its shopping.
pub fn Season.play(edit self, slot: Slot) -> Both<Card> {
  require @phase is :fighting
  claim result.you == (old @decks).piles.you.hand[slot]
  claim (old @decks).piles.rival.hand.has(result.rival)
  claim @bout.clashes == (old @bout).clashes + [result]

  // A bout is counted once, when it ends.
  claim @outcomes.size == old @outcomes.size + Int(@phase is not :fighting)
  claim if @phase is not :fighting { @outcomes.last()?.bout == @bout }

  // These are the only changes to the decks, so only a side that has just lost is bruised.
  claim @decks.log
    == old @decks.log
      + swaps_in(result)
      + (if @bout.verdict() is some(verdict) { bruises_for(verdict) } else { [] })
      + (if @phase is :shopping { @errands.changes() } else { [] })

  // A break brings each side five ferns, and the rival pays for everything that it orders.
  claim if @phase is :shopping {
    @stalls.you.ferns == (old @stalls).you.ferns + 5
      and @stalls.rival.ferns == (old @stalls).rival.ferns + 5 - @errands.cost(@stalls.rival)
  } else {
    @stalls == old @stalls
  }

  // A break opens with nothing to undo, so the rival's orders can't be taken back.
  claim @receipts.is_empty()

  played = @fight(slot)
  if @phase is :shopping {
    @open_market()
    @run_rivals_errands()
  }

  played
}

// The part of `play` that comes before any break.
fn Season.fight(edit self, slot: Slot) -> Both<Card> {
  require @phase is :fighting
  claim @decks.first == old @decks.first

  rival = tactics.choose(View(@decks, @bout, :rival), edit @rival_rng)
  played = @decks.play(Both { you: slot, rival })
  @bout.record(played)
  verdict = @bout.verdict() else return played

  add_bruises(edit @decks, verdict)
  @outcomes.push(Outcome { bout: @bout, verdict, log_size: @decks.log.size })
  @phase = if @outcomes.size == bouts_in_a_season { :over } else { :shopping }
  played
}

spec fn bruises_for(verdict: Verdict) -> [Change] {
  match verdict {
    :draw => []
    :win(winner) => [:bruise(winner.other())]
    :rout(winner) => [:bruise(winner.other()), :bruise(winner.other())]
  }
}

fn add_bruises(edit decks: Decks, verdict: Verdict) {
  claim decks.log == old decks.log + bruises_for(verdict)

  winner = verdict.winner() else return
  loser = winner.other()
  for done in 0..verdict.bruises(loser) {
    invariant decks.log == old decks.log + bruises_for(verdict)[..done]

    decks.bruise(loser)
  }
}

fn Season.open_market(edit self) {
  require @receipts.is_empty()

  stock = market.draw_stock(edit @stock_rng)
  @stalls.you.restock(stock, market.lessons_from(@bout, :you))
  @stalls.rival.restock(stock, market.lessons_from(@bout, :rival))
}

// The rival shops first, so you get to answer what it buys.
fn Season.run_rivals_errands(edit self) {
  require @phase is :shopping, @receipts.is_empty()
  claim rivals_plan(old self) returns _ and identical(rivals_plan(old self), (@errands, @rival_rng))
  claim @decks.first == old @decks.first
  claim @decks.log == old @decks.log + @errands.changes()
  claim @stalls.you == (old @stalls).you and @stalls.rival.lessons == (old @stalls).rival.lessons
  claim @stalls.rival.ferns == (old @stalls).rival.ferns - @errands.cost(@stalls.rival)

  @errands = shopper.plan_errands(
    @stalls.rival,
    @decks.cards(:rival),
    @decks.cards(:you),
    @effort,
    edit @rival_rng,
  )
  for tryout in @errands.placed {
    @stalls.rival.place(edit @decks, :rival, tryout.order) catch _ {
      panic("a copy of this stall accepted the same orders")
    }
  }
}

// Buys or drops a card for you, or fails with a market.Refusal.
pub fn Season.order(edit self, order: Order) {
  require @phase is :shopping
  spec stall = (old @stalls).you
  claim succeeds == stall.accepts((old @decks).piles.you, order)
  claim if fails { identical(self, old self) }

  // It's your deck that changes, and you who pay.
  claim if succeeds { @decks.log == old @decks.log + [:order(:you, order)] }
  claim if succeeds { @stalls.you.ferns == stall.ferns - stall.price(order) }
  claim if succeeds {
    every card: Card {
      @stalls.you.offers.has(card) == (stall.offers.has(card) and order != :buy(card))
    }
  }

  claim @stalls.you.lessons == stall.lessons and @stalls.rival == (old @stalls).rival
  claim @phase is :shopping and @outcomes == old @outcomes

  // It leaves one receipt, of just what you had before it.
  claim if succeeds {
    @receipts.last() is some(latest)
      and identical(@receipts, old @receipts + [latest])
      and latest.order == order
      and latest.stall == stall
      and identical(latest.deck, (old @decks).piles.you)
  }

  receipt = Receipt { order, stall: @stalls.you, deck: @decks.piles.you }
  @stalls.you.place(edit @decks, :you, order)
  @receipts.push(receipt)
}

// Takes back your latest order of this break that still stands, or returns none if there isn't one.
pub fn Season.undo(edit self) -> Receipt? {
  claim (result is none) == (old @receipts).is_empty()
  claim if result is none { identical(self, old self) }
  claim if result is some(undone) { identical(old @receipts, @receipts + [undone]) }

  // You have just the ferns, offers, cards and shuffles to come that you had before that order.
  claim if result is some(undone) {
    @stalls.you == undone.stall and identical(@decks.piles.you, undone.deck)
  }

  // You get back what you paid and no more, and the card's move is logged.
  claim if result is some(undone) {
    @stalls.you.ferns == (old @stalls).you.ferns + undone.price()
      and @decks.log == old @decks.log + [:undo(:you, undone.order)]
  }

  // Nothing of the rival's changes, nor the score, nor the offers to come.
  claim identical(@decks.piles.rival, (old @decks).piles.rival)
  claim @stalls.rival == (old @stalls).rival
  claim identical(self, Season { ..old self, decks: @decks, stalls: @stalls, receipts: @receipts })

  receipt = try @receipts.pop()
  @stalls.you = receipt.stall
  @decks.undo(:you, receipt.order, receipt.deck)
  receipt
}

pub fn Season.start_next_bout(edit self) {
  require @phase is :shopping
  claim @decks.log == old @decks.log
  claim @stalls == old @stalls and @outcomes == old @outcomes
  claim @phase is :fighting and @bout.clashes.is_empty()
  claim every side: Side { @decks.piles.of(side).discards.is_empty() }

  @receipts.clear()
  @decks.redeal()
  @bout = Bout()
  @phase = :fighting
}

pub fn Season.your_view(self) -> View { View(@decks, @bout, :you) }

// The hearts that a side has won so far, including those in a bout that's still going on.
pub fn Season.hearts(self, side: Side) -> Int {
  @outcomes.sum(outcome => outcome.bout.total_hearts(side))
    + if @phase is :fighting { @bout.total_hearts(side) } else { 0 }
}

pub fn Season.wins(self, side: Side) -> Int {
  @outcomes.count(outcome => outcome.verdict.winner() == side)
}

// Whom the mate prefers: the side with more hearts, or else more wins, or else neither.
pub fn Season.favorite(self) -> Side? {
  claim every side: Side {
    hearts_ahead = @hearts(side) - @hearts(side.other())
    (result == side)
      == (hearts_ahead > 0 or (hearts_ahead == 0 and @wins(side) > @wins(side.other())))
  }

  Side.all.first_where(side => {
    (@hearts(side), @wins(side)) > (@hearts(side.other()), @wins(side.other()))
  })
}
