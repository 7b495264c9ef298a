// A proof about an order and its undo together. The game calls none of this.
part of season

import ../accounts { Account }

// They leave two entries in the log, and all else as it was, including the report's counts.
//
// `side` and `card` have nothing to do with the order. They pick a row of the report, so the proof
// covers every row. With an `every` in their place, the prover can't tell that Account.new returns.
pub fn undo_leaves_no_trace(
  before: Season,
  order: Order,
  side: Side,
  card: Card,
) -> ProofOnly<Bool> {
  proved require before.phase is :shopping
    and before.stalls.you.accepts(before.decks.piles.you, order)
  claim succeeds and result

  var after = copy before
  after.order(order)
  _ = after.undo()
  prove after.decks.log == before.decks.log + [:order(:you, order), :undo(:you, order)]
  prove identical(after.decks.piles, before.decks.piles)
  is_reported_alike = Account(after.decks, side, card) == Account(before.decks, side, card)
  proof_only(
    is_reported_alike
      and identical(after, Season { ..before, decks: after.decks })
      and identical(after.decks.piles, before.decks.piles)
      and after.decks.log == before.decks.log + [:order(:you, order), :undo(:you, order)]
  )
}
