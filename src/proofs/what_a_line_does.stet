// What a line does to the season, in the terms that the claims of Session.answer use. The game
// calls none of this.
part of session

spec fn is_carried_out(command: Command, before: Season, after: Season) -> Bool {
  hand = before.decks.piles.you.hand
  stall = before.stalls.you
  match (before.phase, command) {
    (:fighting, :play_slot(slot)) => is_one_clash(hand[slot], before, after)
    (:fighting, :play_card(card)) if hand.has(card) => is_one_clash(card, before, after)
    (:shopping, :order(order)) if stall.accepts(before.decks.piles.you, order) => after.decks.log
        == before.decks.log + [:order(:you, order)]
      and after.stalls.you.ferns == stall.ferns - stall.price(order)
      and after.stalls.rival == before.stalls.rival
    (:shopping, :undo) if before.receipts.last() is some(receipt) => after.decks.log
        == before.decks.log + [:undo(:you, receipt.order)]
      and after.stalls.you == receipt.stall
      and after.stalls.rival == before.stalls.rival
    (:shopping, :next) => after.phase is :fighting
      and after.bout.clashes.is_empty()
      and after.decks.log == before.decks.log
      and after.stalls == before.stalls
    else => identical(after, before)
  }
}

spec fn is_one_clash(yours: Card, before: Season, after: Season) -> Bool {
  after.bout.clashes.last() is some(played)
    and played.you == yours
    and after.bout.clashes == before.bout.clashes + [played]
}

// The game without any practice.
fn season_after(take played: Season, command: Command) -> Season {
  match (played.phase, command) {
    (:fighting, :play_slot(slot)) => _ = played.play(slot)
    (:fighting, :play_card(card)) => if played.decks.piles.you.hand.find(card) is some(slot) {
      _ = played.play(slot)
    }
    (:shopping, :order(order)) => played.order(order) catch _ {}
    (:shopping, :undo) => _ = played.undo()
    (:shopping, :next) => played.start_next_bout()
    else => {}
  }

  played
}
