// Proofs that the rival's decisions don't depend on your hand or your draw order. Each compares two
// seasons, and the game calls none of this.
part of season

// The rival plays the same card in two seasons that differ only in what you hold, the order of your
// draw pile, the shuffles to come, and the card that you reveal.
pub fn rival_cannot_peek(take a: Season, take b: Season, slot_in_a: Slot, slot_in_b: Slot) -> Bool {
  proved require a.phase is :fighting and b.phase is :fighting
  proved require a.bout == b.bout and identical(a.rival_rng, b.rival_rng)
  proved require a.decks.piles.rival.hand == b.decks.piles.rival.hand
  proved require a.decks.piles.you.discards == b.decks.piles.you.discards
  proved require every card: Card { a.decks.copies(:you, card) == b.decks.copies(:you, card) }
  claim result

  proof view.your_hand_is_hidden(a.decks, b.decks, a.bout)
  a.play(slot_in_a).rival == b.play(slot_in_b).rival
}

// Whether two seasons have the same history, and the same luck to come for the stock and the
// rival's choices. It says nothing of where anyone's cards lie, or how they'll be shuffled.
spec fn share_a_history(a: Season, b: Season) -> Bool {
  a.phase == b.phase
    and a.bout == b.bout
    and a.outcomes == b.outcomes
    and a.decks.first == b.decks.first
    and a.decks.log == b.decks.log
    and a.stalls.you == b.stalls.you
    and a.stalls.rival.ferns == b.stalls.rival.ferns
    and identical(a.errands, b.errands)
    and a.effort == b.effort
    and identical(a.stock_rng, b.stock_rng)
    and identical(a.rival_rng, b.rival_rng)
}

// Whether you also have the same discards and reveal the same card, against the same hand.
spec fn face_the_same_clash(a: Season, b: Season, slot_in_a: Slot, slot_in_b: Slot) -> Bool {
  a.phase is :fighting
    and share_a_history(a, b)
    and a.decks.piles.rival.hand == b.decks.piles.rival.hand
    and a.decks.piles.you.discards == b.decks.piles.you.discards
    and a.decks.piles.you.hand[slot_in_a] == b.decks.piles.you.hand[slot_in_b]
}

// The rival shops when a clash ends a bout. It places the same orders, and expects the same gains
// from them, whatever else you hold, however your draw pile is ordered and however it will be
// shuffled.
pub proof fn rival_shops_blind(a: Season, b: Season, slot_in_a: Slot, slot_in_b: Slot) {
  require face_the_same_clash(a, b, slot_in_a, slot_in_b)
  claim if after_play(a, slot_in_a) returns next_a and after_play(b, slot_in_b) returns next_b {
    share_a_history(next_a, next_b)
  }

  fight_keeps_history_shared(a, b, slot_in_a, slot_in_b)
  if after_fight(a, slot_in_a) returns next_a and after_fight(b, slot_in_b) returns next_b {
    market_keeps_history_shared(next_a, next_b)
    if after_opening_market(next_a) returns open_a and after_opening_market(next_b) returns open_b {
      errands_keep_history_shared(open_a, open_b)
    }
  }
}

proof fn fight_keeps_history_shared(a: Season, b: Season, slot_in_a: Slot, slot_in_b: Slot) {
  require face_the_same_clash(a, b, slot_in_a, slot_in_b)
  claim if after_fight(a, slot_in_a) returns next_a and after_fight(b, slot_in_b) returns next_b {
    share_a_history(next_a, next_b)
  }

  view.your_hand_is_hidden(a.decks, b.decks, a.bout)
}

proof fn market_keeps_history_shared(a: Season, b: Season) {
  require share_a_history(a, b)
  claim if after_opening_market(a) returns next_a and after_opening_market(b) returns next_b {
    share_a_history(next_a, next_b) and next_a.stalls == next_b.stalls
  }
}

proof fn errands_keep_history_shared(a: Season, b: Season) {
  require share_a_history(a, b) and a.stalls == b.stalls
  claim if after_errands(a) returns next_a and after_errands(b) returns next_b {
    share_a_history(next_a, next_b)
  }

  same_log_same_cards(a.decks, b.decks, :you)
  same_log_same_cards(a.decks, b.decks, :rival)
}

pub proof fn same_log_same_cards(a: Decks, b: Decks, side: Side) {
  require a.first == b.first and a.log == b.log
  claim if a.cards(side) returns in_a and b.cards(side) returns in_b { in_a == in_b }

  if a.cards(side) returns in_a and b.cards(side) returns in_b {
    piles.has_one_table_order(in_a, in_b)
  }
}

// A claim can't make a call that edits a season, so each of these makes one on a copy.
fn rivals_plan(take season: Season) -> (Errands, random.Rng) {
  errands = shopper.plan_errands(
    season.stalls.rival,
    season.decks.cards(:rival),
    season.decks.cards(:you),
    season.effort,
    edit season.rival_rng,
  )
  (errands, season.rival_rng)
}

fn after_play(take season: Season, slot: Slot) -> Season {
  _ = season.play(slot)
  season
}

fn after_fight(take season: Season, slot: Slot) -> Season {
  _ = season.fight(slot)
  season
}

fn after_opening_market(take season: Season) -> Season {
  season.open_market()
  season
}

fn after_errands(take season: Season) -> Season {
  season.run_rivals_errands()
  season
}
