// Proofs that practice gives away none of the season's secrets. Each compares two sessions, and the
// game calls none of this.
part of session

import ../view

// Whether two sessions agree on all that practice may use. It says nothing of the rival's real
// hand, either real draw order or the season's luck to come.
spec fn agree_on_what_practice_uses(a: Session, b: Session) -> Bool {
  a.season.bout == b.season.bout
    and a.season.stalls.you == b.season.stalls.you
    and a.season.decks.first == b.season.decks.first
    and a.season.decks.log == b.season.decks.log
    and a.season.decks.piles.you.hand == b.season.decks.piles.you.hand
    and a.season.decks.piles.rival.discards == b.season.decks.piles.rival.discards
    and a.tryout_seed == b.tryout_seed
    and a.tryout_effort == b.tryout_effort
    and identical(a.spar_rng, b.spar_rng)
    and identical(a.spar, b.spar)
}

pub proof fn odds_keep_secrets(a: Session, b: Session) {
  require agree_on_what_practice_uses(a, b)
  claim a.season.your_view() == b.season.your_view()
  claim a.spar?.your_view() == b.spar?.your_view()

  view.rivals_hand_is_hidden(a.season.decks, b.season.decks, a.season.bout)
}

pub proof fn tryouts_keep_secrets(a: Session, b: Session, plan: List<Order>) {
  require agree_on_what_practice_uses(a, b)
  claim a.try_each() == b.try_each()
  claim a.try_plan(plan) == b.try_plan(plan)

  season.same_log_same_cards(a.season.decks, b.season.decks, :you)
  season.same_log_same_cards(a.season.decks, b.season.decks, :rival)
}

// Both get the same spar, with the same luck to come. A spar is played without the season.
pub fn spars_keep_secrets(take a: Session, take b: Session, plan: [Order]) -> ProofOnly<Bool> {
  proved require agree_on_what_practice_uses(a, b)
    and a.season.phase is :shopping
    and b.season.phase is :shopping
  claim result

  proof season.same_log_same_cards(a.season.decks, b.season.decks, :you)
  proof season.same_log_same_cards(a.season.decks, b.season.decks, :rival)
  _ = a.start_spar(plan)
  _ = b.start_spar(plan)
  proof_only(identical(a.spar, b.spar))
}
