test "a swap lasts for the rest of the spar" {
  var rng = random.new(1)
  var spar =
    Spar(Both { you: List.filled(6, Card.barge), rival: List.filled(6, Card.hook) }, edit rng)
  _ = spar.play(0)
  expect cards.listing(spar.decks.cards(:you)) == "barge x5, hook"
  expect cards.listing(spar.decks.cards(:rival)) == "barge, hook x5"
}

test "a rout ends a spar, and leaves no bruise" {
  lists = Both { you: List.filled(6, Card.strut), rival: List.filled(6, Card.charge) }
  var rng = random.new(1), spar = Spar(lists, edit rng)
  for _ in 0..2 { _ = spar.play(0) }
  expect spar.bout.verdict() == :rout(:rival) and spar.decks.lists() == lists
}

test "the rival spars with its usual tactics" (seed: u64) {
  lists = Both {
    you: List.filled(6, Card.charge),
    rival: List.filled(4, Card.trip) + [:strut, :strut],
  }

  var rng = random.new(seed), spar = Spar(lists, edit rng)
  expect spar.play(0).rival == :trip
}

test "the rival plays the same for a whole spar, however your unseen cards lie" (seed: u64) {
  var rng = random.new(seed)
  var spar = Spar(Both { you: rng.sample(Card.all, 10), rival: rng.sample(Card.all, 10) }, edit rng)
  var other = copy spar
  while spar.bout.verdict() is none {
    slot = rng.below(3)
    other_slot = decks.rearrange_yours(edit other.decks, spar.decks.piles.you.hand[slot], edit rng)
    expect spar.play(slot) == other.play(other_slot)
  }
}
