// Every card in a deck is the same, so the first clash is known.
fn decks_of(yours: Card, rivals: Card) -> Decks {
  var rng = random.new(1)
  Decks(Both { you: List.filled(6, yours), rival: List.filled(6, rivals) }, edit rng)
}

pub fn rearrange_yours(edit decks: Decks, wanted: Card, edit rng: random.Rng) -> Slot {
  piles.rearrange_unseen(edit decks.piles.you, wanted, edit rng)
}

// Changes the rival's hand, both draw orders and the shuffles to come.
pub fn rearrange_secrets(edit decks: Decks, edit rng: random.Rng) {
  piles.rearrange_draw(edit decks.piles.you, edit rng)
  _ = piles.rearrange_unseen(edit decks.piles.rival, decks.piles.rival.unseen()[0], edit rng)
}

test "equal shoves swap owners" {
  var decks = decks_of(:barge, :hook)
  expect decks.play(Both { you: 0, rival: 2 }) == Both<Card> { you: :barge, rival: :hook }
  expect cards.listing(decks.cards(:you)) == "barge x5, hook"
  expect cards.listing(decks.cards(:rival)) == "barge, hook x5"
  expect decks.log == [:swap(Both { you: :barge, rival: :hook })]
}

test "other cards stay with their owners" {
  var decks = decks_of(:barge, each(Card.ram, Card.nudge, Card.trip, Card.strut, Card.bruise))
  _ = decks.play(Both { you: 0, rival: 0 })
  expect decks.cards(:you) == decks.first.you and decks.cards(:rival) == decks.first.rival
  expect decks.log.is_empty()
}

test "purchases, removals and bruises are logged in order" {
  var decks = decks_of(:barge, :strut)
  decks.purchase(:you, :charge)
  decks.bruise(:rival)
  decks.remove(:you, :barge)
  decks.redeal()
  expect cards.listing(decks.cards(:you)) == "barge x5, charge"
  expect cards.listing(decks.cards(:rival)) == "strut x6, bruise"
  expect decks.log == [:order(:you, :buy(:charge)), :bruise(:rival), :order(:you, :drop(:barge))]
}

test "equal decks are shuffled apart, so the rival's own hand doesn't give yours away" {
  deck: List<Card> = [:nudge, :jab, :barge, :hook, :trip, :strut]
  var rng = random.new(1), pairs = Set<(Card, Card)>()
  for _ in 0..1000 {
    decks = Decks(Both { you: deck, rival: deck }, edit rng)
    pairs.add((decks.piles.you.hand[0], decks.piles.rival.hand[0]))
  }

  expect pairs.size == 6 * 6
}
