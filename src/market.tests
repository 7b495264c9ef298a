import ./sides { Both }

fn eleven_shoves_each() -> Decks {
  var rng = random.new(1)
  Decks(Both { you: List.filled(11, Card.barge), rival: List.filled(11, Card.barge) }, edit rng)
}

fn stall_with(stock: [Card], lessons: [Card] = []) -> Stall {
  require not stock.has(:bruise) and not lessons.has(:bruise)

  var stall = Stall()
  stall.restock(stock, lessons)
  stall
}

test "an offer can be bought once, by a side that can pay" {
  var decks = eleven_shoves_each(), stall = stall_with([:strut, :trip])
  stall.place(edit decks, :you, :buy(:strut))
  expect stall.ferns == 3 and cards.listing(decks.cards(:you)) == "barge x11, strut"
  expect stall.place(edit decks, :you, :buy(:strut)) fails :not_on_offer
  expect stall.place(edit decks, :you, :buy(:trip)) fails :too_few_ferns(4)
}

test "ferns are kept for later, and offers aren't" {
  var stall = stall_with([:charge])
  stall.restock([:toss], [])
  expect stall.ferns == 10 and stall.offers == [:toss]
}

test "a deck can be thinned to ten cards" {
  var decks = eleven_shoves_each(), stall = stall_with([])
  expect stall.place(edit decks, :rival, :drop(:bruise)) fails :not_in_deck
  stall.place(edit decks, :rival, :drop(:barge))
  expect stall.ferns == 3 and decks.cards(:rival).size == 10
  expect stall.place(edit decks, :rival, :drop(:barge)) fails :deck_too_small
}

test "each side learns the two best moves that the other used" {
  var bout = Bout()
  for yours in [Card.strut, Card.flare, Card.bruise, Card.flare, Card.trip] {
    bout.record(Both { you: yours, rival: if yours == :trip { Card.strut } else { Card.bruise } })
  }

  expect lessons_from(bout, :rival) == [:flare, :trip]
  expect lessons_from(bout, :you) == [:strut]
}

test "a lesson is cheaper, but never free" {
  stall = stall_with([:toss, :trip], lessons: [:toss, :strut])
  expect stall.offers == [:toss, :strut, :trip]
  expect stall.offers.map(card => stall.price(:buy(card))) == [3, 1, 4]
}

test "the possible orders leave out what the side can't afford or doesn't own" {
  var decks = eleven_shoves_each(), stall = stall_with([:strut, :charge, :hook])
  stall.place(edit decks, :you, :buy(:strut))
  expect stall.possible_orders(List.filled(11, Card.ram)) == [:buy(:hook), :drop(:ram)]
}

test "the stock is three different moves" (seed: u32) {
  var rng = random.new(seed)
  stock = draw_stock(edit rng)
  expect Set.of(stock).size == 3 and not stock.has(:bruise)
}
