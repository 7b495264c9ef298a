fn choice(stock: [Card], mine: [Card], theirs: [Card]) -> Order? {
  var stall = Stall(), rng = random.new(1)
  stall.restock(stock, [])
  best_value(try_orders(stall.possible_orders(mine), mine, theirs, 100, edit rng), stall)?.order
}

test "it buys what beats the deck that it faces" {
  tramples = List.filled(6, Card.trample)
  charges = List.filled(6, Card.charge)
  expect choice([:trip, :ram], tramples, tramples) == :buy(:ram)
  expect choice([:trip, :ram], charges, charges) == :buy(:trip)
}

test "it drops a bruise" {
  sound: List<Card> = [:barge, :barge, :hook, :hook, :ram, :ram, :trip, :trip, :flare, :flare]
  expect choice([], sound + [:bruise, :bruise, :bruise], sound) == :drop(:bruise)
}

test "it saves its ferns when nothing would help" {
  expect choice([:sidestep], List.filled(6, Card.charge), List.filled(6, Card.strut)) is none
  expect choice([], List.filled(6, Card.nudge), List.filled(6, Card.strut)) is none
}

test "it imagines a card that it buys at the end of its deck, and not in the table's order" {
  expect unsorted_deck_after([:nudge, :ram], :buy(:jab)) == [:nudge, :ram, :jab]
}

test "it plans each order on the deck and the ferns that the last one left" {
  var stall = Stall(), rng = random.new(1)
  stall.restock([:hook], [])
  mine = List.filled(6, Card.bruise) + List.filled(4, Card.hook)

  // A deck of ten can't drop a card until it has bought one, and then the five ferns are gone.
  errands = plan_errands(stall, mine, List.filled(10, Card.strut), 100, edit rng)
  expect errands.placed.map(tryout => tryout.order) == [:buy(:hook), :drop(:bruise)]
  expect errands.tried == 2
}
