// The cards that the computer plays from this hand, over many tries.
fn choices(hand: [Card], against: [Card], lead: Int = 0, clashes_left: Int = 8) -> Text {
  view = View { hand, unseen: against + against + against + against, lead, clashes_left }
  var rng = random.new(1), chosen = Set<Card>()
  for _ in 0..100 { chosen.add(hand[choose(view, edit rng)]) }
  cards.listing(chosen.keys())
}

test "it counters the cards that it has counted" {
  expect choices([:barge, :sidestep, :strut], [:charge]) == "sidestep"
  expect choices([:barge, :sidestep, :strut], [:flare]) == "barge"
  expect choices([:barge, :sidestep, :strut], [:trip]) == "strut"
}

test "it locks horns with its cheaper shove" {
  expect choices([:barge, :trample, :bruise], [:hook]) == "barge"
}

test "on the last clash it shoves if that wins the bout, and otherwise displays" {
  expect choices([:hook, :flare, :bruise], [:bruise], lead: -1, clashes_left: 1) == "hook"
  expect choices([:hook, :flare, :bruise], [:bruise], lead: -5, clashes_left: 1) == "flare"
}

test "it varies a close choice" {
  expect choices([:sidestep, :trip, :twirl], [:trip]) == "sidestep, trip, twirl"
}
