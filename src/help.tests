import ./clash
import ./market { Stall }
import ./season { Season }

// Whether the rules have these words, wherever their lines break.
fn says(words: Str) -> Bool { rules().words().list().join(" ").contains(words) }

test "a card lands exactly when a sentence of the rules says so" {
  mine = each(Card.all)
  theirs = each(Card.all)
  readings: List<(Str, Bool)> = [
    (
      "A shove lands on a display, a bruise or a weaker shove.",
      mine.kind is :shove
        and (theirs.kind is :display | :bruise
          or (theirs.kind is :shove and theirs.force < mine.force)),
    ),
    (
      "A shove that can't be feinted lands on a feint too.",
      mine.is_steady and theirs.kind is :feint,
    ),
    (
      "A feint lands on a shove, unless that can't be feinted.",
      mine.kind is :feint and theirs.kind is :shove and not theirs.is_steady,
    ),
    (
      "A display lands on anything but a shove.",
      mine.kind is :display and theirs.kind is not :shove,
    ),
  ]

  expect clash.lands(mine, theirs)
    == readings.any(((sentence, applies)) => applies and says(sentence))
}

test "a learned move costs what the rules say" {
  card = each(Card.all)
  if card == :bruise { return }

  var stall = Stall()
  stall.restock([], [card])
  expect says("for 2 ferns less, but at least 1.")
  expect stall.price(:buy(card)) == max(card.price - 2, 1)
}

test "the list of cards gives each one's price and what it wins" {
  expect card_list().map(line => "{line.trim()}").join("\n") == """
    1 fern   nudge     shove, force 1: 1 pace
    3 ferns  jab       shove, force 1: 1 pace, can't be feinted
    2 ferns  barge     shove, force 2: 2 paces
    3 ferns  hook      shove, force 2: 3 paces
    5 ferns  trample   shove, force 2: 2 paces, can't be feinted
    3 ferns  ram       shove, force 3: 2 paces
    5 ferns  toss      shove, force 3: 3 paces, 2 hearts
    5 ferns  charge    shove, force 4: 4 paces
    2 ferns  sidestep  feint: the shove's force in paces
    4 ferns  trip      feint: the shove's force + 1 in paces
    4 ferns  twirl     feint: the shove's force in paces, 1 heart
    2 ferns  strut     display: 3 hearts
    4 ferns  bellow    display: 2 paces, 3 hearts
    5 ferns  flare     display: 6 hearts
    bruise    does nothing
    """
}

test "help says what quit does in a spar" {
  expect commands.lines().any(line => {
    line.starts_with("quit ") and line.ends_with("in a spar, the same as stop")
  })
}

test "help says how many bouts try imagines, and how far to trust its figures" {
  expect commands.contains("in 6,000 imagined bouts")
  expect commands.contains("within about 0.3 of each other are too close to call")
}

test "help warns of just the cards that the rival plays far less often than odds counts them" {
  var counted = Map<Card, F64>(), played = Map<Card, F64>()
  for seed in 0..100 {
    var game = Season(u64(seed), 1)
    while game.phase is not :over {
      if game.phase is :shopping { game.start_next_bout() }

      unseen = game.decks.piles.rival.unseen()
      for card in unseen { counted.get_or_insert(card, 0.0) += 1.0 / F64(unseen.size) }
      slot = game.decks.piles.you.hand.find_where(card => card != :bruise) else 0
      played.get_or_insert(game.play(slot).rival, 0.0) += 1.0
    }
  }

  for card in Card.all {
    expect (played[card] < counted[card] / 3.0)
      == commands.contains("{card.name}s included, though Basalt seldom plays one")
  }
}
