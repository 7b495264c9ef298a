test "the ring shows who is being pushed out" {
  expect ring(0) == "You | . . . . . . . >< . . . . . . . | Basalt   level"
  expect ring(5) == "You | . . . . . . . . . . . . >< . . | Basalt   you're 5 ahead"
  expect ring(-9) == "You | >< . . . . . . . . . . . . . . | Basalt   you're 9 behind"
}

test "a clash shows your hand, and only the count of the rival's cards" {
  expect clash(Season(1, 1)).join("\n") == """
    Clash 1 of 8.  Hearts: you 0, Basalt 0
    You | . . . . . . . >< . . . . . . . | Basalt   level
    Basalt may hold: nudge, jab, barge x2, hook, ram, sidestep x2, strut x2
      1  barge     shove, force 2: 2 paces
      2  ram       shove, force 3: 2 paces
      3  hook      shove, force 2: 3 paces
    Play 1, 2 or 3.
    """
}

test "after a reshuffle, the rival can really hold the cards that come back on its list" {
  var listed = Set<Card>(), held = Set<Card>()
  for seed in 0..200 {
    var season = Season(u64(seed), 1)
    while season.phase is :fighting and season.bout.clashes.size < 6 { _ = season.play(0) }
    if season.phase is not :fighting { continue }

    // It starts with one ram and one jab, so it can only hold a played one by drawing it again.
    for card in [Card.ram, Card.jab] {
      if not season.bout.clashes.any(played => played.rival == card) { continue }
      if clash(season)[2].contains(card.name) { listed.add(card) }
      if season.decks.piles.rival.hand.has(card) { held.add(card) }
    }
  }

  expect listed.size == 2 and held == listed
}

test "a break shows the lessons, the rival's shopping and your offers" {
  var season = Season(1, 20)
  for slot in [0, 1, 2, 0, 1, 2, 0, 0] { _ = season.play(slot) }
  expect errands(season).join("\n") == """
    You learned from Basalt: jab, hook
    Basalt learned from you: jab, hook
    Basalt tried out 6 changes in 20 imagined bouts each, and
      bought a bellow (0.7 hearts a bout better)
      saved 1 fern
    """
  expect market(season)[..6].join("\n") == """
    Basalt's deck: nudge, jab, barge x3, ram, sidestep x2, strut x2, bellow
    Your deck: nudge, jab, barge, hook x2, ram, sidestep x2, strut x2, bruise
    You have 5 ferns. Dropping a card costs 2.
      1 fern   jab       shove, force 1: 1 pace, can't be feinted (learned)
      1 fern   hook      shove, force 2: 3 paces (learned)
      2 ferns  strut     display: 3 hearts
    """
}
