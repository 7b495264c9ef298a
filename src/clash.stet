// What happens when two cards are revealed together.
import ./cards { Card }

pub data Winnings { paces: Int = 0, hearts: Int = 0 }

pub fn locks_horns(mine: Card, theirs: Card) -> Bool {
  mine.kind is :shove and theirs.kind is :shove and mine.force == theirs.force
}

pub fn lands(mine: Card, theirs: Card) -> Bool {
  match (mine.kind, theirs.kind) {
    (:shove, :shove) => mine.force > theirs.force
    (:shove, :feint) => mine.is_steady
    (:shove, :display | :bruise) => true
    (:feint, other) => other is :shove and not theirs.is_steady
    (:display, other) => other is not :shove
    (:bruise, _) => false
  }
}

// Both sides are scored by this one function, which can't tell who is who.
pub fn winnings(mine: Card, theirs: Card) -> Winnings {
  // A bruise is useless, and nobody gains while horns are locked.
  claim if mine == :bruise or locks_horns(mine, theirs) { result == Winnings {} }

  // A card wins something exactly when it lands.
  claim (result.paces > 0 or result.hearts > 0) == lands(mine, theirs)

  if not lands(mine, theirs) { return Winnings {} }

  // A feint turns the shove's own force against it.
  stumble = if mine.kind is :feint { theirs.force } else { 0 }
  Winnings { paces: mine.paces + stumble, hearts: mine.hearts }
}

// Only two displays can land together.
claim every a: Card, b: Card {
  if lands(a, b) and lands(b, a) { a.kind is :display and b.kind is :display }
}

test "shoves beat displays, displays beat feints, and feints beat shoves" {
  expect winnings(:hook, :flare) == Winnings { paces: 3 }
  expect winnings(:flare, :hook) == Winnings {}
  expect winnings(:strut, :trip) == Winnings { hearts: 3 }
  expect winnings(:trip, :strut) == Winnings {}
  expect winnings(:trip, :ram) == Winnings { paces: 4 }
  expect winnings(:ram, :trip) == Winnings {}
}

test "the stronger shove lands, and equal ones lock horns" {
  expect winnings(:toss, :hook) == Winnings { paces: 3, hearts: 2 }
  expect winnings(:hook, :toss) == Winnings {}
  expect locks_horns(:barge, :hook) and locks_horns(:ram, :ram)
  expect not locks_horns(:barge, :ram) and not locks_horns(:strut, :strut)
}

test "a steady shove goes through a feint" {
  expect lands(:jab, :sidestep) and not lands(:sidestep, :jab)
}

test "every move beats something and can be beaten" {
  card = each(Card.all)
  expect Card.all.any(other => lands(card, other)) == (card != :bruise)
  expect Card.all.any(other => lands(other, card))
}
