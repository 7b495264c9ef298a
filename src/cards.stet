// The cards, and how to name them.

pub type Kind = shove | feint | display | bruise
pub type Stat = Int where 0 <= it <= 9

// A card wins its paces and hearts when it lands. A steady shove can't be feinted. Shoves of the
// same force differ in worth, so that locking horns is a trade that one side wants.
pub table Card | kind: Kind | force: Stat | paces: Stat | hearts: Stat | is_steady: Bool
    | price: Stat {
  nudge    | :shove   | 1 | 1 | 0 | false | 1
  jab      | :shove   | 1 | 1 | 0 | true  | 3
  barge    | :shove   | 2 | 2 | 0 | false | 2
  hook     | :shove   | 2 | 3 | 0 | false | 3
  trample  | :shove   | 2 | 2 | 0 | true  | 5
  ram      | :shove   | 3 | 2 | 0 | false | 3
  toss     | :shove   | 3 | 3 | 2 | false | 5
  charge   | :shove   | 4 | 4 | 0 | false | 5
  sidestep | :feint   | 0 | 0 | 0 | false | 2
  trip     | :feint   | 0 | 1 | 0 | false | 4
  twirl    | :feint   | 0 | 0 | 1 | false | 4
  strut    | :display | 0 | 0 | 3 | false | 2
  bellow   | :display | 0 | 2 | 3 | false | 4
  flare    | :display | 0 | 0 | 6 | false | 5
  bruise   | :bruise  | 0 | 0 | 0 | false | 0
}

// Says what the card is and what it wins, as in "shove, force 2: 3 paces".
pub fn Card.summary(self) -> Text {
  var wins = List<Text>()
  if @kind is :feint {
    wins.push(
      if @paces > 0 {
        "the shove's force + {@paces} in paces"
      } else {
        "the shove's force in paces"
      }
    )
  } else if @paces > 0 {
    wins.push(@paces.with_noun("pace", "paces"))
  }

  if @hearts > 0 { wins.push(@hearts.with_noun("heart", "hearts")) }
  if @is_steady { wins.push("can't be feinted") }

  match @kind {
    :shove => "shove, force {@force}: {wins.join(", ")}"
    :feint | :display => "{@kind.name}: {wins.join(", ")}"
    :bruise => "does nothing"
  }
}

// Lists cards in the table's order, as in "nudge, barge x2".
pub fn listing(cards: [Card]) -> Text {
  if cards.is_empty() { return "nothing" }

  var names = List<Text>()
  for card in Card.all {
    copies = cards.count(each => each == card)
    if copies == 1 { names.push(card.name) }
    if copies > 1 { names.push("{card.name} x{copies}") }
  }

  names.join(", ")
}

expect Card.jab.summary() == "shove, force 1: 1 pace, can't be feinted"
expect Card.twirl.summary() == "feint: the shove's force in paces, 1 heart"
expect listing([:strut, :barge, :nudge, :barge]) == "nudge, barge x2, strut"
expect listing([]) == "nothing"
