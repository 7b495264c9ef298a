// How a card fares against those that the other side may hold, with every copy counted equally.
import ./cards { Card }
import ./clash

// The paces and hearts are totals over those cards, of what this one wins less what they do.
pub data Odds { landings: Int, locks: Int, paces: Int, hearts: Int }

pub fn Odds.new(mine: Card, unseen: [Card]) -> Odds {
  // No clash is counted twice, and a card that can't land never looks like a gain.
  claim result.landings + result.locks <= unseen.size
  claim if result.landings == 0 { result.paces <= 0 and result.hearts <= 0 }

  Odds {
    landings: unseen.count(theirs => clash.lands(mine, theirs)),
    locks: unseen.count(theirs => clash.locks_horns(mine, theirs)),
    paces: unseen.sum(
      theirs => clash.winnings(mine, theirs).paces - clash.winnings(theirs, mine).paces
    ),
    hearts: unseen.sum(
      theirs => clash.winnings(mine, theirs).hearts - clash.winnings(theirs, mine).hearts
    ),
  }
}

test "every copy counts equally, even a bruise" {
  expect Odds(:toss, [:bruise, :bruise, :ram, :twirl, :charge])
    == Odds { landings: 2, locks: 1, paces: 3 + 3 - 3 - 4, hearts: 2 + 2 - 1 }
}

test "when both displays land, the other's winnings are taken off" {
  expect Odds(:strut, [:flare, :bellow]) == Odds { landings: 2, locks: 0, paces: -2, hearts: -3 }
}
