// Sums up the log: for each card, how a deck got from its first count to its present one.
import ./cards { Card }
import ./decks { Change, Decks }
import ./sides { Side }

pub data Account {
  first: Int,
  bought: Int = 0,  // These two leave out the orders that were taken back, and their undos.
  dropped: Int = 0,
  taken: Int = 0,  // These two are swaps.
  given: Int = 0,
  bruised: Int = 0,
  last: Int,
}

spec fn Account.net_change(self) -> Int { @bought - @dropped + @taken - @given + @bruised }

// Whether each figure counts its own kind of change.
spec fn Account.tallies(self, log: [Change], side: Side, card: Card) -> Bool {
  @bought == log.count_of(:purchase(side, card, :order)) - log.count_of(:removal(side, card, :undo))
    and @dropped
      == log.count_of(:removal(side, card, :order)) - log.count_of(:purchase(side, card, :undo))
    and @taken == log.count(change => change is :swap(given) and given.of(side.other()) == card)
    and @given == log.count(change => change is :swap(given) and given.of(side) == card)
    and @bruised == if card == :bruise { log.count_of(:bruise(side)) } else { 0 }
}

pub fn Account.new(decks: Decks, side: Side, card: Card) -> Account {
  claim result.first == decks.first.of(side).count_of(card)
  claim result.last == decks.copies(side, card)
  claim result.first + result.net_change() == result.last
  claim result.tallies(decks.log, side, card)

  var account = Account {
    first: decks.first.of(side).count(each => each == card),
    last: decks.cards(side).count(each => each == card),
  }

  for at, change in decks.log {
    invariant account.net_change() == decks.log[..at].sum(done => done.gain(side, card))
    invariant account.tallies(decks.log[..at], side, card)

    match change {
      :purchase(buyer, bought, :order) => if buyer == side and bought == card {
        account.bought += 1
      }
      :removal(owner, removed, :order) => if owner == side and removed == card {
        account.dropped += 1
      }
      :purchase(owner, restored, :undo) => if owner == side and restored == card {
        account.dropped -= 1
      }
      :removal(buyer, returned, :undo) => if buyer == side and returned == card {
        account.bought -= 1
      }
      :bruise(loser) => if loser == side and card == :bruise { account.bruised += 1 }
      :swap(given) => {
        if given.of(side) == card { account.given += 1 }
        if given.of(side.other()) == card { account.taken += 1 }
      }
    }
  }

  account
}

// Whether there's anything to report of the card.
pub fn Account.is_used(self) -> Bool {
  // The report leaves out no card that the deck started or ended with.
  claim if @first > 0 or @last > 0 { result }

  self != Account { first: 0, last: 0 }
}
