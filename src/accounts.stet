// Sums up the log: for each card, how a deck got from its first count to its present one.
import ./cards { Card }
import ./decks { Change, Decks }
import ./orders { Order }
import ./sides { Side }

pub data Account {
  first: Int,
  bought: Int = 0,  // These two leave out the orders that were taken back, and their undos.
  dropped: Int = 0,
  taken: Int = 0,  // These two are swaps.
  given: Int = 0,
  bruised: Int = 0,
  last: Int,
}

spec fn Account.net_change(self) -> Int { @bought - @dropped + @taken - @given + @bruised }

// Whether each figure counts its own kind of change.
spec fn Account.tallies(self, log: [Change], side: Side, card: Card) -> Bool {
  @bought == still_standing(log, side, :buy(card))
    and @dropped == still_standing(log, side, :drop(card))
    and @taken == log.count(change => change is :swap(given) and given.of(side.other()) == card)
    and @given == log.count(change => change is :swap(given) and given.of(side) == card)
    and @bruised == if card == :bruise { log.count_of(:bruise(side)) } else { 0 }
}

// How often the side placed this order, and didn't take it back.
spec fn still_standing(log: [Change], side: Side, order: Order) -> Int {
  log.count_of(:order(side, order)) - log.count_of(:undo(side, order))
}

pub fn Account.new(decks: Decks, side: Side, card: Card) -> Account {
  claim result.first == decks.first.of(side).count_of(card)
  claim result.last == decks.copies(side, card)
  claim result.first + result.net_change() == result.last
  claim result.tallies(decks.log, side, card)

  var account = Account {
    first: decks.first.of(side).count(each => each == card),
    last: decks.cards(side).count(each => each == card),
  }

  for at, change in decks.log {
    invariant account.net_change() == decks.log[..at].sum(done => done.gain(side, card))
    invariant account.tallies(decks.log[..at], side, card)

    match change {
      :order(owner, order) => if owner == side { account.count_order(order, card, 1) }
      :undo(owner, order) => if owner == side { account.count_order(order, card, -1) }
      :bruise(loser) => if loser == side and card == :bruise { account.bruised += 1 }
      :swap(given) => {
        if given.of(side) == card { account.given += 1 }
        if given.of(side.other()) == card { account.taken += 1 }
      }
    }
  }

  account
}

fn Account.count_order(edit self, order: Order, card: Card, times: Int) {
  if order == :buy(card) { @bought += times }
  if order == :drop(card) { @dropped += times }
}

// Whether there's anything to report of the card.
pub fn Account.is_used(self) -> Bool {
  // The report leaves out no card that the deck started or ended with.
  claim if @first > 0 or @last > 0 { result }

  self != Account { first: 0, last: 0 }
}
