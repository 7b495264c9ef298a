// What one side may know when it chooses a move. The computer's tactics get this and nothing else.
import ./bout { Bout, max_clashes }
import ./cards { Card }
import ./decks { Decks }
import ./piles { hand_size }
import ./sides { Side }

pub data View {
  hand: List<Card>,
  // The other side's hand and draw pile, mixed together in the table's order.
  unseen: List<Card>,
  lead: Int,
  clashes_left: Int,
} where hand.size == hand_size and unseen.size > hand_size

pub fn View.new(decks: Decks, bout: Bout, side: Side) -> View {
  View {
    hand: decks.piles.of(side).hand,
    unseen: decks.piles.of(side.other()).unseen(),
    lead: bout.lead(side),
    clashes_left: max_clashes - bout.clashes.size,
  }
}

// If you own the same cards and have discarded the same ones, the rival sees the same thing,
// whatever is in your hand, however your draw pile is ordered, and however it will be shuffled.
pub proof fn your_hand_is_hidden(a: Decks, b: Decks, bout: Bout) {
  require a.piles.rival.hand == b.piles.rival.hand
  require a.piles.you.discards == b.piles.you.discards
  require every card: Card { a.copies(:you, card) == b.copies(:you, card) }
  claim View(a, bout, :rival) == View(b, bout, :rival)

  piles.has_one_table_order(a.piles.you.unseen(), b.piles.you.unseen())
}

// The same goes for what you see of the rival's cards.
pub proof fn rivals_hand_is_hidden(a: Decks, b: Decks, bout: Bout) {
  require a.piles.you.hand == b.piles.you.hand
  require a.piles.rival.discards == b.piles.rival.discards
  require every card: Card { a.copies(:rival, card) == b.copies(:rival, card) }
  claim View(a, bout, :you) == View(b, bout, :you)

  piles.has_one_table_order(a.piles.rival.unseen(), b.piles.rival.unseen())
}
