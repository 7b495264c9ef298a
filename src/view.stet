// What one side may know when it chooses a move. The computer's tactics get this and nothing else.
import ./bout { Bout, max_clashes }
import ./cards { Card }
import ./decks { Decks }
import ./piles { hand_size }
import ./sides { Side }

part proofs/views_hide_hands

pub data View {
  hand: List<Card>,
  // The other side's hand and draw pile, mixed together in the table's order.
  unseen: List<Card>,
  lead: Int,
  clashes_left: Int,
} where hand.size == hand_size and unseen.size > hand_size

pub fn View.new(decks: Decks, bout: Bout, side: Side) -> View {
  View {
    hand: decks.piles.of(side).hand,
    unseen: decks.piles.of(side.other()).unseen(),
    lead: bout.lead(side),
    clashes_left: max_clashes - bout.clashes.size,
  }
}
