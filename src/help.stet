// The game's explanations of itself.
import ./bout { hearts_for_a_win, max_clashes, ring_radius }
import ./cards { Card }
import ./market { drop_price, income, lesson_discount, smallest_deck }
import ./narration { mate, rival }
import ./screens
import ./season { bouts_in_a_season }
import ./tryouts

pub fn welcome(seed: u64) -> Text {
  """
    LOCKED HORNS, season {seed}

    You and {rival} are young triceratops, with {bouts_in_a_season} bouts in which to win more of
    {mate}'s hearts than the other. A bout is worth {hearts_for_a_win}, and displays win more.
    Shoves beat displays, displays beat feints, and feints beat shoves.
    Shoves of equal force lock horns and swap owners. Type rules or help for more.
    """
}

pub const commands = """
  1, 2, 3 or CARD   play a card from your hand
  buy CARD          between bouts, add a card to your deck
  drop CARD         between bouts, remove one
  undo              take back your latest order of this break, and get its ferns back
  next              start the next bout
  odds              in a bout, set each of your cards against those that {rival} may hold
  try               between bouts, try each order that you could place, in {tryouts.player_effort.with_commas()} imagined bouts
  try PLAN          try several orders together, as in try buy ram drop bruise
  spar              between bouts, play a practice bout, in which nothing counts
  spar PLAN         spar with your deck as those orders would leave it
  stop              end a spar early
  decks             count both decks and their discards
  log               list every change to the decks
  cards             list every card and its price
  rules             explain the game
  quit              end the season early, with its report; in a spar, the same as stop
  Practice is free: odds, try and spar never change the season.
  odds counts every copy equally, bruises included, though {rival} seldom plays one.
  Figures of try within about 0.3 of each other are too close to call.
  An empty line shows where things stand.
  """

pub fn rules() -> Text {
  """
    In each clash you both reveal a card, and one that lands wins what it says.
      A shove lands on a display, a bruise or a weaker shove.
      A shove that can't be feinted lands on a feint too.
      A feint lands on a shove, unless that can't be feinted.
      A display lands on anything but a shove.
      Shoves of equal force lock horns: neither lands, and they swap owners for good.
    Whoever is ahead in paces after {max_clashes} clashes wins the bout and {hearts_for_a_win} hearts, and the
    loser's deck gains a useless bruise. A lead of {ring_radius} wins at once, and leaves two.
    Between bouts you each get {income} ferns, and keep any that you don't spend. You learn
    the two dearest moves that the other played, and may buy them for {lesson_discount} ferns less,
    but at least 1. Dropping a card costs {drop_price} ferns, and a deck keeps at least {smallest_deck} cards.
    After {bouts_in_a_season} bouts {mate} chooses whoever has more hearts, or else more wins.
    {rival} counts your cards, but can't see your hand or your draw pile's order.
    """
}

pub fn card_list() -> List<Text> {
  Card.all.map(card => {
    price = if card == :bruise { "" } else { screens.ferns(card.price) }
    "  {price.pad_end(8)} {screens.card_line(card)}"
  })
}
