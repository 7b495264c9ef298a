// The lines that show the player where things stand, and ask for a decision.
import ./bout { Bout, max_clashes, ring_radius }
import ./cards { Card, listing }
import ./decks { Decks }
import ./figures
import ./market { Receipt, Refusal, Stall }
import ./narration { rival, wording }
import ./odds { Odds }
import ./orders { Order }
import ./season { Season, bouts_in_a_season }
import ./sides { Both, Side }
import ./simulation { Gain }
import ./spar { Spar }
import ./tryouts { Tryout }
import ./view { View }

pub fn bout_opening(season: Season) -> List<Text> {
  ["", "=== Bout {season.outcomes.size + 1} of {bouts_in_a_season} ===", ""] + clash(season)
}

pub fn break_opening(season: Season) -> List<Text> {
  ["", "--- Between bouts ---", ""] + errands(season) + [""] + market(season)
}

pub fn hearts(season: Season) -> Text {
  hearts_line(Both { you: season.hearts(:you), rival: season.hearts(:rival) })
}

fn hearts_line(won: Both<Int>) -> Text { "Hearts: you {won.you}, {rival} {won.rival}" }

// Draws the two of you in the ring. Your lead pushes the rival toward the right edge.
pub fn ring(lead: Int) -> Text {
  behind_you = (ring_radius + lead).clamp(0, 2 * ring_radius)
  ground = "{". ".repeat(behind_you)}>< {". ".repeat(2 * ring_radius - behind_you)}"
  standing = if lead > 0 {
    "you're {lead} ahead"
  } else if lead < 0 {
    "you're {-lead} behind"
  } else {
    "level"
  }

  "You | {ground}| {rival}   {standing}"
}

pub fn card_line(card: Card) -> Text { "{card.name.pad_end(9)} {card.summary()}" }

pub fn clash(season: Season) -> List<Text> {
  position(season.decks, season.bout, hearts(season)) + ["Play 1, 2 or 3."]
}

pub fn sparring(spar: Spar) -> List<Text> {
  position(spar.decks, spar.bout, hearts_line(spar.bout.hearts))
    + ["Sparring. Play 1, 2 or 3, or type stop."]
}

// A bout that was stopped has no winner, so its totals have no hearts for a win.
pub fn sparring_over(bout: Bout) -> Text {
  totals = "{bout.total_hearts(:you)}-{bout.total_hearts(:rival)}"
  "Sparring over: paces {bout.paces.you}-{bout.paces.rival}, hearts {totals}. Nothing counts."
}

// You get the same view as the rival does.
fn position(in_play: Decks, bout: Bout, score: Str) -> List<Text> {
  view = View(in_play, bout, :you)
  var lines: List<Text> = [
    "Clash {bout.clashes.size + 1} of {max_clashes}.  {score}",
    ring(view.lead),
    "{rival} may hold: {listing(view.unseen)}",
  ]

  for slot, card in view.hand { lines.push("  {slot + 1}  {card_line(card)}") }
  lines
}

pub fn not_in_hand(card: Card) -> Text { "There's no {card.name} in your hand." }

pub fn hand_odds(view: View) -> List<Text> {
  count = view.unseen.size
  var lines = List<Text>()
  for slot, card in view.hand {
    Odds { landings, locks, paces, hearts } = Odds(card, view.unseen)
    lines.push(
      "  {slot + 1}  {card.name}: lands on {landings} of {count}, locks with {locks}, "
        + "{figures.average(F64(paces), count).signed()} paces, "
        + "{figures.average(F64(hearts), count).signed()} hearts"
    )
  }

  lines
}

pub fn market(season: Season) -> List<Text> {
  stall = season.stalls.you
  var lines: List<Text> = [
    "{rival}'s deck: {listing(season.decks.cards(:rival))}",
    "Your deck: {listing(season.decks.cards(:you))}",
    "You have {ferns(stall.ferns)}. Dropping a card costs {market.drop_price}.",
  ]

  for card in stall.offers {
    note = if stall.lessons.has(card) { " (learned)" } else { "" }
    lines.push("  {ferns(stall.price(:buy(card))).pad_end(8)} {card_line(card)}{note}")
  }

  lines + ["Type buy CARD, drop CARD or next."]
}

pub fn ferns(amount: Int) -> Text { amount.with_noun("fern", "ferns") }

pub fn refusal(reason: Refusal) -> Text {
  match reason {
    :not_on_offer => "That card isn't on offer."
    :not_in_deck => "That card isn't in your deck."
    :deck_too_small => "A deck keeps at least {market.smallest_deck} cards. Buy one first."
    :too_few_ferns(price) => "You can't afford that. It costs {ferns(price)}."
  }
}

pub fn placed(order: Order) -> Text { "You {wording(order).done}." }

pub fn taken_back(receipt: Receipt) -> Text {
  "You {wording(receipt.order).undone} ({ferns(receipt.price())})."
}

const tryout_heading = "Hearts a bout better than your deck as it is:"

pub fn tryout_results(results: [Tryout], stall: Stall) -> List<Text> {
  if results.is_empty() { return ["There's nothing to try."] }

  [tryout_heading] + results.map(tryout => gain_line([tryout.order], tryout.gain, stall))
}

pub fn plan_result(plan: [Order], gain: Gain, stall: Stall) -> List<Text> {
  [tryout_heading, gain_line(plan, gain, stall)]
}

fn gain_line(plan: [Order], gain: Gain, stall: Stall) -> Text {
  price = plan.sum(order => stall.price(order))
  typed = plan.map(order => wording(order).typed).join(", ")
  "  {gain.figure().signed()}  {typed} ({ferns(price)})"
}

// What the last bout taught each side, and what the rival has done since.
fn errands(season: Season) -> List<Text> {
  stalls = season.stalls
  var lines: List<Text> = [
    "You learned from {rival}: {listing(stalls.you.lessons)}",
    "{rival} learned from you: {listing(stalls.rival.lessons)}",
    "{rival} tried out {season.errands.tried} changes in {season.effort} imagined bouts each, and",
  ]

  for tryout in season.errands.placed {
    source = if tryout.order is :buy(card) and stalls.rival.lessons.has(card) {
      ", your own move"
    } else {
      ""
    }

    lines.push(
      "  {wording(tryout.order).done}{source} ({tryout.gain.per_bout().to_fixed(1)} hearts a bout better)"
    )
  }

  if stalls.rival.ferns > 0 { lines.push("  saved {ferns(stalls.rival.ferns)}") }
  lines
}

pub fn deck_lists(in_play: Decks, shows_discards: Bool) -> List<Text> {
  var lines = List<Text>()
  for side in Side.all {
    piles = in_play.piles.of(side)
    owner = if side is :you { "Your" } else { "{rival}'s" }
    lines.push("{owner} {piles.size()} cards: {listing(piles.cards())}")
    if shows_discards { lines.push("  discarded: {listing(piles.discards)}") }
  }

  lines
}
