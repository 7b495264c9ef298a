// The lines that show the player where things stand, and ask for a decision.
import ./bout { max_clashes, ring_radius }
import ./cards { Card, listing }
import ./figures
import ./market { Order }
import ./narration { rival }
import ./odds { Odds }
import ./season { Season, bouts_in_a_season }
import ./sides { Side }
import ./tryouts { Tryout }
import ./view { View }

pub fn bout_heading(season: Season) -> Text {
  "=== Bout {season.outcomes.size + 1} of {bouts_in_a_season} ==="
}

pub fn hearts(season: Season) -> Text {
  "Hearts: you {season.hearts(:you)}, {rival} {season.hearts(:rival)}"
}

// Draws the two of you in the ring. Your lead pushes the rival toward the right edge.
pub fn ring(lead: Int) -> Text {
  behind_you = (ring_radius + lead).clamp(0, 2 * ring_radius)
  ground = "{". ".repeat(behind_you)}>< {". ".repeat(2 * ring_radius - behind_you)}"
  standing = if lead > 0 {
    "you're {lead} ahead"
  } else if lead < 0 {
    "you're {-lead} behind"
  } else {
    "level"
  }

  "You | {ground}| {rival}   {standing}"
}

pub fn card_line(card: Card) -> Text { "{card.name.pad_end(9)} {card.summary()}" }

// You get the same view as the rival does.
pub fn clash(season: Season) -> List<Text> {
  view = View(season.decks, season.bout, :you)
  var lines: List<Text> = [
    "Clash {season.bout.clashes.size + 1} of {max_clashes}.  {hearts(season)}",
    ring(view.lead),
    "{rival} may hold: {listing(view.unseen)}",
  ]

  for slot, card in view.hand { lines.push("  {slot + 1}  {card_line(card)}") }
  lines + ["Play 1, 2 or 3."]
}

pub fn hand_odds(view: View) -> List<Text> {
  count = view.unseen.size
  var lines = List<Text>()
  for slot, card in view.hand {
    Odds { landings, locks, paces, hearts } = Odds(card, view.unseen)
    lines.push(
      "  {slot + 1}  {card.name}: lands on {landings} of {count}, locks with {locks}, "
        + "{figures.average(F64(paces), count).signed()} paces, "
        + "{figures.average(F64(hearts), count).signed()} hearts"
    )
  }

  lines
}

pub fn market(season: Season) -> List<Text> {
  stall = season.stalls.you
  var lines: List<Text> = [
    "{rival}'s deck: {listing(season.decks.cards(:rival))}",
    "Your deck: {listing(season.decks.cards(:you))}",
    "You have {ferns(stall.ferns)}. Dropping a card costs {market.drop_price}.",
  ]

  for card in stall.offers {
    note = if stall.lessons.has(card) { " (learned)" } else { "" }
    lines.push("  {ferns(stall.price(:buy(card))).pad_end(8)} {card_line(card)}{note}")
  }

  lines + ["Type buy CARD, drop CARD or next."]
}

pub fn ferns(amount: Int) -> Text { amount.with_noun("fern", "ferns") }

pub fn order_done(order: Order) -> Text {
  match order {
    :buy(card) => "bought a {card.name}"
    :drop(card) => "dropped a {card.name}"
  }
}

pub fn tryout_results(results: [Tryout]) -> List<Text> {
  if results.is_empty() { return ["There's nothing to try."] }

  var lines: List<Text> = ["Hearts a bout better than your deck as it is:"]
  for tryout in results {
    orders = tryout.plan.map(order_typed).join(", ")
    lines.push("  {tryout.gain.signed()}  {orders} ({ferns(tryout.price)})")
  }

  lines
}

fn order_typed(order: Order) -> Text {
  match order {
    :buy(card) => "buy {card.name}"
    :drop(card) => "drop {card.name}"
  }
}

// What the last bout taught each side, and what the rival has done since.
pub fn errands(season: Season) -> List<Text> {
  stalls = season.stalls
  var lines: List<Text> = [
    "You learned from {rival}: {listing(stalls.you.lessons)}",
    "{rival} learned from you: {listing(stalls.rival.lessons)}",
    "{rival} tried out {season.errands.trials} changes in {season.effort} imagined bouts each, and",
  ]

  for trial in season.errands.placed {
    source = if trial.order is :buy(card) and stalls.rival.lessons.has(card) {
      ", your own move"
    } else {
      ""
    }

    lines.push(
      "  {order_done(trial.order)}{source} ({trial.gain.to_fixed(1)} hearts a bout better)"
    )
  }

  if stalls.rival.ferns > 0 { lines.push("  saved {ferns(stalls.rival.ferns)}") }
  lines
}

pub fn decks(season: Season) -> List<Text> {
  var lines = List<Text>()
  for side in Side.all {
    piles = season.decks.piles.of(side)
    owner = if side is :you { "Your" } else { "{rival}'s" }
    lines.push("{owner} {piles.size()} cards: {listing(piles.cards())}")
    if season.phase is :fighting { lines.push("  discarded: {listing(piles.discards)}") }
  }

  lines
}
