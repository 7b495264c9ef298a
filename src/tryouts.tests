import random

test "ties in the printed figure go to purchases, and then by the order of the cards" {
  totals: List<(Order, F64)> = [
    (:buy(:jab), -30.0),
    (:drop(:bruise), 29.0),
    (:drop(:nudge), 0.0),
    (:buy(:flare), 10.0),
    (:buy(:hook), -29.0),
    (:drop(:strut), 30.0),
  ]

  tryouts = totals.map(((order, total)) => {
    Tryout { order, gain: Gain { before: 0.0, after: total, bouts: 600 } }
  })

  expect ranked(tryouts).map(tryout => tryout.order)
    == [:drop(:strut), :buy(:hook), :buy(:flare), :drop(:nudge), :drop(:bruise), :buy(:jab)]
}

test "each figure is the gain in the average margin, to the nearest tenth" (seed: u64) {
  var stall = Stall(), rng = random.new(seed)
  stall.restock(market.draw_stock(edit rng), [])
  lists = Both { you: random_deck(edit rng), rival: random_deck(edit rng) }
  baseline = simulation.total_margin(lists.you, lists.rival, 5, seed) / 5.0
  tryouts = of_each_order(stall, lists, 5, seed)
  expect tryouts.size == 3 + Set.of(lists.you).size
  for tryout in tryouts {
    deck = Card.all.flat_map(card => {
      change = Int(tryout.order == :buy(card)) - Int(tryout.order == :drop(card))
      List.filled(lists.you.count(owned => owned == card) + change, card)
    })

    gain = simulation.total_margin(deck, lists.rival, 5, seed) / 5.0 - baseline
    expect tryout.gain.figure().tenths == (10.0 * gain).round()
  }
}

fn random_deck(edit rng: random.Rng) -> List<Card> {
  List.filled_by(11, _ => Card.all[rng.below(Card.all.size)]).sorted_by(card => Int(card))
}
