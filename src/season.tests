fn new_season(seed: u64) -> Season { Season(seed, 3) }

fn finish_bout(edit season: Season) {
  while season.phase is :fighting { _ = season.play(0) }
}

// One decision of the player's. It has a part for each phase, so any decision suits any turn.
pub data Decision { in_a_bout: Slot, in_a_break: Visit }
pub type Visit = buy(Card) | drop(Card) | undo | browse

// Makes its decisions over and over, and leaves a break on every fourth turn.
data Player { decisions: [Decision], turns: Size = 0 }

fn Player.next_decision(self) -> Decision {
  if @decisions.is_empty() { return Decision { in_a_bout: 0, in_a_break: :browse } }

  @decisions[@turns % @decisions.size]
}

fn Player.take_turn(edit self, edit season: Season) {
  decision = @next_decision()
  @turns += 1
  if season.phase is :fighting {
    _ = season.play(decision.in_a_bout)
    return
  }

  match decision.in_a_break {
    :buy(card) => season.order(:buy(card)) catch _ {}
    :drop(card) => season.order(:drop(card)) catch _ {}
    :undo => _ = season.undo()
    :browse => {}
  }

  if @turns % 4 == 0 { season.start_next_bout() }
}

// Plays the season to its end, and gives it to `inspect` after each turn.
pub fn play_out(edit season: Season, decisions: [Decision], inspect: fn(Season)) {
  var player = Player { decisions }
  while season.phase is not :over {
    player.take_turn(edit season)
    inspect(season)
  }
}

// Changes all that you mustn't know, and nothing that you can see.
pub fn rearrange_secrets(edit season: Season, edit rng: random.Rng) {
  decks.rearrange_secrets(edit season.decks, edit rng)
  for edit receipt in season.receipts { piles.rearrange_draw(edit receipt.deck, edit rng) }
  season.stock_rng = random.new(rng.next())
  season.rival_rng = random.new(rng.next())
}

// Works out a deck from the first one and the log alone.
fn deck_from_log(season: Season, side: Side) -> List<Card> {
  var entered = copy first_deck, left = List<Card>()
  for change in season.decks.log {
    match change {
      :order(owner, :buy(card)) | :undo(owner, :drop(card)) => if owner == side {
        entered.push(card)
      }
      :order(owner, :drop(card)) | :undo(owner, :buy(card)) => if owner == side { left.push(card) }
      :bruise(owner) => if owner == side { entered.push(:bruise) }
      :swap(given) => {
        left.push(if side == :you { given.you } else { given.rival })
        entered.push(if side == :you { given.rival } else { given.you })
      }
    }
  }

  for card in left {
    _ = entered.remove(entered.find(card) else panic("it was never in the deck"))
  }

  entered.sorted_by(card => Int(card))
}

test "the log explains both decks all season" (seed: u64, decisions: List<Decision>) {
  var season = new_season(seed)
  play_out(edit season, decisions, now => {
    for side in Side.all { expect now.decks.cards(side) == deck_from_log(now, side) }
  })

  expect season.outcomes.size == 7
}

test "each side has one bruise for a defeat, two for a rout, and no others" {
  var season = new_season(u64(each(0..20)))
  play_out(edit season, [], _ => {})
  for side in Side.all {
    defeats = season.outcomes.count(outcome => outcome.verdict == :win(side.other()))
    routs = season.outcomes.count(outcome => outcome.verdict == :rout(side.other()))
    expect season.decks.log.count(change => change == :bruise(side)) == defeats + 2 * routs
  }
}

test "the rival's move doesn't depend on the one that you reveal" (seed: u64, slots: List<Slot>) {
  var season = new_season(seed)
  for slot in slots {
    if season.phase is :shopping { season.start_next_bout() }
    if season.phase is :over { return }

    var other = copy season
    expect season.play(slot).rival == other.play((slot + 1) % 3).rival
  }
}

test "the rival's first move is the same however your deck was shuffled" (seed: u64, shuffle: u64) {
  var season = new_season(seed), other = new_season(seed), rng = random.new(shuffle)

  // Deal again until the rival has the same hand, which leaves yours to chance.
  other.decks = Decks(season.decks.first, edit rng)
  while other.decks.piles.rival.hand != season.decks.piles.rival.hand { other.decks.redeal() }
  expect season.play(0).rival == other.play(0).rival
}

test "the rival plays and shops the same all season, however your unseen cards lie" (
  seed: u64,
  choices: u64,
) {
  var season = new_season(seed), other = new_season(seed), rng = random.new(choices)
  while season.phase is not :over {
    if season.phase is :fighting {
      slot = rng.below(3)
      other_slot =
        decks.rearrange_yours(edit other.decks, season.decks.piles.you.hand[slot], edit rng)
      expect season.play(slot) == other.play(other_slot)
    } else {
      orders = season.stalls.you.possible_orders(season.decks.cards(:you))
      if rng.choice(orders) is some(order) {
        season.order(order)
        other.order(order)
      }

      season.start_next_bout()
      other.start_next_bout()
    }

    expect season.errands == other.errands and season.stalls == other.stalls
    expect season.decks.log == other.decks.log
    expect season.decks.piles.rival.hand == other.decks.piles.rival.hand
  }
}

test "counting doesn't tell the rival that you hold nothing but bruises" {
  var season = new_season(u64(each(0..20)))
  while season.phase is not :over {
    moves = season.decks.cards(:you).filter(card => card != :bruise)
    if season.phase is :fighting {
      expect View(season.decks, season.bout, :rival).unseen.any(card => card != :bruise)
      _ = season.play(season.decks.piles.you.hand.find_where(card => card != :bruise) else 0)
    } else if moves.size > 1 {
      season.order(:drop(moves[0])) catch _ { season.start_next_bout() }
    } else {
      season.start_next_bout()
    }
  }
}

test "a bout teaches each side moves that the other played in it" {
  var season = new_season(u64(each(0..10)))
  finish_bout(edit season)
  for side in Side.all {
    lessons = season.stalls.of(side).lessons
    shown = season.bout.clashes.map(played => played.of(side.other()))
    expect not lessons.is_empty() and lessons.all(card => shown.has(card))
  }
}

test "the rival pays for what it buys" {
  var season = new_season(u64(each(0..10)))
  finish_bout(edit season)
  spent = season.errands.placed.sum(tryout => season.stalls.rival.price(tryout.order))
  expect season.errands.tried > 0 and season.stalls.rival.ferns == 5 - spent
}

test "the rival doesn't buy a card and then pay to drop it" {
  var season = Season(1, 20)
  for slot in [0, 1, 2, 0, 1, 2, 0, 2] { _ = season.play(slot) }
  orders = season.errands.placed.map(tryout => tryout.order)
  expect orders.has(:buy(:hook)) and not orders.has(:drop(:hook))
}

// A plain model of one side's stall, from README.md.
data Purse { ferns: Int = 0, prices: Map<Card, Int> = Map() }

fn Purse.start_break(edit self, stock: [Card], seen: [Card]) {
  @ferns += 5
  @prices = Map.of(stock, card => (card, Int(card.price)))
  moves = Set.of(seen).keys().filter(card => card != :bruise)
  for card in moves.sorted_by(move => (-move.price, Int(move))).first_items(2) {
    @prices[card] = max(card.price - 2, 1)
  }
}

fn Purse.buy(edit self, card: Card) {
  @ferns -= @prices.swap_remove(card) else panic("it wasn't on offer")
}

test "in every break, both sides get their offers and pay for what the log says they ordered" (
  seed: u64,
  decisions: List<Decision>,
) {
  var season = new_season(seed), stock_rng = random.stream(seed, 1)
  var purses = Both { you: Purse {}, rival: Purse {} }, breaks = 0, changes_read = 0
  var your_earlier_purses = List<Purse>(), player = Player { decisions }
  while season.phase is not :over {
    undid = season.phase is :shopping and player.next_decision().in_a_break is :undo
    player.take_turn(edit season)
    if season.phase is :shopping and season.outcomes.size > breaks {
      breaks += 1
      your_earlier_purses.clear()
      stock = market.draw_stock(edit stock_rng)
      purses.you.start_break(stock, season.bout.clashes.map(played => played.rival))
      purses.rival.start_break(stock, season.bout.clashes.map(played => played.you))
    }

    if undid and your_earlier_purses.pop() is some(earlier) {
      purses.you = earlier
      changes_read += 1  // The log's entry for an undo is no order.
    }

    for change in season.decks.log[changes_read..] {
      expect change is not :undo(_, _)
      if change is :order(:you, _) { your_earlier_purses.push(purses.you) }

      if change is :order(side, :buy(card)) { purses.of(side).buy(card) }
      if change is :order(side, :drop(_)) { purses.of(side).ferns -= 2 }
    }

    changes_read = season.decks.log.size
    for side in Side.all {
      stall = season.stalls.of(side)
      expect stall.ferns == purses.of(side).ferns
      expect Map.of(stall.offers, card => (card, stall.price(:buy(card)))) == purses.of(side).prices
      expect season.decks.cards(side).size >= 10
    }
  }

  expect breaks == 6
}

// All that an undo has to put back or leave alone.
fn holdings(season: Season) -> (Both<List<Card>>, Both<Stall>, List<Outcome>) {
  (season.decks.lists(), season.stalls, season.outcomes)
}

test "however orders and undos are mixed, each undo returns to just before its order" (seed: u64) {
  var season = new_season(seed), rng = random.new(seed)
  for _ in 0..6 {
    finish_bout(edit season)
    var standing = List<(Order, Season)>()
    for _ in 0..30 {
      before = copy season
      if rng.chance(0.6) {
        named = season.stalls.you.offers + season.decks.cards(:you)
        card = named[rng.below(named.size)]
        order: Order = if rng.chance(0.5) { :buy(card) } else { :drop(card) }
        season.order(order) catch _ { continue }
        standing.push((order, before))
      } else if standing.pop() is some((order, earlier)) {
        receipt = season.undo() else panic("an order still stands")
        expect holdings(season) == holdings(earlier) and receipt.order == order
        expect receipt.price() == season.stalls.you.ferns - before.stalls.you.ferns
        expect season.decks.cards(:you) == deck_from_log(season, :you)
      } else {
        expect season.undo() is none
        expect holdings(season) == holdings(before) and season.decks.log == before.decks.log
      }
    }

    season.start_next_bout()
    expect season.undo() is none
  }
}

// A bout with this verdict, which opens with this many struts by one side.
fn bout_with(verdict: Verdict, struts: Int, strutter: Side) -> Bout {
  var bout = Bout()
  for _ in 0..struts { bout.record(unopposed(strutter, :strut)) }
  match verdict {
    :win(winner) => bout.record(unopposed(winner, :nudge))
    :rout(winner) => for _ in 0..2 { bout.record(unopposed(winner, :charge)) }
    :draw => {}
  }

  while bout.verdict() is none { bout.record(unopposed(:you, :bruise)) }
  bout
}

fn unopposed(side: Side, card: Card) -> Both<Card> {
  var played = Both { you: Card.bruise, rival: Card.bruise }
  played.of(side) = card
  played
}

// A finished season whose first bouts had these verdicts, and opened with this many struts by one
// side. The rest were scoreless draws.
pub fn season_with(verdicts: [Verdict], struts: Int, strutter: Side = :you) -> Season {
  var season = new_season(1)
  season.phase = :over
  for index in 0..bouts_in_a_season {
    verdict = verdicts.get(index) else :draw
    season.bout = bout_with(verdict, if index < verdicts.size { struts } else { 0 }, strutter)
    season.outcomes.push(Outcome { bout: season.bout, verdict, log_size: 0 })
  }

  season
}

test "the mate goes by hearts, and then by wins" {
  expect season_with([:win(:rival)], struts: 3).favorite() == :you
  expect season_with([:win(:rival)], struts: 2).favorite() == :rival
  expect season_with([:win(:rival), :win(:you)], struts: 0).favorite() is none
}
