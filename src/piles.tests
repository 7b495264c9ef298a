const six: List<Card> = [:nudge, :jab, :barge, :hook, :trip, :strut]

// Changes all that an opponent mustn't know: the hand, the draw order and the shuffles to come. The
// new hand has the wanted card, whose slot is returned.
pub fn rearrange_unseen(edit piles: Piles, wanted: Card, edit rng: random.Rng) -> Slot {
  var others = piles.hand + piles.draw
  _ = others.remove(others.find(wanted) else panic("the wanted card hasn't been discarded"))
  rng.shuffle(edit others)
  slot = rng.below(hand_size)
  others.insert(slot, wanted)
  draw = others.split_off(hand_size)
  piles = Piles { hand: others, draw, discards: piles.discards, rng: random.new(rng.next()) }
  slot
}

pub fn rearrange_draw(edit piles: Piles, edit rng: random.Rng) {
  rng.shuffle(edit piles.draw)
  piles.rng = random.new(rng.next())
}

type Step = play(Slot) | swap(Slot, Card) | add(Card) | remove(Card) | redeal

test "the piles hold the same cards as a plain list" (seed: u8, steps: List<Step>) {
  var piles = Piles(six, random.new(seed)), model = copy six
  for step in steps {
    match step {
      :play(slot) => piles.play(slot, piles.hand[slot])
      :swap(slot, card) => {
        model[model.find(piles.hand[slot]) else panic("the hand comes from the deck")] = card
        piles.play(slot, card)
      }
      :add(card) => {
        model.push(card)
        piles.add(card)
      }
      :remove(card) => if model.size > 6 and model.find(card) is some(at) {
        _ = model.remove(at)
        piles.remove(card)
      }
      :redeal => piles.redeal()
    }

    expect piles.cards() == model.sorted_by(card => Int(card))
    expect piles.hand.size == 3 and piles.unseen().size >= 5
  }
}

test "played cards come round again" {
  var piles = Piles(six, random.new(1)), played = Set<Card>()
  for turn in 0..60 {
    played.add(piles.hand[turn % 3])
    piles.play(turn % 3, piles.hand[turn % 3])
  }

  expect played == Set.of(six)
}

test "each deal is shuffled afresh" {
  var piles = Piles(six, random.new(1)), hands = Set<List<Card>>()
  for _ in 0..2000 {
    piles.redeal()
    hands.add(piles.hand)
  }

  expect hands.size == 6 * 5 * 4
}

test "the discards are shuffled as they go back, so watching them doesn't give the order away" {
  var orders = Set<List<Card>>()
  for seed in 0..500 {
    var piles = Piles {
      hand: six[..3],
      draw: six[3..5],
      discards: six[5..],
      rng: random.new(u64(seed)),
    }

    piles.play(0, piles.hand[0])
    orders.add(piles.draw)
  }

  expect orders.size == 4 * 3 * 2
}

// Follows many shuffles of one deck that an opponent can't tell apart, since the same cards have
// been played from each.
test "a card is counted as unseen exactly when it could be in the hand" (seed: u64) {
  var rng = random.new(seed)
  kinds = rng.sample(Card.all, 1 + rng.below(6))
  deck = List.filled_by(6 + rng.below(7), _ => kinds[rng.below(kinds.size)])
  var shuffles = List.filled_by(300, _ => Piles(deck, random.new(rng.next())))
  for _ in 0..8 {
    played = shuffles[0].hand[rng.below(hand_size)]
    discarded = if rng.below(4) == 0 { Card.charge } else { played }
    holders = shuffles.filter(piles => piles.hand.has(played))
    for at, edit piles in shuffles {
      piles = holders[at % holders.size]
      piles.rng = random.new(rng.next())
      rng.shuffle(edit piles.draw)
      piles.play(piles.hand.find(played) else panic("it holds the card"), discarded)
    }

    expect shuffles.all(piles => piles.discards == shuffles[0].discards)
    expect Set.of(shuffles.flat_map(piles => piles.hand)) == Set.of(shuffles[0].unseen())
  }
}
