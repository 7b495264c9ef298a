import random
import ./sides { Both }

test "a deck's table has a column for each way in and out" {
  var rng = random.new(1)
  var decks =
    Decks(Both { you: List.filled(6, Card.barge), rival: List.filled(6, Card.hook) }, edit rng)
  _ = decks.play(Both { you: 0, rival: 0 })
  decks.bruise(:you)
  decks.bruise(:you)
  decks.remove(:you, :bruise)
  decks.purchase(:you, :flare)
  decks.purchase(:rival, :trip)
  decks.remove(:rival, :trip)
  expect (deck_table(decks, :you) + deck_table(decks, :rival)).join("\n") == """
    Your deck        start   bought  dropped  swap in swap out  bruised      end
      barge              6        .        .        .       -1        .        5
      hook               0        .        .       +1        .        .        1
      flare              0       +1        .        .        .        .        1
      bruise             0        .       -1        .        .       +2        1
      in all             6                                                     8
    Basalt's deck    start   bought  dropped  swap in swap out  bruised      end
      barge              0        .        .       +1        .        .        1
      hook               6        .        .        .       -1        .        5
      trip               0       +1       -1        .        .        .        0
      in all             6                                                     6
    """
}

test "the log dates each change" {
  var season = Season(1, 20)
  expect log(season) == ["Neither deck has changed yet."]
  while season.phase is :fighting { _ = season.play(0) }
  season.order(:drop(:bruise))
  expect log(season) == [
    "After bout 1: You took a bruise.",
    "Before bout 2: Basalt bought a bellow.",
    "Before bout 2: You dropped a bruise.",
  ]
  expect log_line(:swap(Both { you: :barge, rival: :hook }), 2)
    == "In bout 2: You swapped a barge for Basalt's hook."
}

test "the mate only chooses at the end of the season" {
  var season = Season(u64(each(0..10)), 1)
  while season.phase is not :over {
    expect ending(season) == "You wandered off before Magnolia could choose."
    if season.phase is :shopping { season.start_next_bout() } else { _ = season.play(0) }
  }

  expect ending(season).starts_with("Magnolia chose you") == (season.favorite() == :you)
  expect ending(season).starts_with("Magnolia chose Basalt") == (season.favorite() == :rival)
}
