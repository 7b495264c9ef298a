test "equal decks come out about even" {
  deck: List<Card> = [:nudge, :barge, :hook, :ram, :trip, :flare]
  expect average_margin(deck, deck, 2000, 1).abs() < 0.5
}
