test "equal decks come out about even" {
  deck: List<Card> = [:nudge, :barge, :hook, :ram, :trip, :flare]
  expect (total_margin(deck, deck, 2000, 1) / 2000.0).abs() < 0.5
}
