// The command `odds`.
import ./player {
  expect_refusal, full_game, full_game_in_first_break, quick_game_in_first_break, type_lines,
}

test "odds sets each card in your hand against those that the rival may hold" {
  var session = full_game(4)
  expect session.answer("odds") == [
    "  1  hook: lands on 4 of 10, locks with 3, +0.6 paces, +0.0 hearts",
    "  2  jab: lands on 4 of 10, locks with 2, -0.5 paces, +0.0 hearts",
    "  3  ram: lands on 7 of 10, locks with 1, +0.8 paces, +0.0 hearts",
  ]

  _ = type_lines(edit session, "1,1")
  expect session.answer("odds") == [
    "  1  strut: lands on 4 of 8, locks with 0, -0.8 paces, +0.8 hearts",
    "  2  jab: lands on 4 of 8, locks with 2, +0.0 paces, +0.0 hearts",
    "  3  ram: lands on 6 of 8, locks with 0, +0.8 paces, +0.0 hearts",
  ]
}

test "odds counts the rival's bruises, and help warns of that" {
  var session = full_game_in_first_break(182)
  _ = type_lines(edit session, "next,1,1,1,1,1")
  expect session.answer("odds")[1]
    == "  2  jab: lands on 5 of 8, locks with 1, +0.1 paces, +0.0 hearts"
  expect session.answer("help")[0].contains("bruises included, though Basalt seldom plays one")
}

test "between bouts, odds is refused as a move is" {
  var session = quick_game_in_first_break()
  expect_refusal(edit session, "odds", "The bout is over. Type buy CARD, drop CARD or next.")
}
