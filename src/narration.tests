fn told(yours: Card, rivals: Card) -> Text {
  tell_clash(Both { you: yours, rival: rivals }).join(" ")
}

test "a clash is told from the side whose card landed" {
  expect told(:toss, :strut) == "Your toss cut short Basalt's strut: 3 paces and 2 hearts to you."
  expect told(:nudge, :sidestep) == "Basalt's sidestep wrong-footed your nudge: 1 pace to Basalt."
  expect told(:barge, :hook) == "Horns locked! You gave up your barge and took Basalt's hook."
  expect told(:bruise, :trip) == "Your bruise met Basalt's trip, and nothing came of it."
  expect tell_clash(Both { you: :strut, rival: :flare }).size == 2
}

test "a rout is told with its bruises" {
  expect tell_verdict(:rout(:rival)) == [
    "Basalt drove you out of the ring, and won the bout and 6 hearts!",
    "You limped off with 2 bruises.",
  ]
}

test "a win and a draw are told too" {
  expect tell_verdict(:win(:you))
    == ["You held more ground, and won the bout and 6 hearts!", "Basalt limped off with 1 bruise."]
  expect tell_verdict(:draw) == ["The bout was a draw. You both backed away, snorting."]
}
