import random
import ./season { Decision, play_out, season_with }
import ./sides { Both }

test "a deck's table has a column for each way in and out" {
  var rng = random.new(1)
  var decks =
    Decks(Both { you: List.filled(6, Card.barge), rival: List.filled(6, Card.hook) }, edit rng)
  _ = decks.play(Both { you: 0, rival: 0 })
  decks.bruise(:you)
  decks.bruise(:you)
  decks.remove(:you, :bruise)
  decks.purchase(:you, :flare)
  decks.purchase(:rival, :trip)
  decks.remove(:rival, :trip)
  expect (deck_table(decks, :you) + deck_table(decks, :rival)).join("\n") == """
    Your deck        start   bought  dropped  swap in swap out  bruised      end
      barge              6        .        .        .       -1        .        5
      hook               0        .        .       +1        .        .        1
      flare              0       +1        .        .        .        .        1
      bruise             0        .       -1        .        .       +2        1
      in all             6                                                     8
    Basalt's deck    start   bought  dropped  swap in swap out  bruised      end
      barge              0        .        .       +1        .        .        1
      hook               6        .        .        .       -1        .        5
      trip               0       +1       -1        .        .        .        0
      in all             6                                                     6
    """
}

test "the log dates each change" {
  var season = Season(1, 20)
  expect log(season) == ["Neither deck has changed yet."]
  for slot in [0, 1, 2, 0, 1, 2, 0, 0] { _ = season.play(slot) }
  season.order(:drop(:bruise))
  expect log(season) == [
    "In bout 1: You swapped a jab for Basalt's jab.",
    "In bout 1: You swapped a barge for Basalt's hook.",
    "After bout 1: You took a bruise.",
    "Before bout 2: Basalt bought a bellow.",
    "Before bout 2: You dropped a bruise.",
  ]
  expect log_line(:swap(Both { you: :barge, rival: :hook }), 2)
    == "In bout 2: You swapped a barge for Basalt's hook."
}

test "the log keeps the date on which each change was made, all season" (
  seed: u64,
  decisions: List<Decision>,
) {
  var season = Season(seed, 3), diary = List<Text>(), bout_number = 1, was_shopping = false
  play_out(edit season, decisions, now => {
    for change in now.decks.log[diary.size..] { diary.push(diary_entry(change, bout_number)) }
    if was_shopping and now.phase is :fighting { bout_number += 1 }
    was_shopping = now.phase is :shopping
    if not diary.is_empty() { expect log(now) == diary }
  })

  expect bout_number == 7
}

// Words a change that's made during this bout, or in the break after it.
fn diary_entry(change: Change, bout: Int) -> Text {
  match change {
    :swap(given) =>
      "In bout {bout}: You swapped a {given.you.name} for Basalt's {given.rival.name}."
    :bruise(:you) => "After bout {bout}: You took a bruise."
    :bruise(:rival) => "After bout {bout}: Basalt took a bruise."
    :order(:you, :buy(card)) => "Before bout {bout + 1}: You bought a {card.name}."
    :order(:rival, :buy(card)) => "Before bout {bout + 1}: Basalt bought a {card.name}."
    :order(:you, :drop(card)) => "Before bout {bout + 1}: You dropped a {card.name}."
    :order(:rival, :drop(card)) => "Before bout {bout + 1}: Basalt dropped a {card.name}."
    :undo(_, :drop(card)) => "Before bout {bout + 1}: You took back drop {card.name}."
    :undo(_, :buy(card)) => "Before bout {bout + 1}: You took back buy {card.name}."
  }
}

test "the mate only chooses at the end of the season" {
  var season = Season(u64(each(0..10)), 1)
  while season.phase is not :over {
    expect ending(season) == "You wandered off before Magnolia could choose."
    if season.phase is :shopping { season.start_next_bout() } else { _ = season.play(0) }
  }

  expect ending(season).starts_with("Magnolia chose you") == (season.favorite() == :you)
  expect ending(season).starts_with("Magnolia chose Basalt") == (season.favorite() == :rival)
}

test "the report has a row for each bout, then both decks, the hearts and the ending" {
  season = season_with([:win(:you), :rout(:rival), :draw, :win(:rival), :rout(:you)], struts: 1)
  report = season_report(season)
  expect report[..3] == ["", "=== Season report ===", ""]
  expect report[3..11].join("\n") == """
    Bout  Winner          Paces   Hearts (yours first)
    1     you             1-0     9-0
    2     Basalt (rout)   0-8     3-6
    3     draw            0-0     3-0
    4     Basalt          0-1     3-6
    5     you (rout)      8-0     9-0
    6     draw            0-0     0-0
    7     draw            0-0     0-0
    """
  expect report[11..].join("\n") == """

    {deck_table(season.decks, :you).join("\n")}

    {deck_table(season.decks, :rival).join("\n")}

    Hearts: you 27, Basalt 12
    Magnolia chose you, and you walked off into the ferns together.
    """
}

test "the ending says when it came down to wins" {
  expect ending(season_with([:win(:rival)], struts: 1))
    == "Magnolia chose Basalt, and you were left to polish your horns for next year."
  expect ending(season_with([:win(:rival)], struts: 3))
    == "Magnolia chose you, and you walked off into the ferns together."
  expect ending(season_with([:win(:rival)], struts: 2))
    == "Magnolia chose Basalt, for winning more bouts, and you were left to polish your horns for next year."
  expect ending(season_with([:rout(:you)], struts: 2, strutter: :rival))
    == "Magnolia chose you, for winning more bouts, and you walked off into the ferns together."
}

test "with hearts and wins both level, the mate chooses neither" {
  expect ending(season_with([:rout(:you), :win(:rival)], struts: 0))
    == "Magnolia couldn't tell the two of you apart, and left with a stranger."
}
