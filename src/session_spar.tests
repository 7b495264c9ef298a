// Spars, from `spar` to their last clash, `stop` or `quit`.
import ./bout { Verdict }
import ./narration
import ./player {
  expect_refusal, full_game, full_game_in_first_break, quick_game_in_first_break, type_lines,
}
import ./screens
import ./sides { Both }
import ./view { View }

fn spar_score(paces: Both<Int>, hearts: Both<Int>) -> Text {
  "Sparring over: paces {paces.you}-{paces.rival}, hearts {hearts.you}-{hearts.rival}. Nothing counts."
}

test "outside a spar, there's nothing to stop" {
  var session = if each(true, false) { full_game(4) } else { full_game_in_first_break(4) }
  expect_refusal(edit session, "stop", "You aren't sparring.")
}

test "a spar uses the plan's deck, and stop returns to the break as it was" {
  var session = full_game_in_first_break(4)
  the_break = session.answer("")
  real_log = session.answer("log")
  opening = session.answer("spar buy ram drop bruise")
  expect opening[..4] == ["", "=== Sparring ===", "", "Clash 1 of 8.  Hearts: you 0, Basalt 0"]
  expect opening.last() == "Sparring. Play 1, 2 or 3, or type stop."
  expect session.answer("") == opening[3..] and session.answer("log") == real_log
  expect session.answer("decks").join("\n") == """
    Your 11 cards: nudge, jab, barge x2, hook, ram x2, sidestep x2, strut x2
      discarded: nothing
    Basalt's 11 cards: nudge, jab, barge x2, hook, ram, sidestep x2, trip, strut x2
      discarded: nothing
    """

  for line in ["buy ram", "drop bruise", "next", "try", "try buy ram", "spar", "spar buy flare"] {
    expect session.answer(line) == ["Finish sparring first, or type stop."]
  }

  expect session.answer("stop")
    == ["Sparring over: paces 0-0, hearts 0-0. Nothing counts.", ""] + the_break
}

test "quit leaves a spar, and a second quit gives the real season's report" {
  var session = full_game_in_first_break(4), plain = copy session
  the_break = session.answer("")
  _ = type_lines(edit session, "spar,2")
  expect session.answer("quit")
    == ["Sparring over: paces 0-0, hearts 3-0. Nothing counts.", ""] + the_break
  expect not session.is_over() and the_break.has("You have 5 ferns. Dropping a card costs 2.")

  lines = session.answer("quit")
  expect session.is_over() and lines == plain.answer("quit")
  expect lines[4..6] == ["1     Basalt          1-4     3-12", ""]
  expect lines.last() == "You wandered off before Magnolia could choose."
}

test "a spar's screens and its score follow the cards that were played in it" {
  var session = quick_game_in_first_break(), verdicts = Set<Verdict>()
  the_break = session.answer("")
  for _ in 0..200 {
    var lines = session.answer("spar")
    loop {
      before = (copy session.spar) else break
      score = before.bout
      expect lines.has(
        "Clash {score.clashes.size + 1} of 8.  Hearts: you {score.hearts.you}, Basalt {score.hearts.rival}"
      )
      expect session.answer("odds") == screens.hand_odds(View(before.decks, score, :you))
      expect session.answer("decks") == screens.deck_lists(before.decks, shows_discards: true)
      expect session.answer("flare") == ["There's no flare in your hand."]

      for line in ["stop", "quit"] {
        var stopped = copy session
        expect stopped.answer(line) == [spar_score(score.paces, score.hearts), ""] + the_break
        expect stopped.answer("") == the_break
      }

      var after = copy before
      played = after.play(0)
      lines = session.answer(played.you.name)
      told = narration.tell_clash(played) + [""]
      expect lines[..told.size] == told
        and (session.spar is none) == (after.bout.verdict() is not none)

      verdict = after.bout.verdict() else continue
      verdicts.add(verdict)
      var hearts = copy after.bout.hearts
      if verdict.winner() is some(winner) { hearts.of(winner) += 6 }
      expect lines[told.size..]
        == [screens.ring(after.bout.lead(:you)), spar_score(after.bout.paces, hearts), ""]
          + the_break
    }
  }

  expect verdicts.size == 5  // A draw, and a win and a rout for each side.
}

test "each spar is shuffled afresh, and the same lines deal the same spars" {
  var session = quick_game_in_first_break()
  var again = quick_game_in_first_break()
  var openings = Set<List<Text>>()
  figures = session.answer("try")
  for _ in 0..20 {
    opening = session.answer("spar")
    expect again.answer("spar") == opening and again.answer("stop") == session.answer("stop")
    openings.add(opening)
  }

  expect openings.size >= 18  // Two shuffles may deal the same hand by chance.
  expect session.answer("try") == figures
}
