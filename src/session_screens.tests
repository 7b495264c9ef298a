// What the game prints of a bout, a break, the decks and the log, as it's played.
import ./player {
  full_game, plainest_line, play_until_bout_ends, quick_game, quick_game_in_first_break, type_lines,
}

test "during a bout, decks lists each side's cards and discards, and neither hand" {
  var session = quick_game(1)
  expect session.answer("decks")[1] == "  discarded: nothing"
  expect session.answer("barge")[0] == "Basalt's ram overpowered your barge: 2 paces to Basalt."
  expect session.answer("ram")[0] == "Your ram cut short Basalt's strut: 2 paces to you."
  expect session.answer("decks").join("\n") == """
    Your 10 cards: nudge, jab, barge x2, hook, ram, sidestep x2, strut x2
      discarded: barge, ram
    Basalt's 10 cards: nudge, jab, barge x2, hook, ram, sidestep x2, strut x2
      discarded: ram, strut
    """
}

test "the rival's list loses the cards that it has played, and not those that you have" {
  var session = quick_game(1, effort: 20)
  _ = type_lines(edit session, "barge,ram")  // It answers with a ram and a strut.
  expect session.answer("")[2] == "Basalt may hold: nudge, jab, barge x2, hook, sidestep x2, strut"
}

test "during a break, decks lists each side's cards as they now are" {
  var session = quick_game_in_first_break()
  _ = session.answer("buy hook")
  expect session.answer("decks").join("\n") == """
    Your 12 cards: nudge, jab, barge, hook x3, ram, sidestep x2, strut x2, bruise
    Basalt's 11 cards: nudge, jab, barge x3, ram, sidestep x2, strut x2, bellow
    """
}

test "a bout's last clash is followed by the ring, the verdict, the hearts and the break" {
  var session = quick_game(1, effort: 20)
  _ = type_lines(edit session, "1,2,3,1,2,3,1")
  expect session.answer("3")[..8].join("\n") == """
    Basalt's hook cut short your strut: 3 paces to Basalt.

    You | >< . . . . . . . . . . . . . . | Basalt   you're 9 behind
    Basalt drove you out of the ring, and won the bout and 6 hearts!
    You limped off with 2 bruises.
    Hearts: you 3, Basalt 9

    --- Between bouts ---
    """
}

test "you're told of every order that the rival places" {
  var session = quick_game(u64(each(0..5)), effort: 3)
  while not session.is_over() {
    changes_before = session.season.decks.log.size
    lines = session.answer(plainest_line(session))
    told = lines.filter(line => line.ends_with("hearts a bout better)"))
    lessons = session.season.stalls.rival.lessons
    logged = session.season.decks.log[changes_before..].filter_map(change => match change {
      :order(:rival, :buy(card)) if lessons.has(card) =>
        some("  bought a {card.name}, your own move (")
      :order(:rival, :buy(card)) => some("  bought a {card.name} (")
      :order(:rival, :drop(card)) => some("  dropped a {card.name} (")
      :undo(_, _) => panic("nobody typed undo")
      else => none
    })

    expect told.size == logged.size
    for at, line in told { expect line.starts_with(logged[at]) }
  }
}

test "log lists the changes so far, with those of an unfinished bout" {
  var session = quick_game(1, effort: 20)
  _ = type_lines(edit session, "1,2,3,1,2,3,1,3,drop bruise,next,1,1,1,2,1")
  expect session.answer("log") == [
    "In bout 1: You swapped a jab for Basalt's jab.",
    "After bout 1: You took a bruise.",
    "After bout 1: You took a bruise.",
    "Before bout 2: Basalt bought a hook.",
    "Before bout 2: Basalt dropped a jab.",
    "Before bout 2: Basalt bought a strut.",
    "Before bout 2: You dropped a bruise.",
    "In bout 2: You swapped a barge for Basalt's hook.",
  ]
}

test "on quitting, an unfinished bout has no row in the report, but its hearts count" {
  var session = quick_game(1, effort: 20)
  _ = type_lines(edit session, "1,2,3,1,2,3")  // You both strut in the sixth clash.
  lines = session.answer("quit")
  expect session.is_over() and lines[3].starts_with("Your deck")
  expect lines.last_items(2)
    == ["Hearts: you 3, Basalt 3", "You wandered off before Magnolia could choose."]
}

test "the rival shops by 600 imagined bouts" {
  var session = full_game(4)
  _ = type_lines(edit session, "1,1,1,1,1,1,1")
  lines = session.answer("1")
  expect lines.has("Basalt tried out 8 changes in 600 imagined bouts each, and")
  expect lines.has("  bought a trip (1.7 hearts a bout better)")
}

test "a break says so when the rival learned nothing and ordered nothing" {
  set_time_limit(120s)
  var session = full_game(2), lines = List<Text>()
  play_until_bout_ends(edit session, 5)
  _ = session.answer("next")
  while session.season.phase is :fighting { lines = session.answer("1") }
  expect lines.join("\n").contains("""
    --- Between bouts ---

    You learned from Basalt: ram, charge
    Basalt learned from you: nothing
    Basalt tried out 3 changes in 600 imagined bouts each, and
      saved 16 ferns
    """)
}
