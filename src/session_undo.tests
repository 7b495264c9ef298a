// The command `undo`.
import random
import ./player {
  Input, expect_refusal, expect_same_ending, full_game, full_game_in_first_break,
  play_until_bout_ends, quick_game, random_input, type_lines,
}
import ./report
import ./session { Session }

// In a break, mixes some orders and undos, until each of those orders has been taken back. Returns
// the lines that this should add to the log.
fn slip_at_random(edit session: Session, edit rng: random.Rng) -> List<Text> {
  if session.season.phase is not :shopping { return [] }

  date = "Before bout {session.season.outcomes.size + 1}"
  var logged = List<Text>()
  while random_input(session.season, edit rng) is :order(order) {
    line = Input.order(order).line()
    logged.push("{date}: {session.answer(line)[0]}")
    if rng.chance(0.4) { logged += slip_at_random(edit session, edit rng) }
    _ = session.answer("undo")
    logged.push("{date}: You took back {line}.")
  }

  logged
}

test "undo is refused in a bout, with no order of yours, and with more words" {
  var session = full_game(4)
  expect_refusal(edit session, "undo", "Finish the bout first. Play 1, 2 or 3.")

  session = full_game_in_first_break(4)
  expect_refusal(edit session, "undo", "There's nothing to undo.")
  expect session.season.decks.cards(:rival).has(:trip)
  expect_refusal(edit session, "undo ram", "That's no command or card. Type help for the commands.")
}

test "undo puts a card back on offer, in its old place and at its old price" {
  var session = full_game_in_first_break(4)
  the_break = session.answer("")
  _ = session.answer("buy ram")
  expect session.answer("undo") == ["You took back buy ram (1 fern).", ""] + the_break
  expect the_break[1..].join("\n") == """
    Your deck: nudge, jab, barge x2, hook, ram, sidestep x2, strut x2, bruise
    You have 5 ferns. Dropping a card costs 2.
      1 fern   hook      shove, force 2: 3 paces (learned)
      1 fern   ram       shove, force 3: 2 paces (learned)
      5 ferns  toss      shove, force 3: 3 paces, 2 hearts
      1 fern   nudge     shove, force 1: 1 pace
      4 ferns  trip      feint: the shove's force + 1 in paces
    Type buy CARD, drop CARD or next.
    """
  expect session.answer("buy ram")[0] == "You bought a ram."
  expect session.season.stalls.you.ferns == 4
}

test "undo brings a dropped card back, and try gives the figures that it did before" {
  var session = full_game_in_first_break(4)
  figures = session.answer("try")
  _ = session.answer("drop nudge")
  expect session.answer("undo")[0] == "You took back drop nudge (2 ferns)."
  expect session.answer("decks")[0]
    == "Your 11 cards: nudge, jab, barge x2, hook, ram, sidestep x2, strut x2, bruise"
  expect session.answer("try") == figures and figures.size == 1 + 13
}

test "undo takes orders back from the latest to the first, and skips one that was refused" {
  var session = full_game_in_first_break(4)
  _ = type_lines(edit session, "buy hook,buy ram,drop jab")
  expect session.answer("buy toss") == ["You can't afford that. It costs 5 ferns."]
  for (order, ferns) in [
    ("drop jab (2 ferns)", 3),
    ("buy ram (1 fern)", 4),
    ("buy hook (1 fern)", 5),
  ] {
    expect session.answer("undo")[0] == "You took back {order}."
    expect session.season.stalls.you.ferns == ferns
  }

  expect_refusal(edit session, "undo", "There's nothing to undo.")
}

test "undo is refused in a spar, and skips a plan that was only practiced" {
  var session = full_game_in_first_break(4)
  _ = type_lines(edit session, "buy ram,try buy hook,spar drop jab")
  expect session.answer("undo") == ["Finish sparring first, or type stop."]
  _ = session.answer("stop")
  expect session.answer("undo")[0] == "You took back buy ram (1 fern)."
}

test "next makes a break's orders final" {
  var session = full_game_in_first_break(4)
  _ = type_lines(edit session, "buy toss,undo,buy trip,next")
  expect session.answer("decks")[0]
    == "Your 12 cards: nudge, jab, barge x2, hook, ram, sidestep x2, trip, strut x2, bruise"

  play_until_bout_ends(edit session, 2)
  expect session.season.stalls.you.ferns == 6
  expect_refusal(edit session, "undo", "There's nothing to undo.")
}

test "the next hand is the one that you'd have had without the orders that you took back" {
  var session = full_game_in_first_break(4)
  (lines, hand) = each(
    ("next", "barge ram barge"),
    ("buy ram,undo,next", "barge ram barge"),
    ("drop bruise,undo,next", "barge ram barge"),
    ("buy trip,next", "sidestep strut hook"),
    ("buy trip,buy ram,undo,next", "sidestep strut hook"),
    ("drop nudge,buy hook,undo,undo,buy trip,next", "sidestep strut hook"),
  )
  _ = type_lines(edit session, lines)
  expect session.season.decks.piles.you.hand.map(card => card.name).join(" ") == hand
}

test "after an order and its undo, the rest of the season and its report are the same" {
  var session = full_game_in_first_break(4), plain = copy session
  _ = type_lines(edit session, each("buy ram,undo", "drop bruise,undo"))
  expect_same_ending(session, plain)
}

test "an order that was taken back leaves no trace but its two lines in the log" (seed: u64) {
  var session = quick_game(seed), plain = quick_game(seed), rng = random.new(seed)
  var diary = List<Text>()
  while not plain.is_over() {
    diary += slip_at_random(edit session, edit rng)
    expect session.answer("") == plain.answer("")

    changes_before = plain.season.decks.log.size
    line = random_input(plain.season, edit rng).line()
    expect session.answer(line) == plain.answer(line)  // The last answer has the report.
    expect session.season.bout == plain.season.bout
    expect session.season.errands == plain.season.errands

    diary += report.log(plain.season)[changes_before..plain.season.decks.log.size]
    if not diary.is_empty() { expect report.log(session.season) == diary }
  }
}

test "the log says which orders you took back, and the report only counts the others" {
  var session = full_game_in_first_break(4)
  log = session.answer("log")
  _ = type_lines(edit session, "drop bruise,undo,buy toss,undo,buy ram,drop ram,next")

  expect log.last() == "Before bout 2: Basalt bought a trip."
  expect session.answer("log")
    == log + [
      "Before bout 2: You dropped a bruise.",
      "Before bout 2: You took back drop bruise.",
      "Before bout 2: You bought a toss.",
      "Before bout 2: You took back buy toss.",
      "Before bout 2: You bought a ram.",
      "Before bout 2: You dropped a ram.",
    ]

  rows = session.answer("quit")
  expect rows.has("  ram                1       +1       -1        .        .        .        1")
  expect rows.has("  bruise             0        .        .        .        .       +1        1")
  expect not rows.any(row => row.contains("toss"))
}
