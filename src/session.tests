// Commands and their refusals. The tests of each feature are in session_*.tests.
import ./player {
  Input, expect_refusal, full_game, full_game_in_first_break, future, plainest_line, quick_game,
  quick_game_in_first_break,
}

// These two are here because only this module may change a session's fields.
pub fn rearrange_secrets(edit session: Session, edit rng: random.Rng) {
  season.rearrange_secrets(edit session.season, edit rng)
}

pub fn change_tryout_luck(edit session: Session, edit rng: random.Rng) {
  session.tryout_seed = rng.next()
}

test "a card can be played by its number or its name" {
  var by_number = quick_game(1), by_name = quick_game(1)
  expect by_number.answer("3") == by_name.answer("hook")
  expect by_name.season.bout.clashes[0].you == :hook
}

test "a card's name plays its first copy in your hand" {
  var session = full_game_in_first_break(4)
  _ = session.answer("next")
  expect session.season.decks.piles.you.hand == [:barge, :ram, :barge]

  (line, hand) = each(("barge", "strut ram barge"), ("3", "barge ram strut"))
  _ = session.answer(line)
  expect session.season.decks.piles.you.hand.map(card => card.name).join(" ") == hand
}

test "deck is another name for decks" {
  var session = full_game(4)
  lines = session.answer("deck")
  expect lines == session.answer("decks") and lines.size == 4
  expect lines[0] == "Your 10 cards: nudge, jab, barge x2, hook, ram, sidestep x2, strut x2"
}

test "a refusal during a bout changes nothing" {
  var session = quick_game(1)
  expect_refusal(edit session, "flare", "There's no flare in your hand.")
  expect_refusal(edit session, "4", "That's no command or card. Type help for the commands.")
  expect_refusal(
    edit session,
    each("next", "buy hook", "drop nudge", "try", "try buy hook", "spar", "spar buy hook"),
    "Finish the bout first. Play 1, 2 or 3.",
  )
}

test "a refusal during a break changes nothing" {
  var session = quick_game_in_first_break()
  expect_refusal(edit session, "1", "The bout is over. Type buy CARD, drop CARD or next.")
  expect_refusal(edit session, "buy bruise", "That card isn't on offer.")
  expect_refusal(edit session, "drop flare", "That card isn't in your deck.")
  expect session.answer("drop bruise")[0] == "You dropped a bruise."
  expect_refusal(edit session, "drop nudge", "A deck keeps at least 10 cards. Buy one first.")
  expect session.answer("buy strut")[0] == "You bought a strut."
  expect_refusal(edit session, "drop nudge", "You can't afford that. It costs 2 ferns.")
}

test "looking things up changes nothing" {
  var session = if each(true, false) { quick_game(1) } else { quick_game_in_first_break() }
  before = future(session)
  expect not session.answer(each("", "decks", "log", "cards", "rules", "help")).is_empty()
  expect future(session) == before
}

test "help, rules and cards each print their own page" {
  var session = quick_game(1)
  expect session.answer(each("help", "?")) == [help.commands]
  expect session.answer("rules") == [help.rules()]
  expect session.answer("cards") == help.card_list()
}

test "whatever is typed along the way, the season can be finished" (
  seed: u64,
  inputs: List<Input>,
) {
  var session = quick_game(seed, effort: 2)
  for turn in 0..7 * 9 {
    extra = if inputs.is_empty() { "" } else { inputs[turn % inputs.size].line() }
    if not session.is_over() { _ = session.answer(extra) }
    if not session.is_over() { _ = session.answer(plainest_line(session)) }
  }

  expect session.is_over()
}
