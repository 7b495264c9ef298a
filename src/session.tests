import ./bout

import ./player {
  Input, expect_refusal, expect_same_ending, full_game, full_game_in_first_break, future,
  plainest_line, play_until_bout_ends, quick_game, quick_game_in_first_break, random_input,
  type_lines,
}

test "a card can be played by its number or its name" {
  var by_number = quick_game(1), by_name = quick_game(1)
  expect by_number.answer("3") == by_name.answer("hook")
  expect by_name.season.bout.clashes[0].you == :hook
}

test "a card's name plays its first copy in your hand" {
  var session = full_game_in_first_break(4)
  _ = session.answer("next")
  expect session.season.decks.piles.you.hand == [:barge, :ram, :barge]

  (line, hand) = each(("barge", "strut ram barge"), ("3", "barge ram strut"))
  _ = session.answer(line)
  expect session.season.decks.piles.you.hand.map(card => card.name).join(" ") == hand
}

test "deck is another name for decks" {
  var session = full_game(4)
  lines = session.answer("deck")
  expect lines == session.answer("decks") and lines.size == 4
  expect lines[0] == "Your 10 cards: nudge, jab, barge x2, hook, ram, sidestep x2, strut x2"
}

test "a plan that can't be read is no command, even in a bout or a spar" {
  no_command = "That's no command or card. Type help for the commands."
  var session = full_game(4)
  expect session.answer("try buy egg") == [no_command]
  expect session.answer("try buy flare") == ["Finish the bout first. Play 1, 2 or 3."]

  session = full_game_in_first_break(4)
  _ = session.answer("spar")
  expect session.answer("try buy egg") == [no_command]
    and session.answer("spar buy") == [no_command]
  expect session.answer("try buy flare") == ["Finish sparring first, or type stop."]
}

test "a refusal during a bout changes nothing" {
  var session = quick_game(1)
  expect_refusal(edit session, "flare", "There's no flare in your hand.")
  expect_refusal(edit session, "4", "That's no command or card. Type help for the commands.")
  expect_refusal(
    edit session,
    each("next", "buy hook", "drop nudge", "try", "try buy hook", "spar", "spar buy hook"),
    "Finish the bout first. Play 1, 2 or 3.",
  )
}

test "a refusal during a break changes nothing" {
  var session = quick_game_in_first_break()
  expect_refusal(edit session, "1", "The bout is over. Type buy CARD, drop CARD or next.")
  expect_refusal(edit session, "buy bruise", "That card isn't on offer.")
  expect_refusal(edit session, "drop flare", "That card isn't in your deck.")
  expect session.answer("drop bruise")[0] == "You dropped a bruise."
  expect_refusal(edit session, "drop nudge", "A deck keeps at least 10 cards. Buy one first.")
  expect session.answer("buy strut")[0] == "You bought a strut."
  expect_refusal(edit session, "drop nudge", "You can't afford that. It costs 2 ferns.")
}

test "looking things up changes nothing" {
  var session = if each(true, false) { quick_game(1) } else { quick_game_in_first_break() }
  before = future(session)
  expect not session.answer(each("", "decks", "log", "cards", "rules", "help")).is_empty()
  expect future(session) == before
}

test "help, rules and cards each print their own page" {
  var session = quick_game(1)
  expect session.answer(each("help", "?")) == [help.commands]
  expect session.answer("rules") == [help.rules()]
  expect session.answer("cards") == help.card_list()
}

test "during a bout, decks lists each side's cards and discards, and neither hand" {
  var session = quick_game(1)
  expect session.answer("decks")[1] == "  discarded: nothing"
  expect session.answer("barge")[0] == "Basalt's ram overpowered your barge: 2 paces to Basalt."
  expect session.answer("ram")[0] == "Your ram cut short Basalt's strut: 2 paces to you."
  expect session.answer("decks").join("\n") == """
    Your 10 cards: nudge, jab, barge x2, hook, ram, sidestep x2, strut x2
      discarded: barge, ram
    Basalt's 10 cards: nudge, jab, barge x2, hook, ram, sidestep x2, strut x2
      discarded: ram, strut
    """
}

test "the rival's list loses the cards that it has played, and not those that you have" {
  var session = quick_game(1, effort: 20)
  _ = type_lines(edit session, "barge,ram")  // It answers with a ram and a strut.
  expect session.answer("")[2] == "Basalt may hold: nudge, jab, barge x2, hook, sidestep x2, strut"
}

test "during a break, decks lists each side's cards as they now are" {
  var session = quick_game_in_first_break()
  _ = session.answer("buy hook")
  expect session.answer("decks").join("\n") == """
    Your 12 cards: nudge, jab, barge, hook x3, ram, sidestep x2, strut x2, bruise
    Basalt's 11 cards: nudge, jab, barge x3, ram, sidestep x2, strut x2, bellow
    """
}

test "a bout's last clash is followed by the ring, the verdict, the hearts and the break" {
  var session = quick_game(1, effort: 20)
  _ = type_lines(edit session, "1,2,3,1,2,3,1")
  expect session.answer("3")[..8].join("\n") == """
    Basalt's hook cut short your strut: 3 paces to Basalt.

    You | >< . . . . . . . . . . . . . . | Basalt   you're 9 behind
    Basalt drove you out of the ring, and won the bout and 6 hearts!
    You limped off with 2 bruises.
    Hearts: you 3, Basalt 9

    --- Between bouts ---
    """
}

test "you're told of every order that the rival places" {
  var session = quick_game(u64(each(0..5)), effort: 3)
  while not session.is_over() {
    changes_before = session.season.decks.log.size
    lines = session.answer(plainest_line(session))
    told = lines.filter(line => line.ends_with("hearts a bout better)"))
    lessons = session.season.stalls.rival.lessons
    logged = session.season.decks.log[changes_before..].filter_map(change => match change {
      :purchase(:rival, card, _) if lessons.has(card) =>
        some("  bought a {card.name}, your own move (")
      :purchase(:rival, card, _) => some("  bought a {card.name} (")
      :removal(:rival, card, _) => some("  dropped a {card.name} (")
      else => none
    })

    expect told.size == logged.size
    for at, line in told { expect line.starts_with(logged[at]) }
  }
}

test "log lists the changes so far, with those of an unfinished bout" {
  var session = quick_game(1, effort: 20)
  _ = type_lines(edit session, "1,2,3,1,2,3,1,3,drop bruise,next,1,1,1,2,1")
  expect session.answer("log") == [
    "In bout 1: You swapped a jab for Basalt's jab.",
    "After bout 1: You took a bruise.",
    "After bout 1: You took a bruise.",
    "Before bout 2: Basalt bought a hook.",
    "Before bout 2: Basalt dropped a jab.",
    "Before bout 2: Basalt bought a strut.",
    "Before bout 2: You dropped a bruise.",
    "In bout 2: You swapped a barge for Basalt's hook.",
  ]
}

test "on quitting, an unfinished bout has no row in the report, but its hearts count" {
  var session = quick_game(1, effort: 20)
  _ = type_lines(edit session, "1,2,3,1,2,3")  // You both strut in the sixth clash.
  lines = session.answer("quit")
  expect session.is_over() and lines[3].starts_with("Your deck")
  expect lines.last_items(2)
    == ["Hearts: you 3, Basalt 3", "You wandered off before Magnolia could choose."]
}

test "whatever is typed along the way, the season can be finished" (
  seed: u64,
  inputs: List<Input>,
) {
  var session = quick_game(seed, effort: 2)
  for turn in 0..7 * 9 {
    extra = if inputs.is_empty() { "" } else { inputs[turn % inputs.size].line() }
    if not session.is_over() { _ = session.answer(extra) }
    if not session.is_over() { _ = session.answer(plainest_line(session)) }
  }

  expect session.is_over()
}

test "odds sets each card in your hand against those that the rival may hold" {
  var session = full_game(4)
  expect session.answer("odds") == [
    "  1  hook: lands on 4 of 10, locks with 3, +0.6 paces, +0.0 hearts",
    "  2  jab: lands on 4 of 10, locks with 2, -0.5 paces, +0.0 hearts",
    "  3  ram: lands on 7 of 10, locks with 1, +0.8 paces, +0.0 hearts",
  ]

  _ = type_lines(edit session, "1,1")
  expect session.answer("odds") == [
    "  1  strut: lands on 4 of 8, locks with 0, -0.8 paces, +0.8 hearts",
    "  2  jab: lands on 4 of 8, locks with 2, +0.0 paces, +0.0 hearts",
    "  3  ram: lands on 6 of 8, locks with 0, +0.8 paces, +0.0 hearts",
  ]
}

test "odds counts the rival's bruises, and help warns of that" {
  var session = full_game_in_first_break(182)
  _ = type_lines(edit session, "next,1,1,1,1,1")
  expect session.answer("odds")[1]
    == "  2  jab: lands on 5 of 8, locks with 1, +0.1 paces, +0.0 hearts"
  expect session.answer("help")[0].contains("bruises included, though Basalt seldom plays one")
}

test "between bouts, odds is refused as a move is" {
  var session = quick_game_in_first_break()
  expect_refusal(edit session, "odds", "The bout is over. Type buy CARD, drop CARD or next.")
}

const tryout_heading = "Hearts a bout better than your deck as it is:"

// Splits a line such as "  +1.7  buy trip (4 ferns)" into its figure and the rest.
fn read_tryout(line: Str) -> (F64, Text) {
  ["", figure, orders] = line.split_text("  ").list() else panic("a result has two columns")
  (figure.to_float() else panic("the first is a number"), orders)
}

test "try lists each order that you could place, with the best first" {
  var session = full_game_in_first_break(4)
  lines = session.answer("try")
  expect lines[0] == tryout_heading and session.answer("try") == lines

  results = lines[1..].map(line => read_tryout(line))
  gains = Map.of(results, ((gain, order)) => (order, gain))
  purchases: List<Text> = [
    "buy nudge (1 fern)", "buy hook (1 fern)", "buy ram (1 fern)", "buy toss (5 ferns)",
    "buy trip (4 ferns)",
  ]
  drops =
    "nudge jab barge hook ram sidestep strut bruise".words().map(name => "drop {name} (2 ferns)")
  expect results.map(((_, order)) => order) == (purchases + drops).sorted_by(order => -gains[order])
  expect gains["buy toss (5 ferns)"] > 0.0 and gains["drop bruise (2 ferns)"] > 0.0

  _ = session.answer("buy toss")
  expect session.answer("try") == ["There's nothing to try."]
}

test "a seed fixes the figures of try" {
  var session = full_game_in_first_break(4)
  expect session.answer("try").join("\n") == """
    Hearts a bout better than your deck as it is:
      +1.2  buy trip (4 ferns)
      +1.0  drop nudge (2 ferns)
      +1.0  drop bruise (2 ferns)
      +0.9  buy toss (5 ferns)
      +0.4  drop barge (2 ferns)
      +0.4  drop hook (2 ferns)
      +0.1  buy ram (1 fern)
      +0.1  drop jab (2 ferns)
      +0.0  drop strut (2 ferns)
      -0.3  buy hook (1 fern)
      -0.3  drop ram (2 ferns)
      -0.7  buy nudge (1 fern)
      -1.0  drop sidestep (2 ferns)
    """
  expect session.answer("TRY  Drop Bruise BUY Ram")
    == [tryout_heading, "  +1.2  drop bruise, buy ram (3 ferns)"]
}

test "two seasons that reach the same decks get about the same figures" {
  var session = full_game_in_first_break(each(71, 54))
  lines = session.answer("try")
  gains = Map.of(lines[1..].map(line => read_tryout(line)), ((gain, order)) => (order, gain))
  expect 0.9 <= gains["drop bruise (2 ferns)"] <= 1.9
  expect 0.1 <= gains["drop strut (2 ferns)"] <= 1.1
  expect lines.has(session.answer("try drop bruise")[1])
}

// Luck can move a figure by any amount, so the seeds are fixed and the test counts the misses.
test "in any break, other luck seldom moves an order's figure by more than 0.3" {
  set_time_limit(120s)
  var misses = 0
  for seed in 0..3 {
    var session = full_game(u64(seed)), rng = random.new(seed)
    for bouts in 1..=6 {
      play_until_bout_ends(edit session, bouts)
      orders = session.season.stalls.you.possible_orders(session.season.decks.cards(:you))
      plan = rng.sample(orders, 1)
      (one, _) = read_tryout(session.try_plan(plan)[1])
      session.tryout_seed = rng.next()
      (other, _) = read_tryout(session.try_plan(plan)[1])
      if (10.0 * (one - other)).round().abs() > 3.0 { misses += 1 }
    }
  }

  expect misses <= 2
}

test "the rival shops by 600 imagined bouts" {
  var session = full_game(4)
  _ = type_lines(edit session, "1,1,1,1,1,1,1")
  lines = session.answer("1")
  expect lines.has("Basalt tried out 8 changes in 600 imagined bouts each, and")
  expect lines.has("  bought a trip (1.7 hearts a bout better)")
}

test "a break says so when the rival learned nothing and ordered nothing" {
  set_time_limit(120s)
  var session = full_game(2), lines = List<Text>()
  play_until_bout_ends(edit session, 5)
  _ = session.answer("next")
  while session.season.phase is :fighting { lines = session.answer("1") }
  expect lines.join("\n").contains("""
    --- Between bouts ---

    You learned from Basalt: ram, charge
    Basalt learned from you: nothing
    Basalt tried out 3 changes in 600 imagined bouts each, and
      saved 16 ferns
    """)
}

test "try gives a plan one line, with its orders and their total price" {
  var session = full_game_in_first_break(4)
  lines = session.answer("try buy ram drop bruise")
  expect lines.size == 2 and lines[0] == tryout_heading

  (gain, orders) = read_tryout(lines[1])
  expect orders == "buy ram, drop bruise (3 ferns)"
  expect read_tryout(session.answer("try drop bruise buy ram")[1])
    == (gain, "drop bruise, buy ram (3 ferns)")
  expect session.answer("try").has(session.answer("try buy trip")[1])
  expect session.answer("try buy ram drop ram")[1] == "  +0.0  buy ram, drop ram (3 ferns)"
}

test "plans that lead to the same deck get the same figure" {
  var session = full_game_in_first_break(4)
  (one, other) = each(
    ("try buy nudge buy trip", "try buy trip buy nudge"),
    ("try drop ram buy hook buy ram", "try buy hook"),
  )
  expect read_tryout(session.answer(one)[1]).0 == read_tryout(session.answer(other)[1]).0
}

test "a plan gets the refusal of its first order that can't be placed" {
  var session = full_game_in_first_break(4)
  (plan, message) = each(
    ("drop bruise drop nudge", "A deck keeps at least 10 cards. Buy one first."),
    ("buy ram buy ram", "That card isn't on offer."),
    ("buy trip drop bruise", "You can't afford that. It costs 2 ferns."),
    ("drop flare buy flare", "That card isn't in your deck."),
    ("buy ram drop", "That's no command or card. Type help for the commands."),
  )
  expect_refusal(edit session, "try {plan}", message)
  expect_refusal(edit session, "spar {plan}", message)
  expect session.season.stalls.you.ferns == 5
}

test "a plan is checked and priced as if its orders were typed one by one" (seed: u64) {
  var session = quick_game(seed), rng = random.new(seed)
  play_until_bout_ends(edit session, 1 + rng.below(6))

  var real = copy session, plan = ""
  loop {
    named = real.season.stalls.you.offers + rng.sample(real.season.decks.cards(:you), 3)
    card = named[rng.below(named.size)]
    is_a_mistake = rng.chance(0.1)
    buys = real.season.stalls.you.offers.has(card) != is_a_mistake
    order = Input.order(if buys { :buy(card) } else { :drop(card) }).line()
    plan += " {order}"
    placed = real.answer(order)
    if placed.size == 1 {
      expect session.answer("try {plan}") == placed and session.answer("spar {plan}") == placed
      return
    }

    spent = session.season.stalls.you.ferns - real.season.stalls.you.ferns
    expect session.answer("try {plan}")[1].ends_with("{order} ({screens.ferns(spent)})")
    _ = session.answer("spar {plan}")
    expect session.spar?.decks.lists() == real.season.decks.lists()
    _ = session.answer("stop")
  }
}

test "outside a spar, there's nothing to stop" {
  var session = if each(true, false) { full_game(4) } else { full_game_in_first_break(4) }
  expect_refusal(edit session, "stop", "You aren't sparring.")
}

test "a spar uses the plan's deck, and stop returns to the break as it was" {
  var session = full_game_in_first_break(4)
  the_break = session.answer("")
  real_log = session.answer("log")
  opening = session.answer("spar buy ram drop bruise")
  expect opening[..4] == ["", "=== Sparring ===", "", "Clash 1 of 8.  Hearts: you 0, Basalt 0"]
  expect opening.last() == "Sparring. Play 1, 2 or 3, or type stop."
  expect session.answer("") == opening[3..] and session.answer("log") == real_log
  expect session.answer("decks").join("\n") == """
    Your 11 cards: nudge, jab, barge x2, hook, ram x2, sidestep x2, strut x2
      discarded: nothing
    Basalt's 11 cards: nudge, jab, barge x2, hook, ram, sidestep x2, trip, strut x2
      discarded: nothing
    """

  for line in ["buy ram", "drop bruise", "next", "try", "try buy ram", "spar", "spar buy flare"] {
    expect session.answer(line) == ["Finish sparring first, or type stop."]
  }

  expect session.answer("stop")
    == ["Sparring over: paces 0-0, hearts 0-0. Nothing counts.", ""] + the_break
}

test "quit leaves a spar, and a second quit gives the real season's report" {
  var session = full_game_in_first_break(4), plain = copy session
  the_break = session.answer("")
  _ = type_lines(edit session, "spar,2")
  expect session.answer("quit")
    == ["Sparring over: paces 0-0, hearts 3-0. Nothing counts.", ""] + the_break
  expect not session.is_over() and the_break.has("You have 5 ferns. Dropping a card costs 2.")

  lines = session.answer("quit")
  expect session.is_over() and lines == plain.answer("quit")
  expect lines[4..6] == ["1     Basalt          1-4     3-12", ""]
  expect lines.last() == "You wandered off before Magnolia could choose."
}

// Plays the first card until the spar is over, and returns all that was printed.
fn finish_spar(edit session: Session) -> List<Text> {
  var lines = List<Text>()
  while session.spar is not none { lines += session.answer("1") }
  lines
}

test "a spar's screens and its score follow the cards that were played in it" {
  var session = quick_game_in_first_break(), verdicts = Set<bout.Verdict>()
  the_break = session.answer("")
  for _ in 0..200 {
    var lines = session.answer("spar")
    loop {
      before = (copy session.spar) else break
      score = before.bout
      expect lines.has(
        "Clash {score.clashes.size + 1} of 8.  Hearts: you {score.hearts.you}, Basalt {score.hearts.rival}"
      )
      expect session.answer("odds") == screens.hand_odds(View(before.decks, score, :you))
      expect session.answer("decks") == screens.deck_lists(before.decks, shows_discards: true)
      expect session.answer("flare") == ["There's no flare in your hand."]

      for line in ["stop", "quit"] {
        var stopped = copy session
        expect stopped.answer(line) == [spar_score(score.paces, score.hearts), ""] + the_break
        expect stopped.answer("") == the_break
      }

      var after = copy before
      played = after.play(0)
      lines = session.answer(played.you.name)
      told = narration.tell_clash(played) + [""]
      expect lines[..told.size] == told
        and (session.spar is none) == (after.bout.verdict() is not none)

      verdict = after.bout.verdict() else continue
      verdicts.add(verdict)
      var hearts = copy after.bout.hearts
      if verdict.winner() is some(winner) { hearts.of(winner) += 6 }
      expect lines[told.size..]
        == [screens.ring(after.bout.lead(:you)), spar_score(after.bout.paces, hearts), ""]
          + the_break
    }
  }

  expect verdicts.size == 5  // A draw, and a win and a rout for each side.
}

fn spar_score(paces: Both<Int>, hearts: Both<Int>) -> Text {
  "Sparring over: paces {paces.you}-{paces.rival}, hearts {hearts.you}-{hearts.rival}. Nothing counts."
}

test "each spar is shuffled afresh, and the same lines deal the same spars" {
  var session = quick_game_in_first_break()
  var again = quick_game_in_first_break()
  var openings = Set<List<Text>>()
  figures = session.answer("try")
  for _ in 0..20 {
    opening = session.answer("spar")
    expect again.answer("spar") == opening and again.answer("stop") == session.answer("stop")
    openings.add(opening)
  }

  expect openings.size >= 18  // Two shuffles may deal the same hand by chance.
  expect session.answer("try") == figures
}

test "after try and a whole spar, the season goes on as it would have" {
  var session = full_game_in_first_break(4), plain = copy session
  _ = type_lines(edit session, "try,spar")
  expect finish_spar(edit session).count(line => line.starts_with("Sparring over: ")) == 1

  opening = session.answer("next")
  expect opening == plain.answer("next") and opening[3] == "Clash 1 of 8.  Hearts: you 3, Basalt 12"
  expect session.season.decks.piles.you.hand == [:barge, :ram, :barge]
  expect_same_ending(session, plain)
}

// Uses every practice command, and returns all that was printed. A spar may be stopped or finished.
fn practice_at_random(edit session: Session, seed: u64) -> List<Text> {
  var rng = random.new(seed)
  input = random_input(session.season, edit rng)
  plan = if input is :next { "" } else { input.line() }
  var lines = type_lines(edit session, "odds,try,try {plan},spar {plan}")
  while session.spar is not none and rng.chance(0.9) {
    lines += type_lines(edit session, "odds,decks,log,{rng.between(1, 3)}")
  }

  lines + session.answer("stop")
}

test "a season is the same, line for line, with practice before every move" (seed: u64) {
  var session = quick_game(seed), plain = quick_game(seed), rng = random.new(seed)
  while not plain.is_over() {
    _ = practice_at_random(edit session, rng.next())
    line = random_input(plain.season, edit rng, may_undo: true).line()
    expect session.answer("log") == plain.answer("log")
      and session.answer(line) == plain.answer(line)
  }
}

test "practice prints the same, whatever the rival holds and whatever will be drawn" (seed: u64) {
  var session = quick_game(seed), rng = random.new(seed)
  while not session.is_over() {
    var other = copy session
    season.rearrange_secrets(edit other.season, edit rng)
    choices = rng.next()
    expect practice_at_random(edit session, choices) == practice_at_random(edit other, choices)
    _ = session.answer(random_input(session.season, edit rng, may_undo: true).line())
  }
}

test "a spar's deal matches the next real one no more often than by chance" {
  var matches = 0
  for seed in 0..100 {
    var session = quick_game(u64(seed))
    play_until_bout_ends(edit session, 1)
    _ = session.answer("spar")
    dealt = session.decks_in_play().piles
    _ = type_lines(edit session, "stop,next")
    matches += sides.Side.all.count(
      side => dealt.of(side).hand == session.season.decks.piles.of(side).hand
    )
  }

  expect matches <= 4  // About one hand in 300 would.
}

test "undo is refused in a bout, with no order of yours, and with more words" {
  var session = full_game(4)
  expect_refusal(edit session, "undo", "Finish the bout first. Play 1, 2 or 3.")

  session = full_game_in_first_break(4)
  expect_refusal(edit session, "undo", "There's nothing to undo.")
  expect session.season.decks.cards(:rival).has(:trip)
  expect_refusal(edit session, "undo ram", "That's no command or card. Type help for the commands.")
}

test "undo puts a card back on offer, in its old place and at its old price" {
  var session = full_game_in_first_break(4)
  the_break = session.answer("")
  _ = session.answer("buy ram")
  expect session.answer("undo") == ["You took back buy ram (1 fern).", ""] + the_break
  expect the_break[1..].join("\n") == """
    Your deck: nudge, jab, barge x2, hook, ram, sidestep x2, strut x2, bruise
    You have 5 ferns. Dropping a card costs 2.
      1 fern   hook      shove, force 2: 3 paces (learned)
      1 fern   ram       shove, force 3: 2 paces (learned)
      5 ferns  toss      shove, force 3: 3 paces, 2 hearts
      1 fern   nudge     shove, force 1: 1 pace
      4 ferns  trip      feint: the shove's force + 1 in paces
    Type buy CARD, drop CARD or next.
    """
  expect session.answer("buy ram")[0] == "You bought a ram."
  expect session.season.stalls.you.ferns == 4
}

test "undo brings a dropped card back, and try gives the figures that it did before" {
  var session = full_game_in_first_break(4)
  figures = session.answer("try")
  _ = session.answer("drop nudge")
  expect session.answer("undo")[0] == "You took back drop nudge (2 ferns)."
  expect session.answer("decks")[0]
    == "Your 11 cards: nudge, jab, barge x2, hook, ram, sidestep x2, strut x2, bruise"
  expect session.answer("try") == figures and figures.size == 1 + 13
}

test "undo takes orders back from the latest to the first, and skips one that was refused" {
  var session = full_game_in_first_break(4)
  _ = type_lines(edit session, "buy hook,buy ram,drop jab")
  expect session.answer("buy toss") == ["You can't afford that. It costs 5 ferns."]
  for (order, ferns) in [
    ("drop jab (2 ferns)", 3),
    ("buy ram (1 fern)", 4),
    ("buy hook (1 fern)", 5),
  ] {
    expect session.answer("undo")[0] == "You took back {order}."
    expect session.season.stalls.you.ferns == ferns
  }

  expect_refusal(edit session, "undo", "There's nothing to undo.")
}

test "undo is refused in a spar, and skips a plan that was only practiced" {
  var session = full_game_in_first_break(4)
  _ = type_lines(edit session, "buy ram,try buy hook,spar drop jab")
  expect session.answer("undo") == ["Finish sparring first, or type stop."]
  _ = session.answer("stop")
  expect session.answer("undo")[0] == "You took back buy ram (1 fern)."
}

test "next makes a break's orders final" {
  var session = full_game_in_first_break(4)
  _ = type_lines(edit session, "buy toss,undo,buy trip,next")
  expect session.answer("decks")[0]
    == "Your 12 cards: nudge, jab, barge x2, hook, ram, sidestep x2, trip, strut x2, bruise"

  play_until_bout_ends(edit session, 2)
  expect session.season.stalls.you.ferns == 6
  expect_refusal(edit session, "undo", "There's nothing to undo.")
}

test "the next hand is the one that you'd have had without the orders that you took back" {
  var session = full_game_in_first_break(4)
  (lines, hand) = each(
    ("next", "barge ram barge"),
    ("buy ram,undo,next", "barge ram barge"),
    ("drop bruise,undo,next", "barge ram barge"),
    ("buy trip,next", "sidestep strut hook"),
    ("buy trip,buy ram,undo,next", "sidestep strut hook"),
    ("drop nudge,buy hook,undo,undo,buy trip,next", "sidestep strut hook"),
  )
  _ = type_lines(edit session, lines)
  expect session.view().hand.map(card => card.name).join(" ") == hand
}

test "after an order and its undo, the rest of the season and its report are the same" {
  var session = full_game_in_first_break(4), plain = copy session
  _ = type_lines(edit session, each("buy ram,undo", "drop bruise,undo"))
  expect_same_ending(session, plain)
}

// In a break, mixes some orders and undos, until each of those orders has been taken back. Returns
// the lines that this should add to the log.
fn slip_at_random(edit session: Session, edit rng: random.Rng) -> List<Text> {
  if session.season.phase is not :shopping { return [] }

  date = "Before bout {session.season.outcomes.size + 1}"
  var logged = List<Text>()
  while random_input(session.season, edit rng) is :order(order) {
    line = Input.order(order).line()
    logged.push("{date}: {session.answer(line)[0]}")
    if rng.chance(0.4) { logged += slip_at_random(edit session, edit rng) }
    _ = session.answer("undo")
    logged.push("{date}: You took back {line}.")
  }

  logged
}

test "an order that was taken back leaves no trace but its two lines in the log" (seed: u64) {
  var session = quick_game(seed), plain = quick_game(seed), rng = random.new(seed)
  var diary = List<Text>()
  while not plain.is_over() {
    diary += slip_at_random(edit session, edit rng)
    expect session.answer("") == plain.answer("")

    changes_before = plain.season.decks.log.size
    line = random_input(plain.season, edit rng).line()
    expect session.answer(line) == plain.answer(line)  // The last answer has the report.
    expect session.season.bout == plain.season.bout
    expect session.season.errands == plain.season.errands

    diary += report.log(plain.season)[changes_before..plain.season.decks.log.size]
    if not diary.is_empty() { expect report.log(session.season) == diary }
  }
}

test "the log says which orders you took back, and the report only counts the others" {
  var session = full_game_in_first_break(4)
  log = session.answer("log")
  _ = type_lines(edit session, "drop bruise,undo,buy toss,undo,buy ram,drop ram,next")

  expect log.last() == "Before bout 2: Basalt bought a trip."
  expect session.answer("log")
    == log + [
      "Before bout 2: You dropped a bruise.",
      "Before bout 2: You took back drop bruise.",
      "Before bout 2: You bought a toss.",
      "Before bout 2: You took back buy toss.",
      "Before bout 2: You bought a ram.",
      "Before bout 2: You dropped a ram.",
    ]

  rows = session.answer("quit")
  expect rows.has("  ram                1       +1       -1        .        .        .        1")
  expect rows.has("  bruise             0        .        .        .        .       +1        1")
  expect not rows.any(row => row.contains("toss"))
}
