// The command `try`, and the plans that it shares with `spar`.
import random
import ./player {
  Input, expect_refusal, full_game, full_game_in_first_break, play_until_bout_ends, quick_game,
}
import ./screens
import ./session { change_tryout_luck }

const tryout_heading = "Hearts a bout better than your deck as it is:"

// Splits a line such as "  +1.7  buy trip (4 ferns)" into its figure and the rest.
fn read_tryout(line: Str) -> (F64, Text) {
  ["", figure, orders] = line.split_text("  ").list() else panic("a result has two columns")
  (figure.to_float() else panic("the first is a number"), orders)
}

test "a plan that can't be read is no command, even in a bout or a spar" {
  no_command = "That's no command or card. Type help for the commands."
  var session = full_game(4)
  expect session.answer("try buy egg") == [no_command]
  expect session.answer("try buy flare") == ["Finish the bout first. Play 1, 2 or 3."]

  session = full_game_in_first_break(4)
  _ = session.answer("spar")
  expect session.answer("try buy egg") == [no_command]
    and session.answer("spar buy") == [no_command]
  expect session.answer("try buy flare") == ["Finish sparring first, or type stop."]
}

test "try lists each order that you could place, with the best first" {
  var session = full_game_in_first_break(4)
  lines = session.answer("try")
  expect lines[0] == tryout_heading and session.answer("try") == lines

  results = lines[1..].map(line => read_tryout(line))
  gains = Map.of(results, ((gain, order)) => (order, gain))
  purchases: List<Text> = [
    "buy nudge (1 fern)", "buy hook (1 fern)", "buy ram (1 fern)", "buy toss (5 ferns)",
    "buy trip (4 ferns)",
  ]
  drops =
    "nudge jab barge hook ram sidestep strut bruise".words().map(name => "drop {name} (2 ferns)")
  expect results.map(((_, order)) => order) == (purchases + drops).sorted_by(order => -gains[order])
  expect gains["buy toss (5 ferns)"] > 0.0 and gains["drop bruise (2 ferns)"] > 0.0

  _ = session.answer("buy toss")
  expect session.answer("try") == ["There's nothing to try."]
}

test "a seed fixes the figures of try" {
  var session = full_game_in_first_break(4)
  expect session.answer("try").join("\n") == """
    Hearts a bout better than your deck as it is:
      +1.2  buy trip (4 ferns)
      +1.0  drop nudge (2 ferns)
      +1.0  drop bruise (2 ferns)
      +0.9  buy toss (5 ferns)
      +0.4  drop barge (2 ferns)
      +0.4  drop hook (2 ferns)
      +0.1  buy ram (1 fern)
      +0.1  drop jab (2 ferns)
      +0.0  drop strut (2 ferns)
      -0.3  buy hook (1 fern)
      -0.3  drop ram (2 ferns)
      -0.7  buy nudge (1 fern)
      -1.0  drop sidestep (2 ferns)
    """
  expect session.answer("TRY  Drop Bruise BUY Ram")
    == [tryout_heading, "  +1.2  drop bruise, buy ram (3 ferns)"]
}

test "two seasons that reach the same decks get about the same figures" {
  var session = full_game_in_first_break(each(71, 54))
  lines = session.answer("try")
  gains = Map.of(lines[1..].map(line => read_tryout(line)), ((gain, order)) => (order, gain))
  expect 0.9 <= gains["drop bruise (2 ferns)"] <= 1.9
  expect 0.1 <= gains["drop strut (2 ferns)"] <= 1.1
  expect lines.has(session.answer("try drop bruise")[1])
}

// Luck can move a figure by any amount, so the seeds are fixed and the test counts the misses.
test "in any break, other luck seldom moves an order's figure by more than 0.3" {
  set_time_limit(120s)
  var misses = 0
  for seed in 0..3 {
    var session = full_game(u64(seed)), rng = random.new(seed)
    for bouts in 1..=6 {
      play_until_bout_ends(edit session, bouts)
      orders = session.season.stalls.you.possible_orders(session.season.decks.cards(:you))
      line = "try {Input.order(rng.sample(orders, 1)[0]).line()}"
      (one, _) = read_tryout(session.answer(line)[1])
      change_tryout_luck(edit session, edit rng)
      (other, _) = read_tryout(session.answer(line)[1])
      if (10.0 * (one - other)).round().abs() > 3.0 { misses += 1 }
    }
  }

  expect misses <= 2
}

test "try gives a plan one line, with its orders and their total price" {
  var session = full_game_in_first_break(4)
  lines = session.answer("try buy ram drop bruise")
  expect lines.size == 2 and lines[0] == tryout_heading

  (gain, orders) = read_tryout(lines[1])
  expect orders == "buy ram, drop bruise (3 ferns)"
  expect read_tryout(session.answer("try drop bruise buy ram")[1])
    == (gain, "drop bruise, buy ram (3 ferns)")
  expect session.answer("try").has(session.answer("try buy trip")[1])
  expect session.answer("try buy ram drop ram")[1] == "  +0.0  buy ram, drop ram (3 ferns)"
}

test "plans that lead to the same deck get the same figure" {
  var session = full_game_in_first_break(4)
  (one, other) = each(
    ("try buy nudge buy trip", "try buy trip buy nudge"),
    ("try drop ram buy hook buy ram", "try buy hook"),
  )
  expect read_tryout(session.answer(one)[1]).0 == read_tryout(session.answer(other)[1]).0
}

test "a plan gets the refusal of its first order that can't be placed" {
  var session = full_game_in_first_break(4)
  (plan, message) = each(
    ("drop bruise drop nudge", "A deck keeps at least 10 cards. Buy one first."),
    ("buy ram buy ram", "That card isn't on offer."),
    ("buy trip drop bruise", "You can't afford that. It costs 2 ferns."),
    ("drop flare buy flare", "That card isn't in your deck."),
    ("buy ram drop", "That's no command or card. Type help for the commands."),
  )
  expect_refusal(edit session, "try {plan}", message)
  expect_refusal(edit session, "spar {plan}", message)
  expect session.season.stalls.you.ferns == 5
}

test "a plan is checked and priced as if its orders were typed one by one" (seed: u64) {
  var session = quick_game(seed), rng = random.new(seed)
  play_until_bout_ends(edit session, 1 + rng.below(6))

  var real = copy session, plan = ""
  loop {
    named = real.season.stalls.you.offers + rng.sample(real.season.decks.cards(:you), 3)
    card = named[rng.below(named.size)]
    is_a_mistake = rng.chance(0.1)
    buys = real.season.stalls.you.offers.has(card) != is_a_mistake
    order = Input.order(if buys { :buy(card) } else { :drop(card) }).line()
    plan += " {order}"
    placed = real.answer(order)
    if placed.size == 1 {
      expect session.answer("try {plan}") == placed and session.answer("spar {plan}") == placed
      return
    }

    spent = session.season.stalls.you.ferns - real.season.stalls.you.ferns
    expect session.answer("try {plan}")[1].ends_with("{order} ({screens.ferns(spent)})")
    _ = session.answer("spar {plan}")
    expect session.spar?.decks.lists() == real.season.decks.lists()
    _ = session.answer("stop")
  }
}
