// Practice of any kind never changes the season, or gives its secrets away.
import random
import ./player {
  expect_same_ending, full_game_in_first_break, play_until_bout_ends, quick_game, random_input,
  type_lines,
}
import ./session { Session, rearrange_secrets }
import ./sides { Side }

// Plays the first card until the spar is over, and returns all that was printed.
fn finish_spar(edit session: Session) -> List<Text> {
  var lines = List<Text>()
  while session.spar is not none { lines += session.answer("1") }
  lines
}

// Uses every practice command, and returns all that was printed. A spar may be stopped or finished.
fn practice_at_random(edit session: Session, seed: u64) -> List<Text> {
  var rng = random.new(seed)
  input = random_input(session.season, edit rng)
  plan = if input is :next { "" } else { input.line() }
  var lines = type_lines(edit session, "odds,try,try {plan},spar {plan}")
  while session.spar is not none and rng.chance(0.9) {
    lines += type_lines(edit session, "odds,decks,log,{rng.between(1, 3)}")
  }

  lines + session.answer("stop")
}

test "after try and a whole spar, the season goes on as it would have" {
  var session = full_game_in_first_break(4), plain = copy session
  _ = type_lines(edit session, "try,spar")
  expect finish_spar(edit session).count(line => line.starts_with("Sparring over: ")) == 1

  opening = session.answer("next")
  expect opening == plain.answer("next") and opening[3] == "Clash 1 of 8.  Hearts: you 3, Basalt 12"
  expect session.season.decks.piles.you.hand == [:barge, :ram, :barge]
  expect_same_ending(session, plain)
}

test "a season is the same, line for line, with practice before every move" (seed: u64) {
  var session = quick_game(seed), plain = quick_game(seed), rng = random.new(seed)
  while not plain.is_over() {
    _ = practice_at_random(edit session, rng.next())
    line = random_input(plain.season, edit rng, may_undo: true).line()
    expect session.answer("log") == plain.answer("log")
      and session.answer(line) == plain.answer(line)
  }
}

test "practice prints the same, whatever the rival holds and whatever will be drawn" (seed: u64) {
  var session = quick_game(seed), rng = random.new(seed)
  while not session.is_over() {
    var other = copy session
    rearrange_secrets(edit other, edit rng)
    choices = rng.next()
    expect practice_at_random(edit session, choices) == practice_at_random(edit other, choices)
    _ = session.answer(random_input(session.season, edit rng, may_undo: true).line())
  }
}

test "a spar's deal matches the next real one no more often than by chance" {
  var matches = 0
  for seed in 0..100 {
    var session = quick_game(u64(seed))
    play_until_bout_ends(edit session, 1)
    _ = session.answer("spar")
    dealt = session.spar?.decks.piles else panic("the spar has begun")
    _ = type_lines(edit session, "stop,next")
    matches += Side.all.count(
      side => dealt.of(side).hand == session.season.decks.piles.of(side).hand
    )
  }

  expect matches <= 4  // About one hand in 300 would.
}
