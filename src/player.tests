// Helpers for the tests that play the game by typing lines: session.tests and session_*.tests.
import random
import ./cards { Card }
import ./orders { Order }
import ./piles { Slot }
import ./season { Season }
import ./session { Session }
import ./shopper
import ./simulation { Effort }

// A new game that imagines as many bouts as the built one does, and so prints the same figures.
pub fn full_game(seed: u64) -> Session { Session(seed, shopper.rival_effort) }

// A new game that imagines only a few bouts, for the rival's shopping and for `try` alike.
pub fn quick_game(seed: u64, effort: Effort = 1) -> Session {
  Session(seed, rival_effort: effort, tryout_effort: effort)
}

pub fn full_game_in_first_break(seed: u64) -> Session {
  var session = full_game(seed)
  play_until_bout_ends(edit session, 1)
  session
}

// You've locked horns twice and lost, so you have a bruise to drop.
pub fn quick_game_in_first_break() -> Session {
  var session = quick_game(1, effort: 20)
  _ = type_lines(edit session, "1,2,3,1,2,3,1,1")
  session
}

// Types each of these lines, which are separated by commas, and returns all that was printed.
pub fn type_lines(edit session: Session, lines: Str) -> List<Text> {
  var printed = List<Text>()
  for line in lines.split(',') { printed += session.answer(line) }
  printed
}

// The plainest way through a season is to play the first card and order nothing.
pub fn plainest_line(session: Session) -> Text {
  if session.season.phase is :fighting { "1" } else { "next" }
}

// Types the plainest lines until the bout with this number has ended.
pub fn play_until_bout_ends(edit session: Session, number: Int) {
  while session.season.outcomes.size < number { _ = session.answer(plainest_line(session)) }
}

// Something that a player might type.
pub type Input = move(Slot) | name(Card) | order(Order) | undo | next | other(Text)

pub fn Input.line(self) -> Text {
  match self {
    :move(slot) => "{slot + 1}"
    :name(card) => card.name
    :order(:buy(card)) => "buy {card.name}"
    :order(:drop(card)) => "drop {card.name}"
    :undo => "undo"
    :next => "next"
    :other(text) => text
  }
}

// A move in a bout. In a break, it's an order that would go through, next, or perhaps undo.
pub fn random_input(season: Season, edit rng: random.Rng, may_undo: Bool = false) -> Input {
  if season.phase is :fighting { return :move(rng.below(3)) }
  if may_undo and rng.chance(0.2) { return :undo }
  if rng.chance(0.3) { return :next }

  orders = season.stalls.you.possible_orders(season.decks.cards(:you))
  :order(rng.choice(orders) else return :next)
}

// Expects this one-line answer, and that the season is as it was.
pub fn expect_refusal(edit session: Session, line: Str, message: Str) {
  before = future(session)
  expect session.answer(line) == [message]
  expect future(session) == before
}

// All that a player would be shown from here on, over a bout or so.
pub fn future(take session: Session) -> List<Text> {
  type_lines(edit session, ",decks,next,1,2,3,1,2,3,1,2")
}

// Plays both seasons to the end in the plainest way, and expects the same lines from each.
pub fn expect_same_ending(take session: Session, take other: Session) {
  while not other.is_over() {
    line = plainest_line(other)
    expect session.answer(line) == other.answer(line)
  }
}
