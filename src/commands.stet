// Reads a line that the player typed.
import ./cards { Card }
import ./orders { Order }
import ./piles { Slot }

pub type Command =
  | play_slot(Slot)
  | play_card(Card)
  | order(Order)
  | undo
  | next
  | odds
  | try_each
  | try_plan(List<Order>)
  | spar(List<Order>)
  | stop
  | look
  | decks
  | page(Page)
  | quit

// These read the same in a bout, a break or a spar.
pub type Page = log | cards | rules | help

// Returns none for a line that isn't a command.
pub fn parse(line: Str) -> Command? {
  lower = line.lower_ascii()
  words = lower.words().list()
  match words {
    [] => :look
    ["undo"] => :undo
    ["next"] => :next
    ["odds"] => :odds
    ["try"] => :try_each
    ["try", ..] => :try_plan(try parse_plan(words[1..]))
    ["spar", ..] => :spar(try parse_plan(words[1..]))
    ["stop"] => :stop
    ["decks" | "deck"] => :decks
    ["log"] => :page(:log)
    ["cards"] => :page(:cards)
    ["rules"] => :page(:rules)
    ["help" | "?"] => :page(:help)
    ["quit"] => :quit
    ["play", word] | [word] => parse_move(word)
    [_, _] => :order(try parse_order(words))
    else => none
  }
}

fn parse_order(words: [Str]) -> Order? {
  match words {
    ["buy", name] => :buy(try Card.from_name(name))
    ["drop", name] => :drop(try Card.from_name(name))
    else => none
  }
}

fn parse_plan(words: [Str]) -> List<Order>? {
  var plan = List<Order>()
  for pair in words.chunks(2) { plan.push(try parse_order(pair)) }
  plan
}

fn parse_move(word: Str) -> Command? {
  if Card.from_name(word) is some(card) { return :play_card(card) }

  number = try word.parse_digits(10)
  :play_slot(try Slot.of(number - 1))
}

test "a move is a number or a name" {
  expect parse("1") == :play_slot(0) and parse(" play  3 ") == :play_slot(2)
  expect parse("Hook") == :play_card(:hook) and parse("play hook") == :play_card(:hook)
}

test "an order names its card" {
  expect parse("buy flare") == :order(:buy(:flare))
    and parse("DROP bruise") == :order(:drop(:bruise))
}

test "undo takes no more words" {
  expect parse(" Undo ") == :undo
  expect parse(each("undo ram", "undo 2", "undo buy ram", "try undo", "play undo")) is none
}

test "a plan is one whole order after another" {
  expect parse(" Try  buy RAM drop bruise") == :try_plan([:buy(:ram), :drop(:bruise)])
  expect parse(
    each("try ram", "try buy", "try buy ram drop", "try buy egg", "try buy ram, drop jab")
  ) is none
}

test "other lines aren't commands" {
  expect parse(each("0", "4", "-1", "99999999999999999999", "1 2", "buy", "buy 1", "drop egg"))
    is none
}
