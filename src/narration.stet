// Tells what happened. It's all in the past tense, whose verbs suit both "you" and the rival.
import ./bout { Verdict, hearts_for_a_win }
import ./cards { Card }
import ./clash { Winnings }
import ./orders { Order }
import ./sides { Both, Side }

pub const rival = "Basalt"
pub const mate = "Magnolia"

// A side's name at the start of a sentence, and within one.
pub fn subject(side: Side) -> Str {
  if side is :you { "You" } else { rival }
}

pub fn name(side: Side) -> Str {
  if side is :you { "you" } else { rival }
}

fn owned(side: Side, card: Card) -> Text {
  if side is :you { "your {card.name}" } else { "{rival}'s {card.name}" }
}

fn sentence(words: Str) -> Text { "{words[..1].upper_ascii()}{words[1..]}." }

pub fn tell_clash(played: Both<Card>) -> List<Text> {
  if clash.locks_horns(played.you, played.rival) {
    return [
      "Horns locked! You gave up {owned(:you, played.you)} and took {owned(:rival, played.rival)}.",
    ]
  }

  landed = Side.all.filter(side => clash.lands(played.of(side), played.of(side.other())))
  if landed.is_empty() {
    return [
      sentence(
        "{owned(:you, played.you)} met {owned(:rival, played.rival)}, and nothing came of it"
      ),
    ]
  }

  landed.map(side => {
    mine = played.of(side)
    theirs = played.of(side.other())
    gains = list_winnings(clash.winnings(mine, theirs))
    sentence(
      "{owned(side, mine)} {verb(mine.kind, theirs.kind)} {owned(side.other(), theirs)}: {gains} to {name(side)}"
    )
  })
}

table verb(landed: cards.Kind, against: cards.Kind) -> Str {
  :shove | :shove   => "overpowered"
  :shove | :feint   => "plowed through"
  :shove | :display => "cut short"
  :shove | :bruise  => "slammed into"
  :feint | _        => "wrong-footed"
  _      | :display => "vied with"
  _      | _        => "outshone"
}

fn list_winnings(won: Winnings) -> Text {
  var parts = List<Text>()
  if won.paces > 0 { parts.push(won.paces.with_noun("pace", "paces")) }
  if won.hearts > 0 { parts.push(won.hearts.with_noun("heart", "hearts")) }
  parts.join(" and ")
}

pub fn tell_verdict(verdict: Verdict) -> List<Text> {
  winner = verdict.winner() else return ["The bout was a draw. You both backed away, snorting."]
  loser = winner.other()
  feat = if verdict is :rout(_) {
    "drove {name(loser)} out of the ring"
  } else {
    "held more ground"
  }

  [
    "{subject(winner)} {feat}, and won the bout and {hearts_for_a_win} hearts!",
    "{subject(loser)} limped off with {verdict.bruises(loser).with_noun("bruise", "bruises")}.",
  ]
}

// How the screens and the log word an order: as it's typed, once it's placed and once it's undone.
pub data Wording { typed: Text, done: Text, undone: Text }

fn Wording.new(command: Str, past_tense: Str, card: Card) -> Wording {
  typed = "{command} {card.name}"
  Wording { typed, done: "{past_tense} a {card.name}", undone: "took back {typed}" }
}

// These are written at build time, since a long log is a third slower if each line builds its own.
const purchases: List<Wording> = Card.all.map(card => Wording("buy", "bought", card))
const removals: List<Wording> = Card.all.map(card => Wording("drop", "dropped", card))

pub fn wording(order: Order) -> read Wording {
  match order {
    :buy(card) => purchases[Int(card)]
    :drop(card) => removals[Int(card)]
  }
}
