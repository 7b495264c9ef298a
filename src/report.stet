// The season report, and the log of changes to the decks.
import ./accounts { Account }
import ./cards { Card }
import ./decks { Change, Decks }
import ./narration { mate, name, rival, subject, wording }
import ./screens
import ./season { Outcome, Season }
import ./sides { Side }

pub fn season_report(season: Season) -> List<Text> {
  var lines: List<Text> = ["", "=== Season report ===", ""]
  if not season.outcomes.is_empty() { lines += bout_table(season.outcomes) + [""] }
  for side in Side.all { lines += deck_table(season.decks, side) + [""] }
  lines + [screens.hearts(season), ending(season)]
}

fn ending(season: Season) -> Text {
  if season.phase is not :over { return "You wandered off before {mate} could choose." }

  reason = if season.hearts(:you) == season.hearts(:rival) {
    ", for winning more bouts,"
  } else {
    ","
  }

  match season.favorite() {
    some(:you) => "{mate} chose you{reason} and you walked off into the ferns together."
    some(:rival) =>
      "{mate} chose {rival}{reason} and you were left to polish your horns for next year."
    none => "{mate} couldn't tell the two of you apart, and left with a stranger."
  }
}

fn bout_table(outcomes: [Outcome]) -> List<Text> {
  var lines: List<Text> = ["Bout  Winner          Paces   Hearts (yours first)"]
  for index, outcome in outcomes {
    bout = outcome.bout
    winner = match outcome.verdict {
      :draw => "draw"
      :win(side) => "{name(side)}"
      :rout(side) => "{name(side)} (rout)"
    }

    paces = "{bout.paces.you}-{bout.paces.rival}"
    hearts = "{bout.total_hearts(:you)}-{bout.total_hearts(:rival)}"
    lines.push("{"{index + 1}".pad_end(6)}{winner.pad_end(16)}{paces.pad_end(8)}{hearts}")
  }

  lines
}

fn deck_table(decks: Decks, side: Side) -> List<Text> {
  title = if side is :you { "Your deck" } else { "{rival}'s deck" }
  var lines = List<Text>()
  lines.push(row(title, ["start", "bought", "dropped", "swap in", "swap out", "bruised", "end"]))
  for card in Card.all {
    account = Account(decks, side, card)
    if not account.is_used() { continue }

    changes = [account.bought, -account.dropped, account.taken, -account.given, account.bruised]
    lines.push(row("  {card.name}", ["{account.first}"] + changes.map(signed) + ["{account.last}"]))
  }

  lines + [
    row("  in all", [
      "{decks.first.of(side).size}",
      "",
      "",
      "",
      "",
      "",
      "{decks.piles.of(side).size()}",
    ]),
  ]
}

fn signed(change: Int) -> Text {
  if change > 0 { "+{change}" } else if change < 0 { "{change}" } else { "." }
}

fn row(label: Str, cells: [Text]) -> Text {
  label.pad_end(13) + cells.map(cell => cell.pad_start(9)).join("")
}

pub fn log(season: Season) -> List<Text> {
  if season.decks.log.is_empty() { return ["Neither deck has changed yet."] }

  var lines = List<Text>()
  for index, change in season.decks.log {
    bout_number = 1 + season.outcomes.count(outcome => outcome.log_size <= index)
    lines.push(log_line(change, bout_number))
  }

  lines
}

fn log_line(change: Change, bout_number: Int) -> Text {
  match change {
    :order(side, order) => "Before bout {bout_number}: {subject(side)} {wording(order).done}."
    :undo(side, order) => "Before bout {bout_number}: {subject(side)} {wording(order).undone}."
    :swap(given) =>
      "In bout {bout_number}: You swapped a {given.you.name} for {rival}'s {given.rival.name}."
    :bruise(side) => "After bout {bout_number}: {subject(side)} took a bruise."
  }
}
