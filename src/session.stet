// Answers each line that the player types, with the lines to print.
import random
import ./cards { Card }
import ./commands { Command, Page }
import ./help
import ./market
import ./narration
import ./orders { Order }
import ./piles { Slot }
import ./report
import ./screens
import ./season { Season }
import ./shopper
import ./sides { Both }
import ./simulation { Effort }
import ./spar { Spar }
import ./tryouts

part proofs/practice_keeps_secrets, proofs/what_a_line_does

const not_sparring = "You aren't sparring."

pub type Session {
  pub readonly season: Season,
  seed: u64,
  has_ended_early: Bool = false,  // You quit, or the input ran out.
  // Every deck is tried with the same luck, so asking again gives the same figure.
  tryout_seed: u64,
  tryout_effort: Effort,
  spar_rng: random.Rng,
  pub readonly spar: Spar? = none,
}
  // You only spar in a break, and a spar ends when a bout would.
  claim if @spar is some(spar) { @season.phase is :shopping and spar.bout.verdict() is none }

pub fn Session.new(
  seed: u64,
  rival_effort: Effort,
  tryout_effort: Effort = tryouts.player_effort,
) -> Session {
  // The season has the seed's first three streams. Sharing one would replay its luck in practice.
  var practice_rng = random.stream(seed, 3)
  Session {
    season: Season(seed, rival_effort),
    seed,
    tryout_seed: practice_rng.next(),
    tryout_effort,
    spar_rng: random.new(practice_rng.next()),
  }
}

pub fn Session.is_over(self) -> Bool { @has_ended_early or @season.phase is :over }

pub fn Session.opening(self) -> List<Text> { [help.welcome(@seed)] + screens.bout_opening(@season) }

// Ends the season early, even from a spar, and returns its report.
pub fn Session.end_early(edit self) -> List<Text> {
  claim @is_over()

  @has_ended_early = true
  report.season_report(@season)
}

pub fn Session.answer(edit self, line: Str) -> List<Text> {
  require not @is_over()

  // No line hangs the game. None crashes it either, but opening a break is only tested for that.
  claim terminates
  claim never panics except [
    market.Stall.restock,
    shopper.unsorted_deck_after,
    shopper.plan_errands,
    Season.run_rivals_errands,
  ]

  // A line that's refused, that only looks something up or that's practice leaves the season alone.
  claim match commands.parse(line) {
    some(_) if old @spar is not none => identical(@season, old @season)
    some(command) => is_carried_out(command, old @season, @season)
    none => identical(self, old self)
  }

  // Nor does any line in a spar end the season.
  claim if old @spar is not none { not @is_over() }

  // What a real move does depends on the season alone, and so not on any practice before it.
  claim if old @spar is none and commands.parse(line) is some(command) {
    identical(@season, season_after(old @season, command))
  }

  // No order is placed or taken back for you unless you typed it, and you only quit by saying so.
  claim before Season.order(_, order) { commands.parse(line) == :order(order) }
  claim before Season.undo(_) { commands.parse(line) == :undo }
  claim @has_ended_early == (commands.parse(line) == :quit and old @spar is none)

  // You only spar by asking to, and you can always stop.
  claim if old @spar is none and @spar is not none { commands.parse(line) is some(:spar(_)) }
  claim if commands.parse(line) is some(:stop | :quit) { @spar is none }

  command =
    commands.parse(line) else return ["That's no command or card. Type help for the commands."]

  // This is the one place that asks whether you're in a spar, a bout or a break.
  if @spar.take() is some(spar) {
    @answer_in_spar(spar, command)
  } else if @season.phase is :fighting {
    @answer_in_bout(command)
  } else {
    @answer_in_break(command)
  }
}

fn Session.answer_in_bout(edit self, command: Command) -> List<Text> {
  require @season.phase is :fighting

  match command {
    :play_slot(slot) => @play(slot)
    :play_card(card) => {
      slot = @season.decks.piles.you.hand.find(card) else return [screens.not_in_hand(card)]
      @play(slot)
    }
    :odds => screens.hand_odds(@season.your_view())
    :look => screens.clash(@season)
    :decks => screens.deck_lists(@season.decks, shows_discards: true)
    :page(page) => @page(page)
    :quit => @end_early()
    :stop => [not_sparring]
    :order(_) | :undo | :next | :try_each | :try_plan(_) | :spar(_) => [
      "Finish the bout first. Play 1, 2 or 3.",
    ]
  }
}

fn Session.answer_in_break(edit self, command: Command) -> List<Text> {
  require @season.phase is :shopping, @spar is none

  match command {
    :order(order) => @order(order)
    :undo => @undo()
    :next => {
      @season.start_next_bout()
      screens.bout_opening(@season)
    }
    :try_each => @try_each()
    :try_plan(plan) => @try_plan(plan)
    :spar(plan) => @start_spar(plan)
    :look => screens.market(@season)
    :decks => screens.deck_lists(@season.decks, shows_discards: false)
    :page(page) => @page(page)
    :quit => @end_early()
    :stop => [not_sparring]
    :play_slot(_) | :play_card(_) | :odds => ["The bout is over. Type buy CARD, drop CARD or next."]
  }
}

// The spar has been taken out of the session, and goes back unless this command ends it.
fn Session.answer_in_spar(edit self, take spar: Spar, command: Command) -> List<Text> {
  require @season.phase is :shopping, spar.bout.verdict() is none

  lines: List<Text> = match command {
    :play_slot(slot) => @play_in_spar(edit spar, slot)
    :play_card(card) => match spar.decks.piles.you.hand.find(card) {
      some(slot) => @play_in_spar(edit spar, slot)
      none => [screens.not_in_hand(card)]
    }
    :odds => screens.hand_odds(spar.your_view())
    :look => screens.sparring(spar)
    :decks => screens.deck_lists(spar.decks, shows_discards: true)
    :page(page) => @page(page)
    :stop | :quit => return @spar_ending(spar)
    :order(_) | :undo | :next | :try_each | :try_plan(_) | :spar(_) => [
      "Finish sparring first, or type stop.",
    ]
  }

  if spar.bout.verdict() is none { @spar = spar }
  lines
}

fn Session.page(self, page: Page) -> List<Text> {
  match page {
    :log => report.log(@season)
    :cards => help.card_list()
    :rules => [help.rules()]
    :help => [help.commands]
  }
}

fn Session.play(edit self, slot: Slot) -> List<Text> {
  require @season.phase is :fighting

  var lines = narration.tell_clash(@season.play(slot)) + [""]
  verdict = @season.bout.verdict() else return lines + screens.clash(@season)
  lines += [screens.ring(@season.bout.lead(:you))] + narration.tell_verdict(verdict)
  lines.push(screens.hearts(@season))
  if @season.phase is :over { return lines + report.season_report(@season) }

  lines + screens.break_opening(@season)
}

fn Session.order(edit self, order: Order) -> List<Text> {
  require @season.phase is :shopping

  @season.order(order) catch refusal { return [screens.refusal(refusal)] }
  [screens.placed(order), ""] + screens.market(@season)
}

fn Session.undo(edit self) -> List<Text> {
  receipt = @season.undo() else return ["There's nothing to undo."]
  [screens.taken_back(receipt), ""] + screens.market(@season)
}

fn Session.try_each(self) -> List<Text> {
  stall = @season.stalls.you
  results = tryouts.of_each_order(stall, @season.decks.lists(), @tryout_effort, @tryout_seed)
  screens.tryout_results(results, stall)
}

fn Session.try_plan(self, plan: [Order]) -> List<Text> {
  stall = @season.stalls.you
  lists = @season.decks.lists()
  gain = tryouts.gain_of_plan(plan, stall, lists, @tryout_effort, @tryout_seed) catch refusal {
    return [screens.refusal(refusal)]
  }

  screens.plan_result(plan, gain, stall)
}

fn Session.start_spar(edit self, plan: [Order]) -> List<Text> {
  require @season.phase is :shopping

  lists = @season.decks.lists()
  yours = @season.stalls.you.deck_after(lists.you, plan) catch refusal {
    return [screens.refusal(refusal)]
  }

  spar = Spar(Both { you: yours, rival: lists.rival }, edit @spar_rng)
  lines = ["", "=== Sparring ===", ""] + screens.sparring(spar)
  @spar = spar
  lines
}

fn Session.play_in_spar(self, edit spar: Spar, slot: Slot) -> List<Text> {
  require spar.bout.verdict() is none

  told = narration.tell_clash(spar.play(slot)) + [""]
  if spar.bout.verdict() is none { return told + screens.sparring(spar) }

  told + [screens.ring(spar.bout.lead(:you))] + @spar_ending(spar)
}

fn Session.spar_ending(self, spar: Spar) -> List<Text> {
  [screens.sparring_over(spar.bout), ""] + screens.market(@season)
}
