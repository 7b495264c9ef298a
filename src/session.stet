// Answers each line that the player types, with the lines to print.
import random
import ./cards { Card, listing }
import ./commands { Command }
import ./decks { Decks }
import ./help
import ./market { Order }
import ./narration
import ./piles { Slot }
import ./report
import ./screens
import ./season { Season }
import ./shopper
import ./sides { Both }
import ./simulation { Effort }
import ./spar { Spar }
import ./tryouts
import ./view { View }

part isolation, proofs/what_a_line_does

pub type Session {
  pub readonly season: Season,
  seed: u64,
  has_ended_early: Bool = false,  // You quit, or the input ran out.
  // Every deck is tried with the same luck, so asking again gives the same figure.
  tryout_seed: u64,
  tryout_effort: Effort,
  spar_rng: random.Rng,
  pub readonly spar: Spar? = none,
}
  // You only spar in a break, and a spar ends when a bout would.
  claim if @spar is some(spar) { @season.phase is :shopping and spar.bout.verdict() is none }

pub fn Session.new(
  seed: u64,
  rival_effort: Effort,
  tryout_effort: Effort = tryouts.player_effort,
) -> Session {
  // The season has the seed's first three streams. Sharing one would replay its luck in practice.
  var practice_rng = random.stream(seed, 3)
  Session {
    season: Season(seed, rival_effort),
    seed,
    tryout_seed: practice_rng.next(),
    tryout_effort,
    spar_rng: random.new(practice_rng.next()),
  }
}

pub fn Session.is_over(self) -> Bool { @has_ended_early or @season.phase is :over }

pub fn Session.opening(self) -> List<Text> { [help.welcome(@seed)] + @bout_opening() }

pub fn Session.answer(edit self, line: Str) -> List<Text> {
  require not @is_over()

  // No line hangs the game. None crashes it either, but opening a break is only tested for that.
  claim terminates
  claim never panics except [
    market.Stall.restock,
    shopper.unsorted_deck_after,
    shopper.plan_errands,
    Season.run_rivals_errands,
  ]

  // A line that's refused, that only looks something up or that's practice leaves the season alone.
  claim match commands.parse(line) {
    some(_) if old @spar is not none => identical(@season, old @season)
    some(command) => is_carried_out(command, old @season, @season)
    none => identical(self, old self)
  }

  // Nor does any line in a spar end the season.
  claim if old @spar is not none { not @is_over() }

  // What a real move does depends on the season alone, and so not on any practice before it.
  claim if old @spar is none and commands.parse(line) is some(command) {
    identical(@season, season_after(old @season, command))
  }

  // No order is placed or taken back for you unless you typed it, and you only quit by saying so.
  claim before Season.order(_, order) { commands.parse(line) == :order(order) }
  claim before Season.undo(_) { commands.parse(line) == :undo }
  claim @has_ended_early == (commands.parse(line) == :quit and old @spar is none)

  // You only spar by asking to, and you can always stop.
  claim if old @spar is none and @spar is not none { commands.parse(line) is some(:spar(_)) }
  claim if commands.parse(line) is some(:stop | :quit) { @spar is none }

  command =
    commands.parse(line) else return ["That's no command or card. Type help for the commands."]
  is_fighting = @season.phase is :fighting
  is_sparring = @spar is not none
  match command {
    :play_slot(_) | :play_card(_) | :odds if not (is_fighting or is_sparring) => [
      "The bout is over. Type buy CARD, drop CARD or next.",
    ]
    :order(_) | :undo | :next | :try_each | :try_plan(_) | :spar(_) if is_fighting => [
      "Finish the bout first. Play 1, 2 or 3.",
    ]
    :order(_) | :undo | :next | :try_each | :try_plan(_) | :spar(_) if is_sparring => [
      "Finish sparring first, or type stop.",
    ]
    :play_slot(slot) => @play(slot)
    :play_card(card) => {
      slot = @view().hand.find(card) else return ["There's no {card.name} in your hand."]
      @play(slot)
    }
    :order(order) => @order(order)
    :undo => @undo()
    :next => {
      @season.start_next_bout()
      @bout_opening()
    }
    :odds => screens.hand_odds(@view())
    :try_each => @try_each()
    :try_plan(plan) => @try_plan(plan)
    :spar(plan) => @start_spar(plan)
    :stop => @stop_spar()
    :look => @prompt()
    :decks => screens.deck_lists(@decks_in_play(), shows_discards: is_fighting or is_sparring)
    :log => report.log(@season)
    :cards => help.card_list()
    :rules => [help.rules()]
    :help => [help.commands]
    :quit => if is_sparring { @stop_spar() } else { @end_early() }
  }
}

// Ends the season early, even from a spar, and returns its report.
pub fn Session.end_early(edit self) -> List<Text> {
  claim @is_over()

  @has_ended_early = true
  report.season_report(@season)
}

fn Session.decks_in_play(self) -> read Decks {
  if @spar is some(spar) { spar.decks } else { @season.decks }
}

fn Session.view(self) -> View { View(@decks_in_play(), @spar?.bout else @season.bout, :you) }

fn Session.prompt(self) -> List<Text> {
  if @spar is some(spar) { return screens.sparring(spar) }
  if @season.phase is :fighting { screens.clash(@season) } else { screens.market(@season) }
}

fn Session.bout_opening(self) -> List<Text> { ["", screens.bout_heading(@season), ""] + @prompt() }

fn Session.play(edit self, slot: Slot) -> List<Text> {
  require @spar is not none or @season.phase is :fighting

  var spar = @spar.take() else return @play_for_real(slot)
  told = narration.tell_clash(spar.play(slot)) + [""]
  if spar.bout.verdict() is not none {
    return told + [screens.ring(spar.bout.lead(:you))] + @spar_ending(spar)
  }

  @spar = spar
  told + @prompt()
}

fn Session.play_for_real(edit self, slot: Slot) -> List<Text> {
  require @season.phase is :fighting

  var lines = narration.tell_clash(@season.play(slot))
  if @season.bout.verdict() is some(verdict) {
    lines += ["", screens.ring(@season.bout.lead(:you))] + narration.tell_verdict(verdict)
    lines.push(screens.hearts(@season))
    if @season.phase is :over { return lines + report.season_report(@season) }
    lines += ["", "--- Between bouts ---", ""] + screens.errands(@season)
  }

  lines + [""] + @prompt()
}

fn Session.order(edit self, order: Order) -> List<Text> {
  require @season.phase is :shopping

  @season.order(order) catch refusal { return [screens.refusal(refusal)] }
  ["You {screens.order_done(order)}.", ""] + @prompt()
}

fn Session.undo(edit self) -> List<Text> {
  receipt = @season.undo() else return ["There's nothing to undo."]
  [screens.taken_back(receipt), ""] + @prompt()
}

fn Session.try_each(self) -> List<Text> {
  stall = @season.stalls.you
  results = tryouts.of_each_order(stall, @season.decks.lists(), @tryout_effort, @tryout_seed)
  screens.tryout_results(results, stall)
}

fn Session.try_plan(self, plan: [Order]) -> List<Text> {
  stall = @season.stalls.you
  lists = @season.decks.lists()
  gain = tryouts.gain_of_plan(plan, stall, lists, @tryout_effort, @tryout_seed) catch refusal {
    return [screens.refusal(refusal)]
  }

  screens.plan_result(plan, gain, stall)
}

fn Session.start_spar(edit self, plan: [Order]) -> List<Text> {
  require @season.phase is :shopping

  lists = @season.decks.lists()
  yours = @season.stalls.you.deck_after(lists.you, plan) catch refusal {
    return [screens.refusal(refusal)]
  }

  @spar = Spar(Both { you: yours, rival: lists.rival }, edit @spar_rng)
  ["", "=== Sparring ===", ""] + @prompt()
}

fn Session.stop_spar(edit self) -> List<Text> {
  spar = @spar.take() else return ["You aren't sparring."]
  @spar_ending(spar)
}

fn Session.spar_ending(self, spar: Spar) -> List<Text> {
  [screens.sparring_over(spar.bout), ""] + screens.market(@season)
}
