// The score of one bout, which is public: both sides have seen every card in it.
import ./cards { Card }
import ./clash
import ./sides { Both, Side }

pub const max_clashes = 8

// A lead of this many paces drives the other side out of the ring.
pub const ring_radius = 7

pub const hearts_for_a_win = 6

pub type Verdict = draw | win(Side) | rout(Side)

pub type Bout {
  pub readonly clashes: List<Both<Card>> = [],
  pub readonly paces: Both<Int> = Both { you: 0, rival: 0 },
  pub readonly hearts: Both<Int> = Both { you: 0, rival: 0 },
}
  claim @clashes.size <= max_clashes
  // The score is what the cards that were played have won, and nobody has a head start.
  claim every side: Side {
    @paces.of(side) == @clashes.sum(played => won_by(side, played).paces)
      and @hearts.of(side) == @clashes.sum(played => won_by(side, played).hearts)
  }
  // A loose limit, which is enough to show that adding up scores can't overflow.
  claim every side: Side {
    0 <= @paces.of(side) <= 9 * @clashes.size and 0 <= @hearts.of(side) <= 9 * @clashes.size
  }

spec fn won_by(side: Side, played: Both<Card>) -> clash.Winnings {
  clash.winnings(played.of(side), played.of(side.other()))
}

pub fn Bout.new() -> Bout { Bout {} }

// How many paces this side is ahead by, which is negative if it's behind.
pub fn Bout.lead(self, side: Side) -> Int { @paces.of(side) - @paces.of(side.other()) }

// Returns none while the bout goes on.
pub fn Bout.verdict(self) -> Verdict? {
  // These use README.md's numbers, so that they check the constants too.
  spec your_lead = @paces.you - @paces.rival
  claim (result is none) == (@clashes.size < 8 and -7 < your_lead < 7)
  claim (result == :draw) == (@clashes.size == 8 and your_lead == 0)
  claim (result == :win(:you)) == (@clashes.size == 8 and 0 < your_lead < 7)
  claim (result == :win(:rival)) == (@clashes.size == 8 and -7 < your_lead < 0)
  claim (result == :rout(:you)) == (your_lead >= 7)
  claim (result == :rout(:rival)) == (your_lead <= -7)

  leader: Side = if @lead(:you) > 0 { :you } else { :rival }
  if @lead(leader) >= ring_radius { return :rout(leader) }
  if @clashes.size < max_clashes { return none }
  if @lead(leader) > 0 { :win(leader) } else { :draw }
}

pub fn Bout.record(edit self, played: Both<Card>) {
  require @verdict() is none
  claim @clashes == old @clashes + [played]

  // A clash treats both sides alike.
  claim every side: Side {
    won = won_by(side, played)
    @paces.of(side) == (old @paces).of(side) + won.paces
      and @hearts.of(side) == (old @hearts).of(side) + won.hearts
  }

  yours = clash.winnings(played.you, played.rival)
  rivals = clash.winnings(played.rival, played.you)
  @paces = Both { you: @paces.you + yours.paces, rival: @paces.rival + rivals.paces }
  @hearts = Both { you: @hearts.you + yours.hearts, rival: @hearts.rival + rivals.hearts }
  @clashes.push(played)
}

// The hearts that a side's moves have won, and those for winning the bout once it has.
pub fn Bout.total_hearts(self, side: Side) -> Int {
  spec has_won = @verdict() == :win(side) or @verdict() == :rout(side)
  claim result == @hearts.of(side) + 6 * Int(has_won)

  @hearts.of(side) + if @verdict()?.winner() == side { hearts_for_a_win } else { 0 }
}

pub fn Verdict.winner(self) -> Side? {
  claim every side: Side {
    (result == side) == (self == :win(side) or self == :rout(side))
  }

  match self {
    :win(side) | :rout(side) => side
    :draw => none
  }
}

pub fn Verdict.bruises(self, side: Side) -> Size {
  // Every defeat bruises, and nothing else does.
  claim result == Int(self == :win(side.other())) + 2 * Int(self == :rout(side.other()))

  match self {
    :win(winner) if winner != side => 1
    :rout(winner) if winner != side => 2
    else => 0
  }
}
