// The two contenders.

pub type Side = you | rival

pub fn Side.other(self) -> Side {
  claim result != self

  match self {
    :you => :rival
    :rival => :you
  }
}

// One value for each side.
pub data Both<T> { you: T, rival: T }

pub fn Both.of(self, side: Side) -> edit T {
  match side {
    :you => @you
    :rival => @rival
  }
}

// Most other claims find a side's value by `of`, and wouldn't notice if it mixed the two up.
claim every both: Both<Int> { both.of(:you) == both.you and both.of(:rival) == both.rival }
