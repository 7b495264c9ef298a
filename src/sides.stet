// The two contenders.

pub type Side = you | rival

pub fn Side.other(self) -> Side {
  match self {
    :you => :rival
    :rival => :you
  }
}

// One value for each side.
pub data Both<T> { you: T, rival: T }

pub fn Both.of(self, side: Side) -> edit T {
  match side {
    :you => @you
    :rival => @rival
  }
}
