// The averages that `odds` and `try` print.

// An average, rounded to a whole number of tenths.
pub type Figure { pub readonly tenths: F64 }

// Halves round away from zero. Totals are whole or half numbers, which floats hold exactly, and
// dividing last keeps an average that's halfway between two tenths exact as well.
pub fn average(total: F64, count: Int) -> Figure {
  require count >= 1

  tenths = (10.0 * total / F64(count)).round()

  // A small loss rounds to -0.0, which has to tie with 0.0 in a sort.
  Figure { tenths: if tenths == 0.0 { 0.0 } else { tenths } }
}

pub fn Figure.signed(self) -> Text {
  sign = if @tenths < 0.0 { "-" } else { "+" }
  "{sign}{(@tenths.abs() / 10.0).to_fixed(1)}"
}

test "halves round away from zero, and what rounds to zero has a plus" {
  expect average(6.0, 8).signed() == "+0.8" and average(-2.0, 8).signed() == "-0.3"
  expect average(30.0, 600).signed() == "+0.1" and average(-30.0, 600).signed() == "-0.1"
  expect average(each(-29.5, 0.0, 29.5), 600).signed() == "+0.0"
}

test "a figure matches one that's worked out in whole numbers" {
  count = each(5, 8, 12, 20, 40, 600, 6000)
  for halves in -40 * count..=40 * count {
    tenths = (10 * halves.abs() + count) / (2 * count)
    sign = if halves < 0 and tenths > 0 { "-" } else { "+" }
    expect average(F64(halves) / 2.0, count).signed() == "{sign}{tenths / 10}.{tenths % 10}"
  }
}
