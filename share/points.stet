// The numbers that a test is scored in. They're all exact decimals.

pub type Points = Decimal(2)

// A percentage of some Points, which needs two more places if it isn't to be rounded.
pub type ExactPoints = Decimal(4)

pub type Percent = Int where 1 <= it <= 100, "Enter a whole number from 1 to 100."

// What a question is out of.
pub type Worth = Int where 1 <= it <= 1_000, "Enter a whole number from 1 to 1,000."

// What a student got on a question.
pub type Mark = Points where 0 <= it <= 1_000, "Enter points from 0 to 1,000."

// The sheet and an import both read a cell with this.
pub fn read_mark(text: Str) -> Mark? { Mark.of(try Points.read(text.trim())) }

pub fn whole(count: Int) -> Points {
  claim result.units == count * 100

  Points.units(count * 100)
}

pub fn percent_of(amount: Points, percent: Percent) -> ExactPoints {
  claim result.units == amount.units * percent

  ExactPoints.units(amount.units * percent)
}

// Writes 2.50 as 2.5, and 3.00 as 3.
pub fn plain<D: Decimal>(amount: D) -> Text { amount.text().without_trailing_zeros() }

type Tenths = Decimal(1)

// Writes a part of a positive total as a percentage, to the nearest tenth.
pub fn as_percent(part: Points, total: Points) -> Text {
  percent =
    Tenths.from_ratio(part.units * 100, total.units, :half_up) else panic("a test has points")
  "{plain(percent)}%"
}

expect as_percent(2, 3) == "66.7%" and as_percent(34, 40) == "85%"
expect plain(percent_of(2.5, 33)) == "0.825"
expect plain(whole(100)) == "100"
