// Days of the Gregorian calendar, carried back before it was adopted. Year 0 is 1 BC.

// Callers' years stop here, so that a sort key fits in 64 bits.
pub const max_year = 999_999

// The calendar runs a little further, to leave room for the century around any year. A stretch of
// time that reaches this year is taken to have no end.
const horizon = 1_002_000

pub type Year = Int where -horizon <= it <= horizon
pub type Month = Int where 1 <= it <= 12

pub data Day { year: Year, month: Month, day: Int } where 1 <= day <= month_length(year, month)

// A position numbers the days as if every month had 31, so some positions, such as 30 February's,
// hold no day. That keeps the days in order, and makes each month and year a simple range.
pub const positions_per_month = 31
pub const positions_per_year = 12 * positions_per_month
pub const dawn = 0
pub const dusk = (2 * horizon + 1) * positions_per_year - 1

pub type Position = Int where dawn <= it <= dusk

pub fn is_leap(year: Int) -> Bool { year % 4 == 0 and (year % 100 != 0 or year % 400 == 0) }

pub fn month_length(year: Int, month: Int) -> Int {
  if month == 2 and not is_leap(year) { 28 } else { longest_month_length(month) }
}

pub table longest_month_length(month: Int) -> Int {
  2                 => 29
  4 or 6 or 9 or 11 => 30
  else              => 31
}

pub fn position_of(year: Int, month: Int, day: Int) -> Int {
  (year + horizon) * positions_per_year + (month - 1) * positions_per_month + day - 1
}

pub fn year_at(position: Position) -> Year { position / positions_per_year - horizon }
pub fn month_at(position: Position) -> Month { position / positions_per_month % 12 + 1 }
pub fn day_of_month_at(position: Position) -> Int { position % positions_per_month + 1 }

pub fn day_at(position: Position) -> Day? {
  claim if result is some(found) { found.position() == position }
  claim every day: Day {
    if day.position() == position { result == day }
  }

  Day.of(year_at(position), month_at(position), day_of_month_at(position))
}

// Returns none if the calendar has no such day.
pub fn Day.of(year: Int, month: Int, day: Int) -> Day? {
  if not (1 <= day <= month_length(year, month)) { return none }
  Day { year: try Year.of(year), month: try Month.of(month), day }
}

internal fn Day.position(self) -> Position { position_of(@year, @month, @day) }

pub proof fn positions_follow_the_calendar(a: Day, b: Day) {
  claim (a.position() < b.position()) == ((a.year, a.month, a.day) < (b.year, b.month, b.day))
}
