// The style, dates and counts that most tests start from.
import circa { Date, Day, Style, Vocabulary }

pub const thirds = Style { words: Vocabulary.thirds() }

pub fn years(first: Int, last: Int) -> Date { Date.between(Date(first), Date(last)) }

// Whether some extra time has the day.
pub fn has_day(extra: Date?, day: Day) -> Bool { extra is some(days) and days.allows(day) }

// How many days some extra time has, or none if there's no end to them.
pub fn extra_days(extra: Date?) -> Int? {
  if extra is some(days) { days.day_count() } else { 0 }
}

// A generated test takes these for its number of names, or for the size of a list.
pub type OneOrTwo = Int where 1 <= it <= 2
pub type OneToThree = Int where 1 <= it <= 3
pub type OneToFour = Int where 1 <= it <= 4
pub type OneToFive = Int where 1 <= it <= 5
pub type OneToSix = Int where 1 <= it <= 6
