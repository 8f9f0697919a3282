// Sort keys. A key depends on the description alone, so changing a style never reorders a catalog.
import ./calendar { Position, dawn, dusk }
import ./date { Date }
import ./window { Range, all_days, all_months }

// A key is a position in time, multiplied by this to leave room for breaking ties.
const ties = dusk + 2

// Dates sort by their earliest day, and then the wider first, so 1923 comes before January 1923.
// "1922 or earlier" comes just before 1923. Dates with no year come last, by month and day.
internal fn of_date(date: Date) -> Int {
  claim is_placed(result, date.span(), date.span())

  Range { first, last } = date.span()
  if first > dawn { return of_span(first, last) }
  if last < dusk { return (last + 1) * ties }

  places = date.alternatives.map(each => place_in_year(each.window.months, each.window.days))
  (dusk + 1) * ties + (places.min() else panic("a date has an alternative"))
}

// A period sorts like a date from its earliest start to its latest end. If it has no earliest
// start, it sorts like its start.
internal fn of_period(start: Date, end: Date) -> Int {
  first = start.span().first
  if first > dawn { of_span(first, end.span().last) } else { of_date(start) }
}

// All that the laws in order.stet need to know of a key. A date is its own start and end.
pub spec fn is_placed(key: Int, start: Range, end: Range) -> Bool {
  last_start = min(start.last, end.last)
  if start.first > dawn {
    start.first <= last_start and start.first * ties < key < (start.first + 1) * ties
  } else {
    last_start == dusk or key <= (last_start + 1) * ties
  }
}

fn of_span(first: Position, last: Position) -> Int { first * ties + 1 + dusk - last }

fn place_in_year(months: Range, days: Range) -> Int {
  month = if months == all_months { 13 } else { months.first }
  month * 32 + if days == all_days { 0 } else { days.first }
}

pub proof fn what_is_certainly_earlier_sorts_first(a: Date, b: Date) {
  require a.latest() is some(end)
    and b.earliest() is some(start)
    and end.position() < start.position()

  claim of_date(a) < of_date(b)
}
