// All that the choice of a term depends on: where a set of days starts and ends, and which months
// and days of the month occur in it.
import ./calendar { Day, dawn, dusk, positions_per_month, positions_per_year }
import ./month_run { MonthRun }
import ./term { Pattern }
import ./window { Range, Window, only }

// The months and the days are bit sets, in which bit n stands for the number n.
internal data Outline { span: Range, months: u32, days: u32 }

// The window has to be trimmed.
internal fn Outline.of(window: Window) -> Outline {
  var outline = Outline { span: window.span, months: 0, days: 0 }

  // Leap years are at most eight years apart, so nothing new occurs after the ninth.
  first = window.span.first
  last = min(window.span.last, first + 9 * positions_per_year)
  for start in first - first % positions_per_month..=last by positions_per_month {
    month = calendar.month_at(start)
    days = window.days_in(calendar.year_at(start), month)
    if window.months.has(month) and not days.is_empty() {
      outline.months |= bits(only(month))
      outline.days |= bits(days)
    }
  }

  outline
}

internal fn Outline.joined(self, other: Outline) -> Outline {
  span = Range { first: min(@span.first, other.span.first), last: max(@span.last, other.span.last) }
  Outline { span, months: @months | other.months, days: @days | other.days }
}

// A window is just the days of its span that have its outline's months and days, so for windows
// this says whether one has every day of the other.
internal fn Outline.has_all(self, other: Outline) -> Bool { @joined(other) == self }

internal fn Outline.first_day(self) -> Day? {
  if @span.first <= dawn { none } else { end_at(@span.first) }
}

internal fn Outline.last_day(self) -> Day? {
  if @span.last >= dusk { none } else { end_at(@span.last) }
}

fn end_at(position: Int) -> Day {
  calendar.day_at(position) else panic("a trimmed window ends on a day")
}

internal fn Outline.fits(self, pattern: Pattern) -> Bool {
  @fits_months(pattern.months) and @fits_days(pattern.days)
}

internal fn Outline.fits_months(self, run: MonthRun) -> Bool { (@months & ~month_bits(run)) == 0 }

internal fn Outline.fits_days(self, days: Range) -> Bool { (@days & ~bits(days)) == 0 }

// The runs of months that have all of the outline's, and start and end with one of them. Each
// leaves out one of the gaps between those months, so it may run over the new year.
internal fn Outline.month_runs(self) -> List<MonthRun> {
  var runs = List<MonthRun>(), last = 31 - Int(@months.leading_zeros())
  for first in 1..=12 {
    if (@months & bits(only(first))) == 0 { continue }
    run = MonthRun { first, last }
    if not run.has_every_month() { runs.push(run) }
    last = first
  }

  runs
}

// The month, if all of the outline's days have the same one.
internal fn Outline.only_month(self) -> Int? { only_bit(@months) }

// The day of the month, if all of the outline's days have the same one.
internal fn Outline.only_day(self) -> Int? { only_bit(@days) }

fn only_bit(set: u32) -> Int? {
  if set.count_ones() == 1 { Int(set.trailing_zeros()) } else { none }
}

fn month_bits(run: MonthRun) -> u32 {
  (early, late) = run.ranges()
  bits(early) | (late.map(bits) else 0)
}

fn bits(range: Range) -> u32 { u32((2 << range.last) - (1 << range.first)) }
