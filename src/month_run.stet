// Runs of months, which can go over the new year, as a winter does. A Range never wraps around.
import ./calendar { Month }
import ./window { Range }

// Both ends are included, so it's never empty.
internal data MonthRun { first: Month, last: Month }

internal const calendar_year = MonthRun { first: 1, last: 12 }

fn month_after(month: Month) -> Month { month % 12 + 1 }

internal fn MonthRun.single(month: Month) -> MonthRun { MonthRun { first: month, last: month } }

internal fn MonthRun.is_single(self) -> Bool { @first == @last }
internal fn MonthRun.is_pair(self) -> Bool { @last == month_after(@first) }
internal fn MonthRun.has_every_month(self) -> Bool { @first == month_after(@last) }
internal fn MonthRun.is_over_new_year(self) -> Bool { @last < @first }

// The year in which the run ends, if it starts in this one.
internal fn MonthRun.last_year(self, first_year: Int) -> Int {
  if @is_over_new_year() { first_year + 1 } else { first_year }
}

// The run's months within a calendar year. There's a second range if it goes over the new year.
internal fn MonthRun.ranges(self) -> (Range, Range?) {
  if not @is_over_new_year() { return (Range { first: @first, last: @last }, none) }
  (Range { first: 1, last: @last }, Range { first: @first, last: 12 })
}
