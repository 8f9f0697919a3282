// Sets of days that have a simple shape. Descriptions and phrases are both unions of these.
import ./calendar { Day, Position, dawn, dusk, position_of }

// Both ends are included. It's empty if last is less than first, even if it's a range of months.
// Those that go over the new year are a MonthRun.
pub data Range { first: Int, last: Int }

pub const all_time = Range { first: dawn, last: dusk }
pub const all_months = Range { first: 1, last: 12 }
pub const all_days = Range { first: 1, last: 31 }

pub fn only(value: Int) -> Range { Range { first: value, last: value } }

pub fn Range.has(self, value: Int) -> Bool { @first <= value <= @last }
pub fn Range.has_all(self, other: Range) -> Bool { @has(other.first) and @has(other.last) }
pub fn Range.is_empty(self) -> Bool { @last < @first }
pub fn Range.is_single(self) -> Bool { @first == @last }

pub fn Range.overlap(self, other: Range) -> Range {
  Range { first: max(@first, other.first), last: min(@last, other.last) }
}

// The days in a span of positions whose month and day of the month are in the given ranges. "March
// in the 1920s" is a window, and so are "before 1900" and "the 5th of some month".
pub data Window { span: Range = all_time, months: Range = all_months, days: Range = all_days }

pub fn Window.has(self, day: Day) -> Bool {
  @span.has(day.position()) and @months.has(day.month) and @days.has(day.day)
}

pub fn Window.overlap(self, other: Window) -> Window {
  claim every day: Day { result.has(day) == (@has(day) and other.has(day)) }

  Window {
    span: @span.overlap(other.span),
    months: @months.overlap(other.months),
    days: @days.overlap(other.days),
  }
}

// A key to sort by. Windows with no year are ordered by their month and day.
pub fn Window.date_order(self) -> (Int, Int, Int, Int) {
  (@span.first, @span.last, @months.first, @days.first)
}

pub spec fn Window.includes(self, other: Window) -> Bool {
  @span.first <= other.span.first and other.span.last <= @span.last and every day: Day {
    if other.has(day) { @has(day) }
  }
}

// The other window has to be trimmed.
pub fn Window.has_all(self, other: Window) -> Bool {
  claim if result { @includes(other) }

  @span.has_all(other.span) and subtract([other], [self]).is_empty()
}

// Whether any year has a day with these fields. If so, one comes at least every eight years, which
// keeps the two searches below short.
fn Window.has_possible_fields(self) -> Bool {
  claim if not result {
    every day: Day { not @has(day) }
  }

  months = @months.overlap(all_months)
  days = @days.overlap(all_days)
  if months.is_empty() or days.is_empty() { return false }
  not months.is_single() or days.first <= calendar.longest_month_length(months.first)
}

pub fn Window.first_day(self) -> Day? {
  claim if result is some(first) { @has(first) }
  claim every day: Day {
    if @has(day) { result is some(first) and first.position() <= day.position() }
  }

  if not @has_possible_fields() { return none }
  span = @span.overlap(all_time)
  var position = span.first
  while position <= span.last {
    decreases span.last - position

    if calendar.day_at(position) is some(found) and @has(found) { return found }
    position = @next_to_try(position)
  }

  none
}

// Skips forward over the months and days that the window leaves out.
fn Window.next_to_try(self, position: Position) -> Int {
  claim result > position
  claim every day: Day {
    if @has(day) and day.position() > position { day.position() >= result }
  }

  year = calendar.year_at(position)
  month = calendar.month_at(position)
  day_of_month = calendar.day_of_month_at(position)
  if month < @months.first { return position_of(year, @months.first, 1) }
  if month > @months.last { return position_of(year + 1, 1, 1) }
  if day_of_month < @days.first { return position_of(year, month, @days.first) }
  if day_of_month > @days.last { position_of(year, month + 1, 1) } else { position + 1 }
}

pub fn Window.last_day(self) -> Day? {
  claim if result is some(last) { @has(last) }
  claim every day: Day {
    if @has(day) { result is some(last) and day.position() <= last.position() }
  }

  if not @has_possible_fields() { return none }
  span = @span.overlap(all_time)
  var position = span.last
  while position >= span.first {
    decreases position - span.first

    if calendar.day_at(position) is some(found) and @has(found) { return found }
    position = @previous_to_try(position)
  }

  none
}

// Skips backward over the months and days that the window leaves out.
fn Window.previous_to_try(self, position: Position) -> Int {
  claim result < position
  claim every day: Day {
    if @has(day) and day.position() < position { day.position() <= result }
  }

  year = calendar.year_at(position)
  month = calendar.month_at(position)
  day_of_month = calendar.day_of_month_at(position)
  if month > @months.last { return position_of(year, @months.last, 31) }
  if month < @months.first { return position_of(year - 1, 12, 31) }
  if day_of_month > @days.last { return position_of(year, month, @days.last) }
  if day_of_month < @days.first { position_of(year, month - 1, 31) } else { position - 1 }
}

// Each end of the span is open, or is one of the window's days.
pub spec fn Window.is_trimmed(self) -> Bool {
  opaque
  (@span.first == dawn or @has_position(@span.first))
    and (@span.last == dusk or @has_position(@span.last))
}

pub spec fn Window.has_position(self, position: Int) -> Bool {
  dawn <= position <= dusk and calendar.day_at(position) is some(day) and @has(day)
}

// Returns the same days, in a span that starts and ends on one of them, or none if there aren't
// any. An open end stays open.
pub fn Window.trimmed(self) -> Window? {
  claim every day: Day { @has(day) == (result is some(kept) and kept.has(day)) }
  claim if result is some(kept) { kept.is_trimmed() and @span.has_all(kept.span) }

  first = try @first_day()
  last = try @last_day()
  span = Range {
    first: if @span.first <= dawn { dawn } else { first.position() },
    last: if @span.last >= dusk { dusk } else { last.position() },
  }

  Window { ..self, span }
}

// Counts the days, up to the ends of the calendar.
pub fn Window.count(self) -> Int {
  span = @span.overlap(all_time)
  if span.is_empty() { return 0 }
  first_year = calendar.year_at(span.first)
  last_year = calendar.year_at(span.last)
  if first_year == last_year { return @count_in(first_year) }

  // The years in between are whole, so they differ only in whether they're leap years.
  whole = Window { ..self, span: all_time }
  leap_years = leap_years_through(last_year - 1) - leap_years_through(first_year)
  common_years = last_year - first_year - 1 - leap_years
  between = leap_years * whole.count_in(2000) + common_years * whole.count_in(2001)
  @count_in(first_year) + between + @count_in(last_year)
}

fn Window.count_in(self, year: Int) -> Int {
  var total = 0
  for month in max(@months.first, 1)..=min(@months.last, 12) {
    days = @days_in(year, month)
    if not days.is_empty() { total += days.last - days.first + 1 }
  }

  total
}

// The days of a month that are in the window, given that the month is one of its months.
pub fn Window.days_in(self, year: Int, month: Int) -> Range {
  before = position_of(year, month, 0)
  in_span = Range { first: @span.first - before, last: @span.last - before }
  @days.overlap(in_span).overlap(Range { first: 1, last: calendar.month_length(year, month) })
}

// Counts from year 1, so it's negative for earlier years.
fn leap_years_through(year: Int) -> Int {
  year.floor_div(4) - year.floor_div(100) + year.floor_div(400)
}

pub spec fn any_has(windows: [Window], day: Day) -> Bool {
  any each in windows { each.has(day) }
}

// Whether each day of the windows is in one of the others.
pub fn are_within(windows: [Window], others: [Window]) -> Bool {
  claim result == every day: Day {
    if any_has(windows, day) { any_has(others, day) }
  }

  subtract(windows, others).all(each => each.first_day() is none)
}

// Returns the days of the windows that aren't in any of the holes. Every window that it returns has
// a day in it, and the ones that come from the same window don't overlap.
pub fn subtract(windows: [Window], holes: [Window]) -> List<Window> {
  claim every day: Day {
    any_has(result, day) == (any_has(windows, day) and not any_has(holes, day))
  }

  claim every each in result { each.is_trimmed() }

  var left = trim_all(windows)
  for hole in holes { left = cut_out(left, hole) }

  left
}

pub fn trim_all(windows: [Window]) -> List<Window> {
  claim every day: Day { any_has(result, day) == any_has(windows, day) }
  claim every each in result { each.is_trimmed() }

  var kept = List<Window>()
  for window in windows {
    if window.trimmed() is some(trimmed) { kept.push(trimmed) }
  }

  kept
}

fn cut_out(windows: [Window], hole: Window) -> List<Window> {
  claim every day: Day {
    any_has(result, day) == (any_has(windows, day) and not hole.has(day))
  }

  claim if windows.all(each => each.is_trimmed()) { result.all(each => each.is_trimmed()) }

  var left = List<Window>()
  for window in windows {
    if window.overlap(hole).first_day() is none {
      left.push(window)
    } else {
      left.extend(trim_all(window.around(hole)))
    }
  }

  left
}

// The six sides of the window that lie outside the hole, of which any may be empty.
fn Window.around(self, hole: Window) -> List<Window> {
  claim every day: Day { any_has(result, day) == (@has(day) and not hole.has(day)) }

  both = @overlap(hole)
  [
    Window { ..self, span: @span.below(hole.span) },
    Window { ..self, span: both.span, months: @months.below(hole.months) },
    Window { ..both, days: @days.below(hole.days) },
    Window { ..both, days: @days.above(hole.days) },
    Window { ..self, span: both.span, months: @months.above(hole.months) },
    Window { ..self, span: @span.above(hole.span) },
  ]
}

fn Range.below(self, other: Range) -> Range { Range { ..self, last: min(@last, other.first - 1) } }
fn Range.above(self, other: Range) -> Range { Range { ..self, first: max(@first, other.last + 1) } }
