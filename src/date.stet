// What the caller knows about a date: the days that it may be, and the doubts about them. This
// file has the calls that callers make.
part alternatives

import ./calendar { Day, dawn, dusk, max_year, position_of }
import ./name
import ./window { Range, Window, any_has, only }

pub type DateError =
  | year_out_of_range(Int)
  | no_such_day
  | no_alternatives
  | contradiction
  | bound_has_no_year

DateError is Shown {
  fn text(self) -> Text {
    match self {
      :year_out_of_range(year) => "the year {year} isn't between {-max_year} and {max_year}"
      :no_such_day => "the calendar has no such month or day"
      :no_alternatives => "a date needs at least one alternative"
      :contradiction => "no day fits everything that's said about the date"
      :bound_has_no_year => "a bound needs a year"
    }
  }
}

pub type Doubt = uncertain | approximate | inferred
pub type Field = whole | year | month | day
pub data Mark { doubt: Doubt, field: Field }

pub type Date { internal readonly alternatives: List<Alternative> } where alternatives.size > 0
  claim every each in @alternatives { each.window.is_trimmed() }

// A date with the fields that are known, as in Date(1923, 3) or Date(month: 3, day: 5).
pub fn Date.new(year: Int? = none, month: Int? = none, day: Int? = none) -> Date fails DateError {
  claim if succeeds {
    every any_day: Day {
      result.allows(any_day) == has_fields(any_day, year, month, day)
    }
  }

  claim if fails and (year is none or (year is some(known) and -max_year <= known <= max_year)) {
    every any_day: Day { not has_fields(any_day, year, month, day) }
  }

  var window = Window {}
  if year is some(known) {
    if not (-max_year <= known <= max_year) { fail DateError.year_out_of_range(known) }
    window.span = Range { first: position_of(known, 1, 1), last: position_of(known, 12, 31) }
  }

  if month is some(known) { window.months = only(known) }
  if day is some(known) { window.days = only(known) }
  Date { alternatives: [Alternative.trimmed(window, Set()) else fail DateError.no_such_day] }
}

spec fn has_fields(candidate: Day, year: Int?, month: Int?, day: Int?) -> Bool {
  (year is none or year == candidate.year)
    and (month is none or month == candidate.month)
    and (day is none or day == candidate.day)
}

pub fn Date.unknown() -> Date {
  claim every day: Day { result.allows(day) }

  Date { alternatives: [Alternative { window: Window {}, marks: Set() }] }
}

// Any of the dates. Each keeps its own marks.
pub fn Date.one_of(dates: [Date]) -> Date fails DateError {
  claim fails == dates.is_empty()
  claim if succeeds {
    every day: Day { result.allows(day) == dates.any(date => date.allows(day)) }
  }

  claim if succeeds {
    every day: Day, doubt: Doubt, field: Field {
      result.is_marked(day, doubt, field) == dates.any(date => date.is_marked(day, doubt, field))
    }
  }

  if dates.is_empty() { fail DateError.no_alternatives }
  Date { alternatives: dates.flat_map(date => date.alternatives) }
}

// From the earliest day that first may be to the latest that last may be, including both. If first
// has no earliest day, or last has no latest, there's no limit on that side.
pub fn Date.between(first: Date, last: Date) -> Date fails DateError {
  claim if succeeds {
    every day: Day {
      result.allows(day) == (first.may_be_by(day) and last.may_be_from(day))
    }
  }

  claim succeeds
    == (first.has_a_limit()
      and last.has_a_limit()
      and any day: Day { first.may_be_by(day) and last.may_be_from(day) })

  claim if succeeds { result.has_marks_of(first) and result.has_marks_of(last) }

  Date.not_before(first).narrowed_to(Date.not_after(last))
}

// On or after the earliest day that the bound may be. Not before 1923 includes all of 1923. A bound
// that has only a latest day rules out nothing.
pub fn Date.not_before(bound: Date) -> Date fails DateError {
  claim succeeds == bound.has_a_limit()
  claim if succeeds {
    every day: Day { result.allows(day) == bound.may_be_by(day) }
  }

  claim if succeeds { result.has_marks_of(bound) }

  if bound.span() == window.all_time { fail DateError.bound_has_no_year }
  Date.of_span(Range { first: bound.span().first, last: dusk }, marks_from: bound)
}

// On or before the latest day that the bound may be. A bound that has only an earliest day rules
// out nothing.
pub fn Date.not_after(bound: Date) -> Date fails DateError {
  claim succeeds == bound.has_a_limit()
  claim if succeeds {
    every day: Day { result.allows(day) == bound.may_be_from(day) }
  }

  claim if succeeds { result.has_marks_of(bound) }

  if bound.span() == window.all_time { fail DateError.bound_has_no_year }
  Date.of_span(Range { first: dawn, last: bound.span().last }, marks_from: bound)
}

pub spec fn Date.has_a_limit(self) -> Bool { @earliest() is not none or @latest() is not none }

// Whether the day is no earlier than the date's earliest, if it has one.
pub spec fn Date.may_be_by(self, day: Day) -> Bool {
  not (@earliest() is some(edge) and day.position() < edge.position())
}

// Whether the day is no later than the date's latest, if it has one.
pub spec fn Date.may_be_from(self, day: Day) -> Bool {
  not (@latest() is some(edge) and edge.position() < day.position())
}

// Later than every day that the bound may be. After 1923 starts on 1 January 1924.
pub fn Date.after(bound: Date) -> Date fails DateError {
  claim if succeeds {
    bound.latest() is some(edge)
      and every day: Day { result.allows(day) == (day.position() > edge.position()) }
  }

  claim if succeeds { result.has_marks_of(bound) }

  last = bound.latest() else fail DateError.bound_has_no_year
  Date.of_span(Range { first: last.position() + 1, last: dusk }, marks_from: bound)
}

// Earlier than every day that the bound may be.
pub fn Date.before(bound: Date) -> Date fails DateError {
  claim if succeeds {
    bound.earliest() is some(edge)
      and every day: Day { result.allows(day) == (day.position() < edge.position()) }
  }

  claim if succeeds { result.has_marks_of(bound) }

  first = bound.earliest() else fail DateError.bound_has_no_year
  Date.of_span(Range { first: dawn, last: first.position() - 1 }, marks_from: bound)
}

// Whether each day of this date has every mark that's on any day of the other.
pub spec fn Date.has_marks_of(self, other: Date) -> Bool {
  every day: Day, source: Day, doubt: Doubt, field: Field {
    if @allows(day) and other.is_marked(source, doubt, field) { @is_marked(day, doubt, field) }
  }
}

// The days that both dates allow, with the marks of both, as in March, between 1921 and 1925.
pub fn Date.narrowed_to(self, other: Date) -> Date fails DateError {
  claim if succeeds {
    every day: Day { result.allows(day) == (@allows(day) and other.allows(day)) }
  } else {
    every day: Day { not (@allows(day) and other.allows(day)) }
  }

  claim if succeeds {
    every day: Day, doubt: Doubt, field: Field {
      if @allows(day)
          and other.allows(day)
          and (@is_marked(day, doubt, field) or other.is_marked(day, doubt, field)) {
        result.is_marked(day, doubt, field)
      }
    }
  }

  // Overlapping alternatives give the same pairs many times over, and would multiply at each call.
  Date { alternatives: distinct(@crossed_with(other).alternatives) }
}

// The same days, with a mark of doubt on the whole date or on one of its fields.
pub fn Date.marked(self, doubt: Doubt, field: Field = :whole) -> Date {
  claim every day: Day { result.allows(day) == @allows(day) }

  claim every day: Day, any_doubt: Doubt, any_field: Field {
    is_new = @allows(day) and any_doubt == doubt and any_field == field
    result.is_marked(day, any_doubt, any_field) == (is_new or @is_marked(day, any_doubt, any_field))
  }

  added = Set.of([Mark { doubt, field }])
  Date {
    alternatives: @alternatives.map(each => Alternative { ..each, marks: each.marks.union(added) }),
  }
}

pub fn Date.allows(self, day: Day) -> Bool { @alternatives.any(each => each.window.has(day)) }

// Whether some alternative that allows the day has this mark of doubt.
pub fn Date.is_marked(self, day: Day, doubt: Doubt, field: Field = :whole) -> Bool {
  has_mark(@alternatives, day, Mark { doubt, field })
}

// Returns none if there's no limit to how early the date may be.
pub fn Date.earliest(self) -> Day? {
  claim (result is none) == @alternatives.any(each => each.window.span.first == dawn)
  claim if result is some(limit) {
    @allows(limit) and every day: Day {
      if @allows(day) { limit.position() <= day.position() }
    }
  }

  first = @span().first
  if first <= dawn { none } else { calendar.day_at(first) }
}

// Returns none if there's no limit to how late the date may be.
pub fn Date.latest(self) -> Day? {
  claim (result is none) == @alternatives.any(each => each.window.span.last == dusk)
  claim if result is some(limit) {
    @allows(limit) and every day: Day {
      if @allows(day) { day.position() <= limit.position() }
    }
  }

  last = @span().last
  if last >= dusk { none } else { calendar.day_at(last) }
}

// How many days the date may be, or none if there's no end to them.
pub fn Date.day_count(self) -> Int? {
  if @earliest() is none or @latest() is none { none } else { @count_in(window.all_time) }
}
