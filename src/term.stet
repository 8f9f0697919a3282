// A phrase before it's put into words is a list of terms, any of which may hold the date.
import ./calendar { dawn, dusk }
import ./date { Alternative, Date, Mark }
import ./month_run { MonthRun, calendar_year }
import ./name { Name }
import ./window { Range, Window, all_days }

// The months, and the days of them, that a term keeps in every year of its stretch.
internal data Pattern { months: MonthRun = calendar_year, days: Range = all_days }

// A bound is included, and none means that there isn't one.
internal type Stretch = named(Name) | bounds(Name?, Name?)

internal data Term { pattern: Pattern = Pattern {}, stretch: Stretch, marks: Set<Mark> = Set() }

internal fn Pattern.has_months(self) -> Bool { @months != calendar_year }
internal fn Pattern.has_days(self) -> Bool { @days != all_days }
internal fn Pattern.is_plain(self) -> Bool { not @has_months() and not @has_days() }

internal fn Pattern.windows(self, span: Range) -> List<Window> {
  (early, late) = @months.ranges()
  first = Window { span, months: early, days: @days }
  if late is some(range) { [first, Window { ..first, months: range }] } else { [first] }
}

internal fn Pattern.count(self, span: Range) -> Int { @windows(span).sum(each => each.count()) }

internal fn Stretch.span(self) -> Range {
  match self {
    :named(name) => name.span
    :bounds(first, last) => Range {
      first: first?.span.first else dawn,
      last: last?.span.last else dusk,
    }
  }
}

// The stretch's name, or those of its bounds.
internal fn Stretch.names(self) -> List<Name> {
  match self {
    :named(name) => [name]
    :bounds(first, last) => [first, last].filter_map(bound => bound)
  }
}

internal fn Stretch.is_all_time(self) -> Bool { self is :bounds(none, none) }

// The days that the term's words admit.
internal fn Term.windows(self) -> List<Window> { @pattern.windows(@stretch.span()) }

// The same days as a date, with each term's marks.
internal fn admitted_by(terms: [Term]) -> Date {
  Date.of_alternatives(terms.flat_map(term => {
    term.windows().filter_map(window => Alternative.trimmed(window, term.marks))
  }))
}
