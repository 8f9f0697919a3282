// What the caller knows about a date: the days that it may be, and the doubts about them.
import ./calendar { Day, dawn, dusk, max_year, position_of }
import ./name
import ./outline { Outline }
import ./window { Range, Window, all_days, all_months, any_has, only }

pub type DateError =
  | year_out_of_range(Int)
  | no_such_day
  | no_alternatives
  | contradiction
  | bound_has_no_year

DateError is Shown {
  fn text(self) -> Text {
    match self {
      :year_out_of_range(year) => "the year {year} isn't between {-max_year} and {max_year}"
      :no_such_day => "the calendar has no such month or day"
      :no_alternatives => "a date needs at least one alternative"
      :contradiction => "no day fits everything that's said about the date"
      :bound_has_no_year => "a bound needs a year"
    }
  }
}

pub type Doubt = uncertain | approximate | inferred
pub type Field = whole | year | month | day
pub data Mark { doubt: Doubt, field: Field }

// The window is trimmed, so it has at least one day.
internal data Alternative { window: Window, marks: Set<Mark> }
  where dawn <= window.span.first <= window.span.last <= dusk

pub type Date { internal readonly alternatives: List<Alternative> } where alternatives.size > 0
  claim every each in @alternatives { each.window.is_trimmed() }

// A date with the fields that are known, as in Date(1923, 3) or Date(month: 3, day: 5).
pub fn Date.new(year: Int? = none, month: Int? = none, day: Int? = none) -> Date fails DateError {
  claim if succeeds {
    every any_day: Day {
      result.allows(any_day) == has_fields(any_day, year, month, day)
    }
  }

  claim if fails and (year is none or (year is some(known) and -max_year <= known <= max_year)) {
    every any_day: Day { not has_fields(any_day, year, month, day) }
  }

  var window = Window {}
  if year is some(known) {
    if not (-max_year <= known <= max_year) { fail DateError.year_out_of_range(known) }
    window.span = Range { first: position_of(known, 1, 1), last: position_of(known, 12, 31) }
  }

  if month is some(known) { window.months = only(known) }
  if day is some(known) { window.days = only(known) }
  Date { alternatives: [Alternative.trimmed(window, Set()) else fail DateError.no_such_day] }
}

spec fn has_fields(candidate: Day, year: Int?, month: Int?, day: Int?) -> Bool {
  (year is none or year == candidate.year)
    and (month is none or month == candidate.month)
    and (day is none or day == candidate.day)
}

pub fn Date.unknown() -> Date {
  claim every day: Day { result.allows(day) }

  Date { alternatives: [Alternative { window: Window {}, marks: Set() }] }
}

// Any of the dates. Each keeps its own marks.
pub fn Date.one_of(dates: [Date]) -> Date fails DateError {
  claim fails == dates.is_empty()
  claim if succeeds {
    every day: Day { result.allows(day) == dates.any(date => date.allows(day)) }
  }

  claim if succeeds {
    every day: Day, doubt: Doubt, field: Field {
      result.is_marked(day, doubt, field) == dates.any(date => date.is_marked(day, doubt, field))
    }
  }

  if dates.is_empty() { fail DateError.no_alternatives }
  Date { alternatives: dates.flat_map(date => date.alternatives) }
}

// From the earliest day that first may be to the latest that last may be, including both. If first
// has no earliest day, or last has no latest, there's no limit on that side.
pub fn Date.between(first: Date, last: Date) -> Date fails DateError {
  claim if succeeds {
    every day: Day {
      result.allows(day) == (first.may_be_by(day) and last.may_be_from(day))
    }
  }

  claim succeeds
    == (first.has_a_limit()
      and last.has_a_limit()
      and any day: Day { first.may_be_by(day) and last.may_be_from(day) })

  claim if succeeds { result.has_marks_of(first) and result.has_marks_of(last) }

  Date.not_before(first).narrowed_to(Date.not_after(last))
}

// On or after the earliest day that the bound may be. Not before 1923 includes all of 1923. A bound
// that has only a latest day rules out nothing.
pub fn Date.not_before(bound: Date) -> Date fails DateError {
  claim succeeds == bound.has_a_limit()
  claim if succeeds {
    every day: Day { result.allows(day) == bound.may_be_by(day) }
  }

  claim if succeeds { result.has_marks_of(bound) }

  if bound.span() == window.all_time { fail DateError.bound_has_no_year }
  Date.of_span(Range { first: bound.span().first, last: dusk }, marks_from: bound)
}

// On or before the latest day that the bound may be. A bound that has only an earliest day rules
// out nothing.
pub fn Date.not_after(bound: Date) -> Date fails DateError {
  claim succeeds == bound.has_a_limit()
  claim if succeeds {
    every day: Day { result.allows(day) == bound.may_be_from(day) }
  }

  claim if succeeds { result.has_marks_of(bound) }

  if bound.span() == window.all_time { fail DateError.bound_has_no_year }
  Date.of_span(Range { first: dawn, last: bound.span().last }, marks_from: bound)
}

pub spec fn Date.has_a_limit(self) -> Bool { @earliest() is not none or @latest() is not none }

// Whether the day is no earlier than the date's earliest, if it has one.
pub spec fn Date.may_be_by(self, day: Day) -> Bool {
  not (@earliest() is some(edge) and day.position() < edge.position())
}

// Whether the day is no later than the date's latest, if it has one.
pub spec fn Date.may_be_from(self, day: Day) -> Bool {
  not (@latest() is some(edge) and edge.position() < day.position())
}

// Later than every day that the bound may be. After 1923 starts on 1 January 1924.
pub fn Date.after(bound: Date) -> Date fails DateError {
  claim if succeeds {
    bound.latest() is some(edge)
      and every day: Day { result.allows(day) == (day.position() > edge.position()) }
  }

  claim if succeeds { result.has_marks_of(bound) }

  last = bound.latest() else fail DateError.bound_has_no_year
  Date.of_span(Range { first: last.position() + 1, last: dusk }, marks_from: bound)
}

// Earlier than every day that the bound may be.
pub fn Date.before(bound: Date) -> Date fails DateError {
  claim if succeeds {
    bound.earliest() is some(edge)
      and every day: Day { result.allows(day) == (day.position() < edge.position()) }
  }

  claim if succeeds { result.has_marks_of(bound) }

  first = bound.earliest() else fail DateError.bound_has_no_year
  Date.of_span(Range { first: dawn, last: first.position() - 1 }, marks_from: bound)
}

// Whether each day of this date has every mark that's on any day of the other.
pub spec fn Date.has_marks_of(self, other: Date) -> Bool {
  every day: Day, source: Day, doubt: Doubt, field: Field {
    if @allows(day) and other.is_marked(source, doubt, field) { @is_marked(day, doubt, field) }
  }
}

// Every day of the span. One that's worked out from a doubtful bound is as doubtful as the bound.
internal fn Date.of_span(span: Range, marks_from: Date) -> Date fails DateError {
  claim if succeeds {
    result.has_marks_of(marks_from) and span.has_all(result.span())
  }

  days = Alternative.trimmed(Window { span }, marks_from.all_marks())
  Date { alternatives: [days else fail DateError.contradiction] }
}

// The days that both dates allow, with the marks of both, as in March, between 1921 and 1925.
pub fn Date.narrowed_to(self, other: Date) -> Date fails DateError {
  claim if succeeds {
    every day: Day { result.allows(day) == (@allows(day) and other.allows(day)) }
  } else {
    every day: Day { not (@allows(day) and other.allows(day)) }
  }

  claim if succeeds {
    every day: Day, doubt: Doubt, field: Field {
      if @allows(day)
          and other.allows(day)
          and (@is_marked(day, doubt, field) or other.is_marked(day, doubt, field)) {
        result.is_marked(day, doubt, field)
      }
    }
  }

  // Overlapping alternatives give the same pairs many times over, and would multiply at each call.
  Date { alternatives: distinct(@crossed_with(other).alternatives) }
}

// Keeps the first of each, in order.
fn distinct(alternatives: [Alternative]) -> List<Alternative> {
  claim every each in alternatives { result.has(each) }
  claim every each in result { alternatives.has(each) }

  var kept = List<Alternative>(), places = Map<Window, List<Int>>()
  for each in alternatives {
    invariant every _, same_days in places { same_days.all(at => 0 <= at < kept.size) }

    edit same_days = places.get_or_insert(each.window, [])
    if not same_days.any(at => kept[at] == each) {
      same_days.push(kept.size)
      kept.push(each)
    }
  }

  kept
}

// An alternative for each pair of theirs that overlap, even if another pair gives the same.
internal fn Date.crossed_with(self, other: Date) -> Date fails DateError {
  claim if succeeds {
    every day: Day { result.allows(day) == (@allows(day) and other.allows(day)) }
  } else {
    every day: Day { not (@allows(day) and other.allows(day)) }
  }

  claim if succeeds {
    every day: Day, doubt: Doubt, field: Field {
      if @allows(day)
          and other.allows(day)
          and (@is_marked(day, doubt, field) or other.is_marked(day, doubt, field)) {
        result.is_marked(day, doubt, field)
      }
    }
  }

  claim if succeeds {
    @span().has_all(result.span()) and other.span().has_all(result.span())
  }

  alternatives = @alternatives.flat_map(mine => mine.overlaps(other))
  prove every mine in @alternatives {
    every day: Day, mark: Mark {
      if mine.window.has(day)
          and other.allows(day)
          and (mine.marks.has(mark) or has_mark(other.alternatives, day, mark)) {
        has_mark(alternatives, day, mark)
      }
    }
  }

  if alternatives.is_empty() { fail DateError.contradiction }
  Date { alternatives }
}

fn Alternative.overlaps(self, other: Date) -> List<Alternative> {
  claim every day: Day {
    result.any(both => both.window.has(day)) == (@window.has(day) and other.allows(day))
  }

  claim every day: Day, mark: Mark {
    if @window.has(day)
        and other.allows(day)
        and (@marks.has(mark) or has_mark(other.alternatives, day, mark)) {
      has_mark(result, day, mark)
    }
  }

  claim every both in result { both.window.is_trimmed() }
  claim every both in result {
    @window.span.has_all(both.window.span) and other.span().has_all(both.window.span)
  }

  other.alternatives.filter_map(theirs => {
    Alternative {
      window: try @window.overlap(theirs.window).trimmed(),
      marks: @marks.union(theirs.marks),
    }
  })
}

fn has_mark(alternatives: [Alternative], day: Day, mark: Mark) -> Bool {
  alternatives.any(each => each.window.has(day) and each.marks.has(mark))
}

// The same days, with a mark of doubt on the whole date or on one of its fields.
pub fn Date.marked(self, doubt: Doubt, field: Field = :whole) -> Date {
  claim every day: Day { result.allows(day) == @allows(day) }

  claim every day: Day, any_doubt: Doubt, any_field: Field {
    is_new = @allows(day) and any_doubt == doubt and any_field == field
    result.is_marked(day, any_doubt, any_field) == (is_new or @is_marked(day, any_doubt, any_field))
  }

  added = Set.of([Mark { doubt, field }])
  Date {
    alternatives: @alternatives.map(each => Alternative { ..each, marks: each.marks.union(added) }),
  }
}

// Widens each alternative to the whole years from its first to its last, and keeps its marks. An
// open end stays open, since dawn starts a year and dusk ends one.
internal fn Date.in_whole_years(self) -> Date {
  claim result.span().has_all(@span())
  claim every day: Day, other: Day {
    if @allows(day) and other.year == day.year { result.allows(other) }
  }

  claim every day: Day, doubt: Doubt, field: Field {
    if @is_marked(day, doubt, field) { result.is_marked(day, doubt, field) }
  }

  Date {
    alternatives: @alternatives.map(each => {
      Range { first, last } = each.window.span
      span = name.years_span(calendar.year_at(first), calendar.year_at(last))
      Alternative { ..each, window: Window { span } }
    }),
  }
}

pub fn Date.allows(self, day: Day) -> Bool { @alternatives.any(each => each.window.has(day)) }

// Whether some alternative that allows the day has this mark of doubt.
pub fn Date.is_marked(self, day: Day, doubt: Doubt, field: Field = :whole) -> Bool {
  has_mark(@alternatives, day, Mark { doubt, field })
}

// Returns none if there's no limit to how early the date may be.
pub fn Date.earliest(self) -> Day? {
  claim (result is none) == @alternatives.any(each => each.window.span.first == dawn)
  claim if result is some(limit) {
    @allows(limit) and every day: Day {
      if @allows(day) { limit.position() <= day.position() }
    }
  }

  first = @span().first
  if first <= dawn { none } else { calendar.day_at(first) }
}

// Returns none if there's no limit to how late the date may be.
pub fn Date.latest(self) -> Day? {
  claim (result is none) == @alternatives.any(each => each.window.span.last == dusk)
  claim if result is some(limit) {
    @allows(limit) and every day: Day {
      if @allows(day) { day.position() <= limit.position() }
    }
  }

  last = @span().last
  if last >= dusk { none } else { calendar.day_at(last) }
}

// How many days the date may be, or none if there's no end to them.
pub fn Date.day_count(self) -> Int? {
  if @earliest() is none or @latest() is none { none } else { @count_in(window.all_time) }
}

// Alternatives may overlap, but the gaps between them don't, so it's those that are counted.
internal fn Date.count_in(self, range: Range) -> Int {
  whole = Window { span: @span().overlap(range) }
  whole.count() - window.subtract([whole], @windows()).sum(gap => gap.count())
}

// The days that this date allows and the other doesn't, with no marks, or none if there aren't any.
internal fn Date.without(self, other: Date) -> Date? {
  claim every day: Day {
    is_in(result, day) == (@allows(day) and not other.allows(day))
  }

  Date.of_extra_time(window.subtract(@windows(), other.windows()))
}

// Extra time has no marks, and is none if there are no windows.
internal fn Date.of_extra_time(windows: [Window]) -> Date? {
  proved require every each in windows { each.is_trimmed() }
  claim every day: Day { is_in(result, day) == any_has(windows, day) }

  if windows.is_empty() { return none }
  Date { alternatives: windows.map(window => Alternative { window, marks: Set() }) }
}

pub spec fn is_in(date: Date?, day: Day) -> Bool { date is some(days) and days.allows(day) }

// The whole of each alternative that has a day in the range.
internal fn Date.reaching(self, range: Range) -> Date fails DateError {
  claim every day: Day {
    if @allows(day) and range.has(day.position()) { succeeds and result.allows(day) }
  }

  alternatives = @alternatives.filter(each => each.has_a_day_in(range))
  if alternatives.is_empty() { fail DateError.contradiction }
  Date { alternatives }
}

// Merges each alternative that has no day in the range into the smallest around it that has one.
internal fn Date.merged_outside(self, range: Range) -> Date {
  claim every day: Day { result.allows(day) == @allows(day) }
  claim every day: Day, doubt: Doubt, field: Field {
    if @is_marked(day, doubt, field) { result.is_marked(day, doubt, field) }
  }

  claim result.span() == @span()

  if range.has_all(@span()) { return self }
  inside = @alternatives.filter(each => each.has_a_day_in(range))
  outside = @alternatives.filter(each => not each.has_a_day_in(range))
  alternatives = merged_into(inside, outside)
  prove every each in @alternatives { inside.has(each) or outside.has(each) }
  prove every each in @alternatives { alternatives.any(kept => kept.includes(each)) }
  prove every kept in alternatives { @alternatives.any(each => each.window == kept.window) }
  prove every day: Day, mark: Mark {
    if has_mark(@alternatives, day, mark) { has_mark(alternatives, day, mark) }
  }

  Date { alternatives }
}

// Gives the marks of each added alternative to the smallest host that it lies within. Those that
// lie within none go after the hosts.
fn merged_into(hosts: [Alternative], added: [Alternative]) -> List<Alternative> {
  claim every each in hosts { result.any(kept => kept.includes(each)) }
  claim every each in added { result.any(kept => kept.includes(each)) }
  claim every kept in result {
    hosts.any(each => each.window == kept.window) or added.any(each => each.window == kept.window)
  }

  // Outlines are much quicker to compare than windows.
  outlines = hosts.map(each => Outline.of(each.window))
  places = List.filled_by(hosts.size, at => at).sorted_by(at => hosts[at].window.count())
  var kept = copy hosts, left = List<Alternative>()
  for done, each in added {
    invariant every at in 0..hosts.size {
      kept[at].window == hosts[at].window and kept[at].includes(hosts[at])
    }

    invariant every at in 0..done {
      left.has(added[at]) or kept.any(host => host.includes(added[at]))
    }

    outline = Outline.of(each.window)
    if places.first_where(at => outlines[at].has_all(outline)) is some(at)
        and hosts[at].window.has_all(each.window) {
      kept[at].marks.add_all(each.marks)
    } else {
      left.push(each)
    }
  }

  kept + left
}

spec fn Alternative.includes(self, other: Alternative) -> Bool {
  @window.includes(other.window) and every mark: Mark {
    if other.marks.has(mark) { @marks.has(mark) }
  }
}

fn Alternative.has_a_day_in(self, range: Range) -> Bool {
  @window.overlap(Window { span: range }).first_day() is not none
}

// Whether this date allows every day that the other does, with at least the same marks.
internal fn Date.has_all(self, other: Date) -> Bool {
  // Callers panic if this is false, so it mustn't ask for any more than they promise.
  claim result == @includes(other)

  // A day has a mark if any alternative gives it one, so each mark is looked at by itself.
  window.are_within(other.windows(), @windows())
    and other.all_marks()
      .all(mark => window.are_within(other.windows_with(mark), @windows_with(mark)))
}

internal spec fn Date.includes(self, other: Date) -> Bool {
  every day: Day {
    if other.allows(day) { @allows(day) }
  }
    and every day: Day, doubt: Doubt, field: Field {
      if other.is_marked(day, doubt, field) { @is_marked(day, doubt, field) }
    }
}

internal fn Date.span(self) -> Range {
  claim dawn <= result.first <= result.last <= dusk
  claim every each in @alternatives { result.has_all(each.window.span) }
  claim @alternatives.any(each => each.window.span.first == result.first)
  claim @alternatives.any(each => each.window.span.last == result.last)
  claim every day: Day {
    if @allows(day) { result.has(day.position()) }
  }

  var span = @alternatives[0].window.span
  for each in @alternatives {
    span.first = min(span.first, each.window.span.first)
    span.last = max(span.last, each.window.span.last)
  }

  span
}

internal fn Date.windows(self) -> List<Window> {
  claim every day: Day { any_has(result, day) == @allows(day) }

  @alternatives.map(each => each.window)
}

fn Date.windows_with(self, mark: Mark) -> List<Window> {
  claim every day: Day { any_has(result, day) == has_mark(@alternatives, day, mark) }

  @alternatives.filter(each => each.marks.has(mark)).map(each => each.window)
}

internal fn Date.all_marks(self) -> Set<Mark> {
  claim every mark: Mark {
    result.has(mark) == @alternatives.any(each => each.marks.has(mark))
  }

  var marks = Set<Mark>()
  for each in @alternatives { marks.add_all(each.marks) }
  marks
}

// Returns none if the window has no day.
internal fn Alternative.trimmed(window: Window, marks: Set<Mark>) -> Alternative? {
  Alternative { window: try window.trimmed(), marks }
}

// There has to be at least one.
internal fn Date.of_alternatives(take alternatives: List<Alternative>) -> Date {
  proved require every each in alternatives { each.window.is_trimmed() }

  Date { alternatives }
}
