// What a date is made of, and what the rest of the package does with one.
part of date

// The window is trimmed, so it has at least one day.
internal data Alternative { window: Window, marks: Set<Mark> }
  where dawn <= window.span.first <= window.span.last <= dusk

// Returns none if the window has no day.
internal fn Alternative.trimmed(window: Window, marks: Set<Mark>) -> Alternative? {
  Alternative { window: try window.trimmed(), marks }
}

internal spec fn Alternative.includes(self, other: Alternative) -> Bool {
  @window.includes(other.window) and every mark: Mark {
    if other.marks.has(mark) { @marks.has(mark) }
  }
}

// There has to be at least one.
internal fn Date.of_alternatives(take alternatives: List<Alternative>) -> Date {
  proved require every each in alternatives { each.window.is_trimmed() }

  Date { alternatives }
}

// Every day of the span. One that's worked out from a doubtful bound is as doubtful as the bound.
internal fn Date.of_span(span: Range, marks_from: Date) -> Date fails DateError {
  claim if succeeds {
    result.has_marks_of(marks_from) and span.has_all(result.span())
  }

  days = Alternative.trimmed(Window { span }, marks_from.all_marks())
  Date { alternatives: [days else fail DateError.contradiction] }
}

// Extra time has no marks, and is none if there are no windows.
internal fn Date.of_extra_time(windows: [Window]) -> Date? {
  proved require every each in windows { each.is_trimmed() }
  claim every day: Day { is_in(result, day) == any_has(windows, day) }

  if windows.is_empty() { return none }
  Date { alternatives: windows.map(window => Alternative { window, marks: Set() }) }
}

pub spec fn is_in(date: Date?, day: Day) -> Bool { date is some(days) and days.allows(day) }

internal fn Date.span(self) -> Range {
  claim dawn <= result.first <= result.last <= dusk
  claim every each in @alternatives { result.has_all(each.window.span) }
  claim @alternatives.any(each => each.window.span.first == result.first)
  claim @alternatives.any(each => each.window.span.last == result.last)
  claim every day: Day {
    if @allows(day) { result.has(day.position()) }
  }

  var span = @alternatives[0].window.span
  for each in @alternatives {
    span.first = min(span.first, each.window.span.first)
    span.last = max(span.last, each.window.span.last)
  }

  span
}

internal fn Date.windows(self) -> List<Window> {
  claim every day: Day { any_has(result, day) == @allows(day) }

  @alternatives.map(each => each.window)
}

fn Date.windows_with(self, mark: Mark) -> List<Window> {
  claim every day: Day { any_has(result, day) == has_mark(@alternatives, day, mark) }

  @alternatives.filter(each => each.marks.has(mark)).map(each => each.window)
}

internal fn Date.all_marks(self) -> Set<Mark> {
  claim every mark: Mark {
    result.has(mark) == @alternatives.any(each => each.marks.has(mark))
  }

  var marks = Set<Mark>()
  for each in @alternatives { marks.add_all(each.marks) }
  marks
}

// Alternatives may overlap, but the gaps between them don't, so it's those that are counted.
internal fn Date.count_in(self, range: Range) -> Int {
  whole = Window { span: @span().overlap(range) }
  whole.count() - window.subtract([whole], @windows()).sum(gap => gap.count())
}

// The days that this date allows and the other doesn't, with no marks, or none if there aren't any.
internal fn Date.without(self, other: Date) -> Date? {
  claim every day: Day {
    is_in(result, day) == (@allows(day) and not other.allows(day))
  }

  Date.of_extra_time(window.subtract(@windows(), other.windows()))
}

// Whether this date allows every day that the other does, with at least the same marks.
internal fn Date.has_all(self, other: Date) -> Bool {
  // Callers panic if this is false, so it mustn't ask for any more than they promise.
  claim result == @includes(other)

  // A day has a mark if any alternative gives it one, so each mark is looked at by itself.
  window.are_within(other.windows(), @windows())
    and other.all_marks()
      .all(mark => window.are_within(other.windows_with(mark), @windows_with(mark)))
}

internal spec fn Date.includes(self, other: Date) -> Bool {
  every day: Day {
    if other.allows(day) { @allows(day) }
  }
    and every day: Day, doubt: Doubt, field: Field {
      if other.is_marked(day, doubt, field) { @is_marked(day, doubt, field) }
    }
}

// Keeps the first of each, in order.
fn distinct(alternatives: [Alternative]) -> List<Alternative> {
  claim every each in alternatives { result.has(each) }
  claim every each in result { alternatives.has(each) }

  var kept = List<Alternative>(), places = Map<Window, List<Int>>()
  for each in alternatives {
    invariant every _, same_days in places { same_days.all(at => 0 <= at < kept.size) }

    edit same_days = places.get_or_insert(each.window, [])
    if not same_days.any(at => kept[at] == each) {
      same_days.push(kept.size)
      kept.push(each)
    }
  }

  kept
}

// An alternative for each pair of theirs that overlap, even if another pair gives the same.
internal fn Date.crossed_with(self, other: Date) -> Date fails DateError {
  claim if succeeds {
    every day: Day { result.allows(day) == (@allows(day) and other.allows(day)) }
  } else {
    every day: Day { not (@allows(day) and other.allows(day)) }
  }

  claim if succeeds {
    every day: Day, doubt: Doubt, field: Field {
      if @allows(day)
          and other.allows(day)
          and (@is_marked(day, doubt, field) or other.is_marked(day, doubt, field)) {
        result.is_marked(day, doubt, field)
      }
    }
  }

  claim if succeeds {
    @span().has_all(result.span()) and other.span().has_all(result.span())
  }

  alternatives = @alternatives.flat_map(mine => mine.overlaps(other))
  prove every mine in @alternatives {
    every day: Day, mark: Mark {
      if mine.window.has(day)
          and other.allows(day)
          and (mine.marks.has(mark) or has_mark(other.alternatives, day, mark)) {
        has_mark(alternatives, day, mark)
      }
    }
  }

  if alternatives.is_empty() { fail DateError.contradiction }
  Date { alternatives }
}

fn Alternative.overlaps(self, other: Date) -> List<Alternative> {
  claim every day: Day {
    result.any(both => both.window.has(day)) == (@window.has(day) and other.allows(day))
  }

  claim every day: Day, mark: Mark {
    if @window.has(day)
        and other.allows(day)
        and (@marks.has(mark) or has_mark(other.alternatives, day, mark)) {
      has_mark(result, day, mark)
    }
  }

  claim every both in result { both.window.is_trimmed() }
  claim every both in result {
    @window.span.has_all(both.window.span) and other.span().has_all(both.window.span)
  }

  other.alternatives.filter_map(theirs => {
    Alternative {
      window: try @window.overlap(theirs.window).trimmed(),
      marks: @marks.union(theirs.marks),
    }
  })
}

internal fn has_mark(alternatives: [Alternative], day: Day, mark: Mark) -> Bool {
  alternatives.any(each => each.window.has(day) and each.marks.has(mark))
}

// Widens each alternative to the whole years from its first to its last, and keeps its marks.
internal fn Date.in_whole_years(self) -> Date {
  claim result.span().has_all(@span())
  claim every day: Day, other: Day {
    if @allows(day) and other.year == day.year { result.allows(other) }
  }

  claim every day: Day, doubt: Doubt, field: Field {
    if @is_marked(day, doubt, field) { result.is_marked(day, doubt, field) }
  }

  Date {
    alternatives: @alternatives.map(each => {
      Alternative { ..each, window: Window { span: name.whole_years(each.window.span) } }
    }),
  }
}
