// Words a period whose start and end are both uncertain. It may start on any day that its start
// allows, and end on that day or any later one that its end allows.
part of style

// One end of a period's wording.
pub data EndWording {
  text: Text,

  // Every day that this end's text admits when it's read alone.
  admitted: Date,

  // The days on which the whole text lets this end fall and the description doesn't, if any.
  extra: Date?,
}

pub data PeriodWording {
  text: Text,
  key: Int,
  start: EndWording,
  end: EndWording,

  // False if another pair of phrases may add less time, because the search stopped early or whole
  // years brought back one that was ruled out.
  is_surely_tightest: Bool,
}

// Fails with :contradiction if the period would have to end before it starts.
pub fn Style.describe_period(self, start: Date, end: Date) -> PeriodWording fails DateError {
  // It's refused only if there's no such period, and otherwise none is left out.
  claim every first: Day, last: Day {
    if is_period(start, end, first, last) {
      succeeds and result.start.admitted.allows(first) and result.end.admitted.allows(last)
    }
  }

  claim if succeeds and @mode == :exact {
    every first: Day, last: Day {
      if is_period(result.start.admitted, result.end.admitted, first, last) {
        is_period(start, end, first, last)
      }
    }
  }

  claim if start.earliest() is some(first)
      and end.latest() is some(last)
      and last.position() < first.position() {
    fails
  }

  // Each end keeps its marks, and takes on the other's if it leaves out a day on that one's word.
  claim if succeeds {
    every day: Day {
      if can_start(start, end, day) { keeps_marks(result.start.admitted, start, end, day) }
    }
  }

  claim if succeeds {
    every day: Day {
      if can_end(start, end, day) { keeps_marks(result.end.admitted, end, start, day) }
    }
  }

  // An end's extra time is where the words let it fall and the description doesn't.
  claim if succeeds {
    every day: Day {
      is_in(result.start.extra, day)
        == (can_start(result.start.admitted, result.end.admitted, day)
          and not can_start(start, end, day))
    }
  }

  claim if succeeds {
    every day: Day {
      is_in(result.end.extra, day)
        == (can_end(result.start.admitted, result.end.admitted, day)
          and not can_end(start, end, day))
    }
  }

  claim if succeeds
      and (@mode == :exact or (result.start.extra is none and result.end.extra is none)) {
    result.is_surely_tightest
  }

  claim if succeeds { key.is_placed(result.key, start.span(), end.span()) }

  if @years_only {
    wording = @period_in_years(start, end)
    is_exact = wording.start.extra is none and wording.end.extra is none
    if @mode == :conventional or is_exact { return wording }
  }

  @period_in_full(start, end)
}

// Only the phrases come from the whole years. The rest goes by the period as it was given.
fn Style.period_in_years(self, start: Date, end: Date) -> PeriodWording fails DateError {
  claim if succeeds { result.keeps_marks_of(start, end) }

  starts = no_later_than(start, end)
  ends = no_earlier_than(end, start)
  (start_years, end_years) = (start.in_whole_years(), end.in_whole_years())
  wording = @period_in_full(start_years, end_years)
  proof widening_keeps_marks(wording, start, end, start_years, end_years)
  PeriodWording { text, start: from, end: to, is_surely_tightest, .. } = take wording
  early = no_later_than(from.admitted, to.admitted).without(starts)
  late = no_earlier_than(to.admitted, from.admitted).without(ends)

  // Widening can bring back a year that the other end ruled out, which a tighter phrase would omit.
  has_same_years = is_within_years_of(no_later_than(start_years, end_years), starts)
    and is_within_years_of(no_earlier_than(end_years, start_years), ends)

  // Even if that year was possible anyway, the rest of its alternative can stretch an end's bounds.
  may_be_stretched = (from.extra is not none or to.extra is not none)
    and not (has_same_reach(start, pairing.until(end), pairing.until(end_years))
      and has_same_reach(end, pairing.since(start), pairing.since(start_years)))
  PeriodWording {
    text,
    key: key.of_period(starts, ends),
    is_surely_tightest: (early is none and late is none)
      or (is_surely_tightest and has_same_years and not may_be_stretched),
    start: EndWording { ..from, extra: early },
    end: EndWording { ..to, extra: late },
  }
}

// Whether each alternative that whole years let in lies within the years of one that's possible.
fn has_same_reach(date: Date, possible: Range, widened: Range) -> Bool fails DateError {
  claim every day: Day {
    if date.allows(day) and possible.has(day.position()) and widened.has(day.position()) {
      succeeds
    }
  }

  is_within_years_of(ruled_out.reaching(date, widened), ruled_out.reaching(date, possible))
}

// Whether each of the date's alternatives lies within the years of one of the other's.
fn is_within_years_of(date: Date, other: Date) -> Bool {
  years = other.in_whole_years().windows()
  date.windows().all(each => years.any(whole => whole.span.has_all(each.span)))
}

fn Style.period_in_full(self, start: Date, end: Date) -> PeriodWording fails DateError {
  claim if succeeds { result.keeps_marks_of(start, end) }

  // An alternative that's ruled out leaves its marks with any that it lies within.
  merged_start = ruled_out.merged_outside(start, pairing.until(end))
  merged_end = ruled_out.merged_outside(end, pairing.since(start))
  starts = no_later_than(merged_start, end)
  ends = no_earlier_than(merged_end, start)
  given_start = without_ruled_out(merged_start, pairing.until(end), end)
  given_end = without_ruled_out(merged_end, pairing.since(start), start)
  (from, to) = @phrases_for_ends(
    End {
      given: given_start,
      possible: starts,
      is_merged: merged_start.alternatives.size < start.alternatives.size,
      has_dropped: given_start.alternatives.size < merged_start.alternatives.size,
    },
    End {
      given: given_end,
      possible: ends,
      is_merged: merged_end.alternatives.size < end.alternatives.size,
      has_dropped: given_end.alternatives.size < merged_end.alternatives.size,
    },
  )
  proof either_keeps_marks(from.admitted, merged_start, given_start, starts, end)
  proof either_keeps_marks(to.admitted, merged_end, given_end, ends, start)
  early = no_later_than(from.admitted, to.admitted).without(starts)
  late = no_earlier_than(to.admitted, from.admitted).without(ends)
  texts = english.period(from.terms, to.terms, @words)
  PeriodWording {
    text: texts.whole,
    key: key.of_period(starts, ends),
    is_surely_tightest: (early is none and late is none)
      or (from.is_surely_tightest and to.is_surely_tightest),
    start: EndWording { text: texts.start, admitted: from.admitted, extra: early },
    end: EndWording { text: texts.end, admitted: to.admitted, extra: late },
  }
}

// Drops the alternatives that have no possible day, and leaves the rest whole. Dropping one relies
// on the other end, so the rest then take on its marks.
fn without_ruled_out(date: Date, possible: Range, other_end: Date) -> Date fails DateError {
  claim every day: Day {
    if date.allows(day) and possible.has(day.position()) {
      succeeds and result.allows(day) and keeps_marks(result, date, other_end, day)
    }
  }

  claim if succeeds {
    every day: Day {
      if result.allows(day) { date.allows(day) }
    }
  }

  kept = ruled_out.reaching(date, possible)
  if kept.alternatives.size == date.alternatives.size { return date }
  kept.crossed_with(Date.of_span(window.all_time, marks_from: other_end))
}

// Fails just when describe_period would, without the work of wording the period.
internal fn check_period(start: Date, end: Date) fails DateError {
  claim every first: Day, last: Day {
    if is_period(start, end, first, last) { succeeds }
  }

  claim if is_before(end.latest(), start.earliest()) { fails }

  _ = no_later_than(start, end)
  _ = no_earlier_than(end, start)
}

pub spec fn is_period(start: Date, end: Date, first: Day, last: Day) -> Bool {
  start.allows(first) and end.allows(last) and first.position() <= last.position()
}

// An end's latest day is one that it allows, so some period does start on such a day.
pub spec fn can_start(start: Date, end: Date, day: Day) -> Bool {
  start.allows(day) and not (end.latest() is some(last) and last.position() < day.position())
}

pub spec fn can_end(start: Date, end: Date, day: Day) -> Bool {
  end.allows(day) and not (start.earliest() is some(first) and day.position() < first.position())
}

// The day has its own marks. If the wording leaves out a day that was given, it has the other
// end's.
spec fn keeps_marks(admitted: Date, given: Date, other_end: Date, day: Day) -> Bool {
  every doubt: Doubt, field: Field {
    if given.is_marked(day, doubt, field) { admitted.is_marked(day, doubt, field) }
  }
    and every left_out: Day, source: Day, doubt: Doubt, field: Field {
      if given.allows(left_out)
          and not admitted.allows(left_out)
          and other_end.is_marked(source, doubt, field) {
        admitted.is_marked(day, doubt, field)
      }
    }
}

spec fn PeriodWording.keeps_marks_of(self, start: Date, end: Date) -> Bool {
  every day: Day {
    if can_start(start, end, day) { keeps_marks(@start.admitted, start, end, day) }
  }
    and every day: Day {
      if can_end(start, end, day) { keeps_marks(@end.admitted, end, start, day) }
    }
}

proof fn widening_keeps_marks(
  wording: PeriodWording,
  start: Date,
  end: Date,
  wide_start: Date,
  wide_end: Date,
) {
  require wide_start.includes(start) and wide_start.span().has_all(start.span())
  require wide_end.includes(end) and wide_end.span().has_all(end.span())
  require wording.keeps_marks_of(wide_start, wide_end)

  claim wording.keeps_marks_of(start, end)
}

spec fn adds_nothing(admitted: Date, end: End) -> Bool {
  every day: Day {
    if admitted.allows(day) { end.given.allows(day) or end.possible.allows(day) }
  }
}

// Either way of wording an end keeps its marks.
proof fn either_keeps_marks(
  admitted: Date,
  given: Date,
  listed: Date,
  possible: Date,
  other_end: Date,
) {
  require admitted.includes(listed) or admitted.includes(possible)
  require every day: Day {
    if possible.allows(day) { keeps_marks(listed, given, other_end, day) }
  }

  require possible.has_marks_of(other_end)
  require every day: Day, doubt: Doubt, field: Field {
    if possible.allows(day) and given.is_marked(day, doubt, field) {
      possible.is_marked(day, doubt, field)
    }
  }

  claim every day: Day {
    if possible.allows(day) { keeps_marks(admitted, given, other_end, day) }
  }
}

fn Style.phrases_for_ends(self, start: End, end: End) -> (Phrase, Phrase) {
  claim result.0.admitted.includes(start.given) or result.0.admitted.includes(start.possible)
  claim result.1.admitted.includes(end.given) or result.1.admitted.includes(end.possible)
  claim if @mode == :exact { adds_nothing(result.0.admitted, start) }
  claim if @mode == :exact { adds_nothing(result.1.admitted, end) }
  claim if @mode == :exact { result.0.is_surely_tightest and result.1.is_surely_tightest }

  if @mode == :exact {
    return (
      @phrase_for(start.date(start.has_dropped or start.is_merged)),
      @phrase_for(end.date(end.has_dropped or end.is_merged)),
    )
  }

  var searcher = Searcher { words: @words, max_names: @max_names }
  (from, to) = pairing.tightest_pair(start, end, edit searcher)
  (
    checked(from.terms, start.date(from.is_narrowed), searcher.stopped_early),
    checked(to.terms, end.date(to.is_narrowed), searcher.stopped_early),
  )
}

// What's ruled out by a doubtful end is only doubtfully ruled out, so these pass its marks on.
fn no_later_than(start: Date, end: Date) -> Date fails DateError {
  claim every day: Day {
    (succeeds and result.allows(day)) == can_start(start, end, day)
  }

  claim if succeeds {
    start.span().has_all(result.span()) and result.span().last <= end.span().last
  }

  claim if succeeds and start.span().first > dawn { result.span().first == start.span().first }
  claim if succeeds { result.has_marks_of(end) }
  claim if succeeds {
    every day: Day, doubt: Doubt, field: Field {
      if result.allows(day) and start.is_marked(day, doubt, field) {
        result.is_marked(day, doubt, field)
      }
    }
  }

  starts = start.crossed_with(Date.of_span(pairing.until(end), marks_from: end))
  prove if start.span().first > dawn {
    start.earliest() is some(first)
      and first.position() == start.span().first
      and starts.allows(first)
  }

  starts
}

fn no_earlier_than(end: Date, start: Date) -> Date fails DateError {
  claim every day: Day {
    (succeeds and result.allows(day)) == can_end(start, end, day)
  }

  claim if succeeds { result.has_marks_of(start) }
  claim if succeeds {
    every day: Day, doubt: Doubt, field: Field {
      if result.allows(day) and end.is_marked(day, doubt, field) {
        result.is_marked(day, doubt, field)
      }
    }
  }

  end.crossed_with(Date.of_span(pairing.since(start), marks_from: start))
}
