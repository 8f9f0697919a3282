// Words a period whose start and end are both uncertain. It may start on any day that its start
// allows, and end on that day or any later one that its end allows.
part of style

// One end of a period's wording.
pub data EndWording {
  text: Text,

  // Every day that this end's text admits when it's read alone.
  admitted: Date,

  // The days on which the whole text lets this end fall and the description doesn't, if any.
  extra: Date?,
}

pub data PeriodWording {
  text: Text,
  key: Int,
  start: EndWording,
  end: EndWording,

  // False if another pair of phrases may add less time, because the search stopped early or whole
  // years brought back one that was ruled out.
  is_surely_tightest: Bool,
}

// Fails with :contradiction if the period would have to end before it starts.
pub fn Style.describe_period(self, start: Date, end: Date) -> PeriodWording fails DateError {
  // It's refused only if there's no such period, and otherwise none is left out.
  claim every first: Day, last: Day {
    if is_period(start, end, first, last) {
      succeeds and result.start.admitted.allows(first) and result.end.admitted.allows(last)
    }
  }

  claim if succeeds and @mode == :exact {
    every first: Day, last: Day {
      if is_period(result.start.admitted, result.end.admitted, first, last) {
        is_period(start, end, first, last)
      }
    }
  }

  claim if start.earliest() is some(first)
      and end.latest() is some(last)
      and last.position() < first.position() {
    fails
  }

  // Each end keeps its marks, and takes on the other's if it leaves out a day on that one's word.
  claim if succeeds {
    every day: Day {
      if can_start(start, end, day) { keeps_marks(result.start.admitted, start, end, day) }
    }
  }

  claim if succeeds {
    every day: Day {
      if can_end(start, end, day) { keeps_marks(result.end.admitted, end, start, day) }
    }
  }

  // An end's extra time is where the words let it fall and the description doesn't.
  claim if succeeds {
    every day: Day {
      is_in(result.start.extra, day)
        == (can_start(result.start.admitted, result.end.admitted, day)
          and not can_start(start, end, day))
    }
  }

  claim if succeeds {
    every day: Day {
      is_in(result.end.extra, day)
        == (can_end(result.start.admitted, result.end.admitted, day)
          and not can_end(start, end, day))
    }
  }

  claim if succeeds
      and (@mode == :exact or (result.start.extra is none and result.end.extra is none)) {
    result.is_surely_tightest
  }

  claim if succeeds { key.is_placed(result.key, start.span(), end.span()) }

  if @years_only {
    wording = @period_in_years(start, end)
    if @mode == :conventional or not wording.has_extra() { return wording }
  }

  @period_in_full(start, end)
}

fn Style.period_in_full(self, start: Date, end: Date) -> PeriodWording fails DateError {
  claim if succeeds { result.keeps_marks_of(start, end) }

  (first, last) = (End(:start, start, end), End(:end, end, start))
  (from, to) = @phrases_for_ends(first, last)
  measured(
    english.period(from.terms, to.terms, @words),
    from: from.admitted,
    to: to.admitted,
    starts: first.possible,
    ends: last.possible,
    is_sure: from.is_surely_tightest and to.is_surely_tightest,
  )
}

// Only the phrases come from the whole years. The rest goes by the period as it was given.
fn Style.period_in_years(self, start: Date, end: Date) -> PeriodWording fails DateError {
  claim if succeeds { result.keeps_marks_of(start, end) }

  (starts, ends) = (Side.start.possible_days(start, end), Side.end.possible_days(end, start))
  (start_years, end_years) = (start.in_whole_years(), end.in_whole_years())
  wording = @period_in_full(start_years, end_years)
  proof widening_keeps_marks(wording, start, end, start_years, end_years)

  // What's beyond an end's possible days matters only if it may have stretched the phrase.
  bases: [Basis] = if wording.has_extra() { [:possible, :remaining] } else { [:possible] }
  is_sure = wording.is_surely_tightest
    and not brings_back_a_year(start, start_years, until(end), bases)
    and not brings_back_a_year(end, end_years, since(start), bases)

  PeriodWording { text, start: from, end: to, .. } = take wording
  texts = PeriodTexts { whole: text, start: take from.text, end: take to.text }
  measured(texts, from.admitted, to.admitted, starts, ends, is_sure)
}

// Whether widening leaves an end a year that its limit ruled out, which a tighter phrase might
// omit. It's cautious, since each widened alternative has to lie within the years of a single given
// one.
fn brings_back_a_year(given: Date, widened: Date, limit: Range, bases: [Basis]) -> Bool {
  bases.any(basis => {
    real = years_left(given, limit, basis)
    years_left(widened, name.whole_years(limit), basis)
      .any(years => not real.any(each => each.has_all(years)))
  })
}

// The whole years of what's left of each alternative that has a day within the limit.
fn years_left(date: Date, limit: Range, basis: Basis) -> List<Range> {
  date.windows().filter_map(whole => {
    possible = try whole.overlap(Window { span: limit }).trimmed()
    name.whole_years(if basis == :possible { possible.span } else { whole.span })
  })
}

// Adds the key and the extra time, given the days on which the period can really start and end. An
// answer with no extra time is always sure.
fn measured(
  take texts: PeriodTexts,
  take from: Date,
  take to: Date,
  starts: Date,
  ends: Date,
  is_sure: Bool,
) -> PeriodWording fails DateError {
  claim every first: Day, last: Day {
    if is_period(old from, old to, first, last) { succeeds }
  }

  claim if succeeds {
    identical(result.start.admitted, old from) and identical(result.end.admitted, old to)
  }

  claim if succeeds {
    every day: Day {
      is_in(result.start.extra, day)
          == (can_start(old from, old to, day) and not starts.allows(day))
        and is_in(result.end.extra, day)
          == (can_end(old from, old to, day) and not ends.allows(day))
    }
  }

  claim if succeeds { result.key == key.of_period(starts, ends) }
  claim if succeeds {
    result.is_surely_tightest == (is_sure or not result.has_extra())
  }

  early = Side.start.possible_days(from, to).without(starts)
  late = Side.end.possible_days(to, from).without(ends)
  PeriodWording {
    text: texts.whole,
    key: key.of_period(starts, ends),
    is_surely_tightest: is_sure or (early is none and late is none),
    start: EndWording { text: texts.start, admitted: from, extra: early },
    end: EndWording { text: texts.end, admitted: to, extra: late },
  }
}

fn PeriodWording.has_extra(self) -> Bool { @start.extra is not none or @end.extra is not none }

fn Style.phrases_for_ends(self, start: End, end: End) -> (Phrase, Phrase) {
  claim covers(result.0.admitted, start) and covers(result.1.admitted, end)
  claim if @mode == :exact { adds_nothing(result.0.admitted, start) }
  claim if @mode == :exact { adds_nothing(result.1.admitted, end) }
  claim if @mode == :exact { result.0.is_surely_tightest and result.1.is_surely_tightest }

  if @mode == :exact {
    return (@phrase_for(start.first_choice()), @phrase_for(end.first_choice()))
  }

  var searcher = Searcher(@words, @max_names)
  (from, to) = pairing.tightest_pair(start, end, edit searcher)
  (
    checked(from.terms, start.date(from.basis), searcher.stopped_early),
    checked(to.terms, end.date(to.basis), searcher.stopped_early),
  )
}

spec fn covers(admitted: Date, end: End) -> Bool {
  admitted.includes(end.remaining) or admitted.includes(end.possible)
}

spec fn adds_nothing(admitted: Date, end: End) -> Bool {
  every day: Day {
    if admitted.allows(day) { end.remaining.allows(day) or end.possible.allows(day) }
  }
}

// Fails just when describe_period would, without the work of wording the period.
internal fn check_period(start: Date, end: Date) fails DateError {
  claim every first: Day, last: Day {
    if is_period(start, end, first, last) { succeeds }
  }

  claim if is_before(end.latest(), start.earliest()) { fails }

  _ = Side.start.possible_days(start, end)
  _ = Side.end.possible_days(end, start)
}

pub spec fn is_period(start: Date, end: Date, first: Day, last: Day) -> Bool {
  start.allows(first) and end.allows(last) and first.position() <= last.position()
}

spec fn PeriodWording.keeps_marks_of(self, start: Date, end: Date) -> Bool {
  every day: Day {
    if can_start(start, end, day) { keeps_marks(@start.admitted, start, end, day) }
  }
    and every day: Day {
      if can_end(start, end, day) { keeps_marks(@end.admitted, end, start, day) }
    }
}

proof fn widening_keeps_marks(
  wording: PeriodWording,
  start: Date,
  end: Date,
  wide_start: Date,
  wide_end: Date,
) {
  require wide_start.includes(start) and wide_start.span().has_all(start.span())
  require wide_end.includes(end) and wide_end.span().has_all(end.span())
  require wording.keeps_marks_of(wide_start, wide_end)

  claim wording.keeps_marks_of(start, end)
}
