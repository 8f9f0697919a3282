// Finds the tightest terms for one set of days.
import ./calendar { Day }
import ./date { Mark }
import ./month_run { MonthRun, calendar_year }
import ./name { Name }
import ./outline { Outline }
import ./term { Pattern, Stretch, Term }
import ./vocabulary { Vocabulary }
import ./window { Range, Window, only }

// A pattern in one stretch, or in two neighboring names of one kind. It admits size days.
internal data Cover { pattern: Pattern, stretches: List<Stretch>, size: Int }

// Returns the covers that are worth trying, tightest first. A looser one can make the tighter
// phrase, if the days that it adds are admitted by another cover anyway. Where no names reach, it
// returns covers with bounds, so the list is never empty.
internal fn useful_covers(outline: Outline, words: Vocabulary, allows_pairs: Bool) -> List<Cover> {
  patterns = patterns_for(outline, words)
  var left = named_covers(outline, patterns, words)
  left.retain(cover => allows_pairs or cover.names() == 1)
  if left.is_empty() {
    left = patterns.map(pattern => bounded_cover(outline, pattern))
  }

  var useful = List<Cover>()
  while left.find_min_by(cover => cover.rank()) is some(at) {
    decreases left.size

    best = left.remove(at)
    left.retain(cover => not best.can_replace(cover))
    useful.push(best)
  }

  useful
}

// Whether any phrase is at least as good with this cover in place of the other.
internal fn Cover.can_replace(self, other: Cover) -> Bool {
  if @names() > other.names() or (other.pattern.is_plain() and not @pattern.is_plain()) {
    return false
  }

  if other.pattern.is_plain() and other.span().has_all(@span()) { return true }
  theirs = other.windows()
  @windows().sum(mine => theirs.sum(each => each.overlap(mine).count())) == @size
}

// Returns a cover that admits just the window's days, with names if any do. The window has to be
// trimmed.
internal fn exact_cover(days: Window, words: Vocabulary) -> Cover {
  outline = Outline.of(days)
  own_months = MonthRun { first: days.months.first, last: days.months.last }
  patterns = patterns_for(outline, words) + [Pattern { months: own_months, days: days.days }]
  named = named_covers(outline, patterns, words).sorted_by(cover => cover.names())
  (named + patterns.map(pattern => bounded_cover(outline, pattern))).min_by(cover => cover.rank())
    else panic("the window's own pattern always fits")
}

// "March 1923" is better than "March of 1923", though they admit the same days.
fn Cover.rank(self) -> (Int, Bool, Bool) { (@size, @pattern.has_days(), @pattern.has_months()) }

// Bounds count as one name.
internal fn Cover.names(self) -> Int { @stretches.size }

internal fn Cover.span(self) -> Range { joint_span(@stretches) }

// These don't overlap.
internal fn Cover.windows(self) -> List<Window> { @pattern.windows(@span()) }

internal fn Cover.terms(self, marks: Set<Mark>) -> List<Term> {
  @stretches.map(stretch => Term { pattern: @pattern, stretch, marks })
}

internal fn Cover.fits(self, outline: Outline) -> Bool {
  @span().has_all(outline.span) and outline.fits(@pattern)
}

fn Cover.of(pattern: Pattern, take stretches: List<Stretch>) -> Cover {
  Cover { pattern, size: pattern.count(joint_span(stretches)), stretches }
}

// The names of a pair touch, so there's no gap in this.
fn joint_span(stretches: [Stretch]) -> Range {
  Range { first: stretches[0].span().first, last: stretches[stretches.size - 1].span().last }
}

// Every conventional pattern that all of the outline's days fit.
internal fn patterns_for(outline: Outline, words: Vocabulary) -> List<Pattern> {
  var month_choices: List<MonthRun> = [calendar_year]
  for each in words.definitions {
    // A season of all twelve months, such as a fiscal year, names a stretch but rules out no month.
    if each.meaning is :season(run) and not run.has_every_month() and outline.fits_months(run) {
      month_choices.push(run)
    }
  }

  if outline.only_month() is some(month) {
    month_choices.push_unique(MonthRun.single(month))
  } else if outline.span == window.all_time and month_choices.size == 1 {
    // If the months are all that's known, any run of them says more than "an unknown date".
    month_choices.extend(outline.month_runs())
  }

  var patterns = List<Pattern>()
  for months in month_choices {
    patterns.push(Pattern { months })
    if outline.only_day() is some(day) { patterns.push(Pattern { months, days: only(day) }) }
    if not months.is_single() { continue }
    for each in words.definitions {
      if each.meaning is :part_of_month(days) and outline.fits_days(days) {
        patterns.push(Pattern { months, days })
      }
    }
  }

  patterns
}

fn named_covers(outline: Outline, patterns: [Pattern], words: Vocabulary) -> List<Cover> {
  first = outline.first_day() else return []
  last = outline.last_day() else return []
  endings = name.names_around(last, words)

  var covers = List<Cover>()
  for start in name.names_around(first, words) {
    var runs = List<List<Stretch>>()
    if start.span.has(last.position()) {
      runs.push([:named(start)])
    } else {
      for end in endings {
        if make_a_pair(start, end) and not end.span.has(first.position()) {
          runs.push([:named(start), :named(end)])
        }
      }
    }

    for pattern in patterns {
      if can_repeat_in(pattern, start) {
        for run in runs { covers.push(Cover.of(pattern, run)) }
      }
    }
  }

  covers
}

// Two whole centuries are no pair: for 1890 to 1960, the bounds say much more in as few words.
fn make_a_pair(start: Name, end: Name) -> Bool {
  if start.kind != end.kind or start.kind == :century { return false }
  Window { span: Range { first: start.span.last + 1, last: end.span.first - 1 } }.count() == 0
}

// A month needs whole years to repeat in, and a day of the month needs whole months.
fn can_repeat_in(pattern: Pattern, stretch: Name) -> Bool {
  match stretch.kind.grain {
    :years => true
    :months => not pattern.has_months()
    :days => pattern.is_plain()
  }
}

fn bounded_cover(outline: Outline, pattern: Pattern) -> Cover {
  first = outline.first_day().map(day => {
    coarsest_bound(day, outline.span.last, pattern, span => Range {
      ..span,
      last: day.position() - 1,
    })
  })

  last = outline.last_day().map(day => {
    coarsest_bound(day, outline.span.first, pattern, span => Range {
      ..span,
      first: day.position() + 1,
    })
  })

  Cover.of(pattern, [:bounds(first, last)])
}

// A bound states a month or a day only if leaving it off would admit more days, or would swallow
// the other end, as in "between June and 9 June". Given the span of a year or a month, overhang
// returns the part of it that's past the bound.
fn coarsest_bound(
  day: Day,
  other_end: Int,
  pattern: Pattern,
  overhang: fn(Range) -> Range,
) -> Name {
  for rounded in [name.year_name(day), name.month_name(day)] {
    if not rounded.span.has(other_end) and pattern.count(overhang(rounded.span)) == 0 {
      return rounded
    }
  }

  name.day_name(day)
}
