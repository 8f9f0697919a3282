// One end of a period, and what the other end leaves of it.
import ./calendar { Day, dawn, dusk }
import ./date { Date, DateError, Doubt, Field }
import ./ruled_out
import ./window { Range }

// An end's latest day is one that it allows, so some period does start on such a day.
pub spec fn can_start(start: Date, end: Date, day: Day) -> Bool {
  start.allows(day) and not (end.latest() is some(last) and last.position() < day.position())
}

pub spec fn can_end(start: Date, end: Date, day: Day) -> Bool {
  end.allows(day) and not (start.earliest() is some(first) and day.position() < first.position())
}

// The day has its own marks. If the wording leaves out a day that was given, it has the other
// end's.
internal spec fn keeps_marks(admitted: Date, given: Date, other_end: Date, day: Day) -> Bool {
  every doubt: Doubt, field: Field {
    if given.is_marked(day, doubt, field) { admitted.is_marked(day, doubt, field) }
  }
    and every left_out: Day, source: Day, doubt: Doubt, field: Field {
      if given.allows(left_out)
          and not admitted.allows(left_out)
          and other_end.is_marked(source, doubt, field) {
        admitted.is_marked(day, doubt, field)
      }
    }
}

internal fn until(end: Date) -> Range { Range { first: dawn, last: end.span().last } }
internal fn since(start: Date) -> Range { Range { first: start.span().first, last: dusk } }

internal type Side = start | end

internal spec fn Side.can_be(self, given: Date, other_end: Date, day: Day) -> Bool {
  match self {
    :start => can_start(given, other_end, day)
    :end => can_end(other_end, given, day)
  }
}

// The time in which the other end lets this one fall.
internal fn Side.limit(self, other_end: Date) -> Range {
  match self {
    :start => until(other_end)
    :end => since(other_end)
  }
}

// All that a period's key needs to know about the span of an end's possible days.
internal spec fn Side.is_span_of(self, span: Range, given: Date, other_end: Date) -> Bool {
  given.span().has_all(span)
    and @limit(other_end).has_all(span)
    and (self == :end or given.span().first == dawn or span.first == given.span().first)
}

// What's ruled out by a doubtful end is only doubtfully ruled out, so this passes its marks on.
internal fn Side.possible_days(self, given: Date, other_end: Date) -> Date fails DateError {
  claim every day: Day {
    (succeeds and result.allows(day)) == @can_be(given, other_end, day)
  }

  claim if succeeds { @is_span_of(result.span(), given, other_end) }
  claim if succeeds { result.has_marks_of(other_end) }
  claim if succeeds {
    every day: Day, doubt: Doubt, field: Field {
      if result.allows(day) and given.is_marked(day, doubt, field) {
        result.is_marked(day, doubt, field)
      }
    }
  }

  possible = given.crossed_with(Date.of_span(@limit(other_end), marks_from: other_end))
  prove if self == :start and given.span().first > dawn {
    given.earliest() is some(first)
      and first.position() == given.span().first
      and possible.allows(first)
  }

  possible
}

internal data End {
  // The whole of each alternative that has a possible day.
  remaining: Date,

  // Just the possible days.
  possible: Date,

  loss: Loss,
}

// Which of an end's two dates is worded.
internal type Basis = remaining | possible

// What the other end takes from this one decides which bases are tried. The first in a list wins a
// tie. So an end that's only cut stays as it was given unless narrowing it saves days, as "from
// 1923 to 5 March 1923" says all that there is to say. An end that dropped an alternative is
// narrowed, unless the period is tighter as it would be had that never been listed.
internal table Loss  | bases: [Basis]          | bases_if_unlisted: [Basis] {
  uncut              | [:remaining]            | [:remaining]
  cut                | [:remaining, :possible] | [:remaining, :possible]
  merged             | [:possible, :remaining] | [:possible, :remaining]
  dropped            | [:possible]             | [:remaining, :possible]
  merged_and_dropped | [:possible]             | [:possible, :remaining]
}

internal fn Loss.needs_second_search(self) -> Bool { @bases_if_unlisted != @bases }

// If what remains isn't cut, it's all possible, so there's nothing to choose.
table loss_of(is_cut: Bool, has_merged: Bool, has_dropped: Bool) -> Loss {
  false | _     | _     => :uncut
  true  | false | false => :cut
  true  | true  | false => :merged
  true  | false | true  => :dropped
  true  | true  | true  => :merged_and_dropped
}

// An alternative that's ruled out is merged into one that it lies within, or else dropped.
internal fn End.new(side: Side, given: Date, other_end: Date) -> End fails DateError {
  claim every day: Day {
    (succeeds and result.possible.allows(day)) == side.can_be(given, other_end, day)
  }

  claim if succeeds { side.is_span_of(result.possible.span(), given, other_end) }
  claim if succeeds {
    every day: Day {
      if result.remaining.allows(day) { given.allows(day) }
    }
  }

  claim if succeeds {
    every day: Day, basis: Basis {
      if side.can_be(given, other_end, day) {
        result.date(basis).allows(day) and keeps_marks(result.date(basis), given, other_end, day)
      }
    }
  }

  limit = side.limit(other_end)
  merged = ruled_out.merged_outside(given, limit)
  possible = side.possible_days(merged, other_end)
  remaining = without_ruled_out(merged, limit, other_end)
  loss = loss_of(
    is_cut: possible.span() != remaining.span(),
    has_merged: merged.alternatives.size < given.alternatives.size,
    has_dropped: remaining.alternatives.size < merged.alternatives.size,
  )

  End { remaining, possible, loss }
}

internal fn End.date(self, basis: Basis) -> read Date {
  match basis {
    :remaining => @remaining
    :possible => @possible
  }
}

// The date that's worded where there's no search for a pair.
internal fn End.first_choice(self) -> read Date { @date(@loss.bases[0]) }

// Drops the alternatives that have no possible day, and leaves the rest whole. Dropping one relies
// on the other end, so the rest then take on its marks.
fn without_ruled_out(given: Date, limit: Range, other_end: Date) -> Date fails DateError {
  claim every day: Day {
    if given.allows(day) and limit.has(day.position()) {
      succeeds and result.allows(day) and keeps_marks(result, given, other_end, day)
    }
  }

  claim if succeeds {
    every day: Day {
      if result.allows(day) { given.allows(day) }
    }
  }

  kept = ruled_out.reaching(given, limit)
  if kept.alternatives.size == given.alternatives.size { return given }
  kept.crossed_with(Date.of_span(window.all_time, marks_from: other_end))
}
