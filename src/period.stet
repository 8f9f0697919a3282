// Words a period whose start and end are both uncertain. It may start on any day that its start
// allows, and end on that day or any later one that its end allows.
part of style

// One end of a period's wording.
pub data EndWording {
  text: Text,

  // Every day that this end's text admits when it's read alone.
  admitted: Date,

  // The days on which the whole text lets this end fall and the description doesn't, if any.
  extra: Date?,
}

pub data PeriodWording { text: Text, key: Int, start: EndWording, end: EndWording }

// Fails with :contradiction if the period would have to end before it starts.
pub fn Style.describe_period(self, start: Date, end: Date) -> PeriodWording fails DateError {
  // It's refused only if there's no such period, and otherwise none is left out.
  claim every first: Day, last: Day {
    if is_period(start, end, first, last) {
      succeeds and result.start.admitted.allows(first) and result.end.admitted.allows(last)
    }
  }

  claim if succeeds and @mode == :exact {
    every first: Day, last: Day {
      if is_period(result.start.admitted, result.end.admitted, first, last) {
        is_period(start, end, first, last)
      }
    }
  }

  starts = no_later_than(start, end)
  ends = no_earlier_than(end, start)
  (from, to) =
    @phrases_for_ends(End { given: start, possible: starts }, End { given: end, possible: ends })
  PeriodWording {
    text: english.period(from.terms, to.terms, @words),
    key: key.of_period(starts, ends),
    start: EndWording {
      text: english.phrase(from.terms, @words),
      admitted: from.admitted,
      extra: no_later_than(from.admitted, to.admitted).without(starts),
    },
    end: EndWording {
      text: english.phrase(to.terms, @words),
      admitted: to.admitted,
      extra: no_earlier_than(to.admitted, from.admitted).without(ends),
    },
  }
}

spec fn is_period(start: Date, end: Date, first: Day, last: Day) -> Bool {
  start.allows(first) and end.allows(last) and first.position() <= last.position()
}

fn Style.phrases_for_ends(self, start: End, end: End) -> (Phrase, Phrase) {
  if @mode == :exact {
    return (
      @phrase_for(start.date(start.lost_an_alternative())),
      @phrase_for(end.date(end.lost_an_alternative())),
    )
  }

  (from, to) = pairing.tightest_pair(start, end, @words, @max_names)
  (checked(from.terms, start.date(from.is_narrowed)), checked(to.terms, end.date(to.is_narrowed)))
}

// What's ruled out by a doubtful end is only doubtfully ruled out, so these pass its marks on.
fn no_later_than(start: Date, end: Date) -> Date fails DateError {
  start.narrowed_to(end.marking(pairing.until(end)))
}

fn no_earlier_than(end: Date, start: Date) -> Date fails DateError {
  end.narrowed_to(start.marking(pairing.since(start)))
}
