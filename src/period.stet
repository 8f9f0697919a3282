// Words a period whose start and end are both uncertain. It may start on any day that its start
// allows, and end on that day or any later one that its end allows.
part of style

// One end of a period's wording.
pub data EndWording {
  text: Text,

  // Every day that this end's text admits when it's read alone.
  admitted: Date,

  // The days on which the whole text lets this end fall and the description doesn't, if any.
  extra: Date?,
}

pub data PeriodWording { text: Text, key: Int, start: EndWording, end: EndWording }

// Fails with :contradiction if the period would have to end before it starts.
pub fn Style.describe_period(self, start: Date, end: Date) -> PeriodWording fails DateError {
  // It's refused only if there's no such period, and otherwise none is left out.
  claim every first: Day, last: Day {
    if is_period(start, end, first, last) {
      succeeds and result.start.admitted.allows(first) and result.end.admitted.allows(last)
    }
  }

  claim if succeeds and @mode == :exact {
    every first: Day, last: Day {
      if is_period(result.start.admitted, result.end.admitted, first, last) {
        is_period(start, end, first, last)
      }
    }
  }

  starts = no_later_than(start, end)
  ends = no_earlier_than(end, start)

  var choices = List<Choice>()
  to_phrases = @phrases_for_end(end, ends)
  for from in @phrases_for_end(start, starts) {
    for to in to_phrases {
      choices.push(Choice {
        from,
        to,
        extra_starts: no_later_than(from.admitted, to.admitted).without(starts),
        extra_ends: no_earlier_than(to.admitted, from.admitted).without(ends),
      })
    }
  }

  Choice { from, to, extra_starts, extra_ends } =
    choices.min_by(choice => choice.extra_size()) else panic("each end has a phrase")
  PeriodWording {
    text: english.period(from.terms, to.terms, @words),
    key: key.of_period(starts, ends),
    start: EndWording {
      text: english.phrase(from.terms, @words),
      admitted: from.admitted,
      extra: extra_starts,
    },
    end: EndWording {
      text: english.phrase(to.terms, @words),
      admitted: to.admitted,
      extra: extra_ends,
    },
  }
}

spec fn is_period(start: Date, end: Date, first: Day, last: Day) -> Bool {
  start.allows(first) and end.allows(last) and first.position() <= last.position()
}

data Choice { from: Phrase, to: Phrase, extra_starts: Date?, extra_ends: Date? }

fn Choice.extra_size(self) -> Int { size_of(@extra_starts) + size_of(@extra_ends) }

fn size_of(extra: Date?) -> Int {
  if extra is some(days) { days.count_to_horizon() } else { 0 }
}

// An end can be worded as it was given, or by just the days that the other end leaves possible. The
// first wins a tie, as "from 1923 to 5 March 1923" says all that there is to say. But it's not
// offered if it would list an alternative that the other end rules out.
fn Style.phrases_for_end(self, given: Date, possible: Date) -> List<Phrase> {
  narrow = @phrase_for(possible)
  if possible.alternatives.size < given.alternatives.size {
    [narrow]
  } else {
    [@phrase_for(given), narrow]
  }
}

// What's ruled out by a doubtful end is only doubtfully ruled out, so these pass its marks on.
fn no_later_than(start: Date, end: Date) -> Date fails DateError {
  start.narrowed_to(end.marking(Range { first: dawn, last: end.span().last }))
}

fn no_earlier_than(end: Date, start: Date) -> Date fails DateError {
  end.narrowed_to(start.marking(Range { first: start.span().first, last: dusk }))
}
