// Chooses the phrases for a period's two ends together. A day that the start admits is extra time
// only if the end admits that day or a later one, so what's tightest for each depends on the other.
import ./calendar { dawn, dusk }
import ./date { Date }
import ./run { Scope }
import ./search { Searcher }
import ./term { Term }
import ./window { Range }

// An end can be worded as it was given, or narrowed to the days that the other end leaves possible.
// Alternatives that are ruled out have been merged into the given ones around them, or else
// dropped.
internal data End { given: read Date, possible: read Date, is_merged: Bool, has_dropped: Bool }

internal fn End.date(self, is_narrowed: Bool) -> read Date {
  if is_narrowed { @possible } else { @given }
}

fn End.is_cut(self) -> Bool { @possible.span() != @given.span() }

internal data Draft { terms: List<Term>, is_narrowed: Bool, admitted: Date }

// The end as it was given comes first, and so wins a tie, as "from 1923 to 5 March 1923" says all
// that there is to say. If it lost an alternative by merging, it has to save days.
fn End.drafts(self, edit searcher: Searcher, scope: Scope) -> List<Draft> {
  choices: List<Bool> = if @has_dropped {
    [true]
  } else if not @is_cut() {
    [false]
  } else if @is_merged {
    [true, false]
  } else {
    [false, true]
  }

  choices.filter_map(is_narrowed => {
    terms = try searcher.terms(@date(is_narrowed), scope)
    Draft { admitted: term.admitted_by(terms), terms, is_narrowed }
  })
}

// Returns the draft that's charged for the fewest days, and how many those are.
fn End.tightest(self, edit searcher: Searcher, scope: Scope) -> (Draft, Int)? {
  @drafts(edit searcher, scope)
    .map(draft => (draft, draft.admitted.count_in(scope.counted)))
    .min_by(((_, days)) => days)
}

// The days on which the words let the period start, and those on which they let it end.
data Pair { from: Draft, to: Draft, starts: Int, ends: Int }

fn Pair.new(take from: Draft, take to: Draft) -> Pair {
  starts = from.admitted.count_in(until(to.admitted))
  ends = to.admitted.count_in(since(from.admitted))
  Pair { from, to, starts, ends }
}

fn Pair.size(self) -> Int { @starts + @ends }

internal fn until(end: Date) -> Range { Range { first: dawn, last: end.span().last } }
internal fn since(start: Date) -> Range { Range { first: start.span().first, last: dusk } }

// An end that dropped an alternative is narrowed, unless the period is tighter as it would be had
// that never been listed. What's left may be given by its bounds, where narrowing would let a loose
// name reach it.
internal fn tightest_pair(start: End, end: End, edit searcher: Searcher) -> (Draft, Draft) {
  var best = search_pairs(start, end, edit searcher)
  if (start.has_dropped and start.is_cut()) or (end.has_dropped and end.is_cut()) {
    unlisted = search_pairs(
      End { ..start, has_dropped: false },
      End { ..end, has_dropped: false },
      edit searcher,
    )
    if unlisted.size() < best.size() { best = unlisted }
  }

  (best.from, best.to)
}

// Each end keeps the phrase that it would have alone, unless another pair adds less time.
fn search_pairs(start: End, end: End, edit searcher: Searcher) -> Pair {
  tos = end.drafts(edit searcher, Scope {})
  var best = start.drafts(edit searcher, Scope {})
      .flat_map(from => tos.map(to => Pair.new(from, to)))
      .min_by(pair => pair.size())
    else panic("each end has a phrase")

  // Each end is charged at first for just the days that the other can't help leaving possible.
  var scopes: List<(Scope, Scope)> = [
    (Scope { counted: until(end.possible) }, Scope { counted: since(start.possible) }),
  ]

  // allow(may-not-terminate): scopes are replaced only by ones that count more days or allow fewer.
  while scopes.pop() is some((early, late)) {
    (from, charged_starts) = start.tightest(edit searcher, early) else continue
    (to, charged_ends) = end.tightest(edit searcher, late) else continue
    if charged_starts + charged_ends >= best.size() { continue }

    // If one end reaches further than the other was charged for, then either the best pair doesn't
    // reach so far, or the other end has to pay.
    pair = Pair.new(from, to)
    if pair.starts > charged_starts {
      counted = until(pair.to.admitted)
      scopes.push((Scope { ..early, counted }, late))
      scopes.push((early, Scope { ..late, allowed: Range { first: dawn, last: counted.last - 1 } }))
    } else if pair.ends > charged_ends {
      counted = since(pair.from.admitted)
      scopes.push((early, Scope { ..late, counted }))
      scopes.push(
        (Scope { ..early, allowed: Range { first: counted.first + 1, last: dusk } }, late)
      )
    }

    if pair.size() < best.size() { best = pair }
  }

  best
}
