// Chooses the phrases for a period's two ends together. A day that the start admits is extra time
// only if the end admits that day or a later one, so what's tightest for each depends on the other.
import ./calendar { dawn, dusk }
import ./date { Date }
import ./period_end { Basis, End, since, until }
import ./run { Scope }
import ./search { Searcher }
import ./term { Term }
import ./window { Range }

internal data Draft { terms: List<Term>, basis: Basis, admitted: Date }

// An end, and the bases that one search may word it by. The first wins a tie.
data Choices { end: read End, bases: [Basis] }

fn Choices.possible(self) -> read Date { @end.possible }

fn Choices.drafts(self, edit searcher: Searcher, scope: Scope) -> List<Draft> {
  @bases.filter_map(basis => {
    terms = try searcher.terms(@end.date(basis), scope)
    Draft { admitted: term.admitted_by(terms), terms, basis }
  })
}

// Returns the draft that's charged for the fewest days, and how many those are.
fn Choices.tightest(self, edit searcher: Searcher, scope: Scope) -> (Draft, Int)? {
  @drafts(edit searcher, scope)
    .map(draft => (draft, draft.admitted.count_in(scope.counted)))
    .min_by(((_, days)) => days)
}

// The days on which the words let the period start, and those on which they let it end.
data Pair { from: Draft, to: Draft, starts: Int, ends: Int }

fn Pair.new(take from: Draft, take to: Draft) -> Pair {
  starts = from.admitted.count_in(until(to.admitted))
  ends = to.admitted.count_in(since(from.admitted))
  Pair { from, to, starts, ends }
}

fn Pair.size(self) -> Int { @starts + @ends }

// If an end dropped an alternative, the period is also searched as if that had never been listed.
// What remains may then be given by its bounds, where narrowing would let a loose name reach it.
internal fn tightest_pair(start: End, end: End, edit searcher: Searcher) -> (Draft, Draft) {
  var best = search_pairs(as_listed(start), as_listed(end), edit searcher)
  if start.loss.needs_second_search() or end.loss.needs_second_search() {
    unlisted = search_pairs(as_if_unlisted(start), as_if_unlisted(end), edit searcher)
    if unlisted.size() < best.size() { best = unlisted }
  }

  (best.from, best.to)
}

fn as_listed(end: End) -> Choices { Choices { end, bases: end.loss.bases } }
fn as_if_unlisted(end: End) -> Choices { Choices { end, bases: end.loss.bases_if_unlisted } }

// Each end keeps the phrase that it would have alone, unless another pair adds less time.
fn search_pairs(start: Choices, end: Choices, edit searcher: Searcher) -> Pair {
  tos = end.drafts(edit searcher, Scope {})
  var best = start.drafts(edit searcher, Scope {})
      .flat_map(from => tos.map(to => Pair.new(from, to)))
      .min_by(pair => pair.size())
    else panic("each end has a phrase")

  // Each end is charged at first for just the days that the other can't help leaving possible.
  var scopes: List<(Scope, Scope)> = [
    (Scope { counted: until(end.possible()) }, Scope { counted: since(start.possible()) }),
  ]

  // allow(may-not-terminate): scopes are replaced only by ones that count more days or allow fewer.
  while scopes.pop() is some((early, late)) {
    (from, charged_starts) = start.tightest(edit searcher, early) else continue
    (to, charged_ends) = end.tightest(edit searcher, late) else continue
    if charged_starts + charged_ends >= best.size() { continue }

    // If one end reaches further than the other was charged for, then either the best pair doesn't
    // reach so far, or the other end has to pay.
    pair = Pair.new(from, to)
    if pair.starts > charged_starts {
      counted = until(pair.to.admitted)
      scopes.push((Scope { ..early, counted }, late))
      scopes.push((early, Scope { ..late, allowed: Range { first: dawn, last: counted.last - 1 } }))
    } else if pair.ends > charged_ends {
      counted = since(pair.from.admitted)
      scopes.push((early, Scope { ..late, counted }))
      scopes.push(
        (Scope { ..early, allowed: Range { first: counted.first + 1, last: dusk } }, late)
      )
    }

    if pair.size() < best.size() { best = pair }
  }

  best
}
