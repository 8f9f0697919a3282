// Words a date with no extra days, however many terms that takes.
import ./cover
import ./date { Alternative, Date }
import ./run
import ./term { Term }
import ./vocabulary { Vocabulary }
import ./window { Range, Window, all_days, all_months }

internal fn exact_terms(date: Date, words: Vocabulary) -> List<Term> {
  simple = date.alternatives.map(each => Alternative { ..each, window: simplified(each.window) })
  joined(run.in_date_order(simple))
    .flat_map(each => { cover.exact_cover(each.window, words).terms(each.marks) })
}

// Drops a limit on the month or the day that the span already implies.
fn simplified(original: Window) -> Window {
  size = original.count()
  choices = [
    Window { span: original.span },
    Window { ..original, months: all_months },
    Window { ..original, days: all_days },
  ]

  choices.first_where(choice => choice.count() == size) else original
}

// Joins alternatives that differ only in their spans, and have no day between them. They have to be
// in date order.
fn joined(alternatives: [Alternative]) -> List<Alternative> {
  var kept = List<Alternative>()
  for next in alternatives {
    if kept.find_last_where(each => are_alike(each, next)) is some(at)
        and touch(kept[at].window, next.window) {
      edit span = kept[at].window.span
      span.last = max(span.last, next.window.span.last)
    } else {
      kept.push(next)
    }
  }

  kept
}

fn are_alike(a: Alternative, b: Alternative) -> Bool {
  a.window.months == b.window.months and a.window.days == b.window.days and a.marks == b.marks
}

fn touch(earlier: Window, later: Window) -> Bool {
  gap = Range { first: earlier.span.last + 1, last: later.span.first - 1 }
  Window { ..earlier, span: gap }.count() == 0
}
