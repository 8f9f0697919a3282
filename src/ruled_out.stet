// What becomes of the alternatives of a period's end that the other end wholly rules out.
import ./calendar { Day }
import ./date { Alternative, Date, DateError, Doubt, Field, Mark, has_mark }
import ./outline { Outline }
import ./window { Range, Window }

// The whole of each alternative that has a day in the range.
internal fn reaching(date: Date, range: Range) -> Date fails DateError {
  claim every day: Day {
    if date.allows(day) and range.has(day.position()) { succeeds and result.allows(day) }
  }

  alternatives = date.alternatives.filter(each => has_a_day_in(each, range))
  if alternatives.is_empty() { fail DateError.contradiction }
  Date.of_alternatives(alternatives)
}

// Merges each alternative that has no day in the range into the smallest around it that has one.
internal fn merged_outside(date: Date, range: Range) -> Date {
  claim every day: Day { result.allows(day) == date.allows(day) }
  claim every day: Day, doubt: Doubt, field: Field {
    if date.is_marked(day, doubt, field) { result.is_marked(day, doubt, field) }
  }

  claim result.span() == date.span()

  if range.has_all(date.span()) { return date }
  inside = date.alternatives.filter(each => has_a_day_in(each, range))
  outside = date.alternatives.filter(each => not has_a_day_in(each, range))
  alternatives = merged_into(inside, outside)
  prove every each in date.alternatives { alternatives.any(kept => kept.includes(each)) }
  prove every kept in alternatives { date.alternatives.any(each => each.window == kept.window) }
  prove every day: Day, mark: Mark {
    if has_mark(date.alternatives, day, mark) { has_mark(alternatives, day, mark) }
  }

  Date.of_alternatives(alternatives)
}

// Gives the marks of each added alternative to the smallest host that it lies within. Those that
// lie within none go after the hosts.
fn merged_into(hosts: [Alternative], added: [Alternative]) -> List<Alternative> {
  claim every each in hosts { result.any(kept => kept.includes(each)) }
  claim every each in added { result.any(kept => kept.includes(each)) }
  claim every kept in result {
    hosts.any(each => each.window == kept.window) or added.any(each => each.window == kept.window)
  }

  // Outlines are much quicker to compare than windows.
  outlines = hosts.map(each => Outline.of(each.window))
  places = List.filled_by(hosts.size, at => at).sorted_by(at => hosts[at].window.count())
  var kept = copy hosts, left = List<Alternative>()
  for done, each in added {
    invariant every at in 0..hosts.size {
      kept[at].window == hosts[at].window and kept[at].includes(hosts[at])
    }

    invariant every at in 0..done {
      left.has(added[at]) or kept.any(host => host.includes(added[at]))
    }

    outline = Outline.of(each.window)
    if places.first_where(at => outlines[at].has_all(outline)) is some(at)
        and hosts[at].window.has_all(each.window) {
      kept[at].marks.add_all(each.marks)
    } else {
      left.push(each)
    }
  }

  kept + left
}

fn has_a_day_in(alternative: Alternative, range: Range) -> Bool {
  alternative.window.overlap(Window { span: range }).first_day() is not none
}
