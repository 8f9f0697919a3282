// Puts terms into English. Nothing here chooses which days a phrase admits.
import ./calendar
import ./date { Doubt, Field, Mark }
import ./month_run { MonthRun }
import ./name { Era, Grain, Name }
import ./term { Pattern, Term }
import ./vocabulary { Vocabulary, without_hyphen }
import ./window { Range }

const month_names: List<Text> = [
  "January", "February", "March", "April", "May", "June",
  "July", "August", "September", "October", "November", "December",
]

// Which dates AD say so. Beside one that's BC, any other would be taken for BC as well.
type Eras = where_unclear | always

fn eras_for(terms: [Term]) -> Eras {
  has_bc = terms.any(term => term.stretch.names().any(name => name.starts_bc()))
  if has_bc { :always } else { :where_unclear }
}

internal fn phrase(terms: [Term], words: Vocabulary) -> Text {
  joined_clauses(terms, words, eras_for(terms))
}

// Neighboring terms share a clause where they can, as in "possibly March or June 1923". A clause's
// doubts and pattern apply to all of it and to nothing else, so ", or" sets clauses apart.
fn joined_clauses(terms: [Term], words: Vocabulary, eras: Eras) -> Text {
  var clauses = List<Text>(), start = 0
  for end in 1..=terms.size {
    if end < terms.size and share_a_clause(terms[end - 1], terms[end]) { continue }
    text = clause(terms[start..end], words, eras)
    is_set_apart = start > 0 and could_borrow_words(terms[start - 1], terms[start])
    clauses.push(with_marks(text, terms[start].marks, is_set_apart))
    start = end
  }

  clauses.join(", or ")
}

internal data PeriodTexts { whole: Text, start: Text, end: Text }

// The ends' own texts give their eras just as the whole does.
internal fn period(from: [Term], to: [Term], words: Vocabulary) -> PeriodTexts {
  eras = eras_for(from + to)
  (start, end) = (joined_clauses(from, words, eras), joined_clauses(to, words, eras))
  if sure_name(from) is some(first) and sure_name(to) is some(last) {
    if first == last and first.kind != :day {
      return PeriodTexts { whole: "within {start}", start, end }
    }

    if first != last and first.kind == last.kind and first.unit is :day(..) | :month(..) {
      ends = shortened([first, last], eras)
      return PeriodTexts { whole: "from {ends[0]} to {ends[1]}", start, end }
    }
  }

  // The comma shows where a start that has several parts stops.
  comma = if start.contains(", ") or start.contains(" to ") { "," } else { "" }
  PeriodTexts {
    whole: "from {period_end(from, start)}{comma} to {period_end(to, end)}",
    start,
    end,
  }
}

fn sure_name(terms: [Term]) -> Name? {
  if terms is [only] and only.marks.is_empty() { plain_name(only) } else { none }
}

fn period_end(terms: [Term], text: Str) -> Text {
  opens_with_bounds = terms[0].pattern.is_plain() and terms[0].stretch is :bounds(some(_), some(_))
  if opens_with_bounds { "a date {text}" } else { text }
}

fn share_a_clause(a: Term, b: Term) -> Bool {
  if a.marks != b.marks { return false }
  if a.stretch is :named(first) and b.stretch is :named(second) {
    return first.kind == second.kind and a.pattern == b.pattern
  }

  a.stretch.is_all_time() and b.stretch.is_all_time() and list_well(a.pattern, b.pattern)
}

// "5 March or April" could mean 5 April, so patterns are listed only if they have the same shape.
fn list_well(a: Pattern, b: Pattern) -> Bool {
  if not a.has_days() and not b.has_days() { return a.has_months() and b.has_months() }
  a.has_days() and b.has_days() and a.months.is_single() and b.months.is_single()
}

// "5 March 1921, or possibly 1923" could be read as stating a day in 1923. A year or a month with
// no doubt before it is set apart from any other kind of clause, too.
fn could_borrow_words(previous: Term, term: Term) -> Bool {
  name = plain_name(term) else return false
  if states_anything_finer(previous, name.kind.grain) { return true }
  if has_doubt_before_it(term.marks) or name.kind is not (:month | :year) { return false }
  plain_name(previous)?.kind != name.kind
}

// The terms of a clause all have the same shape, so any of them can answer for it.
fn states_anything_finer(term: Term, grain: Grain) -> Bool {
  var stated = term.stretch.names().map(name => name.kind.grain)
  if term.pattern.has_months() { stated.push(:months) }
  if term.pattern.has_days() { stated.push(:days) }
  stated.any(each => Int(each) < Int(grain))
}

fn plain_name(term: Term) -> Name? {
  if term.stretch is :named(name) and term.pattern.is_plain() { name } else { none }
}

// Leaves out the clause's doubts.
fn clause(terms: [Term], words: Vocabulary, eras: Eras) -> Text {
  first = terms[0]
  match first.stretch {
    :named(_) => {
      names = terms.flat_map(term => term.stretch.names())
      within_names(first.pattern, names, words, eras)
    }
    :bounds(none, none) => within_all_time(terms.map(term => term.pattern), words)
    :bounds(some(from), some(to)) => {
      [start, end] = shortened([from, to], eras)[..] else panic("each name has a spelling")
      within_bounds(first.pattern, "between {start} and {end}", words)
    }
    :bounds(some(from), none) =>
      one_sided(first.pattern, spell(pieces(from, eras)), "later", "no earlier than", words)
    :bounds(none, some(to)) =>
      one_sided(first.pattern, spell(pieces(to, eras)), "earlier", "no later than", words)
  }
}

fn within_names(pattern: Pattern, names: [Name], words: Vocabulary, eras: Eras) -> Text {
  article = if names[0].unit is :decade(..) | :century(..) { "the " } else { "" }
  list = article + either(shortened(names, eras))
  if pattern.is_plain() { return list }
  if pattern.has_months() and names[0].kind == :year {
    return "{day_in_year(pattern, true, words)} of {list}"
  }

  if not pattern.has_months() and names[0].kind == :month {
    return "{ordinal_days(pattern.days)} of {list}"
  }

  within_bounds(pattern, "in {list}", words)
}

fn within_all_time(patterns: [Pattern], words: Vocabulary) -> Text {
  first = patterns[0]
  if first.is_plain() { return "an unknown date" }
  if not first.has_months() {
    return "{ordinal_days(first.days)} of an unknown month and year"
  }

  "{either(patterns.map(pattern => day_in_year(pattern, false, words)))} of an unknown year"
}

fn within_bounds(pattern: Pattern, bounds: Str, words: Vocabulary) -> Text {
  if pattern.is_plain() { return bounds }
  if not pattern.has_months() {
    return "{ordinal_days(pattern.days)} of an unknown month {bounds}"
  }

  "{day_in_year(pattern, true, words)} of an unknown year {bounds}"
}

fn one_sided(pattern: Pattern, bound: Str, side: Str, limit: Str, words: Vocabulary) -> Text {
  if pattern.is_plain() {
    "{bound} or {side}"
  } else {
    within_bounds(pattern, "{limit} {bound}", words)
  }
}

// Words a pattern that restricts the month, as in "late March" or "summer".
fn day_in_year(pattern: Pattern, has_years: Bool, words: Vocabulary) -> Text {
  months = months_text(pattern, has_years, words)
  days = pattern.days
  if not pattern.has_days() { return months }
  if not pattern.months.is_single() {
    return "{ordinal_days(days)} of an unknown month in {months}"
  }

  last = min(days.last, calendar.longest_month_length(pattern.months.first))
  if days.first == last { return "{last} {months}" }
  if words.word_for(:part_of_month(days)) is some(word) { return spell([word, months]) }
  "{days.first} to {last} {months}"
}

fn months_text(pattern: Pattern, has_years: Bool, words: Vocabulary) -> Text {
  MonthRun { first, last } = pattern.months
  if first == last { return month_name(first) }
  if words.word_for(:season(pattern.months)) is some(word) {
    // A pattern keeps to calendar years, which "winter of 1923" wouldn't be taken to do.
    season = without_hyphen(word)
    return if pattern.months.is_over_new_year() and has_years {
      "the {season} months"
    } else {
      season
    }
  }

  "{month_name(first)} to {month_name(last)}"
}

fn ordinal_days(days: Range) -> Text {
  first = "the {ordinal(days.first)}"
  if days.is_single() { first } else { "{first} to {ordinal(days.last)}" }
}

// Spells each name, leaving off the ending that it shares with the next if that's of the same kind.
// A definition of several words, such as "first half of the", can't do without its ending.
fn shortened(names: [Name], eras: Eras) -> List<Text> {
  List.filled_by(names.size, at => {
    var mine = pieces(names[at], eras)
    is_long = names[at].word is some(word) and word.chars.any(letter => letter.is_space())
    if not is_long and names.get(at + 1) is some(next) and next.kind == names[at].kind {
      var theirs = pieces(next, eras)
      while mine.size > 1 and mine.last() == theirs.last() {
        _ = mine.pop()
        _ = theirs.pop()
      }
    }

    spell(mine)
  })
}

fn pieces(name: Name, eras: Eras) -> List<Text> {
  unit: List<Text> = match name.unit {
    :day(day) => ["{day.day}", month_name(day.month), year_text(day.year, eras)]
    :month(year, month) => [month_name(month), year_text(year, eras)]
    :year(year) => [year_text(year, eras)]
    :turn_of_year(year) => [turn_of_year_text(year, eras)]
    :decade(era, lowest) => [decade_text(era, lowest, eras)]
    :century(era, number) => [ordinal(number), "century{era_suffix(era, eras, number == 1)}"]
  }

  if name.word is some(word) { [word] + unit } else { unit }
}

fn spell(pieces: [Text]) -> Text {
  var text = ""
  for piece in pieces {
    if not text.is_empty() and not text.ends_with("-") { text.add(" ") }
    text.add(piece)
  }

  without_hyphen(text)
}

fn either(choices: [Text]) -> Text {
  last = choices.size - 1
  if last == 0 { choices[0] } else { "{choices[..last].join(", ")} or {choices[last]}" }
}

fn month_name(month: Int) -> Text { month_names[month - 1] }

// Without its era, a short year could be taken for a day, or for a year of this century.
fn year_text(year: Int, eras: Eras) -> Text {
  (era, number) = name.written_year(year)
  "{number}{era_suffix(era, eras, number < 1000)}"
}

fn turn_of_year_text(year: Int, eras: Eras) -> Text {
  is_short = eras == :where_unclear and year >= 1000 and year % 100 != 99
  next = if is_short { ((year + 1) % 100).zero_pad(2) } else { year_text(year + 1, eras) }
  "{year_text(year, eras)}–{next}"
}

// Most readers take "the late 1900s" for the end of the century, which would leave out the date.
fn decade_text(era: Era, lowest: Int, eras: Eras) -> Text {
  "{lowest}s{era_suffix(era, eras, lowest < 1000)}{if lowest % 100 == 0 { " decade" } else { "" }}"
}

table era_suffix(era: Era, eras: Eras, is_unclear: Bool) -> Str {
  :bc | _              | _     => " BC"
  :ad | :always        | _     => " AD"
  :ad | :where_unclear | true  => " AD"
  :ad | :where_unclear | false => ""
}

fn ordinal(number: Int) -> Text {
  if number % 100 is 11..=13 { return "{number}th" }
  match number % 10 {
    1 => "{number}st"
    2 => "{number}nd"
    3 => "{number}rd"
    else => "{number}th"
  }
}

const possibly = Mark { doubt: :uncertain, field: :whole }
const around = Mark { doubt: :approximate, field: :whole }

fn has_doubt_before_it(marks: Set<Mark>) -> Bool { marks.has(possibly) or marks.has(around) }

// A doubt about a field is kept even if the phrase no longer states that field.
fn with_marks(text: Str, marks: Set<Mark>, is_set_apart: Bool) -> Text {
  var marked = ""
  if marks.has(possibly) { marked.add("possibly ") }
  if is_set_apart {
    marked.add(if marks.has(around) { "sometime around " } else { "sometime in " })
  } else if marks.has(around) {
    marked.add(if text.starts_with("between ") { "roughly " } else { "around " })
  }

  marked.add(text)

  var notes = List<Text>()
  for field in Field.all {
    for doubt in Doubt.all {
      mark = Mark { doubt, field }
      if not marks.has(mark) or mark == possibly or mark == around { continue }
      notes.push(if field == :whole { doubt.name } else { "{field.name} {doubt.name}" })
    }
  }

  if not notes.is_empty() { marked.add(" ({notes.join(", ")})") }
  marked
}
