// Puts terms into English. Nothing here chooses which days a phrase admits.
import ./calendar
import ./date { Doubt, Field, Mark }
import ./month_run { MonthRun }
import ./name { Era, Grain, Name }
import ./prose { Prose, defined, either, plain }
import ./term { Pattern, Term }
import ./vocabulary { Vocabulary, without_hyphen }
import ./window { Range }

const month_names: List<Text> = [
  "January", "February", "March", "April", "May", "June",
  "July", "August", "September", "October", "November", "December",
]

// Which dates AD say so. Beside one that's BC, any other would be taken for BC as well.
type Eras = where_unclear | always

// What stays the same throughout one phrase, or both of a period's.
data Phraser { words: read Vocabulary, eras: Eras }

fn Phraser.new(terms: [Term], words: Vocabulary) -> Phraser {
  has_bc = terms.any(term => term.stretch.names().any(name => name.starts_bc()))
  Phraser { words, eras: if has_bc { :always } else { :where_unclear } }
}

internal fn phrase(terms: [Term], words: Vocabulary) -> Text {
  Phraser(terms, words).clauses(terms).text
}

// Neighboring terms share a clause where they can, as in "possibly March or June 1923". A clause's
// doubts and pattern apply to all of it and to nothing else, so ", or" sets clauses apart.
fn Phraser.clauses(self, terms: [Term]) -> Prose {
  var clauses = List<Prose>(), start = 0
  for end in 1..=terms.size {
    if end < terms.size and share_a_clause(terms[end - 1], terms[end]) { continue }
    is_set_apart = start > 0 and needs_sometime(terms[start - 1], terms[start])
    clauses.push(with_marks(@clause(terms[start..end]), terms[start].marks, is_set_apart))
    start = end
  }

  prose.listed(clauses, ", or ")
}

internal data PeriodTexts { whole: Text, start: Text, end: Text }

// The ends' own texts give their eras just as the whole does.
internal fn period(from: [Term], to: [Term], words: Vocabulary) -> PeriodTexts {
  phraser = Phraser(from + to, words)
  (start, end) = (phraser.clauses(from), phraser.clauses(to))

  // The comma shows where a start that has several parts stops.
  comma = if start.has_parts { "," } else { "" }
  whole = phraser.with_shared_words(from, to, start.text)
    else "from {noun_for(from)}{start.text}{comma} to {noun_for(to)}{end.text}"
  PeriodTexts { whole, start: take start.text, end: take end.text }
}

// As in "within 1923" or "from 5 to 9 March 1923". Returns none if the ends have nothing to share.
fn Phraser.with_shared_words(self, from: [Term], to: [Term], start: Str) -> Text? {
  (first, last) = (try undoubted_name(from), try undoubted_name(to))
  if first == last {
    return if first.kind == :day { none } else { "within {start}" }
  }

  if first.kind != last.kind or first.unit is not (:day(..) | :month(..)) { return none }
  ends = @shortened([first, last])
  "from {ends[0].text} to {ends[1].text}"
}

fn undoubted_name(terms: [Term]) -> Name? {
  if terms is [only] and only.marks.is_empty() { plain_name(only) } else { none }
}

// Bounds can't follow "from" or "to" by themselves.
fn noun_for(terms: [Term]) -> Str {
  opens_with_bounds = terms[0].pattern.is_plain() and terms[0].stretch is :bounds(some(_), some(_))
  if opens_with_bounds { "a date " } else { "" }
}

fn share_a_clause(a: Term, b: Term) -> Bool {
  if a.marks != b.marks { return false }
  if a.stretch is :named(first) and b.stretch is :named(second) {
    return first.kind == second.kind and a.pattern == b.pattern
  }

  a.stretch.is_all_time() and b.stretch.is_all_time() and list_well(a.pattern, b.pattern)
}

// "5 March or April" could mean 5 April, so patterns are listed only if they have the same shape.
fn list_well(a: Pattern, b: Pattern) -> Bool {
  if not a.has_days() and not b.has_days() { return a.has_months() and b.has_months() }
  a.has_days() and b.has_days() and a.months.is_single() and b.months.is_single()
}

// "5 March 1921, or possibly 1923" could be read as stating a day in 1923, so it says "sometime".
fn needs_sometime(previous: Term, term: Term) -> Bool {
  name = plain_name(term) else return false
  has_doubt_before_it = term.marks.has(possibly) or term.marks.has(around)
  is_bare = name.kind is :month | :year and not has_doubt_before_it
  could_borrow_words(contrast(previous, name), is_bare)
}

// How the clause before a name compares with it.
type Contrast = finer | same_kind | other

// A bare name is a year or a month with no word of its own in front.
table could_borrow_words(previous: Contrast, is_bare: Bool) -> Bool {
  :finer     | _     => true
  :other     | true  => true
  :other     | false => false
  :same_kind | _     => false
}

fn contrast(previous: Term, name: Name) -> Contrast {
  if states_anything_finer(previous, name.kind.grain) { return :finer }
  if plain_name(previous)?.kind == name.kind { :same_kind } else { :other }
}

// The terms of a clause all have the same shape, so any of them can answer for it.
fn states_anything_finer(term: Term, grain: Grain) -> Bool {
  var stated = term.stretch.names().map(name => name.kind.grain)
  if term.pattern.has_months() { stated.push(:months) }
  if term.pattern.has_days() { stated.push(:days) }
  stated.any(each => Int(each) < Int(grain))
}

fn plain_name(term: Term) -> Name? {
  if term.stretch is :named(name) and term.pattern.is_plain() { name } else { none }
}

// Leaves out the clause's doubts.
fn Phraser.clause(self, terms: [Term]) -> Prose {
  first = terms[0]
  match first.stretch {
    :named(_) => @within_names(first.pattern, terms.flat_map(term => term.stretch.names()))
    :bounds(none, none) => @within_all_time(terms.map(term => term.pattern))
    :bounds(some(from), some(to)) => {
      [start, end] = @shortened([from, to])[..] else panic("each name has a spelling")
      @within_bounds(first.pattern, prose.between(start, end))
    }
    :bounds(some(from), none) => @one_sided(first.pattern, from, "later", "no earlier than")
    :bounds(none, some(to)) => @one_sided(first.pattern, to, "earlier", "no later than")
  }
}

fn Phraser.within_names(self, pattern: Pattern, names: [Name]) -> Prose {
  var list = either(@shortened(names))
  if names[0].unit is :decade(..) | :century(..) { list = list.after("the ") }
  if pattern.is_plain() { return list }
  if pattern.has_months() and names[0].kind == :year {
    return @day_in_year(pattern, true).then(" of ", list)
  }

  if not pattern.has_months() and names[0].kind == :month {
    return ordinal_days(pattern.days).then(" of ", list)
  }

  @within_bounds(pattern, list.after("in "))
}

fn Phraser.within_all_time(self, patterns: [Pattern]) -> Prose {
  first = patterns[0]
  if first.is_plain() { return plain("an unknown date") }
  if not first.has_months() {
    return ordinal_days(first.days).before(" of an unknown month and year")
  }

  either(patterns.map(pattern => @day_in_year(pattern, false))).before(" of an unknown year")
}

fn Phraser.within_bounds(self, pattern: Pattern, take bounds: Prose) -> Prose {
  if pattern.is_plain() { return bounds }
  if not pattern.has_months() {
    return ordinal_days(pattern.days).then(" of an unknown month ", bounds)
  }

  @day_in_year(pattern, true).then(" of an unknown year ", bounds)
}

// A bound is a day, a month or a year, so it has none of the caller's words.
fn Phraser.one_sided(self, pattern: Pattern, bound: Name, side: Str, limit: Str) -> Prose {
  text = spell(@pieces(bound))
  if pattern.is_plain() { return plain("{text} or {side}") }
  @within_bounds(pattern, plain("{limit} {text}"))
}

// Words a pattern that restricts the month, as in "late March" or "summer".
fn Phraser.day_in_year(self, pattern: Pattern, has_years: Bool) -> Prose {
  Pattern { months, days } = pattern
  if not pattern.has_days() { return @month_run(months, has_years) }
  if not months.is_single() {
    return ordinal_days(days).then(" of an unknown month in ", @month_run(months, has_years))
  }

  month = month_text(months.first)
  last = min(days.last, calendar.longest_month_length(months.first))
  if days.first == last { return plain("{last} {month}") }
  if @words.word_for(:part_of_month(days)) is some(word) { return defined(spell([word, month])) }
  prose.range("{days.first}", "{last} {month}")
}

fn Phraser.month_run(self, run: MonthRun, has_years: Bool) -> Prose {
  if run.is_single() { return plain(month_text(run.first)) }
  word = @words.word_for(:season(run))
    else return prose.range(month_text(run.first), month_text(run.last))

  // A pattern keeps to calendar years, which "winter of 1923" wouldn't be taken to do.
  season = defined(without_hyphen(word))
  if run.is_over_new_year() and has_years { season.after("the ").before(" months") } else { season }
}

fn ordinal_days(days: Range) -> Prose {
  first = "the {ordinal(days.first)}"
  if days.is_single() { plain(first) } else { prose.range(first, ordinal(days.last)) }
}

// Spells each name, leaving off the ending that it shares with the next if that's of the same kind.
// A definition of several words, such as "first half of the", can't do without its ending.
fn Phraser.shortened(self, names: [Name]) -> List<Prose> {
  List.filled_by(names.size, at => {
    var mine = @pieces(names[at])
    is_long = names[at].word is some(word) and word.chars.any(letter => letter.is_space())
    if not is_long and names.get(at + 1) is some(next) and next.kind == names[at].kind {
      var theirs = @pieces(next)
      while mine.size > 1 and mine.last() == theirs.last() {
        _ = mine.pop()
        _ = theirs.pop()
      }
    }

    if names[at].word is none { plain(spell(mine)) } else { defined(spell(mine)) }
  })
}

fn Phraser.pieces(self, name: Name) -> List<Text> {
  unit: List<Text> = match name.unit {
    :day(day) => ["{day.day}", month_text(day.month), @year_text(day.year)]
    :month(year, month) => [month_text(month), @year_text(year)]
    :year(year) => [@year_text(year)]
    :turn_of_year(year) => [@turn_of_year_text(year)]
    :decade(era, lowest) => [@decade_text(era, lowest)]
    :century(era, number) => [ordinal(number), "century{era_suffix(era, @eras, number == 1)}"]
  }

  if name.word is some(word) { [word] + unit } else { unit }
}

fn spell(pieces: [Text]) -> Text {
  var text = ""
  for piece in pieces {
    if not text.is_empty() and not text.ends_with("-") { text.add(" ") }
    text.add(piece)
  }

  without_hyphen(text)
}

fn month_text(month: Int) -> Text { month_names[month - 1] }

// Without its era, a short year could be taken for a day, or for a year of this century.
fn Phraser.year_text(self, year: Int) -> Text {
  (era, number) = name.written_year(year)
  "{number}{era_suffix(era, @eras, number < 1000)}"
}

fn Phraser.turn_of_year_text(self, year: Int) -> Text {
  is_short = @eras == :where_unclear and year >= 1000 and year % 100 != 99
  next = if is_short { ((year + 1) % 100).zero_pad(2) } else { @year_text(year + 1) }
  "{@year_text(year)}–{next}"
}

// Most readers take "the late 1900s" for the end of the century, which would leave out the date.
fn Phraser.decade_text(self, era: Era, lowest: Int) -> Text {
  "{lowest}s{era_suffix(era, @eras, lowest < 1000)}{if lowest % 100 == 0 { " decade" } else { "" }}"
}

table era_suffix(era: Era, eras: Eras, is_unclear: Bool) -> Str {
  :bc | _              | _     => " BC"
  :ad | :always        | _     => " AD"
  :ad | :where_unclear | true  => " AD"
  :ad | :where_unclear | false => ""
}

fn ordinal(number: Int) -> Text {
  if number % 100 is 11..=13 { return "{number}th" }
  match number % 10 {
    1 => "{number}st"
    2 => "{number}nd"
    3 => "{number}rd"
    else => "{number}th"
  }
}

const possibly = Mark { doubt: :uncertain, field: :whole }
const around = Mark { doubt: :approximate, field: :whole }

// A doubt about a field is kept even if the phrase no longer states that field.
fn with_marks(take clause: Prose, marks: Set<Mark>, is_set_apart: Bool) -> Prose {
  if is_set_apart {
    clause = clause.after(if marks.has(around) { "sometime around " } else { "sometime in " })
  } else if marks.has(around) {
    clause = clause.after(if clause.opening == :between { "roughly " } else { "around " })
  }

  if marks.has(possibly) { clause = clause.after("possibly ") }

  var notes = List<Prose>()
  for field in Field.all {
    for doubt in Doubt.all {
      mark = Mark { doubt, field }
      if not marks.has(mark) or mark == possibly or mark == around { continue }
      notes.push(plain(if field == :whole { doubt.name } else { "{field.name} {doubt.name}" }))
    }
  }

  if notes.is_empty() { clause } else { clause.then(" (", prose.listed(notes, ", ")).before(")") }
}
