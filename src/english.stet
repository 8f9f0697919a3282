// Puts terms into English. Nothing here chooses which days a phrase admits.
import ./calendar
import ./date { Doubt, Field, Mark }
import ./month_run { MonthRun }
import ./name { Era, Grain, Name }
import ./term { Pattern, Term }
import ./vocabulary { Vocabulary, without_hyphen }
import ./window { Range }

const month_names: List<Text> = [
  "January", "February", "March", "April", "May", "June",
  "July", "August", "September", "October", "November", "December",
]

// Which dates AD say so. Beside one that's BC, any other would be taken for BC as well.
type Eras = where_unclear | always

// What stays the same throughout one phrase, or both of a period's.
data Phraser { words: read Vocabulary, eras: Eras }

fn Phraser.new(terms: [Term], words: Vocabulary) -> Phraser {
  has_bc = terms.any(term => term.stretch.names().any(name => name.starts_bc()))
  Phraser { words, eras: if has_bc { :always } else { :where_unclear } }
}

internal fn phrase(terms: [Term], words: Vocabulary) -> Text {
  Phraser(terms, words).clauses(terms)
}

// Neighboring terms share a clause where they can, as in "possibly March or June 1923". A clause's
// doubts and pattern apply to all of it and to nothing else, so ", or" sets clauses apart.
fn Phraser.clauses(self, terms: [Term]) -> Text {
  var clauses = List<Text>(), start = 0
  for end in 1..=terms.size {
    if end < terms.size and share_a_clause(terms[end - 1], terms[end]) { continue }
    text = @clause(terms[start..end])
    is_set_apart = start > 0 and needs_sometime(terms[start - 1], terms[start])
    clauses.push(with_marks(text, terms[start].marks, is_set_apart))
    start = end
  }

  clauses.join(", or ")
}

internal data PeriodTexts { whole: Text, start: Text, end: Text }

// The ends' own texts give their eras just as the whole does.
internal fn period(from: [Term], to: [Term], words: Vocabulary) -> PeriodTexts {
  phraser = Phraser(from + to, words)
  (start, end) = (phraser.clauses(from), phraser.clauses(to))
  if undoubted_name(from) is some(first) and undoubted_name(to) is some(last) {
    if first == last and first.kind != :day {
      return PeriodTexts { whole: "within {start}", start, end }
    }

    if first != last and first.kind == last.kind and first.unit is :day(..) | :month(..) {
      ends = phraser.shortened([first, last])
      return PeriodTexts { whole: "from {ends[0]} to {ends[1]}", start, end }
    }
  }

  // The comma shows where a start that has several parts stops.
  comma = if start.contains(", ") or start.contains(" to ") { "," } else { "" }
  PeriodTexts {
    whole: "from {period_end(from, start)}{comma} to {period_end(to, end)}",
    start,
    end,
  }
}

fn undoubted_name(terms: [Term]) -> Name? {
  if terms is [only] and only.marks.is_empty() { plain_name(only) } else { none }
}

fn period_end(terms: [Term], text: Str) -> Text {
  opens_with_bounds = terms[0].pattern.is_plain() and terms[0].stretch is :bounds(some(_), some(_))
  if opens_with_bounds { "a date {text}" } else { text }
}

fn share_a_clause(a: Term, b: Term) -> Bool {
  if a.marks != b.marks { return false }
  if a.stretch is :named(first) and b.stretch is :named(second) {
    return first.kind == second.kind and a.pattern == b.pattern
  }

  a.stretch.is_all_time() and b.stretch.is_all_time() and list_well(a.pattern, b.pattern)
}

// "5 March or April" could mean 5 April, so patterns are listed only if they have the same shape.
fn list_well(a: Pattern, b: Pattern) -> Bool {
  if not a.has_days() and not b.has_days() { return a.has_months() and b.has_months() }
  a.has_days() and b.has_days() and a.months.is_single() and b.months.is_single()
}

// "5 March 1921, or possibly 1923" could be read as stating a day in 1923, so it says "sometime".
fn needs_sometime(previous: Term, term: Term) -> Bool {
  name = plain_name(term) else return false
  has_doubt_before_it = term.marks.has(possibly) or term.marks.has(around)
  is_bare = name.kind is :month | :year and not has_doubt_before_it
  could_borrow_words(contrast(previous, name), is_bare)
}

// How the clause before a name compares with it.
type Contrast = finer | same_kind | other

// A bare name is a year or a month with no word of its own in front.
table could_borrow_words(previous: Contrast, is_bare: Bool) -> Bool {
  :finer     | _     => true
  :other     | true  => true
  :other     | false => false
  :same_kind | _     => false
}

fn contrast(previous: Term, name: Name) -> Contrast {
  if states_anything_finer(previous, name.kind.grain) { return :finer }
  if plain_name(previous)?.kind == name.kind { :same_kind } else { :other }
}

// The terms of a clause all have the same shape, so any of them can answer for it.
fn states_anything_finer(term: Term, grain: Grain) -> Bool {
  var stated = term.stretch.names().map(name => name.kind.grain)
  if term.pattern.has_months() { stated.push(:months) }
  if term.pattern.has_days() { stated.push(:days) }
  stated.any(each => Int(each) < Int(grain))
}

fn plain_name(term: Term) -> Name? {
  if term.stretch is :named(name) and term.pattern.is_plain() { name } else { none }
}

// Leaves out the clause's doubts.
fn Phraser.clause(self, terms: [Term]) -> Text {
  first = terms[0]
  match first.stretch {
    :named(_) => {
      names = terms.flat_map(term => term.stretch.names())
      @within_names(first.pattern, names)
    }
    :bounds(none, none) => @within_all_time(terms.map(term => term.pattern))
    :bounds(some(from), some(to)) => {
      [start, end] = @shortened([from, to])[..] else panic("each name has a spelling")
      @within_bounds(first.pattern, "between {start} and {end}")
    }
    :bounds(some(from), none) =>
      @one_sided(first.pattern, spell(@pieces(from)), "later", "no earlier than")
    :bounds(none, some(to)) =>
      @one_sided(first.pattern, spell(@pieces(to)), "earlier", "no later than")
  }
}

fn Phraser.within_names(self, pattern: Pattern, names: [Name]) -> Text {
  article = if names[0].unit is :decade(..) | :century(..) { "the " } else { "" }
  list = article + either(@shortened(names))
  if pattern.is_plain() { return list }
  if pattern.has_months() and names[0].kind == :year {
    return "{@day_in_year(pattern, true)} of {list}"
  }

  if not pattern.has_months() and names[0].kind == :month {
    return "{ordinal_days(pattern.days)} of {list}"
  }

  @within_bounds(pattern, "in {list}")
}

fn Phraser.within_all_time(self, patterns: [Pattern]) -> Text {
  first = patterns[0]
  if first.is_plain() { return "an unknown date" }
  if not first.has_months() {
    return "{ordinal_days(first.days)} of an unknown month and year"
  }

  "{either(patterns.map(pattern => @day_in_year(pattern, false)))} of an unknown year"
}

fn Phraser.within_bounds(self, pattern: Pattern, bounds: Str) -> Text {
  if pattern.is_plain() { return bounds }
  if not pattern.has_months() {
    return "{ordinal_days(pattern.days)} of an unknown month {bounds}"
  }

  "{@day_in_year(pattern, true)} of an unknown year {bounds}"
}

fn Phraser.one_sided(self, pattern: Pattern, bound: Str, side: Str, limit: Str) -> Text {
  if pattern.is_plain() { "{bound} or {side}" } else { @within_bounds(pattern, "{limit} {bound}") }
}

// Words a pattern that restricts the month, as in "late March" or "summer".
fn Phraser.day_in_year(self, pattern: Pattern, has_years: Bool) -> Text {
  months = @months_text(pattern, has_years)
  days = pattern.days
  if not pattern.has_days() { return months }
  if not pattern.months.is_single() {
    return "{ordinal_days(days)} of an unknown month in {months}"
  }

  last = min(days.last, calendar.longest_month_length(pattern.months.first))
  if days.first == last { return "{last} {months}" }
  if @words.word_for(:part_of_month(days)) is some(word) { return spell([word, months]) }
  "{days.first} to {last} {months}"
}

fn Phraser.months_text(self, pattern: Pattern, has_years: Bool) -> Text {
  MonthRun { first, last } = pattern.months
  if first == last { return month_text(first) }
  if @words.word_for(:season(pattern.months)) is some(word) {
    // A pattern keeps to calendar years, which "winter of 1923" wouldn't be taken to do.
    season = without_hyphen(word)
    return if pattern.months.is_over_new_year() and has_years {
      "the {season} months"
    } else {
      season
    }
  }

  "{month_text(first)} to {month_text(last)}"
}

fn ordinal_days(days: Range) -> Text {
  first = "the {ordinal(days.first)}"
  if days.is_single() { first } else { "{first} to {ordinal(days.last)}" }
}

// Spells each name, leaving off the ending that it shares with the next if that's of the same kind.
// A definition of several words, such as "first half of the", can't do without its ending.
fn Phraser.shortened(self, names: [Name]) -> List<Text> {
  List.filled_by(names.size, at => {
    var mine = @pieces(names[at])
    is_long = names[at].word is some(word) and word.chars.any(letter => letter.is_space())
    if not is_long and names.get(at + 1) is some(next) and next.kind == names[at].kind {
      var theirs = @pieces(next)
      while mine.size > 1 and mine.last() == theirs.last() {
        _ = mine.pop()
        _ = theirs.pop()
      }
    }

    spell(mine)
  })
}

fn Phraser.pieces(self, name: Name) -> List<Text> {
  unit: List<Text> = match name.unit {
    :day(day) => ["{day.day}", month_text(day.month), @year_text(day.year)]
    :month(year, month) => [month_text(month), @year_text(year)]
    :year(year) => [@year_text(year)]
    :turn_of_year(year) => [@turn_of_year_text(year)]
    :decade(era, lowest) => [@decade_text(era, lowest)]
    :century(era, number) => [ordinal(number), "century{era_suffix(era, @eras, number == 1)}"]
  }

  if name.word is some(word) { [word] + unit } else { unit }
}

fn spell(pieces: [Text]) -> Text {
  var text = ""
  for piece in pieces {
    if not text.is_empty() and not text.ends_with("-") { text.add(" ") }
    text.add(piece)
  }

  without_hyphen(text)
}

fn either(choices: [Text]) -> Text {
  last = choices.size - 1
  if last == 0 { choices[0] } else { "{choices[..last].join(", ")} or {choices[last]}" }
}

fn month_text(month: Int) -> Text { month_names[month - 1] }

// Without its era, a short year could be taken for a day, or for a year of this century.
fn Phraser.year_text(self, year: Int) -> Text {
  (era, number) = name.written_year(year)
  "{number}{era_suffix(era, @eras, number < 1000)}"
}

fn Phraser.turn_of_year_text(self, year: Int) -> Text {
  is_short = @eras == :where_unclear and year >= 1000 and year % 100 != 99
  next = if is_short { ((year + 1) % 100).zero_pad(2) } else { @year_text(year + 1) }
  "{@year_text(year)}–{next}"
}

// Most readers take "the late 1900s" for the end of the century, which would leave out the date.
fn Phraser.decade_text(self, era: Era, lowest: Int) -> Text {
  "{lowest}s{era_suffix(era, @eras, lowest < 1000)}{if lowest % 100 == 0 { " decade" } else { "" }}"
}

table era_suffix(era: Era, eras: Eras, is_unclear: Bool) -> Str {
  :bc | _              | _     => " BC"
  :ad | :always        | _     => " AD"
  :ad | :where_unclear | true  => " AD"
  :ad | :where_unclear | false => ""
}

fn ordinal(number: Int) -> Text {
  if number % 100 is 11..=13 { return "{number}th" }
  match number % 10 {
    1 => "{number}st"
    2 => "{number}nd"
    3 => "{number}rd"
    else => "{number}th"
  }
}

const possibly = Mark { doubt: :uncertain, field: :whole }
const around = Mark { doubt: :approximate, field: :whole }

// A doubt about a field is kept even if the phrase no longer states that field.
fn with_marks(text: Str, marks: Set<Mark>, is_set_apart: Bool) -> Text {
  var marked = ""
  if marks.has(possibly) { marked.add("possibly ") }
  if is_set_apart {
    marked.add(if marks.has(around) { "sometime around " } else { "sometime in " })
  } else if marks.has(around) {
    marked.add(if text.starts_with("between ") { "roughly " } else { "around " })
  }

  marked.add(text)

  var notes = List<Text>()
  for field in Field.all {
    for doubt in Doubt.all {
      mark = Mark { doubt, field }
      if not marks.has(mark) or mark == possibly or mark == around { continue }
      notes.push(if field == :whole { doubt.name } else { "{field.name} {doubt.name}" })
    }
  }

  if not notes.is_empty() { marked.add(" ({notes.join(", ")})") }
  marked
}
