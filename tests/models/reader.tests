// Reads a phrase back as a person would, knowing only English and the caller's definitions. It
// shares no code with the package, so it can say what the words themselves admit.
import circa { Doubt, Field, Scale, Vocabulary }

pub data Ymd { year: Int, month: Int, day: Int }
pub Ymd is Ordered

pub data Span { first: Ymd, last: Ymd }
pub fn Span.has(self, day: Ymd) -> Bool { @first <= day <= @last }

pub const all_time = years_of(-9_999_999, 9_999_999)

pub data Meaning { word: Text, scale: Scale, first: Int, last: Int }
pub data Dialect { centuries_start_in: Int, meanings: List<Meaning> }

pub fn Dialect.vocabulary(self) -> Vocabulary {
  var words = Vocabulary.new(if @centuries_start_in == 0 { :year_00 } else { :year_01 })
  for each in @meanings { words.define(each.word, each.scale, each.first, each.last) }
  words
}

fn Dialect.meaning(self, word: Str, scale: Scale) -> Meaning? {
  @meanings.first_where(each => each.word.trim_suffix("-") == word and each.scale == scale)
}

// The months run over the new year if the second is less than the first.
pub data Fields { months: (Int, Int) = (1, 12), days: (Int, Int) = (1, 31) }

pub fn Fields.has(self, day: Ymd) -> Bool {
  (from, to) = @months
  is_in_months = if from <= to { from <= day.month <= to } else { not (to < day.month < from) }
  is_in_months and @days.0 <= day.day <= @days.1
}

pub data Clause { fields: List<Fields>, spans: List<Span>, marks: List<(Doubt, Field)> = [] }

pub fn Clause.has(self, day: Ymd) -> Bool {
  @spans.any(span => span.has(day)) and @fields.any(fields => fields.has(day))
}

// How many choices the clause joins with "or", whether they're stretches of time or months.
pub fn Clause.names(self) -> Int { @spans.size * @fields.size }

pub const month_names: List<Text> = [
  "January", "February", "March", "April", "May", "June",
  "July", "August", "September", "October", "November", "December",
]

pub fn Dialect.read(self, phrase: Str) -> List<Clause> {
  phrase.split_text(", or ").map(text => @clause(text) else panic("can't read \"{phrase}\""))
}

pub fn Dialect.read_period(self, phrase: Str) -> (List<Clause>, List<Clause>) {
  if phrase.strip_prefix("within ") is some(both) { return (@read(both), @read(both)) }
  link = if phrase.contains(", to ") { ", to " } else { " to " }
  (start, some(end)) =
    phrase.trim_prefix("from ").cut_text(link) else panic("can't read \"{phrase}\"")
  to = @read(end.trim_prefix("a date "))

  // "From 5 to 9 March 1923" leaves the ending off its start.
  if @clause(start) is none and @names("{start} or {end}") is some(spans) {
    return ([Clause { fields: [Fields {}], spans: [spans[0]] }], to)
  }

  (@read(start.trim_prefix("a date ")), to)
}

fn Dialect.clause(self, whole: Str) -> Clause? {
  var marks = List<(Doubt, Field)>()
  (before_notes, notes) = whole.cut_text(" (")
  if notes is some(list) {
    for note in list.trim_suffix(")").split_text(", ") {
      (field, doubt) = note.cut(' ')
      marks.push(match doubt {
        some(name) => (try Doubt.from_name(name), try Field.from_name(field))
        none => (try Doubt.from_name(note), Field.whole)
      })
    }
  }

  var text: Str = before_notes
  if text.starts_with("possibly ") { marks.push((:uncertain, :whole)) }
  text = text.trim_prefix("possibly ")
  text = if text.starts_with("sometime around ") {
    text.trim_prefix("sometime ")
  } else {
    text.trim_prefix("sometime in ")
  }

  if text.starts_with("around ") or text.starts_with("roughly ") {
    marks.push((:approximate, :whole))
  }

  Clause { ..try @unmarked(text.trim_prefix("around ").trim_prefix("roughly ")), marks }
}

fn Dialect.unmarked(self, text: Str) -> Clause? {
  if text == "an unknown date" { return Clause { fields: [Fields {}], spans: [all_time] } }
  for link in [
    " of an unknown month and year",
    " of an unknown year",
    " of an unknown month ",
    " of ",
  ] {
    if text.cut_text(link) is (fields, some(rest)) {
      // In "the 5th of an unknown month in summer of 1923 or 1924", the last "of" is the link.
      if link == " of an unknown month " and rest.contains(" of ") { continue }
      if link == " of " and rest.cut_text(" of ") is (months, some(last)) {
        return Clause { fields: try @fields("{fields} of {months}"), spans: try @stretch(last) }
      }

      return Clause { fields: try @fields(fields), spans: try @stretch(rest.trim()) }
    }
  }

  Clause { fields: [Fields {}], spans: try @stretch(text) }
}

fn choices(text: Str) -> List<Text> {
  text.replace(" or ", ", ").split_text(", ").map(each => "{each}")
}

fn Dialect.fields(self, text: Str) -> List<Fields>? {
  (day_text, month_text) = text.cut_text(" of an unknown month in ")
  var days = (1, 31)
  match day_text.words().list()[..] {
    ["the", day] => days = (try ordinal(day), try ordinal(day))
    ["the", first, "to", last] => days = (try ordinal(first), try ordinal(last))
    else => return @month_fields(text, days)
  }

  if month_text is some(months) { @month_fields(months, days) } else { [Fields { days }] }
}

fn Dialect.month_fields(self, text: Str, days: (Int, Int)) -> List<Fields>? {
  var all = List<Fields>()
  for choice in choices(text) {
    all.push(match tokens(choice).map(token => token[..])[..] {
      [name] | ["the", name, "months"] => Fields { months: try @months(name), days }
      [first, "to", last] => Fields { months: (try month(first), try month(last)), days }
      [first, "to", last, name] => Fields {
        months: try @months(name),
        days: (try first.to_int(), try last.to_int()),
      }
      [part, name] => Fields { months: try @months(name), days: try @days(part) }
      else => return none
    })
  }

  all
}

fn Dialect.months(self, name: Str) -> (Int, Int)? {
  if month(name) is some(number) { return (number, number) }
  @meaning(name, :season).map(season => (season.first, season.last))
}

fn Dialect.days(self, part: Str) -> (Int, Int)? {
  if part.to_int() is some(day) { return (day, day) }
  @meaning(part, :part_of_month).map(days => (days.first, days.last))
}

fn Dialect.stretch(self, text: Str) -> List<Span>? {
  if text.is_empty() { return [all_time] }
  if (text.strip_suffix(" or later") else text.strip_prefix("no earlier than ")) is some(bound) {
    return [Span { ..all_time, first: (try @name(tokens(bound))).first }]
  }

  if (text.strip_suffix(" or earlier") else text.strip_prefix("no later than ")) is some(bound) {
    return [Span { ..all_time, last: (try @name(tokens(bound))).last }]
  }

  if text.strip_prefix("between ") is some(bounds) {
    ends = try @names(bounds.replace(" and ", " or "))
    return [Span { first: ends[0].first, last: ends[1].last }]
  }

  // Decades and centuries take an article, and nothing else does.
  list = text.trim_prefix("in ")
  if list.starts_with("the ") != (list.contains("0s") or list.contains("century")) { return none }
  @names(list.trim_prefix("the "))
}

// A name that's incomplete borrows its ending from the next.
fn Dialect.names(self, text: Str) -> List<Span>? {
  var spans = List<Span>(), next = List<Text>()
  for choice in choices(text).reversed() {
    var mine = tokens(choice)
    if @name(mine) is none and mine.size < next.size { mine.extend(next[mine.size..]) }
    spans.push(try @name(mine))
    next = mine
  }

  spans.reversed()
}

// An era or the word "decade" is kept with what it follows, and a hyphen counts as a space.
fn tokens(text: Str) -> List<Text> {
  joined = text.replace(" BC", "_BC").replace(" AD", "_AD").replace(" decade", "_decade")
  joined.replace("-", " ").words().map(word => "{word}")
}

fn Dialect.name(self, tokens: [Text]) -> Span? {
  last = try tokens.last()
  front = tokens[..tokens.size - 1]
  if last.starts_with("century") {
    lowest = (try ordinal(try front.last()) - 1) * 100 + @centuries_start_in
    return @part_of_years(front[..front.size - 1], :part_of_century, lowest, last.contains("BC"))
  }

  if last.cut('s') is (number, some(_)) and number.to_int() is some(lowest) {
    if (lowest % 100 == 0) != last.ends_with("_decade") { return none }
    return @part_of_years(front, :part_of_decade, lowest, last.contains("BC"))
  }

  number = try year(last.cut_text("–").0)
  match front {
    [] => years_of(number, number)
    [word] => {
      part = @meaning(word, :part_of_year).map(months => (months.first, months.last))
      (from, to) = try (part else @months(word))
      if (to < from) != last.contains("–") { return none }
      months_of(number, from, to)
    }
    [part, name] => days_of(number, try month(name), try @days(part))
    else => none
  }
}

fn Dialect.part_of_years(self, words: [Text], scale: Scale, lowest: Int, is_bc: Bool) -> Span? {
  var first = scale.least, last = scale.most
  if words.first() is some(word) {
    meaning = try @meaning(word, scale)
    first = meaning.first
    last = meaning.last
  }

  if not is_bc {
    return years_of(max(lowest + first - scale.least, 1), lowest + last - scale.least)
  }

  years_of(1 - (lowest + scale.most - first), min(1 - (lowest + scale.most - last), 0))
}

pub fn years_of(first: Int, last: Int) -> Span {
  Span {
    first: Ymd { year: first, month: 1, day: 1 },
    last: Ymd { year: last, month: 12, day: 31 },
  }
}

pub fn months_of(year: Int, from: Int, to: Int) -> Span {
  last_year = if to < from { year + 1 } else { year }
  Span {
    first: Ymd { year, month: from, day: 1 },
    last: Ymd { year: last_year, month: to, day: 31 },
  }
}

pub fn days_of(year: Int, month: Int, days: (Int, Int)) -> Span {
  Span { first: Ymd { year, month, day: days.0 }, last: Ymd { year, month, day: days.1 } }
}

// A bare number under 1000 is a day.
fn year(token: Str) -> Int? {
  (digits, era) = token.cut('_')
  number = try digits.to_int()
  if era == "BC" { 1 - number } else if era == "AD" or number >= 1000 { number } else { none }
}

fn month(name: Str) -> Int? {
  month_names.find_where(each => each == name).map(at => at + 1)
}

fn ordinal(token: Str) -> Int? { token.trim_chars(ascii_set("stndrh")).to_int() }
