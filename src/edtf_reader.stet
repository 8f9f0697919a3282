// Reads a catalog's EDTF text. Dates are built only by the calls that a caller would make, so they
// are worded, sorted and refused in the same way.
import scan { Scanner }
import ./calendar { max_year }
import ./date { Date, DateError, Doubt, Field, Mark }
import ./style
import ./vocabulary { Vocabulary }
import ./window { Range, only }

// A period has its start, and then its end.
pub type Reading = date(Date) | period(Date, Date)

pub type ReadProblem =
  | bad_year
  | year_too_long
  | bad_month
  | bad_day
  | misplaced_season
  | undefined_season(Text)
  | unfinished_list
  | left_over
  | impossible(DateError)

ReadProblem is Shown {
  fn text(self) -> Text {
    match self {
      :bad_year => "expected a year, such as 1923, 192X, XXXX, -0043 or Y-170000"
      :year_too_long => "the year has too many digits"
      :bad_month => "expected a month from 01 to 12, a season from 21 to 24, or XX"
      :bad_day => "expected a day of two digits, or XX"
      :misplaced_season => "a season needs a known year, and can't have a day"
      :undefined_season(word) => "the vocabulary has no season called \"{word}\""
      :unfinished_list => "expected a comma or a closing bracket"
      :left_over => "expected the end of the text"
      :impossible(error) => "{error}"
    }
  }
}

// The offset counts from 0. All that comes before it is ASCII, so it's in both bytes and
// characters.
pub data ReadError { problem: ReadProblem, offset: Size }

ReadError is Shown {
  fn text(self) -> Text { "{@problem}, at offset {@offset}" }
}

const space = ascii_set(" ")
const digits = ascii_set("0123456789")
const unknown_digits = ascii_set("X")
const any_digits = ascii_set("0123456789X")

// These are months 21 to 24.
const seasons: List<Text> = ["spring", "summer", "autumn", "winter"]

pub fn read_text(text: Str, words: Vocabulary) -> Reading fails ReadError {
  claim never panics
  claim terminates

  var scanner = scan.new(text)
  scanner.skip_while(space)
  reading = read_date_or_period(edit scanner, words)
  scanner.skip_while(space)
  if not scanner.is_at_end() {
    fail ReadError { problem: :left_over, offset: scanner.offset() }
  }

  reading
}

fn read_date_or_period(edit scanner: Scanner, words: Vocabulary) -> Reading fails ReadError {
  is_open = scanner.eat("/") or scanner.eat("../")
  start = if is_open { Date.unknown() } else { read_date(edit scanner, words) }
  if not (is_open or scanner.eat("/")) { return :date(start) }

  offset = scanner.offset()
  end = if scanner.peek() is none | some(' ') or scanner.eat("..") {
    Date.unknown()
  } else {
    read_date(edit scanner, words)
  }

  style.check_period(start, end) catch error { fail impossible(error, offset) }
  :period(start, end)
}

fn read_date(edit scanner: Scanner, words: Vocabulary) -> Date fails ReadError {
  if not scanner.eat("[") { return read_form(edit scanner).date(words) }

  var alternatives = List<Date>()
  loop {
    decreases scanner.remaining()

    scanner.skip_while(space)
    alternatives.push(read_alternative(edit scanner, words))
    scanner.skip_while(space)
    if not scanner.eat(",") { break }
  }

  offset = scanner.offset()
  if not scanner.eat("]") { fail ReadError { problem: :unfinished_list, offset } }
  Date.one_of(alternatives) catch error { fail impossible(error, offset) }
}

fn read_alternative(edit scanner: Scanner, words: Vocabulary) -> Date fails ReadError {
  claim scanner.remaining() <= old scanner.remaining()

  if scanner.eat("..") { return read_form(edit scanner).not_after(words) }
  first = read_form(edit scanner)
  if not scanner.eat("..") { return first.date(words) }

  // Between is just these two together. Apart, a refusal can point at the limit that's at fault.
  since = first.not_before(words)
  if scanner.peek() is none | some(' ' | ',' | ']') { return since }
  until = read_form(edit scanner).not_after(words)
  since.narrowed_to(until) catch error { fail impossible(error, first.offset) }
}

// A month or a day, as it was written. The value is none for XX.
data Number { value: Int?, offset: Size }

// A plain form. Its years are none for XXXX, and its month and day are none if they're left off.
data Form { offset: Size, years: Range?, month: Number?, day: Number?, marks: List<Mark> }

fn read_form(edit scanner: Scanner) -> Form fails ReadError {
  claim scanner.remaining() <= old scanner.remaining()

  offset = scanner.offset()
  var marks = marks_on(read_doubts(edit scanner), [:year])
  years = read_years(edit scanner)

  // What a mark after a field is on depends on whether another field follows.
  var month: Number? = none, day: Number? = none, doubts = read_doubts(edit scanner)
  if scanner.eat("-") {
    marks += marks_on(doubts, [:year]) + marks_on(read_doubts(edit scanner), [:month])
    month = read_number(edit scanner, :bad_month)
    doubts = read_doubts(edit scanner)
  }

  if scanner.eat("-") {
    marks += marks_on(doubts, [:year, :month]) + marks_on(read_doubts(edit scanner), [:day])
    day = read_number(edit scanner, :bad_day)
    doubts = read_doubts(edit scanner)
  }

  Form { offset, years, month, day, marks: marks + marks_on(doubts, [:whole]) }
}

fn read_doubts(edit scanner: Scanner) -> List<Doubt> {
  if scanner.eat("?") { return [:uncertain] }
  if scanner.eat("~") { return [:approximate] }
  if scanner.eat("%") { [:uncertain, :approximate] } else { [] }
}

fn marks_on(doubts: [Doubt], fields: [Field]) -> List<Mark> {
  doubts.flat_map(doubt => fields.map(field => Mark { doubt, field }))
}

fn read_years(edit scanner: Scanner) -> Range? fails ReadError {
  offset = scanner.offset()
  is_long = scanner.eat("Y")
  is_negative = scanner.eat("-")
  known = scanner.eat_while(digits)
  unknown = scanner.eat_while(unknown_digits)
  is_well_formed = if is_long {
    known.size > 4 and unknown.is_empty() and not known.starts_with("0")
  } else {
    // -XXXX could be meant to stop at -9999, or to go back forever.
    known.size + unknown.size == 4 and not (is_negative and known.is_empty())
  }

  if not is_well_formed { fail ReadError { problem: :bad_year, offset } }
  if known.is_empty() { return none }

  sign = if is_negative { "-" } else { "" }
  (some(round), some(far)) = (
    "{sign}{known}{"0".repeat(unknown.size)}".to_int(),
    "{sign}{known}{"9".repeat(unknown.size)}".to_int(),
  ) else fail ReadError { problem: :year_too_long, offset }
  Range { first: min(round, far), last: max(round, far) }
}

fn read_number(edit scanner: Scanner, problem: ReadProblem) -> Number fails ReadError {
  offset = scanner.offset()
  text = scanner.eat_while(any_digits)
  value = text.to_int()
  if text.size != 2 or (value is none and text != "XX") { fail ReadError { problem, offset } }
  Number { value, offset }
}

// A caller can't name the year after max_year, but can say "after max_year", which is written so.
fn Form.not_before(self, words: Vocabulary) -> Date fails ReadError {
  is_past = @is_all_of(max_year + 1)
  limit = Form { ..self, years: if is_past { only(max_year) } else { @years } }.date(words)
  (if is_past { Date.after(limit) } else { Date.not_before(limit) }) catch error {
    fail impossible(error, @offset)
  }
}

fn Form.not_after(self, words: Vocabulary) -> Date fails ReadError {
  is_past = @is_all_of(-max_year - 1)
  limit = Form { ..self, years: if is_past { only(-max_year) } else { @years } }.date(words)
  (if is_past { Date.before(limit) } else { Date.not_after(limit) }) catch error {
    fail impossible(error, @offset)
  }
}

fn Form.is_all_of(self, year: Int) -> Bool {
  @only_year() == year and @month?.value is none and @day?.value is none
}

fn Form.date(self, words: Vocabulary) -> Date fails ReadError {
  var date = @unmarked(words)
  for mark in @marks { date = date.marked(mark.doubt, mark.field) }
  date
}

fn Form.unmarked(self, words: Vocabulary) -> Date fails ReadError {
  if @month is some(Number { value: some(number), offset }) and not (1 <= number <= 12) {
    if not (21 <= number <= 24) { fail ReadError { problem: :bad_month, offset } }
    return @season(seasons[number - 21], offset, words)
  }

  years = @whole_years() catch error { fail impossible(error, @offset) }
  years.narrowed_to(Date(month: @month?.value, day: @day?.value)) catch _ {
    fail impossible(:no_such_day, @day?.offset else @offset)
  }
}

fn Form.whole_years(self) -> Date fails DateError {
  years = @years else return Date.unknown()
  Date.between(Date(years.first), Date(years.last))
}

fn Form.only_year(self) -> Int? {
  if @years is some(years) and years.is_single() { years.first } else { none }
}

fn Form.season(self, word: Str, offset: Size, words: Vocabulary) -> Date fails ReadError {
  year = @only_year() else fail ReadError { problem: :misplaced_season, offset }
  if @day is not none { fail ReadError { problem: :misplaced_season, offset } }

  months = words.season(word) else fail ReadError { problem: :undefined_season(word), offset }
  if not (-max_year <= year <= max_year) { fail impossible(:year_out_of_range(year), @offset) }
  Date.between(Date(year, months.first), Date(months.last_year(year), months.last)) catch error {
    fail impossible(error, @offset)
  }
}

fn impossible(error: DateError, offset: Size) -> ReadError {
  ReadError { problem: :impossible(error), offset }
}
