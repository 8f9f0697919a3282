// Holds the reader to a plain model of the forms. The model cuts a text into pieces and accounts
// for all of each, so it can't read one in part, and it builds each date as a caller would.
import circa { Date, Doubt, Field, Reading, Style, Vocabulary, read_edtf }

type Refused {}

fn style() -> Style {
  var words = Vocabulary.thirds()
  words.define("spring", :season, 3, 5)
  words.define("winter", :season, 12, 2)
  Style { words }
}

fn by_hand(text: Str) -> Reading {
  match text.trim_chars(" ").split('/').list()[..] {
    [date] => :date(date_by_hand(date))
    [from, to] => {
      (start, end) = (end_by_hand(from), end_by_hand(to))
      _ = style().describe_period(start, end)
      :period(start, end)
    }
    else => fail Refused {}
  }
}

fn end_by_hand(text: Str) -> Date {
  if text == "" or text == ".." { Date.unknown() } else { date_by_hand(text) }
}

fn date_by_hand(text: Str) -> Date {
  list = text.strip_prefix("[")?.strip_suffix("]") else return form_by_hand(text)
  var dates = List<Date>()
  for alternative in list.split(',') {
    dates.push(match alternative.trim_chars(" ").cut_text("..") {
      (form, none) => form_by_hand(form)
      ("", some(last)) if is_whole_year(last, "Y-1000000") => {
        Date.before(form_by_hand(last.replace("1000000", "999999")))
      }
      (first, some("")) if is_whole_year(first, "Y1000000") => {
        Date.after(form_by_hand(first.replace("1000000", "999999")))
      }
      ("", some(last)) => Date.not_after(form_by_hand(last))
      (first, some("")) => Date.not_before(form_by_hand(first))
      (first, some(last)) => Date.between(form_by_hand(first), form_by_hand(last))
    })
  }

  Date.one_of(dates)
}

fn is_whole_year(text: Str, year: Str) -> Bool {
  text.replace("?", "").replace("~", "").replace("%", "").replace("-XX", "") == year
}

table doubts_of(sign: u8?) -> List<Doubt> {
  some('?') => [:uncertain]
  some('~') => [:approximate]
  some('%') => [:uncertain, :approximate]
  else      => []
}

fn form_by_hand(text: Str) -> Date {
  var pieces: List<Text> = text.split('-').map(piece => piece)
  if pieces.size > 1 and pieces[0].trim_chars(ascii_set("?~%Y")).is_empty() {
    pieces[1] = "{pieces[0]}-{pieces[1]}"
    _ = pieces.remove(0)
  }

  if pieces.size > 3 { fail Refused {} }
  fields = [Field.year, :month, :day]
  var values = List<Text>(), marks = List<(Doubt, Field)>()
  for at, piece in pieces {
    (before, after) = (doubts_of(piece.bytes.first()), doubts_of(piece.bytes.last()))
    value = piece.slice(min(before.size, 1), piece.size - min(after.size, 1)) else fail Refused {}
    values.push(value)
    for doubt in before { marks.push((doubt, fields[at])) }
    for doubt in after {
      if at == pieces.size - 1 {
        marks.push((doubt, :whole))
      } else {
        for field in fields[..=at] { marks.push((doubt, field)) }
      }
    }
  }

  var date = match values[..] {
    [year, "21"] => Date.between(Date(year_of(year), 3), Date(year_of(year), 5))
    [year, "24"] => Date.between(Date(year_of(year), 12), Date(year_of(year) + 1, 2))
    else => Date(month: number_of(values.get(1) else "XX"), day: number_of(values.get(2) else "XX"))
      .narrowed_to(years_by_hand(values[0]))
  }

  for (doubt, field) in marks { date = date.marked(doubt, field) }
  date
}

fn number_of(text: Str) -> Int? {
  if text == "XX" { return none }
  if text.size != 2 or text.to_u64() is none { fail Refused {} }
  text.to_int()
}

fn year_of(text: Str) -> Int {
  year = text.trim_prefix("Y").to_int() else fail Refused {}
  if year is not -999_999..=999_999 { fail Refused {} }
  spelled = if year is -9999..=9999 {
    "{if text.starts_with("-") { "-" } else { "" }}{year.abs().zero_pad(4)}"
  } else {
    "Y{year}"
  }

  if text != spelled { fail Refused {} }
  year
}

fn years_by_hand(text: Str) -> Date {
  if text == "XXXX" { return Date.unknown() }
  if not text.contains("X") { return Date(year_of(text)) }
  rest = text.bytes[text.find_or_end('X')..]
  if text.starts_with("Y") or text == "-XXXX" or rest.any(byte => byte != 'X') { fail Refused {} }
  (a, b) = (year_of(text.replace("X", "0")), year_of(text.replace("X", "9")))
  Date.between(Date(min(a, b)), Date(max(a, b)))
}

fn phrase_and_key(reading: Reading) -> (Text, Int) {
  match reading {
    :date(date) => {
      wording = style().describe(date)
      (wording.text, wording.key)
    }
    :period(start, end) => {
      wording = style().describe_period(start, end)
      (wording.text, wording.key)
    }
  }
}

fn check(text: Str) {
  expected: Reading? = by_hand(text) catch _ { none }
  words = style().words
  reading = read_edtf(text, words) catch error {
    expect (text, expected) == (text, none)
    expect error.offset <= text.size and text.bytes[..error.offset].is_ascii()
    return
  }

  expect (text, expected) == (text, some(reading))
  expect expected is some(built) and phrase_and_key(reading) == phrase_and_key(built)
}

const texts: List<Text> = [
  "1923-03-05",
  "?1923~-%02?-~28%",
  " 19XX-XX-31 ",
  "-004X-02-29",
  "XXXX-XX",
  "~Y-170000-21?",
  "Y99999-24",
  "[1923?, 1921-24 ,XXXX-03]",
  "[..1899,1921-03..1921-04~,-0001..]",
  "../1923-?03",
  "[1927..1929]/1929-03?",
  "1923/..",
  "[..Y-1000000?,Y1000000-XX..]",
  "[1920..]/[..1920,XXXX-XX-05]",
  "/",
]

const letters = "0129XY-?~%[],./ \tx+é"

test "a text with one slip is read just as the model builds it, or else refused" {
  text = texts[each(0..texts.size)]
  expect by_hand(text) succeeds
  for at in 0..=text.size {
    (before, after) = (text[..at], text[at..])
    rest = after.slice(1, after.size) else ""
    for slip in [before, after, before + rest] { check(slip) }
    for letter in letters.chars {
      check("{before}{letter}{after}")
      check("{before}{letter}{rest}")
    }
  }
}

type Splice = Int where 0 <= it < 200

test "and so is the start of one text with the end of another" (a: Splice, b: Splice) {
  (first, second) = (texts[a % texts.size], texts[b % texts.size])
  for cut in 0..=first.size {
    for join in 0..=second.size { check(first[..cut] + second[join..]) }
  }
}

test "and any text at all" (text: Text) { check(text) }
