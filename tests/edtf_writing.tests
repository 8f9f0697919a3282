import circa { Date, Day, ReadError, Style, Vocabulary, read_edtf, write_edtf, write_edtf_period }
import ./helpers/common { thirds, years }
import ./helpers/from_edtf { date_of, ends_of }

// The text of a date that's written with no extra time.
fn exact(date: Date) -> Text {
  writing = write_edtf(date)
  expect writing.extra is none
  writing.text
}

fn rewritten(text: Str, words: Vocabulary = thirds.words) -> Text { exact(date_of(text, words)) }

test "a plain form is written back as it came" {
  text = each(
    "1923",
    "1923-03",
    "1923-03-05",
    "192X",
    "192X-03",
    "1923-XX-05",
    "XXXX-03",
    "19XX",
    "1XXX",
    "XXXX",
    "XXXX-XX-31",
    "0000",
    "000X",
    "-000X",
    "-0043",
    "-004X",
    "-9XXX",
    "9XXX",
    "Y10000",
    "Y-170000",
    "1850~",
    "1923%",
    "1923-03-?05",
  )
  expect rewritten(text) == text
}

test "an alternative is the shortest plain form that has its days, however it was built" {
  expect rewritten("1923-XX-XX") == "1923" and rewritten("[1920..1929]") == "192X"
  expect rewritten("[1923-02-01..1923-02-28]") == "1923-02"
  expect exact(Date(day: 31).narrowed_to(Date.between(Date(1923, 2), Date(1923, 4))))
    == "1923-03-31"

  leap_day = Date(month: 2, day: 29)
  expect exact(leap_day.narrowed_to(years(1897, 1907))) == "1904-02-29"
  expect exact(leap_day.narrowed_to(years(1897, 1911))) == "190X-02-29"
}

test "or else a range, with the coarsest limits that fit" {
  expect rewritten("[1927-01-01..1929-12]") == "[1927..1929]"
  expect rewritten("[190X..191X]") == "[1900..1919]"
  expect rewritten("[1924-01-01..1924-02-28]") == "[1924..1924-02-28]"
  expect rewritten("[1923-01-31..1923-12-01]") == "[1923-01-31..1923-12-01]"
  expect exact(Date.after(Date(1923, 2))) == "[1923-03..]"
  expect exact(years(-5, 4)) == "[-0005..0004]" and exact(years(-9, -1)) == "[-0009..-0001]"
  expect exact(years(10_000, 10_009)) == "[Y10000..Y10009]"
  expect exact(years(0, 9999)) == "[0000..9999]"

  var words = Vocabulary.thirds()
  words.define("winter", :season, 12, 2)
  expect rewritten("1923-24", words) == "[1923-12..1924-02]"
}

test "alternatives go in date order, with no repeats" {
  expect rewritten("[1923?, 1921, 1921]") == "[1921,1923?]"
  expect rewritten("[1923,1923..1923]") == "1923"
  expect rewritten("[1923?,1923,1923?,-0001,-0010]") == "[-0010,-0001,1923,1923?]"
  expect rewritten("[1850,XXXX-06,XXXX-03,..1899]") == "[..1899,XXXX-03,XXXX-06,1850]"
  expect exact(Date.one_of([Date(1923).marked(:inferred), Date(1923).marked(:uncertain)]))
    == "1923?"
}

test "a field's mark goes before it, even if it isn't known" {
  expect rewritten("1923-03?-05") == "?1923-?03-05"
  expect exact(Date(1923).marked(:uncertain, :day)) == "1923-XX-?XX"
  expect exact(Date(month: 3).marked(:approximate, :year).marked(:uncertain)) == "~XXXX-03?"
  expect exact(Date(-43).marked(:inferred, :year).marked(:approximate, :year)) == "%-0043"
}

test "a range has its marks on each limit, and inferred is written as uncertain" {
  text = exact(Date.before(Date(1912)).marked(:inferred))
  expect text == "[..1911?]"
  expect read_edtf(text, thirds.words) is :date(back)
    and thirds.describe(back).text == "possibly 1911 or earlier"
  expect exact(Date.between(Date(1931, 6, 10), Date(1931, 8)).marked(:approximate))
    == "[1931-06-10~..1931-08~]"
  expect exact(years(1921, 1925).marked(:uncertain, :month)) == "[1921-?XX..1925-?XX]"
}

test "an alternative that's no plain form or range is listed out" {
  expect exact(Date(month: 3).narrowed_to(years(1927, 1929))) == "[1927-03,1928-03,1929-03]"
  expect exact(Date(day: 5).narrowed_to(Date.between(Date(1922, 11), Date(1923))).marked(:inferred))
    == "[1922-11-05?,1922-12-05?,1923-XX-05?]"
  expect exact(Date.one_of([Date(month: 3).narrowed_to(years(1927, 1929)), years(1928, 1928)]))
    == "[1927-03,1928,1928-03,1929-03]"
}

test "but widened if it has one open end, or its years are more than 200 apart" {
  listed = List.filled_by(201, at => "{1701 + at}-03").join(",")
  expect exact(Date(month: 3).narrowed_to(years(1701, 1901))) == "[{listed}]"
  expect write_edtf(Date(day: 5).narrowed_to(Date.before(Date(1900)))).text == "[..1899-12-05]"

  writing = write_edtf(Date(month: 3).narrowed_to(Date.after(Date(1923))))
  expect writing.text == "[1924-03..]"
  extra = writing.extra else panic("a widened date has extra time")
  expect extra.earliest() == Day.of(1924, 4, 1) and extra.latest() is none
  day = Day { year: each(1924, 1925, 999_999), month: each(1..=12), day: each(1, 28) }
  expect extra.allows(day) == (day.month > 3 or (day.month < 3 and day.year > 1924))
}

test "an answer's admitted and extra dates are written too, with or without a year" {
  var words = Vocabulary.thirds()
  words.define("summer", :season, 6, 8)
  style = Style { words }
  months = Date.one_of([Date(month: 6), Date(month: 8)])
  summer = Style { words, max_names: 1 }.describe(months)
  expect exact(summer.admitted) == "[XXXX-06,XXXX-07,XXXX-08]"
  expect summer.extra is some(july) and exact(july) == "XXXX-07"

  summers = Style { words, max_names: 1 }.describe(months.narrowed_to(years(1927, 1929)))
  expect exact(summers.admitted) == "[1927-06..1927-08,1928-06..1928-08,1929-06..1929-08]"

  late = style.describe(Date.one_of(List.filled_by(8, at => Date(month: 2, day: 21 + at) catch _ {
    panic("February has 28 days")
  })))

  expect exact(late.admitted) == "[{List.filled_by(9, at => "XXXX-02-{21 + at}").join(",")}]"
  expect late.extra is some(leap_day) and exact(leap_day) == "XXXX-02-29"
}

test "a day that a text adds is extra, unless another alternative has it" {
  march = Date(month: 3).narrowed_to(years(1700, 1901))
  writing = write_edtf(march)
  expect writing.text == "[1700-03..1901-03]" and writing.extra?.day_count() == 67_182
  expect write_edtf(Date.one_of([march, Date(1800)])).extra?.day_count() == 67_182 - 334
  expect exact(Date.one_of([march, years(1700, 1901)])) == "[1700..1901,1700-03..1901-03]"
}

test "what's just beyond the last year or the first is written exactly, and reads back" {
  after = Date.after(Date(999_999)).marked(:uncertain, :day)
  expect exact(after) == "[Y1000000-XX-?XX..]"
    and read_edtf(exact(after), thirds.words) == :date(after)
  before = Date.before(Date(-999_999))
  expect exact(before) == "[..Y-1000000]"
    and read_edtf(exact(before), thirds.words) == :date(before)
  expect read_edtf(
    each(
      "[Y1000001..]",
      "[Y1000000-02..]",
      "[..Y1000000]",
      "[Y1000000..Y1000000]",
      "[Y-1000000..]",
    ),
    thirds.words,
  ) fails ReadError { problem: :impossible(:year_out_of_range(_)), .. }
}

test "any other end in a year that can't be read is left open, and that's reported" {
  wording = thirds.describe(years(999_967, 999_999))
  writing = write_edtf(wording.admitted)
  expect wording.text == "the late 10000th century" and writing.text == "[Y999967..]"
  expect writing.extra is some(extra) and extra.earliest() == Day.of(1_000_001, 1, 1)
  expect wording.extra is some(last_year) and write_edtf(last_year).text == "[Y1000000..]"

  march = write_edtf(Date(month: 3).narrowed_to(Date.before(Date(-999_999))))
  expect march.text == "[..Y-1000000]"
  expect march.extra is some(added) and added.latest() == Day.of(-1_000_000, 12, 31)
}

fn rewritten_period(text: Str) -> Text {
  (start, end) = ends_of(text)
  writing = write_edtf_period(start, end)
  expect writing.start.extra is none and writing.end.extra is none
  writing.text
}

test "a period has both ends as they were given, and is refused if its wording would be" {
  text = each("[1927..1929]/1931-03?", "[1920,1930]/1925?", "1923/1923", "XXXX-09/XXXX-03")
  expect rewritten_period(text) == text
  expect rewritten_period(each("1923/", "1923/..")) == "1923/XXXX"
  expect write_edtf_period(Date(1925), Date(1923)) fails :contradiction
}

test "an end's extra time is only the days on which the other end lets it fall" {
  march = Date(month: 3).narrowed_to(Date.after(Date(1923)))
  writing = write_edtf_period(march, Date(1924))
  expect writing.text == "[1924-03..]/1924" and writing.end.extra is none
  expect writing.start.extra is some(extra) and exact(extra) == "[1924-04..1924]"
  expect write_edtf_period(march, Date(1924, 3)).start.extra is none
  expect write_edtf_period(Date(1900), march).end.extra is some(late) and late.latest() is none
}

test "so an end that's left open adds to the other" {
  end = thirds.describe(years(999_967, 999_999)).admitted
  writing = write_edtf_period(Date.not_before(Date(1923)), end)
  expect writing.text == "[1923..]/[Y999967..]"
  expect writing.start.extra is some(extra) and extra.earliest() == Day.of(1_000_001, 1, 1)
}
