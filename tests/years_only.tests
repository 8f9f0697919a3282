import circa { Date, Day, PeriodWording, Style, Vocabulary, read_edtf }
import ./helpers/common { thirds }

const style = Style { ..thirds, years_only: true }
const exact = Style { ..style, mode: :exact }

fn date_of(text: Str, words: Vocabulary = style.words) -> Date {
  :date(date) = read_edtf(text, words) else panic("{text} was read as a period")
  date
}

fn say(text: Str, chosen: Style = style) -> Text {
  chosen.describe(date_of(text, chosen.words)).text
}

fn period(text: Str, chosen: Style = style) -> PeriodWording {
  :period(start, end) = read_edtf(text, chosen.words) else panic("{text} was read as a date")
  chosen.describe_period(start, end)
}

test "the setting is off unless it's asked for" {
  expect say("1923-03-05", thirds) == "5 March 1923"
}

test "a day or a month is given as its year" {
  expect say(each("1923-03-05", "1923-03", "1923-XX-05", "[1923-03,1923-06]")) == "1923"
  expect say("-0043-03-15") == "44 BC"
  expect say("Y999999-12-31") == "999999" and say("Y-999999-01-01") == "1000000 BC"
}

test "doubts are kept, even about a field that's left out" {
  expect say("1850-03~") == "around 1850"
  expect say("[1921-11,1923-02?]") == "1921, or possibly 1923"
  expect say("1923-03-?05") == "1923 (day uncertain)"
}

test "longer stretches are named as their years would be" {
  expect say("[1927-06-10..1929-02]") == "the late 1920s"
  expect say("[1890-06-10..1960-02]") == "between 1890 and 1960"
  expect say("192X-03") == "the 1920s"
  expect say("190X-02-29") == say("[1904..1908]", thirds)
  expect say(each("XXXX-03", "XXXX-02-29", "[XXXX-03,XXXX-06]")) == "an unknown date"
}

test "a winter is in two years" {
  var words = Vocabulary.thirds()
  words.define("winter", :season, 12, 2)
  expect say("1923-24", Style { ..style, words }) == "1923 or 1924"
  expect say("1923-24", Style { ..style, words, max_names: 1 }) == "the 1920s"
}

test "an open end stays open, and the other is the year of the last possible day" {
  expect style.describe(Date.before(Date(1923, 3, 5))).text == "1923 or earlier"
  expect style.describe(Date.before(Date(1923, 1, 1))).text == "1922 or earlier"
  expect style.describe(Date.after(Date(1923, 3))).text == "1923 or later"
  expect style.describe(Date.after(Date(1923, 12, 31))).text == "1924 or later"
  expect style.describe(Date.after(Date(999_999))).text == "1000000 or later"

  march = Date(month: 3).narrowed_to(Date.after(Date(1923, 6)))
  expect style.describe(march).text == "1924 or later"
}

test "the dates of one year still sort by month and day" {
  (march, june) = (style.describe(date_of("1923-03")), style.describe(date_of("1923-06")))
  expect march.text == "1923" and june.text == "1923" and march.key < june.key
}

test "the rest of the year is extra time" {
  wording = style.describe(Date(1923, 3, 5))
  expect wording.admitted == Date(1923) and wording.is_surely_tightest
  expect wording.extra is some(extra)
    and extra.day_count() == 364
    and not extra.allows(Day { year: 1923, month: 3, day: 5 })
}

test "an exact phrase gives years only just where that adds no time" {
  expect say("1923-03-05", exact) == "5 March 1923"
  expect say("[1921,1923-03]", exact) == say("[1921,1923-03]", Style { ..thirds, mode: :exact })
  expect say("[1923-01..1923-06?,1923-07..1923-12]", exact) == say("[1923?,1923]", thirds)
  expect say("[1923,1923-03]", exact) == "1923"
}

test "both ends of a period are given as years" {
  expect period("1914-07-28/1918-11-11").text == "from 1914 to 1918"
  expect period(each("1923-03/1923-08", "1923-03-05/1923-03-05")).text == "within 1923"
  expect period("1850-03~/XXXX-03").text == "from around 1850 to an unknown date"
}

test "a period that runs backward within a year is still refused" {
  expect each(style, exact).describe_period(Date(1923, 8), Date(1923, 3)) fails :contradiction
}

test "a period's key and extra time go by its months and days" {
  war = period("1914-07-28/1918-11-11")
  expect war.key == period("1914-07-28/1918-11-11", thirds).key and war.is_surely_tightest
  expect war.start.text == "1914" and war.start.extra?.day_count() == 364
  expect war.end.text == "1918" and war.end.extra?.day_count() == 364

  // It was given all of 1923 to start in, but couldn't start after March.
  expect period("1923/1923-03").start.extra?.earliest() == Day.of(1923, 4, 1)
}

test "a year that was ruled out can come back, and then the answer isn't sure" {
  early = period("[1900,1923-08]/1923-03")
  expect early.text == "from 1900 or 1923 to 1923" and not early.is_surely_tightest

  late = period("1923-08/[1923-03,1950]")
  expect late.text == "from 1923 to 1923 or 1950" and not late.is_surely_tightest
}

test "but it's sure if that year stays out, or was possible anyway" {
  expect period("[1900,1924-08]/1923-03").is_surely_tightest
  expect period(each("[1923-01,1923-08]/1923-03", "[192X,1923-08]/1923-03")).is_surely_tightest
}

test "an exact period gives years only just where that adds no time" {
  expect period("1914-07-28/1918", exact).text == "from 28 July 1914 to 1918"
  expect period("1914/1918-11-11", exact).text == "from 1914 to 11 November 1918"
  expect period("[1921,1930-03]/[1900-05..1925]", exact).text
    == period("[1921,1930]/[1900..1925]", Style { ..thirds, mode: :exact }).text
}
