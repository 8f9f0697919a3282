import circa { Date, Day, Style, Vocabulary }
import ./helpers/common { thirds }
import ./helpers/from_edtf { date, period }

const in_years = Style { ..thirds, years_only: true }
const exact = Style { ..in_years, mode: :exact }

test "the setting is off unless it's asked for" { expect date("1923-03-05").text == "5 March 1923" }

test "a day or a month is given as its year" {
  expect date(each("1923-03-05", "1923-03", "1923-XX-05", "[1923-03,1923-06]"), in_years).text
    == "1923"
  expect date("-0043-03-15", in_years).text == "44 BC"
  expect date("Y999999-12-31", in_years).text == "999999"
    and date("Y-999999-01-01", in_years).text == "1000000 BC"
}

test "doubts are kept, even about a field that's left out" {
  expect date("1850-03~", in_years).text == "around 1850"
  expect date("[1921-11,1923-02?]", in_years).text == "1921, or possibly 1923"
  expect date("1923-03-?05", in_years).text == "1923 (day uncertain)"
}

test "longer stretches are named as their years would be" {
  expect date("[1927-06-10..1929-02]", in_years).text == "the late 1920s"
  expect date("[1890-06-10..1960-02]", in_years).text == "between 1890 and 1960"
  expect date("192X-03", in_years).text == "the 1920s"
  expect date("190X-02-29", in_years).text == date("[1904..1908]").text
  expect date(each("XXXX-03", "XXXX-02-29", "[XXXX-03,XXXX-06]"), in_years).text
    == "an unknown date"
}

test "a winter is in two years" {
  var words = Vocabulary.thirds()
  words.define("winter", :season, 12, 2)
  expect date("1923-24", Style { ..in_years, words }).text == "1923 or 1924"
  expect date("1923-24", Style { ..in_years, words, max_names: 1 }).text == "the 1920s"
}

test "an open end stays open, and the other is the year of the last possible day" {
  expect in_years.describe(Date.before(Date(1923, 3, 5))).text == "1923 or earlier"
  expect in_years.describe(Date.before(Date(1923, 1, 1))).text == "1922 or earlier"
  expect in_years.describe(Date.after(Date(1923, 3))).text == "1923 or later"
  expect in_years.describe(Date.after(Date(1923, 12, 31))).text == "1924 or later"
  expect in_years.describe(Date.after(Date(999_999))).text == "1000000 or later"

  march = Date(month: 3).narrowed_to(Date.after(Date(1923, 6)))
  expect in_years.describe(march).text == "1924 or later"
}

test "the dates of one year still sort by month and day" {
  (march, june) = (date("1923-03", in_years), date("1923-06", in_years))
  expect march.text == "1923" and june.text == "1923" and march.key < june.key
}

test "the rest of the year is extra time" {
  wording = in_years.describe(Date(1923, 3, 5))
  expect wording.admitted == Date(1923) and wording.is_surely_tightest
  expect wording.extra is some(extra)
    and extra.day_count() == 364
    and not extra.allows(Day { year: 1923, month: 3, day: 5 })
}

test "an exact phrase gives years only just where that adds no time" {
  expect date("1923-03-05", exact).text == "5 March 1923"
  expect date("[1921,1923-03]", exact).text
    == date("[1921,1923-03]", Style { ..thirds, mode: :exact }).text
  expect date("[1923-01..1923-06?,1923-07..1923-12]", exact).text == date("[1923?,1923]").text
  expect date("[1923,1923-03]", exact).text == "1923"
}

test "both ends of a period are given as years" {
  expect period("1914-07-28/1918-11-11", in_years).text == "from 1914 to 1918"
  expect period(each("1923-03/1923-08", "1923-03-05/1923-03-05"), in_years).text == "within 1923"
  expect period("1850-03~/XXXX-03", in_years).text == "from around 1850 to an unknown date"
}

test "a period that runs backward within a year is still refused" {
  expect each(in_years, exact).describe_period(Date(1923, 8), Date(1923, 3)) fails :contradiction
}

test "a period's key and extra time go by its months and days" {
  war = period("1914-07-28/1918-11-11", in_years)
  expect war.key == period("1914-07-28/1918-11-11").key and war.is_surely_tightest
  expect war.start.text == "1914" and war.start.extra?.day_count() == 364
  expect war.end.text == "1918" and war.end.extra?.day_count() == 364

  // It was given all of 1923 to start in, but couldn't start after March.
  expect period("1923/1923-03", in_years).start.extra?.earliest() == Day.of(1923, 4, 1)
}

test "a year that was ruled out can come back, and then the answer isn't sure" {
  early = period("[1900,1923-08]/1923-03", in_years)
  expect early.text == "from 1900 or 1923 to 1923" and not early.is_surely_tightest

  late = period("1923-08/[1923-03,1950]", in_years)
  expect late.text == "from 1923 to 1923 or 1950" and not late.is_surely_tightest
}

test "but it's sure if that year stays out, or was possible anyway" {
  expect period("[1900,1924-08]/1923-03", in_years).is_surely_tightest
  expect period(
    each("[1923-01,1923-08]/1923-03", "[192X,1923-08]/1923-03"),
    in_years,
  ).is_surely_tightest
}

test "an exact period gives years only just where that adds no time" {
  expect period("1914-07-28/1918", exact).text == "from 28 July 1914 to 1918"
  expect period("1914/1918-11-11", exact).text == "from 1914 to 11 November 1918"
  expect period("[1921,1930-03]/[1900-05..1925]", exact).text
    == period("[1921,1930]/[1900..1925]", Style { ..thirds, mode: :exact }).text
}
