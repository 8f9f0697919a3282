import circa { Date, Style, Vocabulary, bc }
import ./helpers/common { thirds, years }

fn with_seasons() -> Vocabulary {
  var words = Vocabulary.thirds()
  words.define("summer", :season, 6, 8)
  words.define("winter", :season, 12, 2)
  words
}

fn say(date: Date, max_names: Int = 2) -> Text {
  Style { words: with_seasons(), max_names }.describe(date).text
}

test "known fields are stated, and no others" {
  expect say(Date(1923, 3, 5)) == "5 March 1923"
  expect say(Date(1923, 2)) == "February 1923"
  expect say(Date(1923)) == "1923"
  expect say(Date(month: 3)) == "March of an unknown year"
  expect say(Date(month: 2, day: 29)) == "29 February of an unknown year"
  expect say(Date(1923, day: 5)) == "the 5th of an unknown month in 1923"
  expect say(Date(day: 31)) == "the 31st of an unknown month and year"
  expect say(Date()) == "an unknown date"
  expect say(Date.unknown()) == "an unknown date"
}

test "a range gets its tightest name" {
  expect say(years(1927, 1929)) == "the late 1920s"
  expect say(years(1921, 1929)) == "the 1920s"
  expect say(years(1870, 1895)) == "the late 19th century"
  expect say(years(bc(49), bc(46))) == "the early 40s BC"
  expect say(Date.between(Date(1923, 3, 22), Date(1923, 3, 27))) == "late March 1923"
  expect say(Date.between(Date(1923, 12), Date(1924, 2))) == "winter 1923–24"
}

test "two neighboring names are used if they're tighter" {
  expect say(years(1928, 1929)) == "1928 or 1929"
  expect say(years(1928, 1932)) == "the late 1920s or early 1930s"
  expect say(years(1880, 1930)) == "the late 19th or early 20th century"
  expect say(Date.between(Date(1923, 2, 28), Date(1923, 3, 1))) == "28 February or 1 March 1923"
  expect say(years(1928, 1929), max_names: 1) == "the late 1920s"
  expect say(years(1928, 1932), max_names: 1) == "the early 20th century"
}

test "bounds are given where no name reaches, and no finer than they were known" {
  expect say(years(1890, 1960)) == "between 1890 and 1960"
  expect say(years(1899, 1901), max_names: 1) == "between 1899 and 1901"
  expect say(Date.between(Date(1750, 2), Date(1950, 2)))
    == "between February 1750 and February 1950"
  expect say(Date.not_before(Date(1923))) == "1923 or later"
  expect say(Date.before(Date(1923, 3))) == "February 1923 or earlier"
}

test "a bound that's open on its own side sets no limit" {
  birth = Date.before(Date(1850))
  wording = thirds.describe(Date.between(birth, Date(1900)))
  expect wording.text == "1900 or earlier" and wording.extra is none
  expect say(Date.between(birth.marked(:uncertain), Date(1900))) == "possibly 1900 or earlier"
  expect say(Date.between(Date(1850), Date.after(Date(1900)))) == "1850 or later"
  expect say(Date.not_before(birth)) == "an unknown date"
}

test "a known month or day outlasts the shortening of the year" {
  march = Date(month: 3)
  expect say(march.narrowed_to(years(1927, 1929))) == "March of an unknown year in the late 1920s"
  expect say(march.narrowed_to(years(1923, 1924))) == "March of 1923 or 1924"
  expect say(march.narrowed_to(Date.after(Date(1922, 6))))
    == "March of an unknown year no earlier than 1923"
  expect say(Date(day: 5).narrowed_to(Date.between(Date(1923, 1), Date(1923, 2))))
    == "the 5th of January or February 1923"
}

test "months with no year" {
  expect say(Date.one_of([12, 1, 2].map(month => Date(month: month))))
    == "winter of an unknown year"
  expect say(Date.one_of([3, 4, 5].map(month => Date(month: month))))
    == "March to May of an unknown year"
  expect say(Date.one_of([22, 25, 27].map(day => Date(month: 3, day: day))))
    == "late March of an unknown year"
}

fn any_month(months: [Int]) -> Date { Date.one_of(months.map(month => Date(month: month))) }

test "two months that touch are listed only if there are names to spare" {
  expect say(any_month([3, 4, 9, 10]))
    == "March to April or September to October of an unknown year"
  expect say(any_month([3, 4]), max_names: 1) == "March to April of an unknown year"
  expect say(any_month([3, 4])) == "March or April of an unknown year"
  expect say(any_month([12, 1, 6]), max_names: 3) == "January, June or December of an unknown year"
  expect say(any_month([3, 4, 9]), max_names: 3) == "March, April or September of an unknown year"

  // With no winter to fit them, these make a run over the new year.
  expect thirds.describe(any_month([1, 12])).text == "December or January of an unknown year"
}

test "a run of months goes the way round the year that has fewer days" {
  expect say(Date.one_of([Date(month: 3), Date(month: 9)]), max_names: 1)
    == "September to March of an unknown year"
  expect say(Date.one_of([Date(month: 1), Date(day: 31)]), max_names: 1)
    == "May to March of an unknown year"
}

test "the caller's definitions decide" {
  var words = Vocabulary.new(:year_00)
  expect Style { words }.describe(years(1926, 1928)).text == "the 1920s"
  words.define("late", :part_of_decade, 6, 9)
  words.define("first half of the", :part_of_century, 1, 50)
  expect Style { words }.describe(years(1926, 1928)).text == "the late 1920s"
  expect Style { words }.describe(years(1900, 1949)).text == "the first half of the 20th century"
}

test "a definition of several words keeps what it's a part of" {
  var words = Vocabulary.new()
  words.define("first quarter of the", :part_of_century, 1, 25)
  words.define("second quarter of the", :part_of_century, 26, 50)
  expect Style { words }.describe(years(1905, 1945)).text
    == "the first quarter of the 20th century or second quarter of the 20th century"
}

test "the extra time is what the wording adds" {
  extra = thirds.describe(years(1921, 1929)).extra else panic("1920 is extra")
  expect extra.day_count() == 366 and thirds.describe(extra).text == "1920"
  expect thirds.describe(years(1927, 1929)).extra is none
}

test "doubts survive shortening" {
  first = Date(1927, 3, 5).marked(:uncertain, :day)
  expect say(Date.between(first, Date(1929).marked(:approximate)))
    == "around the late 1920s (day uncertain)"
  expect say(years(1890, 1960).marked(:approximate)) == "roughly between 1890 and 1960"
  expect say(Date(1923).marked(:inferred).marked(:uncertain)) == "possibly 1923 (inferred)"
}

test "the furthest years" {
  expect say(Date(999_999, 12, 31)) == "31 December 999999"
  expect say(Date.after(Date(999_999))) == "1000000 or later"
  expect say(Date.before(Date(-999_999))) == "1000001 BC or earlier"
  expect say(years(-999_999, 999_999)) == "between 1000000 BC and 999999 AD"
}

fn any_year(years: [Int]) -> Date { Date.one_of(years.map(year => Date(year))) }

test "alternatives are listed while there are names to spare" {
  expect say(any_year([1987, 1923])) == "1923 or 1987"
  expect say(any_year([1923, 1923])) == "1923"
  expect say(any_year([1923, 1924, 1925]), max_names: 3) == "1923, 1924 or 1925"
  expect say(any_year([1927, 1928, 1929]), max_names: Int.max_value()) == "the late 1920s"
  expect say(Date.one_of([Date(1923, 3, 8), Date(1923, 3, 3)])) == "3 or 8 March 1923"
  expect say(Date.one_of([Date(month: 9), Date(month: 3)]))
    == "March or September of an unknown year"
}

test "too many alternatives are grouped where that adds least" {
  expect say(any_year([1921, 1987, 1923])) == "the early 1920s, or sometime in 1987"
  expect say(any_year([1921, 1987, 1923, 1989])) == "the early 1920s or late 1980s"
  expect say(any_year([1921, 1987]), max_names: 1) == "the 20th century"
  expect say(Date.one_of([Date(1921, 3), Date(1924, 3), Date(1928, 3)]), max_names: 1)
    == "March of an unknown year in the 1920s"
}

test "days that two names both admit count once" {
  overlapping = Date.one_of([years(1850, 1851), years(1851, 1852)])
  wording = Style { ..thirds, max_names: 4 }.describe(overlapping)
  expect wording.text == "1850, 1851 or 1852" and wording.admitted.day_count() == 1096

  // Each run is charged for the name that they share.
  expect say(overlapping, max_names: 3) == "the early 1850s"
}

test "overlaps are found among a hundred other alternatives" {
  others = any_year(List.filled_by(100, at => 1700 + 3 * at + if at < 45 { 0 } else { 30 }))
  date = Date.one_of([years(1850, 1851), others, years(1851, 1852)])
  expect Style { ..thirds, max_names: 104 }.describe(date).extra is none
}

test "a date can be narrowed by many sources whose alternatives overlap" {
  var date = Date.unknown()
  for source in 0..20 {
    date = date.narrowed_to(Date.one_of([years(1900 + source, 1929), years(1920, 1950 - source)]))
  }

  expect say(date) == "the early 20th century"
}

test "a doubt doesn't spread to the sure alternative around it" {
  expect say(Date.one_of([years(1920, 1929), Date(1923).marked(:uncertain)]))
    == "the 1920s, or possibly 1923"
}

test "nor to one beside doubted alternatives that overlap" {
  doubted = Date.one_of([years(1850, 1851), years(1851, 1852)]).marked(:uncertain)
  expect say(Date.one_of([doubted, Date(1853)]), max_names: 5)
    == "possibly 1850, 1851 or 1852, or 1853"
}

test "nor to a neighbor that has a different doubt" {
  neighbors = Date.one_of([Date(1923).marked(:uncertain), Date(1924).marked(:approximate)])
  expect say(neighbors) == "possibly 1923, or around 1924"
  expect exactly(neighbors) == "possibly 1923, or around 1924"
}

test "a month that only some alternatives have isn't stated of the others" {
  expect say(Date.one_of([Date(1921, 3), Date(1922, 3), Date(1923)]), max_names: 1)
    == "the early 1920s"
}

test "a doubt stays with its alternative, until they're merged" {
  date = Date.one_of([Date(1923), Date(1924).marked(:uncertain)])
  expect say(date) == "1923, or possibly 1924"
  expect say(date, max_names: 1) == "possibly the 1920s"
}

fn exactly(date: Date) -> Text {
  Style { words: with_seasons(), mode: :exact }.describe(date).text
}

test "exact mode uses a name only if it adds nothing" {
  expect exactly(years(1927, 1929)) == "the late 1920s"
  expect exactly(years(1926, 1929)) == "between 1926 and 1929"
  expect exactly(Date.between(Date(1923, 3, 9), Date(1923, 3, 12))) == "between 9 and 12 March 1923"
  expect exactly(Date.between(Date(1921, 3, 1), Date(1925, 12, 31)))
    == "between March 1921 and 1925"
  expect exactly(Date(month: 3).narrowed_to(years(1921, 1925)))
    == "March of an unknown year between 1921 and 1925"
}

test "one bound doesn't swallow the other" {
  expect exactly(Date.between(Date(1931, 6), Date(1931, 6, 9))) == "between 1 and 9 June 1931"
  expect exactly(Date.between(Date(1931, 4), Date(1931))) == "between April and December 1931"
}

test "exact mode lists every alternative, and joins those that touch" {
  expect exactly(any_year([1987, 1921, 1923])) == "1921, 1923 or 1987"
  expect exactly(any_year([1921, 1923, 1922, 1924, 1950]))
    == "between 1921 and 1924, or sometime in 1950"
  expect exactly(Date.one_of([years(1921, 1925), years(1924, 1928).marked(:uncertain)]))
    == "between 1921 and 1925, or possibly between 1924 and 1928"
}

test "extra time with no end can be put into words too" {
  style = Style { words: Vocabulary.new(), max_names: 1 }
  wording = style.describe(Date.one_of([Date(month: 4, day: 3), Date(month: 4, day: 8)]))
  extra = wording.extra else panic("most of April is extra")
  expect wording.text == "April of an unknown year" and extra.day_count() is none
  expect exactly(extra) == "1 to 2 April, 4 to 7 April or 9 to 30 April of an unknown year"
}

// Days with no year, days with no month and ranges of years all cross each other.
test "a list of dates of several kinds is worded in good time, however many names it may have" {
  set_time_limit(30s)
  date = Date.one_of(List.filled_by(36, at => {
    (year, month, day) = (1800 + at * 37 % 150, 1 + at * 5 % 11, 1 + at * 11 % 28)
    match at % 4 {
      0 => Date(month: month, day: day)
      1 => Date(year, day: day)
      2 => years(year, year + at % 11)
      else => Date(month: month, day: day).narrowed_to(years(year, year + at % 23))
    }
  }))

  expect Style { ..thirds, max_names: 100 }.describe(date).extra is not none
}
