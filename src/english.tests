import ./calendar { Day }
import ./name { Kind }
import ./window { only }

fn words() -> Vocabulary {
  var words = Vocabulary.thirds()
  words.define("winter", :season, 12, 2)
  words
}

fn name_at(kind: Kind, year: Int, month: Int = 1, day: Int = 1) -> Name {
  names = name.names_around(Day { year, month, day }, words())
  names.first_where(each => each.kind == kind) else panic("no such name")
}

fn at(kind: Kind, year: Int, month: Int = 1, day: Int = 1) -> Term {
  Term { stretch: :named(name_at(kind, year, month, day)) }
}

fn say(terms: [Term]) -> Text { phrase(terms, words()) }

test "each kind of name" {
  expect say([at(:day, 1923, 3, 5)]) == "5 March 1923"
  expect say([at(:part_of_month, 1923, 3, 15)]) == "mid-March 1923"
  expect say([at(:part_of_year, 1923)]) == "early 1923"
  expect say([at(:season, 1924)]) == "winter 1923–24"
  expect say([at(:season, 2000)]) == "winter 1999–2000"
  expect say([at(:part_of_decade, 1928)]) == "the late 1920s"
  expect say([at(:part_of_decade, 1908)]) == "the late 1900s decade"
  expect say([at(:century, 2027)]) == "the 21st century"
  expect say([at(:part_of_century, 1150)]) == "the mid-12th century"
}

test "early years say their era" {
  expect say([at(:day, -43, 3, 15)]) == "15 March 44 BC"
  expect say([at(:month, 79, 10)]) == "October 79 AD"
  expect say([at(:decade, -43)]) == "the 40s BC"
  expect say([at(:century, 0), at(:century, 1)]) == "the 1st century BC or 1st century AD"
}

test "names of one kind share their endings" {
  expect say([at(:day, 1923, 3, 3), at(:day, 1923, 3, 8)]) == "3 or 8 March 1923"
  expect say([at(:month, 1921, 3), at(:month, 1923, 3)]) == "March 1921 or March 1923"
  expect say([at(:part_of_decade, 1925), at(:part_of_decade, 1928)]) == "the mid or late 1920s"
  expect say([at(:year, 1921), at(:year, 1923), at(:year, 1930)]) == "1921, 1923 or 1930"
}

test "a year doesn't seem to share the day before it" {
  expect say([at(:day, 1921, 3, 5), at(:year, 1923)]) == "5 March 1921, or sometime in 1923"
}

test "bounds" {
  ninth = name_at(:day, 1923, 3, 9)
  expect say([Term { stretch: :bounds(ninth, name_at(:day, 1923, 3, 12)) }])
    == "between 9 and 12 March 1923"
  expect say([Term { stretch: :bounds(ninth, name_at(:year, 1923)) }])
    == "between 9 March 1923 and 1923"
  expect say([Term { stretch: :bounds(ninth, none) }]) == "9 March 1923 or later"
  expect say([Term { stretch: :bounds(none, none) }]) == "an unknown date"
}

test "patterns" {
  march = Term { pattern: Pattern { months: MonthRun.single(3) }, stretch: :bounds(none, none) }
  fifth = Term { ..march, pattern: Pattern { days: only(5) } }
  winter = Term { ..march, pattern: Pattern { months: MonthRun { first: 12, last: 2 } } }
  expect say([march]) == "March of an unknown year"
  expect say([march, winter]) == "March or winter of an unknown year"
  expect say([fifth]) == "the 5th of an unknown month and year"
  expect say([Term { ..fifth, stretch: at(:year, 1923).stretch }])
    == "the 5th of an unknown month in 1923"
  expect say([Term { ..winter, stretch: at(:decade, 1923).stretch }])
    == "the winter months of an unknown year in the 1920s"
  expect say([Term { ..march, stretch: :bounds(none, name_at(:year, 1923)) }])
    == "March of an unknown year no later than 1923"
}

test "doubts stay with their own clause" {
  marks = Set.of([around, Mark { doubt: :uncertain, field: :day }, possibly])
  expect say([Term { ..at(:year, 1921), marks }]) == "possibly around 1921 (day uncertain)"
  expect say([at(:year, 1921), Term { ..at(:year, 1923), marks: Set.of([possibly]) }])
    == "1921, or possibly 1923"
}
