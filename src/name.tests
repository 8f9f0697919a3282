fn span_of(kind: Kind, day: Day, words: Vocabulary) -> Range? {
  names_around(day, words).first_where(name => name.kind == kind)?.span
}

fn years_of(kind: Kind, year: Int, words: Vocabulary = Vocabulary.thirds()) -> (Int, Int)? {
  span = try span_of(kind, Day { year, month: 6, day: 1 }, words)
  (calendar.year_at(span.first), calendar.year_at(span.last))
}

test "decades and centuries" {
  expect years_of(:decade, 1929) == (1920, 1929) and years_of(:part_of_decade, 1929) == (1927, 1929)
  expect years_of(:century, 1900) == (1801, 1900)
  expect years_of(:part_of_century, 1900) == (1867, 1900)
  expect years_of(:century, 1900, Vocabulary.new(:year_00)) == (1900, 1999)
  expect years_of(:decade, each(-8, 0, 9)) is none
}

test "early years BC have the higher numbers" {
  expect years_of(:decade, -43) == (-48, -39) and years_of(:part_of_decade, -48) == (-48, -45)
  expect years_of(:century, 0) == (-99, 0) and years_of(:part_of_century, -99) == (-99, -67)
}

test "no century has years of both eras" {
  words = Vocabulary.thirds(:year_00)
  expect years_of(:century, 0, words) == (-98, 0) and years_of(:century, 1, words) == (1, 99)
  expect years_of(:part_of_century, 1, words) == (1, 32)
}

test "a season can run over the new year" {
  var words = Vocabulary.new()
  words.define("winter", :season, 12, 2)
  winter = Range { first: position_of(1923, 12, 1), last: position_of(1924, 2, 31) }
  expect span_of(:season, Day { year: 1923, month: 12, day: 1 }, words) == winter
  expect span_of(:season, Day { year: 1924, month: 2, day: 29 }, words) == winter
  expect span_of(:season, Day { year: 1924, month: 3, day: 1 }, words) is none
}
