import circa { Date, Style, Vocabulary, bc }
import ./samples { Piece, Sample, World }

fn key(date: Date) -> Int { Style { words: Vocabulary.thirds() }.describe(date).key }

test "keys follow the order of a catalog" {
  dates = [
    Date.before(Date(-999_999)),
    Date(bc(44), 3, 15),
    Date(bc(1)),
    Date(79),
    Date(1922, 12, 31),
    Date.before(Date(1923)),
    Date.not_before(Date(1923)),
    Date.one_of([Date(1987), Date(1923)]),
    Date(1923),
    Date(1923, 1),
    Date(1923, 1, 1),
    Date.after(Date(999_999)),
    Date(month: 1),
    Date(month: 3),
    Date(month: 3, day: 5),
    Date.unknown(),
  ]

  for at in 1..dates.size { expect key(dates[at - 1]) < key(dates[at]) }
}

test "a key doesn't depend on the style or on doubts" {
  date = Date.between(Date(1921), Date(1925, 6))
  exact = Style { words: Vocabulary.new(:year_00), mode: :exact }
  expect exact.describe(date.marked(:uncertain)).key == key(date)
}

test "a date that's certainly earlier sorts first" (a: Piece, b: Piece, world: World) {
  first = Sample.of([a], world) else return
  second = Sample.of([b], world) else return
  days = world.days()
  if days.find_last_where(day => first.allows(day)) is some(end)
      and days.find_where(day => second.allows(day)) is some(start)
      and end < start {
    expect key(first.date) < key(second.date)
  }
}
