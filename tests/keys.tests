import circa { Date, Mode, Style, Vocabulary, bc }
import ./helpers/common { thirds }
import ./helpers/grid { Grid }
import ./helpers/samples { Piece, Sample, World, crowded_pieces }
import ./models/day_set
import ./models/reader { Span, Ymd, all_time }

fn key(date: Date) -> Int { thirds.describe(date).key }

test "keys follow the order of a catalog" {
  dates = [
    Date.before(Date(-999_999)),
    Date(bc(44), 3, 15),
    Date(bc(1)),
    Date(79),
    Date(1922, 12, 31),
    Date.before(Date(1923)),
    Date.not_before(Date(1923)),
    Date.one_of([Date(1987), Date(1923)]),
    Date(1923),
    Date(1923, 1),
    Date(1923, 1, 1),
    Date.after(Date(999_999)),
    Date(month: 1),
    Date(month: 3),
    Date(month: 3, day: 5),
    Date.unknown(),
  ]

  for at in 1..dates.size { expect key(dates[at - 1]) < key(dates[at]) }
}

test "a key doesn't depend on the style or on doubts" {
  date = Date.between(Date(1921), Date(1925, 6))
  exact = Style { words: Vocabulary.new(:year_00), mode: :exact }
  expect exact.describe(date.marked(:uncertain)).key == key(date)
  expect exact.describe_period(Date(1921).marked(:uncertain), Date(1925, 6)).key == key(date)
}

test "a date that's certainly earlier sorts first" (a: Piece, b: Piece, world: World) {
  first = Sample.of([a], world) else return
  second = Sample.of([b], world) else return
  days = world.days()
  if days.find_last_where(day => first.allows(day)) is some(end)
      and days.find_where(day => second.allows(day)) is some(start)
      and end < start {
    expect key(first.date) < key(second.date)
  }
}

test "a date with no earliest day comes after all that may start within it" {
  open = key(Date.not_after(Date(1922)))
  expect key(Date(1800)) < open and key(Date(1922, 12, 31)) < open
  expect open < key(Date.not_before(Date(1923)))
  expect key(Date.one_of([Date.before(Date(1900)), Date.after(Date(1950))])) == key(Date.unknown())
}

// A date or a period, with the span of its possible starts and its latest day.
data Entry { key: Int, start: Span, last: Ymd }

// The day that it's filed under, and whether it goes after everything that starts on that day.
fn Entry.filed_under(self) -> (Ymd, Bool) {
  if @start.first == all_time.first { (@start.last, true) } else { (@start.first, false) }
}

fn entry(start: Sample, end: Sample?, style: Style) -> Entry? {
  days = day_set.of_sample(start)
  other = end else return Entry {
    key: style.describe(start.date).key,
    start: days.span(),
    last: days.span().last,
  }

  last = day_set.of_sample(other).span().last
  if last < days.span().first { return none }
  key = style.describe_period(start.date, other.date).key
  Entry { key, start: days.within(Span { ..all_time, last }).span(), last }
}

// Each pair of pieces gives two dates with one alternative, one with two, and two periods.
fn check_order(pieces: [Piece], world: World, style: Style) {
  var entries = List<Entry?>()
  for pair in pieces.chunks(2) {
    a = Sample.of(pair[..1], world) else continue
    b = Sample.of(pair[1..], world) else continue
    both = Sample.of(pair, world) else continue
    entries.extend([a, b, both].map(date => entry(date, none, style)))
    entries.extend([entry(a, b, style), entry(b, a, style)])
  }

  all = entries.filter_map(each => each)
  for a in all {
    for b in all {
      (mine, theirs) = (a.filed_under(), b.filed_under())
      if mine != theirs {
        expect (a.key < b.key) == (mine < theirs) and a.key != b.key
      } else if not mine.1 {
        expect (a.key < b.key) == (a.last > b.last)
      } else if mine.0 != all_time.last {
        expect a.key == b.key
      }
    }
  }
}

test "dates and periods sort in one order" (pieces: [Piece; 8], world: World, mode: Mode) {
  check_order(pieces, world, Style { ..thirds, mode })
}

test "even where many start on the same day" {
  var grid = Grid.new()
  world = grid.each(World.all)
  check_order(crowded_pieces(10, grid.seeds(50)), world, thirds)
}
