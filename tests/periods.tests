import circa { Date, Mode, Style }
import ./helpers/common { OneOrTwo, OneToFour, thirds, years }
import ./helpers/grid { Grid }
import ./helpers/samples {
  Piece, Sample, World, crowded_pieces, dialect, expect_marks_kept, real_day,
}
import ./models/reader { Clause, Ymd }

fn say(start: Date, end: Date) -> Text { thirds.describe_period(start, end).text }

test "each end is worded with its own precision and doubts" {
  expect say(years(1927, 1929), Date(1931, 3)) == "from the late 1920s to March 1931"
  expect say(Date(1923, 3), years(1927, 1929)) == "from March 1923 to the late 1920s"
  expect say(Date(1850).marked(:approximate), Date(1901)) == "from around 1850 to 1901"
  expect say(Date(1850), Date(1901).marked(:uncertain)) == "from 1850 to possibly 1901"
  expect say(Date.unknown(), Date(1923, 3, 5)) == "from an unknown date to 5 March 1923"
  expect say(Date(1923), Date.unknown()) == "from 1923 to an unknown date"
  expect say(Date(month: 9), Date(month: 3))
    == "from September of an unknown year to March of an unknown year"
  expect say(years(1890, 1960), Date(1970)) == "from a date between 1890 and 1960 to 1970"
}

test "the ends share words only where they share facts" {
  expect say(Date(1923, 3), Date(1923, 6)) == "from March to June 1923"
  expect say(Date(1923, 3, 5), Date(1923, 3, 9)) == "from 5 to 9 March 1923"
  expect say(Date(1923), Date(1923, 3, 5)) == "from 1923 to 5 March 1923"
  expect say(Date(1923), Date(1923)) == "within 1923"
  expect say(Date(1923, 3), Date(1923, 6).marked(:uncertain, :year))
    == "from March 1923 to June 1923 (year uncertain)"
}

test "one end narrows the other, and passes on its doubt if it does" {
  start = Date.one_of([Date(1920), Date(1930)])
  expect say(start, Date(1925)) == "from 1920 to 1925"
  expect say(start, Date(1925).marked(:uncertain)) == "from possibly 1920 to possibly 1925"
  expect say(years(1927, 1960), Date(1929)) == "from the late 1920s to 1929"
}

test "a period can't end before it starts" {
  expect thirds.describe_period(Date(1925), Date(1924)) fails :contradiction
  expect say(Date(1925, 3, 5), Date(1925, 3, 5)) == "from 5 March 1925 to 5 March 1925"
}

test "a start that would come after the end isn't extra time" {
  wording = thirds.describe_period(years(1921, 1929), Date(1925))
  expect wording.text == "from the 1920s to 1925" and wording.end.extra is none
  expect wording.start.extra is some(extra) and thirds.describe(extra).text == "1920"
}

test "a wider name is chosen if the other end rules out all that it adds" {
  expect say(years(1934, 1945), Date(1945)) == "from the mid-20th century to 1945"
  expect say(Date(1955), years(1955, 1966)) == "from 1955 to the mid-20th century"
  expect say(years(1934, 1945), Date(1970)) == "from the 1930s or 1940s to 1970"
}

test "but not where that gains nothing" {
  expect say(years(1927, 1928), Date(1928)) == "from 1927 or 1928 to 1928"
}

test "periods sort among dates" {
  keys = [
    thirds.describe_period(Date.not_after(Date(1900)), Date(1950)).key,
    thirds.describe_period(Date(1923), Date(1950)).key,
    thirds.describe_period(Date(1923), Date(1930)).key,
    thirds.describe(Date(1923)).key,
    thirds.describe_period(Date.unknown(), Date(1940)).key,
    thirds.describe_period(Date(month: 3), Date(month: 6)).key,
  ]

  for at in 1..keys.size { expect keys[at - 1] < keys[at] }
}

fn admits(clauses: [Clause], day: Ymd) -> Bool { clauses.any(clause => clause.has(day)) }

fn has(date: Date?, day: Ymd) -> Bool {
  date is some(days) and real_day(day) is some(real) and days.allows(real)
}

// The days on which a period can start and end, given the days that each end allows by itself.
fn possible(starts: [Ymd], ends: [Ymd]) -> (Set<Ymd>, Set<Ymd>) {
  (
    Set.of(starts.filter(day => ends.last() is some(last) and day <= last)),
    Set.of(ends.filter(day => starts.first() is some(first) and first <= day)),
  )
}

// An end has the other's marks only if the other rules out some of its days.
fn expect_no_new_marks(clauses: [Clause], own: Sample, other: Sample, is_cut: Bool) {
  sources = if is_cut { own.pieces + other.pieces } else { own.pieces }
  expect clauses.all(clause => clause.marks.all(mark => sources.any(piece => piece.mark == mark)))
}

fn check_words(a: [Piece], b: [Piece], world: World, is_tidy: Bool, mode: Mode, max_names: Int) {
  start = Sample.of(a, world) else return
  end = Sample.of(b, world) else return

  // The far years stand in for an open end.
  inner = world.days()
  days = samples.days_in(reader.years_of(-4000, -4000))
    + inner
    + samples.days_in(reader.years_of(4000, 4000))
  given_starts = days.filter(day => start.allows(day))
  given_ends = days.filter(day => end.allows(day))
  (starts, ends) = possible(given_starts, given_ends)
  language = dialect(is_tidy)
  chosen = Style { words: language.vocabulary(), mode, max_names }
  wording = chosen.describe_period(start.date, end.date) catch e {
    expect e == :contradiction and starts.is_empty()
    return
  }

  expect not starts.is_empty()
  (from, to) = language.read_period(wording.text)
  expect language.read(wording.start.text) == from and language.read(wording.end.text) == to
  (said_starts, said_ends) =
    possible(days.filter(day => admits(from, day)), days.filter(day => admits(to, day)))
  expect said_starts.has_all(starts) and said_ends.has_all(ends)
  expect mode != :exact or (said_starts == starts and said_ends == ends)
  expect_no_new_marks(from, start, end, starts.size < given_starts.size)
  expect_no_new_marks(to, end, start, ends.size < given_ends.size)
  if mode == :conventional {
    expect [from, to].all(clauses => clauses.sum(clause => clause.names()) <= max_names)
  }

  for day in inner {
    expect has(wording.start.admitted, day) == admits(from, day)
    expect has(wording.end.admitted, day) == admits(to, day)
    expect has(wording.start.extra, day) == (said_starts.has(day) and not starts.has(day))
    expect has(wording.end.extra, day) == (said_ends.has(day) and not ends.has(day))
    if starts.has(day) { expect_marks_kept(start, from, day) }
    if ends.has(day) { expect_marks_kept(end, to, day) }
  }
}

test "the words admit every possible period, and just the extra time that's reported" (
  a: [Piece; 2],
  b: [Piece; 2],
  sizes: (OneOrTwo, OneOrTwo),
  world: World,
  is_tidy: Bool,
  mode: Mode,
  max_names: OneToFour,
) {
  check_words(a[..sizes.0], b[..sizes.1], world, is_tidy, mode, max_names)
}

test "the same holds where the ends crowd together" {
  set_time_limit(120s)
  var grid = Grid.new()
  count = grid.each([2, 4, 6])
  world = grid.each(World.all)
  is_tidy = grid.each([true, false])
  mode = grid.each(Mode.all)
  max_names = grid.each([1, 2, 3, 4])
  pieces = crowded_pieces(count, grid.seeds(1))

  half = pieces.size / 2
  check_words(pieces[..half], pieces[half..], world, is_tidy, mode, max_names)
}
