// Compares "years only" with the same style's wording of whole years that are built by hand.
import circa { Date, Mode, Style }
import ./helpers/common { OneToFour }
import ./helpers/grid { Grid }
import ./helpers/samples { Piece, Sample, World, crowded_pieces, dialect }
import ./models/day_set { DaySet, since, until }
import ./models/reader { Dialect, Fields, all_time, years_of }

fn Piece.by_hand_in_years(self, world: World) -> Date {
  span = DaySet.of([@clause(world)], world).span()
  var date = Date.unknown()
  if span.first != all_time.first { date = Date.not_before(Date(span.first.year)) }
  if span.last != all_time.last {
    date = date.narrowed_to(Date.not_after(Date(span.last.year)))
  }

  if @mark is some((doubt, field)) { date.marked(doubt, field) } else { date }
}

fn Sample.by_hand_in_years(self) -> Date {
  Date.one_of(@pieces.map(piece => piece.by_hand_in_years(@world)))
}

// No word of the phrase may state anything finer than a year.
fn expect_only_years(text: Str, language: Dialect) {
  for clause in language.read(text) {
    expect clause.fields == [Fields {}]
    expect clause.spans.all(span => span == years_of(span.first.year, span.last.year))
  }

  expect not reader.month_names.any(name => text.contains(name))
  expect not language.meanings.any(each => each.scale == :season and has_word(text, each.word))
}

fn has_word(text: Str, word: Str) -> Bool { text.words().has(word) }

fn expect_extra(extra: Date?, admitted: DaySet, allowed: DaySet) {
  expect admitted.has_all(allowed) and (extra is none) == (admitted == allowed)
  days = extra else return
  if days.day_count() is some(count) { expect count == admitted.size() - allowed.size() }
}

fn check_date(pieces: [Piece], world: World, is_tidy: Bool, mode: Mode, max_names: Int) {
  sample = Sample.of(pieces, world) else return
  language = dialect(is_tidy)
  off = Style { words: language.vocabulary(), mode, max_names }
  on = Style { ..off, years_only: true }
  whole = sample.by_hand_in_years()
  (wording, given, wanted) =
    (on.describe(sample.date), off.describe(sample.date), off.describe(whole))
  expect on.describe(whole) == wanted and wording.key == given.key

  allowed = day_set.of_sample(sample)
  admitted = DaySet.of(language.read(wanted.text), world)
  if mode == :exact and admitted != allowed {
    expect wording == given
    return
  }

  expect wording.text == wanted.text and wording.admitted == wanted.admitted
  expect wording.is_surely_tightest == wanted.is_surely_tightest
  expect_only_years(wording.text, language)
  expect_extra(wording.extra, admitted, allowed)
}

fn check_period(a: [Piece], b: [Piece], world: World, is_tidy: Bool, mode: Mode, max_names: Int) {
  start = Sample.of(a, world) else return
  end = Sample.of(b, world) else return
  language = dialect(is_tidy)
  off = Style { words: language.vocabulary(), mode, max_names }
  on = Style { ..off, years_only: true }
  given = off.describe_period(start.date, end.date) catch _ {
    expect on.describe_period(start.date, end.date) fails :contradiction
    return
  }

  (start_years, end_years) = (start.by_hand_in_years(), end.by_hand_in_years())
  wording = on.describe_period(start.date, end.date)
  wanted = off.describe_period(start_years, end_years)
  expect on.describe_period(start_years, end_years) == wanted and wording.key == given.key

  (from, to) = language.read_period(wanted.text)
  allowed = possible(day_set.of_sample(start), day_set.of_sample(end))
  admitted = possible(DaySet.of(from, world), DaySet.of(to, world))
  if mode == :exact and admitted != allowed {
    expect wording == given
    return
  }

  expect wording.text == wanted.text
  for (got, model) in [(wording.start, wanted.start), (wording.end, wanted.end)] {
    expect got.text == model.text and got.admitted == model.admitted
    expect_only_years(got.text, language)
  }

  expect_extra(wording.start.extra, admitted.0, allowed.0)
  expect_extra(wording.end.extra, admitted.1, allowed.1)
}

fn possible(start: DaySet, end: DaySet) -> (DaySet, DaySet) {
  (start.within(until(end)), end.within(since(start)))
}

test "a date is worded as its whole years are, and keeps its key" (
  pieces: List<Piece>,
  world: World,
  is_tidy: Bool,
  mode: Mode,
  max_names: OneToFour,
) {
  check_date(pieces, world, is_tidy, mode, max_names)
}

test "so is a period, which is refused just as it was" (
  a: [Piece; 2],
  b: [Piece; 2],
  world: World,
  is_tidy: Bool,
  mode: Mode,
  max_names: OneToFour,
) {
  check_period(a, b, world, is_tidy, mode, max_names)
}

test "and so are both where the alternatives crowd into a few years" {
  set_time_limit(120s)
  var grid = Grid.new()
  count = grid.each([2, 3, 4, 5, 6])
  world = grid.each(World.all)
  is_tidy = grid.each([true, false])
  mode = grid.each(Mode.all)
  max_names = grid.each([1, 2, 3, 4])
  pieces = crowded_pieces(count, grid.seeds(3))

  half = pieces.size / 2
  check_date(pieces, world, is_tidy, mode, max_names)
  check_period(pieces[..half], pieces[half..], world, is_tidy, mode, max_names)
}
