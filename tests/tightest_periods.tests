// Compares a period's wording with every pair of conventional phrases for its ends.
import circa { Style }
import ./helpers/common { OneOrTwo, OneToThree, extra_days }
import ./helpers/grid { Grid }
import ./helpers/repeats { growing_lists }
import ./helpers/samples { Piece, Sample, World, crowded_pieces, dialect }
import ./models/conventional { Alternative, alternatives_of }
import ./models/day_set { DaySet, since, size_of_period, until }
import ./models/reader { Clause, Dialect, Fields, Span }

// An end may be worded by the days that are possible, or by the whole of each alternative that has
// any.
fn wordings(
  given: [Alternative],
  possible: Span,
  max_names: Int,
  language: Dialect,
) -> List<DaySet> {
  narrowed = given
    .map(each => Alternative { ..each, days: each.days.within(possible) })
    .filter(each => each.days.size() > 0)
  listed = given.filter(each => each.days.within(possible).size() > 0)
  lists = conventional.shortlists(narrowed) + conventional.shortlists(listed)
  phrases = lists.flat_map(kept => conventional.phrases(kept, max_names, language))
  Set.of(phrases.map(phrase => phrase.days)).keys()
}

fn check_tightest(a: [Piece], b: [Piece], world: World, max_names: Int, is_tidy: Bool) {
  start = Sample.of(a, world) else return
  end = Sample.of(b, world) else return
  (start_days, end_days) = (day_set.of_sample(start), day_set.of_sample(end))
  if end_days.span().last < start_days.span().first { return }

  language = dialect(is_tidy)
  froms = wordings(alternatives_of(start), until(end_days), max_names, language)
  tos = wordings(alternatives_of(end), since(start_days), max_names, language)
  fewest = froms.flat_map(from => tos.map(to => size_of_period(from, to))).min()

  wording = Style { words: language.vocabulary(), max_names }.describe_period(start.date, end.date)
  (from, to) = language.read_period(wording.text)
  size = size_of_period(DaySet.of(from, world), DaySet.of(to, world))
  expect size == fewest and wording.is_surely_tightest
  if extra_days(wording.start.extra) is some(early)
      and extra_days(wording.end.extra) is some(late) {
    expect early + late == size - size_of_period(start_days, end_days)
  }
}

test "no other pair of conventional phrases is tighter" (
  a: [Piece; 2],
  b: [Piece; 2],
  sizes: (OneOrTwo, OneOrTwo),
  world: World,
  max_names: OneToThree,
  is_tidy: Bool,
) {
  check_tightest(a[..sizes.0], b[..sizes.1], world, max_names, is_tidy)
}

test "nor is one where the ends crowd together" {
  set_time_limit(120s)
  var grid = Grid.new()
  starts = grid.each([1, 2, 3])
  ends = grid.each([1, 2, 3])
  world = grid.each(World.all)
  is_tidy = grid.each([true, false])
  max_names = grid.each([1, 2, 3])
  pieces = crowded_pieces(starts + ends, grid.seeds(6))
  check_tightest(pieces[..starts], pieces[starts..], world, max_names, is_tidy)
}

test "nor where some alternatives lie within others" {
  set_time_limit(120s)
  var grid = Grid.new()
  is_start = grid.each([true, false])
  count = grid.each([1, 2])
  world = grid.each(World.all)
  is_tidy = grid.each([true, false])
  max_names = grid.each([1, 2, 3])
  seed = grid.seeds(7)

  pieces = growing_lists(count, 2, world, seed)[2]
  other = growing_lists(3, 0, world, seed)[0][2..]
  (a, b) = if is_start { (pieces, other) } else { (other, pieces) }
  check_tightest(a, b, world, max_names, is_tidy)
}

// No one name reaches over the turn of a century, but one may reach what the other end leaves.
test "nor where a range that needs bounds is listed with a year that may be ruled out" {
  (far, near) = (each(-11, 11), each(-2..=2))
  list: List<Piece> = [
    Piece.between_offsets(each(-5, -1), each(2, 6)),
    Piece.between_offsets(far, far),
  ]
  other: List<Piece> = [Piece.between_offsets(near, near + each(0, 2))]
  (a, b) = if far > 0 { (list, other) } else { (other, list) }
  check_tightest(a, b, each(World.all), 1, each(true, false))
}

// What's left of each alternative, as whole years.
fn in_years(sample: Sample, possible: Span) -> List<Alternative> {
  alternatives_of(sample).filter_map(each => {
    days = each.days.within(possible)
    if days.size() == 0 { return none }
    Span { first, last } = days.span()
    clause = Clause { fields: [Fields {}], spans: [reader.years_of(first.year, last.year)] }
    Alternative { ..each, days: DaySet.of([clause], sample.world), fields: Fields {} }
  })
}

test "with years only, no pair of phrases for the possible years is tighter than a sure one" {
  set_time_limit(120s)
  var grid = Grid.new()
  starts = grid.each([1, 2, 3])
  ends = grid.each([1, 2, 3])
  world = grid.each(World.all)
  language = dialect(grid.each([true, false]))
  max_names = grid.each([1, 2, 3])
  pieces = crowded_pieces(starts + ends, grid.seeds(6))

  start = Sample.of(pieces[..starts], world) else return
  end = Sample.of(pieces[starts..], world) else return
  (start_days, end_days) = (day_set.of_sample(start), day_set.of_sample(end))
  if end_days.span().last < start_days.span().first { return }

  froms = wordings(in_years(start, until(end_days)), reader.all_time, max_names, language)
  tos = wordings(in_years(end, since(start_days)), reader.all_time, max_names, language)
  style = Style { words: language.vocabulary(), max_names, years_only: true }
  wording = style.describe_period(start.date, end.date)
  (from, to) = language.read_period(wording.text)
  size = size_of_period(DaySet.of(from, world), DaySet.of(to, world))
  is_tightest = froms.all(first => tos.all(last => size <= size_of_period(first, last)))
  expect is_tightest or not wording.is_surely_tightest
}
