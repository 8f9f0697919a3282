// A month or a day that wasn't known is never stated as fact.
import circa { Date, Mode, Style }
import ./helpers/common { OneToFour, thirds }
import ./helpers/grid { Grid }
import ./helpers/phrase_words { days_named, months_named }
import ./helpers/samples { Piece, Sample, World, crowded_pieces, dialect }
import ./models/day_set { DaySet }
import ./models/reader { Dialect, Span, all_time }

const exact = Style { ..thirds, mode: :exact }

test "a day in an unknown month gives a limit, which doesn't say what the month was" {
  fifth = Date(1923, day: 5)
  expect thirds.describe(Date.after(fifth)).text == "6 December 1923 or later"
  expect thirds.describe(Date.not_before(fifth)).text == "5 January 1923 or later"
  expect thirds.describe(Date.before(fifth)).text == "4 January 1923 or earlier"
  expect thirds.describe(Date.between(fifth, Date(1925))).text == "the early or mid-1920s"
  expect exact.describe(Date.between(fifth, fifth)).text == "between 5 January and 5 December 1923"
  expect Style { ..thirds, max_names: 1 }.describe(Date.one_of([fifth, Date(2023)])).text
    == "between 5 January 1923 and 2023"
}

test "an end doesn't borrow the other end's month or day" {
  fifth = Date(1923, day: 5)
  expect each(thirds, exact).describe_period(fifth, Date(1923, 3, 5)).text
    == "from the 5th of an unknown month in 1923 to 5 March 1923"
  expect each(thirds, exact).describe_period(Date(1923, 3, 5), Date(1923, 3)).text
    == "from 5 March 1923 to March 1923"
  expect each(thirds, exact).describe_period(Date(month: 3), Date(1923, 3)).text
    == "from March of an unknown year to March 1923"
}

// What was known of the dates that a clause is about.
data Known { days: List<Int> = [], has_month: Bool = false, has_day_as_limit: Bool = false }

fn Known.add(edit self, piece: Piece, is_limit: Bool) {
  days = ([piece.day] + piece.points().map(point => point.day)).filter_map(day => day)
  @days.extend(days)
  @has_month =
    @has_month or piece.month is not none or piece.points().any(point => point.month is not none)
  is_bounded_by_a_day =
    piece.bounds is not :at(_) and piece.points().any(point => point.day is not none)
  @has_day_as_limit = @has_day_as_limit or is_bounded_by_a_day or (is_limit and not days.is_empty())
}

// Checks the text for a date, or for an end that the other pieces limit to the possible span.
fn check_clauses(text: Str, sample: Sample, possible: Span, others: [Piece], language: Dialect) {
  world = sample.world
  var has_a_clause = List.filled(sample.pieces.size, false)
  for clause in text.split_text(", or ") {
    said = DaySet.of(language.read(clause), world)
    var known = Known {}, alternatives = 0
    for at, piece in sample.pieces {
      given = DaySet.of([piece.clause(world)], world)
      days = given.within(possible)
      if not said.has_all(days) { continue }
      has_a_clause[at] = true
      if days.size() == 0 { continue }

      alternatives += 1
      known.add(piece, false)
      if not said.has_all(given) {
        for other in others { known.add(other, true) }
      }
    }

    // Whatever a clause states is true of some alternative, whichever of its days that is.
    expect alternatives > 0

    // A limit may be a day off from what was known, and a month's edge may be the other limit.
    for day in days_named(clause) {
      expect known.days.any(each => (day - each).abs() <= 1 or day == 1 or day >= 28)
    }

    // Some days, such as the 30th and the 31st, rule a month out and so leave a run of them.
    is_run = known.days.any(day => day > 29) and clause.contains(" to ")

    // A day in an unknown month can also be the limit of the alternatives that it's merged with.
    has_limits = ["between", "earlier", "later"].any(word => clause.contains(word))
    has_day_as_limit =
      known.has_day_as_limit or (has_limits and alternatives > 1 and not known.days.is_empty())
    expect months_named(clause).is_empty() or known.has_month or has_day_as_limit or is_run
  }

  // No alternative is split up among clauses that each state more than it does.
  expect has_a_clause.all(it_does => it_does)
}

fn check_date(pieces: [Piece], world: World, is_tidy: Bool, mode: Mode, max_names: Int) {
  sample = Sample.of(pieces, world) else return
  language = dialect(is_tidy)
  text = Style { words: language.vocabulary(), mode, max_names }.describe(sample.date).text
  check_clauses(text, sample, all_time, [], language)
}

fn check_period(a: [Piece], b: [Piece], world: World, is_tidy: Bool, mode: Mode, max_names: Int) {
  start = Sample.of(a, world) else return
  end = Sample.of(b, world) else return
  (first, last) = (day_set.of_sample(start).span().first, day_set.of_sample(end).span().last)
  if last < first { return }

  language = dialect(is_tidy)
  chosen = Style { words: language.vocabulary(), mode, max_names }
  wording = chosen.describe_period(start.date, end.date)
  check_clauses(wording.start.text, start, Span { ..all_time, last }, end.pieces, language)
  check_clauses(wording.end.text, end, Span { ..all_time, first }, start.pieces, language)

  ends = "{wording.start.text} {wording.end.text}"
  expect Set.of(months_named(wording.text)) == Set.of(months_named(ends))
}

test "each clause names only the months and days that were known of its own alternatives" (
  pieces: List<Piece>,
  world: World,
  is_tidy: Bool,
  mode: Mode,
  max_names: OneToFour,
) {
  check_date(pieces, world, is_tidy, mode, max_names)
}

test "so does each end of a period" (
  a: [Piece; 4],
  b: [Piece; 4],
  sizes: (OneToFour, OneToFour),
  world: World,
  is_tidy: Bool,
  mode: Mode,
  max_names: OneToFour,
) {
  check_period(a[..sizes.0], b[..sizes.1], world, is_tidy, mode, max_names)
}

test "and so do dates and periods that crowd together" {
  set_time_limit(120s)
  var grid = Grid.new()
  count = grid.each([2, 3, 4])
  world = grid.each(World.all)
  is_tidy = grid.each([true, false])
  mode = grid.each(Mode.all)
  max_names = grid.each([1, 2, 3])
  pieces = crowded_pieces(count, grid.seeds(6))

  half = pieces.size / 2
  check_date(pieces, world, is_tidy, mode, max_names)
  check_period(pieces[..half], pieces[half..], world, is_tidy, mode, max_names)
}
