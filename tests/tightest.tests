// Compares the search with one that tries every conventional phrase.
import circa { Style }
import ./conventional
import ./day_set { DaySet }
import ./reader { Dialect, Fields, Span, Ymd, days_of, months_of, years }
import ./samples { DayNumber, MonthNumber, Piece, Point, Sample, World, days_in, dialect }

type Made = of_days | of_months | of_years
data Name { kind: Text, made: Made, span: Span }

// Every name that has the day, in the years around 1900.
fn names_with(day: Ymd, language: Dialect) -> List<Name> {
  Ymd { year, month, .. } = day
  decade = year / 10 * 10
  century = (year - language.centuries_start_in) / 100 * 100 + language.centuries_start_in
  var names: List<Name> = [
    Name { kind: "day", made: :of_days, span: Span { first: day, last: day } },
    Name { kind: "month", made: :of_months, span: months_of(year, month, month) },
    Name { kind: "year", made: :of_years, span: years(year, year) },
    Name { kind: "decade", made: :of_years, span: years(decade, decade + 9) },
    Name { kind: "century", made: :of_years, span: years(century, century + 99) },
  ]

  for each in language.meanings {
    (first, last) = (each.first, each.last)
    (made, spans): (Made, List<Span>) = match each.scale {
      :part_of_month => (:of_days, [days_of(year, month, (first, last))])
      :part_of_year | :season =>
        (:of_months, [months_of(year - 1, first, last), months_of(year, first, last)])
      :part_of_decade => (:of_years, [years(decade + first, decade + last)])
      :part_of_century => (:of_years, [years(century + first - 1, century + last - 1)])
    }

    for span in spans { names.push(Name { kind: each.scale.name, made, span }) }
  }

  names.filter(name => name.span.has(day))
}

// Every month, season, day and part of a month that a phrase may keep within a name.
fn patterns_within(made: Made, day: Ymd, language: Dialect) -> List<Fields> {
  month = (day.month, day.month)
  number = (day.day, day.day)
  var patterns: List<Fields> = [Fields {}]
  if made != :of_days { patterns.push(Fields { days: number }) }
  if made != :of_years { return patterns }

  patterns.extend([Fields { months: month }, Fields { months: month, days: number }])
  for each in language.meanings {
    range = (each.first, each.last)
    if each.scale == :part_of_month { patterns.push(Fields { months: month, days: range }) }
    if each.scale == :season {
      patterns.extend([Fields { months: range }, Fields { months: range, days: number }])
    }
  }

  patterns
}

// The fewest days that one name admits while covering the days, or two neighbors if they're
// allowed.
fn fewest_days(days: [Ymd], allows_pairs: Bool, language: Dialect) -> Int? {
  (first, last) = (try days.min(), try days.max())
  var sizes = List<Int>()
  for a in names_with(first, language) {
    for b in names_with(last, language) {
      if a != b and not (allows_pairs and a.kind == b.kind and a.kind != "century") { continue }
      ends = [a.span.first, a.span.last, b.span.first, b.span.last].sorted()
      stretch = days_in(Span { first: ends[0], last: ends[3] })
      if not stretch.all(day => a.span.has(day) or b.span.has(day)) { continue }
      for pattern in patterns_within(a.made, first, language) {
        if days.all(day => pattern.has(day)) { sizes.push(stretch.count(day => pattern.has(day))) }
      }
    }
  }

  sizes.min()
}

// Tries every way to split the alternatives, which are in date order, into runs.
fn fewest_over_runs(alternatives: [List<Ymd>], names: Int, language: Dialect) -> Int? {
  if alternatives.is_empty() { return 0 }
  var sizes = List<Int>()
  for end in 1..=alternatives.size {
    for used in 1..=min(names, 2) {
      rest = fewest_over_runs(alternatives[end..], names - used, language) else continue
      run = alternatives[..end].flat_map(days => days)
      if fewest_days(run, used == 2, language) is some(size) { sizes.push(size + rest) }
    }
  }

  sizes.min()
}

type OneToThree = Int where 1 <= it <= 3
data Bounded { first: Point, last: Point?, month: MonthNumber?, day: DayNumber? }

test "no other conventional phrase is tighter" (
  choices: [Bounded; 3],
  count: OneToThree,
  max_names: OneToThree,
  is_tidy: Bool,
) {
  pieces = choices[..count].map(each => {
    Piece {
      bounds: :between(each.first, each.last else each.first),
      month: each.month,
      day: each.day,
      mark: none,
    }
  })

  sample = Sample.of(pieces, :modern) else return
  language = dialect(is_tidy)
  near = days_in(years(1889, 1911))
  alternatives = sample.pieces.map(piece => near.filter(day => piece.allows(day, :modern)))
  in_order = alternatives.sorted_by(days => (days[0], days[days.size - 1]))
  fewest = fewest_over_runs(in_order, max_names, language) else return

  wording = Style { words: language.vocabulary(), max_names }.describe(sample.date)
  expect wording.admitted.day_count() is some(size) and size <= fewest
}

// Expects the words of a date that's one run to admit as many days as its tightest cover does.
fn check_one_run(pieces: [Piece], world: World, max_names: Int, is_tidy: Bool) {
  sample = Sample.of(pieces, world) else return
  language = dialect(is_tidy)
  run = DaySet.of(sample.pieces.map(piece => piece.clause(world)), world)
  fewest = conventional.covers_of(run, max_names, language).map(cover => cover.days.size()).min()

  text = Style { words: language.vocabulary(), max_names }.describe(sample.date).text
  expect DaySet.of(language.read(text), world).size() == fewest
}

test "one alternative gets its tightest cover" (
  piece: Piece,
  world: World,
  max_names: OneToThree,
  is_tidy: Bool,
) {
  check_one_run([piece], world, max_names, is_tidy)
}

test "so do several that share one name" (pieces: List<Piece>, world: World, is_tidy: Bool) {
  check_one_run(pieces, world, 1, is_tidy)
}

test "and any two months with no year" {
  pieces = [each(1..=12), each(1..=12)].map(month => {
    Piece { bounds: :open, month, day: none, mark: none }
  })

  check_one_run(pieces, :modern, 1, true)
}
