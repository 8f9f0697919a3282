// README.md's definition of a conventional phrase, as a slow search that shares no code with the
// package.
import circa { Doubt, Field }
import ../helpers/samples { Sample }
import ./day_set { DaySet }
import ./reader { Clause, Dialect, Fields, Span, Ymd, all_time, days_of, months_of, years_of }

pub data Alternative { days: DaySet, mark: (Doubt, Field)?, fields: Fields }

pub fn alternatives_of(sample: Sample) -> List<Alternative> {
  sample.pieces.map(piece => {
    days = DaySet.of([piece.clause(sample.world)], sample.world)
    Alternative { days, mark: piece.mark, fields: piece.fields() }
  })
}

// The days that a phrase admits, those that it gives each mark, and those that each run admits.
pub data Phrase { days: DaySet, marked: Map<(Doubt, Field), DaySet>, runs: List<DaySet> = [] }

fn Phrase.with_run(self, days: DaySet, marks: [(Doubt, Field)]) -> Phrase {
  var longer = Phrase { ..self, days: @days.union(days), runs: @runs + [days] }
  for mark in marks { longer.add_mark(mark, days) }
  longer
}

fn Phrase.add_mark(edit self, mark: (Doubt, Field), days: DaySet) {
  @marked[mark] = days.union(@marked.get(mark) else days)
}

fn Alternative.is_nested(self, all: [Alternative]) -> Bool {
  all.count(other => other.days.has_all(@days)) > 1
}

// Every way to leave out alternatives that lie within one that's kept. Those that lie within
// another lose their marks, for with_nested_marks to put back.
pub fn shortlists(all: [Alternative]) -> List<List<Alternative>> {
  var lists: List<List<Alternative>> = [[]]
  for each in all {
    if each.is_nested(all) {
      lists = lists.flat_map(kept => [kept + [Alternative { ..each, mark: none }], kept])
    } else {
      for edit kept in lists { kept.push(each) }
    }
  }

  lists.filter(kept => all.all(each => kept.any(other => other.days.has_all(each.days))))
}

// Every way to put the mark of each nested alternative on a run that covers it.
pub fn Phrase.with_nested_marks(self, all: [Alternative]) -> List<Phrase> {
  var found: List<Phrase> = [self]
  for each in all.filter(each => each.is_nested(all)) {
    mark = each.mark else continue
    found = found.flat_map(phrase => @runs.filter(run => run.has_all(each.days)).map(run => {
      var marked = copy phrase
      marked.add_mark(mark, run)
      marked
    }))
  }

  found
}

// Tries every way to split all the alternatives into runs, and to word each run.
pub fn phrases(alternatives: [Alternative], max_names: Int, language: Dialect) -> List<Phrase> {
  in_order = alternatives.sorted_by(each => {
    Span { first, last } = each.days.span()
    (first, last, each.fields.months.0, each.fields.days.0)
  })

  // found[n] has the phrases for the first n alternatives, with the names that each takes.
  nothing = DaySet.of([], in_order[0].days.world)
  var found = List.filled(in_order.size + 1, List<(Phrase, Int)>())
  found[0].push((Phrase { days: nothing, marked: Map() }, 0))
  for start in 0..in_order.size {
    earlier = found[start].filter(((_, names)) => names < max_names)
    if earlier.is_empty() { continue }

    var run = copy nothing
    for end in start + 1..=in_order.size {
      run = run.union(in_order[end - 1].days)
      marks = in_order[start..end].filter_map(each => each.mark)
      for cover in covers_of(run, max_names, language) {
        for (phrase, names) in earlier {
          if names + cover.names > max_names { continue }
          found[end].push((phrase.with_run(cover.days, marks), names + cover.names))
        }
      }
    }
  }

  found[in_order.size].map(((phrase, _)) => phrase)
}

type Made = of_days | of_months | of_years
data Name { kind: Text, made: Made, span: Span }

// The years from first to last, counted from 0, of the decade or century that has the given year.
// Its written numbers start at `offset` more than a multiple of its size, and it keeps to one era.
fn part_around(year: Int, size: Int, offset: Int, first: Int, last: Int) -> Span {
  if year >= 1 {
    start = (year - offset) / size * size + offset
    years_of(max(start + first, 1), start + last)
  } else {
    highest = (1 - year - offset) / size * size + offset + size - 1
    years_of(1 - highest + first, min(1 - highest + last, 0))
  }
}

fn names_with(day: Ymd, language: Dialect) -> List<Name> {
  Ymd { year, month, .. } = day
  offset = language.centuries_start_in
  var names: List<Name> = [
    Name { kind: "day", made: :of_days, span: Span { first: day, last: day } },
    Name { kind: "month", made: :of_months, span: months_of(year, month, month) },
    Name { kind: "year", made: :of_years, span: years_of(year, year) },
    Name { kind: "decade", made: :of_years, span: part_around(year, 10, 0, 0, 9) },
    Name { kind: "century", made: :of_years, span: part_around(year, 100, offset, 0, 99) },
  ]

  for each in language.meanings {
    (first, last) = (each.first, each.last)
    (made, spans): (Made, List<Span>) = match each.scale {
      :part_of_month => (:of_days, [days_of(year, month, (first, last))])
      :part_of_year | :season =>
        (:of_months, [months_of(year - 1, first, last), months_of(year, first, last)])
      :part_of_decade => (:of_years, [part_around(year, 10, 0, first, last)])
      :part_of_century => (:of_years, [part_around(year, 100, offset, first - 1, last - 1)])
    }

    for span in spans { names.push(Name { kind: each.scale.name, made, span }) }
  }

  // The years 1 to 9 of each era have no decade.
  names.filter(
    name => name.span.has(day) and not (-8 <= year <= 9 and name.kind.ends_with("decade"))
  )
}

// Every month, season, day and part of a month that a phrase may keep within a name.
fn patterns_within(made: Made, day: Ymd, language: Dialect) -> List<Fields> {
  month = (day.month, day.month)
  number = (day.day, day.day)
  var patterns: List<Fields> = [Fields {}]
  if made != :of_days { patterns.push(Fields { days: number }) }
  if made != :of_years { return patterns }

  patterns.extend([Fields { months: month }, Fields { months: month, days: number }])
  for each in language.meanings {
    range = (each.first, each.last)
    if each.scale == :part_of_month { patterns.push(Fields { months: month, days: range }) }
    if each.scale == :season {
      patterns.extend([Fields { months: range }, Fields { months: range, days: number }])
    }
  }

  patterns
}

// What the words for one run admit, and how many names they take.
data Cover { days: DaySet, names: Int }

// Every way to word a run of alternatives, but for those that add days to another and save no name.
fn covers_of(run: DaySet, max_names: Int, language: Dialect) -> List<Cover> {
  var all = named_covers(run, max_names, language)
  if all.is_empty() { all = bounded_covers(run, language) }

  var least = List<Cover>()
  for (_, cover) in all.map(cover => (cover.days.size(), cover)).sorted_by(pair => pair.0) {
    if not least.any(kept => kept.names <= cover.names and cover.days.has_all(kept.days)) {
      least.push(cover)
    }
  }

  least
}

fn named_covers(run: DaySet, max_names: Int, language: Dialect) -> List<Cover> {
  Span { first, last } = run.span()
  if first == all_time.first or last == all_time.last { return [] }

  var covers = List<Cover>()
  for made in Made.all {
    patterns = patterns_within(made, first, language).filter(pattern => fits(run, pattern))
    for a in names_with(first, language).filter(name => name.made == made) {
      for b in names_with(last, language) {
        if a != b and not (max_names > 1 and are_neighbors(a, b, run)) { continue }
        for pattern in patterns {
          days = DaySet.of([Clause { fields: [pattern], spans: [a.span, b.span] }], run.world)
          covers.push(Cover { days, names: if a == b { 1 } else { 2 } })
        }
      }
    }
  }

  covers
}

fn are_neighbors(a: Name, b: Name, run: DaySet) -> Bool {
  if a.kind != b.kind or a.kind == "century" { return false }
  both = DaySet.of([Clause { fields: [Fields {}], spans: [a.span, b.span] }], run.world)
  both == DaySet.of([Clause { fields: [Fields {}], spans: [both.span()] }], run.world)
}

fn bounded_covers(run: DaySet, language: Dialect) -> List<Cover> {
  day = run.ends()?.first else panic("a run has a day")
  var patterns = patterns_within(:of_years, day, language)

  // Months with no year that fit no season of under twelve months are given as a run.
  seasons = language.meanings.filter(
    each => each.scale == :season and (each.last - each.first).floor_mod(12) + 1 < 12
  )
  if run.span() == all_time
      and not seasons.any(season => fits(run, Fields { months: (season.first, season.last) })) {
    for first in 1..=12 {
      for last in 1..=12 {
        patterns.push(Fields { months: (first, last) })
        patterns.push(Fields { months: (first, last), days: (day.day, day.day) })
      }
    }
  }

  patterns.filter(pattern => fits(run, pattern)).map(pattern => {
    Cover {
      days: DaySet.of([Clause { fields: [pattern], spans: [run.span()] }], run.world),
      names: 1,
    }
  })
}

fn fits(run: DaySet, pattern: Fields) -> Bool {
  outside = ~u32((2 << pattern.days.1) - (1 << pattern.days.0))
  for at, days in run.months {
    if days == 0 { continue }
    is_in_months = pattern.has(Ymd { year: 0, month: at % 12 + 1, day: pattern.days.0 })
    if not is_in_months or (days & outside) != 0 { return false }
  }

  true
}
