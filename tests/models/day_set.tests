// Sets of days as plain bits, so that a model can join and count them without the package.
import ../helpers/samples { Sample, World, month_length }
import ./reader { Clause, Span, Ymd }

// The names around a sample stay within this many years of its world's.
const reach = 101

// Time with no end is counted up to this year, in each direction.
const horizon = 1_002_000

// Beyond the reach, all leap years are alike and so are all others, so one of each stands for them.
data Row { year: Int, weight: Int }

fn rows_of(world: World) -> List<Row> {
  near = List.filled_by(2 * reach + 1, at => Row { year: world.year - reach + at, weight: 1 })
  far_rows(-4000, -horizon, world.year - reach - 1)
    + near
    + far_rows(4000, world.year + reach + 1, horizon)
}

fn far_rows(leap_year: Int, first: Int, last: Int) -> List<Row> {
  leap_years = multiples(4, first, last) - multiples(100, first, last) + multiples(400, first, last)
  [
    Row { year: leap_year, weight: leap_years },
    Row { year: leap_year + 1, weight: last - first + 1 - leap_years },
  ]
}

fn multiples(step: Int, first: Int, last: Int) -> Int {
  last.floor_div(step) - (first - 1).floor_div(step)
}

const rows: List<List<Row>> = World.all.map(world => rows_of(world))

// Each row has twelve months, and bit n of a month is its day n.
pub data DaySet { world: World, months: List<u32> }

pub fn DaySet.of(clauses: [Clause], world: World) -> DaySet {
  var months = List.filled(12 * rows[Int(world)].size, u32(0))
  for clause in clauses {
    for span in clause.spans {
      for at, row in rows[Int(world)] {
        if not (span.first.year <= row.year <= span.last.year) { continue }
        for month in 1..=12 {
          for fields in clause.fields {
            if fields.has(Ymd { year: row.year, month, day: fields.days.0 }) {
              months[12 * at + month - 1] |= bits(span, row.year, month, fields.days)
            }
          }
        }
      }
    }
  }

  DaySet { world, months }
}

pub fn of_sample(sample: Sample) -> DaySet {
  DaySet.of(sample.pieces.map(piece => piece.clause(sample.world)), sample.world)
}

fn bits(span: Span, year: Int, month: Int, days: (Int, Int)) -> u32 {
  var first = days.0, last = min(days.1, month_length(year, month))
  while first <= last and not span.has(Ymd { year, month, day: first }) { first += 1 }
  while first <= last and not span.has(Ymd { year, month, day: last }) { last -= 1 }
  if first > last { 0 } else { u32((2 << last) - (1 << first)) }
}

pub fn DaySet.union(self, other: DaySet) -> DaySet {
  DaySet { ..self, months: List.filled_by(@months.size, at => @months[at] | other.months[at]) }
}

pub fn DaySet.within(self, span: Span) -> DaySet {
  var months = copy @months
  for at, row in rows[Int(@world)] {
    if span.first.year < row.year < span.last.year { continue }
    for month in 1..=12 {
      edit days = months[12 * at + month - 1]
      if days != 0 { days &= bits(span, row.year, month, (1, 31)) }
    }
  }

  DaySet { ..self, months }
}

pub fn DaySet.has_all(self, other: DaySet) -> Bool {
  for at, days in other.months {
    if (days & ~@months[at]) != 0 { return false }
  }

  true
}

pub fn DaySet.size(self) -> Int {
  var size = 0
  for at, days in @months {
    if days != 0 {
      size += Int(days.count_ones()) * rows[Int(@world)][at / 12].weight
    }
  }

  size
}

// The set's first and last days. A far year means that there's no end on that side.
pub fn DaySet.ends(self) -> Span? {
  first = try @months.find_where(days => days != 0)
  last = try @months.find_last_where(days => days != 0)
  Span {
    first: @day_at(first, Int(@months[first].trailing_zeros())),
    last: @day_at(last, 31 - Int(@months[last].leading_zeros())),
  }
}

fn DaySet.day_at(self, at: Int, day: Int) -> Ymd {
  Ymd { year: rows[Int(@world)][at / 12].year, month: at % 12 + 1, day }
}

// From the set's first day to its last, or on forever where it has none.
pub fn DaySet.span(self) -> Span {
  Span { first, last } = @ends() else panic("an empty set has no span")
  Span {
    first: if first.year < @world.year - reach { reader.all_time.first } else { first },
    last: if last.year > @world.year + reach { reader.all_time.last } else { last },
  }
}

pub fn until(end: DaySet) -> Span { Span { ..reader.all_time, last: end.span().last } }
pub fn since(start: DaySet) -> Span { Span { ..reader.all_time, first: start.span().first } }

// The days on which a period can start, and those on which it can end, added up.
pub fn size_of_period(start: DaySet, end: DaySet) -> Int {
  start.within(until(end)).size() + end.within(since(start)).size()
}
