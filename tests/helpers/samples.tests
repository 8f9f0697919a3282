// Generated descriptions, and what each means, worked out without the package.
import circa { Date, Day, Doubt, Field, Scale }
import random
import ../models/reader { Clause, Dialect, Fields, Meaning, Span, Ymd }

// Samples lie around the turn of a century, or of the era, where most can go wrong.
pub table World | year: Int {
  modern        | 1900
  ancient       | 0
}

// One dialect is tidy. The other has overlaps, gaps, and words that mean a whole unit.
pub fn dialect(is_tidy: Bool) -> Dialect {
  tidy: List<(Text, Scale, Int, Int)> = [
    ("early", :part_of_month, 1, 10),
    ("mid-", :part_of_month, 11, 20),
    ("late", :part_of_month, 21, 31),
    ("early", :part_of_year, 1, 4),
    ("mid-", :part_of_year, 5, 8),
    ("late", :part_of_year, 9, 12),
    ("early", :part_of_decade, 0, 3),
    ("mid-", :part_of_decade, 4, 6),
    ("late", :part_of_decade, 7, 9),
    ("early", :part_of_century, 1, 33),
    ("late", :part_of_century, 67, 100),
    ("spring", :season, 3, 5),
    ("summer", :season, 6, 8),
    ("winter", :season, 12, 2),
  ]

  odd: List<(Text, Scale, Int, Int)> = [
    ("early", :part_of_month, 1, 18),
    ("late", :part_of_month, 12, 31),
    ("end-", :part_of_month, 30, 31),
    ("early", :part_of_year, 1, 1),
    ("late", :part_of_year, 6, 12),
    ("early", :part_of_decade, 0, 5),
    ("mid-", :part_of_decade, 2, 7),
    ("late", :part_of_decade, 9, 9),
    ("early", :part_of_century, 1, 5),
    ("late", :part_of_century, 95, 100),
    ("wet", :season, 10, 3),
    ("cold", :season, 11, 1),
    ("round", :season, 7, 6),
  ]

  rows = if is_tidy { tidy } else { odd }
  meanings = rows.map(((word, scale, first, last)) => Meaning { word, scale, first, last })
  Dialect { centuries_start_in: if is_tidy { 1 } else { 0 }, meanings }
}

pub fn real_day(day: Ymd) -> Day? { Day.of(day.year, day.month, day.day) }

pub fn days_in(span: Span) -> List<Ymd> {
  var days = List<Ymd>()
  for year in span.first.year..=span.last.year {
    for month in 1..=12 {
      for day in 1..=month_length(year, month) {
        if span.has(Ymd { year, month, day }) { days.push(Ymd { year, month, day }) }
      }
    }
  }

  days
}

pub fn month_length(year: Int, month: Int) -> Int {
  is_leap = year % 400 == 0 or (year % 4 == 0 and year % 100 != 0)
  [31, if is_leap { 29 } else { 28 }, 31, 30, 31, 30, 31, 31, 30, 31, 30, 31][month - 1]
}

// Every day of the years that samples use, and of the years at the edges of the names around them.
pub fn World.days(self) -> List<Ymd> {
  far = [-101, -100, -99, -98, -34, -33, -32, 32, 33, 34, 99, 100, 101]
  years = (List.filled_by(41, at => at - 20) + far).sorted()
  years.flat_map(offset => days_in(reader.years_of(@year + offset, @year + offset)))
}

pub type Offset = Int where -11 <= it <= 11
pub type MonthNumber = Int where 1 <= it <= 12
pub type DayNumber = Int where 1 <= it <= 31

// A year, a month, a day, or a day of an unknown month.
pub data Point { offset: Offset, month: MonthNumber? = none, day: DayNumber? = none }

fn Point.span(self, world: World) -> Span {
  year = world.year + @offset
  Span {
    first: Ymd { year, month: @month else 1, day: @day else 1 },
    last: Ymd { year, month: @month else 12, day: @day else 31 },
  }
}

fn Point.date(self, world: World) -> Date { Date(world.year + @offset, @month, @day) }

pub type Bounds =
  | at(Point)
  | between(Point, Point)
  | before(Point)
  | after(Point)
  | not_before(Point)
  | not_after(Point)
  | open

pub data Piece { bounds: Bounds, month: MonthNumber?, day: DayNumber?, mark: (Doubt, Field)? }

// Whole years, counted from the world's.
pub fn Piece.between_offsets(first: Offset, last: Offset) -> Piece {
  bounds = Bounds.between(Point { offset: first }, Point { offset: last })
  Piece { bounds, month: none, day: none, mark: none }
}

// A span may end on a day that the month doesn't have, such as its 0th or its 32nd.
fn Piece.span(self, world: World) -> Span {
  match @bounds {
    :at(point) => point.span(world)
    :between(a, b) => Span { first: a.span(world).first, last: b.span(world).last }
    :before(point) => Span { ..reader.all_time, last: shifted(point.span(world).first, -1) }
    :after(point) => Span { ..reader.all_time, first: shifted(point.span(world).last, 1) }
    :not_before(point) => Span { ..reader.all_time, first: point.span(world).first }
    :not_after(point) => Span { ..reader.all_time, last: point.span(world).last }
    :open => reader.all_time
  }
}

fn shifted(day: Ymd, days: Int) -> Ymd { Ymd { ..day, day: day.day + days } }

// A point's own fields hold only if the piece is at it. A bound has no say in them.
pub fn Piece.fields(self) -> Fields {
  point = if @bounds is :at(at) { at } else { Point { offset: 0 } }
  Fields { months: both(@month, point.month, 12), days: both(@day, point.day, 31) }
}

fn both(a: Int?, b: Int?, most: Int) -> (Int, Int) {
  if a is some(one) and b is some(other) and one != other { return (0, 0) }
  (a else b else 1, a else b else most)
}

pub fn Piece.allows(self, day: Ymd, world: World) -> Bool {
  @fields().has(day) and @span(world).has(day)
}

pub fn Piece.clause(self, world: World) -> Clause {
  Clause { fields: [@fields()], spans: [@span(world)] }
}

pub fn Piece.points(self) -> List<Point> {
  match @bounds {
    :at(point) | :before(point) | :after(point) | :not_before(point) | :not_after(point) => [point]
    :between(a, b) => [a, b]
    :open => []
  }
}

pub fn Piece.date(self, world: World) -> Date {
  bounded = match @bounds {
    :at(point) => point.date(world)
    :between(a, b) => Date.between(a.date(world), b.date(world))
    :before(point) => Date.before(point.date(world))
    :after(point) => Date.after(point.date(world))
    :not_before(point) => Date.not_before(point.date(world))
    :not_after(point) => Date.not_after(point.date(world))
    :open => Date.unknown()
  }

  date = bounded.narrowed_to(Date(month: @month, day: @day))
  if @mark is some((doubt, field)) { date.marked(doubt, field) } else { date }
}

// Generated pieces seldom come close to each other. These fall within a few years, and often share
// a month or a day, so that the names for them overlap.
pub fn crowded_pieces(count: Int, seed: u64) -> List<Piece> {
  var rng = random.new(seed)
  years = 1 + rng.below(8)
  first_year = rng.below(24 - years) - 11
  is_coarse = rng.below(3) == 0
  has_no_year = rng.below(5) == 0
  doubt_odds = rng.below(3)

  var pieces = List<Piece>()
  for _ in 0..count {
    a = crowded_point(edit rng, first_year, years, is_coarse)
    b = crowded_point(edit rng, first_year, years, is_coarse)
    bounds: Bounds = match rng.below(20) {
      _ if has_no_year => :open
      0 => :before(a)
      1 => :after(a)
      2..=8 => :at(a)
      else => if a.span(:modern).first <= b.span(:modern).first {
        :between(a, b)
      } else {
        :between(b, a)
      }
    }

    odds = if has_no_year { 8 } else if is_coarse { 1 } else { 2 }
    pieces.push(Piece {
      bounds,
      month: if rng.below(10) < odds { crowded_month(edit rng) } else { none },
      day: if rng.below(12) < odds { crowded_day(edit rng) } else { none },
      mark: if rng.below(3) < doubt_odds { (:uncertain, :whole) } else { none },
    })
  }

  pieces
}

fn crowded_point(edit rng: random.Rng, first_year: Int, years: Int, is_coarse: Bool) -> Point {
  offset = first_year + rng.below(years)
  (month, day) = (crowded_month(edit rng), crowded_day(edit rng))
  match if is_coarse { 0 } else { rng.below(7) } {
    0 | 1 => Point { offset }
    2 | 3 => Point { offset, month }
    4 | 5 => Point { offset, month, day }
    else => Point { offset, day }
  }
}

fn crowded_month(edit rng: random.Rng) -> MonthNumber { [1, 2, 3, 3, 5, 6, 9, 12][rng.below(8)] }
fn crowded_day(edit rng: random.Rng) -> DayNumber { [1, 5, 5, 15, 28, 31][rng.below(6)] }

pub data Sample { pieces: List<Piece>, date: Date, world: World }

// Leaves out the pieces that the package refuses, once it's seen that it had a reason to.
pub fn Sample.of(pieces: [Piece], world: World) -> Sample? {
  var kept = List<Piece>(), dates = List<Date>()
  for piece in pieces {
    date = piece.date(world) catch _ {
      has_bad_point = piece.points().any(point => days_in(point.span(world)).is_empty())
      expect has_bad_point or not world.days().any(day => piece.allows(day, world))
      continue
    }

    kept.push(piece)
    dates.push(date)
  }

  if kept.is_empty() { none } else { Sample { pieces: kept, date: Date.one_of(dates), world } }
}

pub fn Sample.allows(self, day: Ymd) -> Bool { @pieces.any(piece => piece.allows(day, @world)) }

pub fn expect_marks_kept(sample: Sample, clauses: [Clause], day: Ymd) {
  for piece in sample.pieces {
    if piece.mark is some(mark) and piece.allows(day, sample.world) {
      expect clauses.any(clause => clause.has(day) and clause.marks.has(mark))
    }
  }
}

// The piece as it would be if no day were known, or no month either.
pub fn Piece.coarsened(self, knows_months: Bool) -> Piece {
  bounds: Bounds = match @bounds {
    :at(point) => :at(point.coarsened(knows_months))
    :between(a, b) => :between(a.coarsened(knows_months), b.coarsened(knows_months))
    :before(point) => :before(point.coarsened(knows_months))
    :after(point) => :after(point.coarsened(knows_months))
    :not_before(point) => :not_before(point.coarsened(knows_months))
    :not_after(point) => :not_after(point.coarsened(knows_months))
    :open => :open
  }

  Piece { ..self, bounds, month: if knows_months { @month } else { none }, day: none }
}

fn Point.coarsened(self, knows_months: Bool) -> Point {
  Point { offset: @offset, month: if knows_months { @month } else { none } }
}
