// Windows in the years around 1900, which isn't a leap year, and around year 0, which is.
type Offset = Int where 0 <= it < 10 * 372
type MonthField = Int where 1 <= it <= 12
type DayField = Int where 1 <= it <= 31

data Sample { span: (Offset, Offset), months: (MonthField, MonthField), days: (DayField, DayField) }

fn ordered(a: Int, b: Int) -> Range { Range { first: min(a, b), last: max(a, b) } }

fn Sample.window(self, year: Int) -> Window {
  start = calendar.position_of(year, 1, 1)
  Window {
    span: ordered(start + @span.0, start + @span.1),
    months: ordered(@months.0, @months.1),
    days: ordered(@days.0, @days.1),
  }
}

fn ten_years_from(year: Int) -> List<Day> {
  start = calendar.position_of(year, 1, 1)
  List.filled_by(10 * 372, offset => start + offset).filter_map(at => calendar.day_at(at))
}

test "a window's ends and count agree with a list of its days" (sample: Sample, is_bc: Bool) {
  year = if is_bc { -5 } else { 1895 }
  window = sample.window(year)
  days = ten_years_from(year).filter(day => window.has(day))
  expect window.count() == days.size
  expect window.first_day() == days.first() and window.last_day() == days.last()
  expect window.trimmed().map(kept => kept.count())
    == if days.is_empty() { none } else { days.size }
}

test "400 years have 146,097 days" {
  first = calendar.position_of(each(-450, -200, 1601), 3, 5)
  expect Window { span: Range { first, last: first + 400 * 372 - 1 } }.count() == 146_097
}

test "30 February is never found" {
  expect Window { months: only(2), days: only(30) }.trimmed() is none
}

test "trimming leaves open ends open" {
  expect Window { months: only(3) }.trimmed() == Window { months: only(3) }
}

test "subtracting leaves each other day in just one window" (whole: Sample, cuts: [Sample; 3]) {
  window = whole.window(1895)
  holes = cuts.map(cut => cut.window(1895))
  left = subtract([window], holes)
  expect left.all(piece => piece.count() > 0)
  for day in ten_years_from(1895) {
    is_left = window.has(day) and not holes.any(hole => hole.has(day))
    expect left.count(piece => piece.has(day)) == if is_left { 1 } else { 0 }
  }
}
