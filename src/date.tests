fn on(year: Int, month: Int, day: Int) -> Day { Day { year, month, day } }

test "missing fields may be anything" {
  expect Date(1924).day_count() == 366 and Date(1900, 2).day_count() == 28
  expect Date(1923, day: 31).day_count() == 7
  expect Date(month: 2, day: 29).allows(on(-4, 2, 29))
  expect Date(month: 3).day_count() is none and Date(month: 3).earliest() is none
}

test "impossible fields are refused" {
  expect Date(1900, 2, 29) fails :no_such_day
  expect Date(month: 4, day: 31) fails :no_such_day
  expect Date(month: each(Int.min_value(), 0, 13, Int.max_value())) fails :no_such_day
  expect Date(day: each(Int.min_value(), 0, 32, Int.max_value())) fails :no_such_day
  expect Date(1_000_000) fails :year_out_of_range(1_000_000)
  expect Date(Int.min_value()) fails :year_out_of_range(_)
}

test "between includes both bounds, and before and after leave theirs out" {
  range = Date.between(Date(1921, 3), Date(1925))
  expect range.earliest() == on(1921, 3, 1) and range.latest() == on(1925, 12, 31)
  expect Date.after(Date(1923, 2)).earliest() == on(1923, 3, 1)
  expect Date.before(Date(1923, 3)).latest() == on(1923, 2, 28)
  expect Date.not_before(Date(1923)).latest() is none
}

test "bounds that can't be met, or that bound nothing, are refused" {
  expect Date.between(Date(1925), Date(1921)) fails :contradiction
  expect Date.between(Date(month: 3), Date(month: 6)) fails :bound_has_no_year
  expect Date.before(Date.not_after(Date(1923))) fails :bound_has_no_year
  expect Date.one_of([]) fails :no_alternatives
}

test "a bound that's open on its own side rules out no day, and keeps its doubts" {
  early = Date.before(Date(1850)).marked(:uncertain)
  late = Date.after(Date(1900)).marked(:uncertain)
  date = each(Date.not_before(early), Date.not_after(late), Date.between(early, late))
  expect Date.unknown().without(date) is none and date.is_marked(on(1875, 1, 1), :uncertain)
}

test "but not one with no limit on either side, and not for before or after" {
  (early, late) = (Date.before(Date(1850)), Date.after(Date(1900)))
  endless = each(Date(month: 3), Date.unknown(), Date.one_of([early, late]))
  expect Date.between(endless, Date(1900)) fails :bound_has_no_year
  expect Date.between(Date(1900), endless) fails :bound_has_no_year
  expect Date.before(early) fails :bound_has_no_year
  expect Date.after(late) fails :bound_has_no_year
  expect Date.between(late, early) fails :contradiction
}

test "overlapping alternatives are counted once" {
  expect Date.one_of([Date(1923, 3), Date(1925), Date(1923)]).day_count() == 730
}

test "narrowing can settle a field" {
  leap_day = Date(month: 2, day: 29).narrowed_to(Date.between(Date(1897), Date(1907)))
  expect leap_day.day_count() == 1 and leap_day.earliest() == on(1904, 2, 29)
  expect Date(month: 3).narrowed_to(Date(1923, 4)) fails :contradiction
}

test "a bound's doubt passes to the date" {
  range = Date.between(Date(1850).marked(:approximate), Date(1860).marked(:inferred, :year))
  expect range.all_marks() == Set.of([
    Mark { doubt: :approximate, field: :whole },
    Mark { doubt: :inferred, field: :year },
  ])
}

type Year = Int where 1921 <= it <= 1923
data Guess { years: (Year, Year), is_doubted: Bool }

fn Guess.date(self) -> Date {
  (a, b) = @years
  date = Date.between(Date(min(a, b)), Date(max(a, b)))
  if @is_doubted { date.marked(:uncertain) } else { date }
}

// Three years make six ranges, and each is doubted or not.
test "however often a date is narrowed, it grows no larger than what there is to say" (
  sources: List<[Guess; 3]>,
) {
  var date = Date.unknown()
  for guesses in sources {
    date = date.narrowed_to(Date.one_of(guesses.map(guess => guess.date()))) catch _ { return }
    expect date.alternatives.size <= 12
  }
}
