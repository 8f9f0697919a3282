// An answer says whether its phrase is sure to be the tightest.
import circa { Date, Style }
import random
import ./helpers/common { thirds, years }
import ./helpers/grid { Grid }

fn with_names(max_names: Int) -> Style { Style { ..thirds, max_names } }

fn any_range(ranges: [(Int, Int)]) -> Date {
  Date.one_of(ranges.map(((first, last)) => years(first, last)))
}

fn size(date: Date) -> Int { date.day_count() else panic("these dates have both ends") }

const overlapping: List<(Int, Int)> = [
  (1803, 1803),
  (1826, 1829),
  (1828, 1834),
  (1832, 1838),
  (1833, 1836),
  (1860, 1865),
  (1861, 1862),
  (1863, 1865),
  (1867, 1877),
  (1875, 1885),
  (1876, 1882),
  (1892, 1892),
  (1892, 1893),
  (1895, 1899),
]

test "a phrase that's looser than one with fewer names isn't called sure" {
  date = any_range(overlapping)
  expect size(with_names(11).describe(date).admitted) <= 21_550

  wording = with_names(28).describe(date)
  expect size(wording.admitted) <= 21_550 or not wording.is_surely_tightest

  period = with_names(28).describe_period(date, Date(1950))
  expect size(period.start.admitted) <= 21_550 or not period.is_surely_tightest
}

test "an answer is sure with one or two names, and in exact mode" {
  date = any_range(overlapping)
  style = each(with_names(1), with_names(2), Style { ..with_names(28), mode: :exact })
  expect style.describe(date).is_surely_tightest
  expect style.describe_period(date, date).is_surely_tightest
}

test "and where the search finishes, with or without extra time" {
  listed = with_names(3).describe(Date.one_of([Date(1921), Date(1923), Date(1987)]))
  expect listed.text == "1921, 1923 or 1987" and listed.is_surely_tightest

  rounded = with_names(5).describe(any_range(overlapping[..5]))
  expect rounded.extra is not none and rounded.is_surely_tightest
}

// The days that a date's answer admits, or a period's two ends, and whether it's sure.
fn answer(dates: [Date], max_names: Int) -> (Int, Bool) {
  style = with_names(max_names)
  if dates is [start, end] {
    period = style.describe_period(start, end)
    return (size(period.start.admitted) + size(period.end.admitted), period.is_surely_tightest)
  }

  wording = style.describe(dates[0])
  (size(wording.admitted), wording.is_surely_tightest)
}

// Whether a list is a date by itself, or one end of a period.
type Place = alone | start | end

// These lists are too long for the model. But from two names up, a phrase with fewer names is still
// allowed with more.
test "no phrase with fewer names is tighter than one that's sure" {
  set_time_limit(120s)
  var grid = Grid.new()
  place = grid.each(Place.all)
  var rng = random.new(grid.seeds(8)), ranges = List<(Int, Int)>()
  for _ in 0..20 {
    first = 1800 + rng.below(100)
    ranges.push((first, first + rng.below(11)))
  }

  list = any_range(ranges)
  dates: List<Date> = match place {
    :alone => [list]
    :start => [list, Date(1950)]
    :end => [Date(1750), list]
  }

  var fewest = Int.max_value()
  for max_names in [2, 7, 11, 40] {
    (days, is_sure) = answer(dates, max_names)
    expect if is_sure { days <= fewest } else { max_names > 2 }
    fewest = min(fewest, days)
  }
}
