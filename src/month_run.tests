test "a run has the months that come from stepping from its first to its last" (run: MonthRun) {
  var stepped: List<Int> = [run.first], month = run.first, year = 1923
  while month != run.last {
    month = month_after(month)
    if month == 1 { year += 1 }
    stepped.push(month)
  }

  (early, late) = run.ranges()
  for each in 1..=12 {
    expect stepped.has(each) == (early.has(each) or (late is some(range) and range.has(each)))
  }

  expect run.last_year(1923) == year and run.is_over_new_year() == (year == 1924)
  expect run.is_single() == (stepped.size == 1) and run.is_pair() == (stepped.size == 2)
  expect run.has_every_month() == (stepped.size == 12)
}
