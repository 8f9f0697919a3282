import time

test "it has the same days as the standard calendar" {
  for year in 1896..=2004 {
    for month in 0..=13 {
      for day in 0..=32 {
        expect (Day.of(year, month, day) is none) == (time.Date.of(year, month, day) is none)
      }
    }
  }
}

test "leap years carry on before year 1" {
  expect [0, -4, -400].all(is_leap) and not [-1, -100].any(is_leap)
}

test "a day is found at its position" (day: Day) { expect day_at(day.position()) == day }
