// The search has to give up in good time, whatever it's given. These runs take a few seconds at
// most, and a fraction of a second in a built program, so it's the time limit that's tested.
import circa { Date, Mode, Style, Vocabulary, read_edtf, write_edtf }
import random
import ./helpers/common { thirds, years }
import ./helpers/grid { Grid }

// Each field may be known, bounded or missing, so the names for these cross each other.
fn scattered_date(edit rng: random.Rng) -> Date {
  (year, month, day) = (1800 + rng.below(200), 1 + rng.below(12), 1 + rng.below(28))
  date = match rng.below(6) {
    0 => Date(year, month, day)
    1 => Date(month: month, day: day)
    2 => Date(year, day: day)
    3 => years(year, year + rng.below(12))
    4 => Date(month: month).narrowed_to(years(year, year + rng.below(30)))
    else => Date(month: month, day: day).narrowed_to(years(year, year + rng.below(30)))
  }

  if rng.below(4) == 0 { date.marked(:uncertain) } else { date }
}

fn scattered_list(count: Int, edit rng: random.Rng) -> Date {
  var dates = List<Date>()
  for _ in 0..count { dates.push(scattered_date(edit rng)) }
  Date.one_of(dates)
}

test "a date or a period with dozens of alternatives is worded in good time" {
  set_time_limit(30s)
  var grid = Grid.new()
  count = grid.each([20, 35, 50])
  style = Style { ..thirds, mode: grid.each(Mode.all), max_names: 2 * count }
  is_date = grid.each([true, false])
  var rng = random.new(grid.seeds(1))

  date = scattered_list(count, edit rng)
  text = if is_date {
    style.describe(date).text
  } else {
    style.describe_period(date, scattered_list(count, edit rng)).text
  }

  expect not text.is_empty()
}

test "hundreds of nested alternatives add nothing, and two names are still sure in good time" {
  set_time_limit(30s)
  var rng = random.new(0), dates: List<Date> = [Date(month: 3), Date.before(Date(1900))]
  for _ in 0..400 {
    date = if rng.below(2) == 0 {
      Date(1800 + rng.below(200), 3)
    } else {
      years(1800, 1800 + rng.below(99))
    }

    dates.push(if rng.below(4) == 0 { date.marked(:uncertain) } else { date })
  }

  wording = thirds.describe(Date.one_of(dates))
  expect wording.text == "possibly 1899 or earlier, or possibly March of an unknown year"
  expect wording.extra is none and wording.is_surely_tightest
}

test "thousands of alternatives are written and read back in good time" {
  set_time_limit(30s)
  var rng = random.new(0)
  widened = Date(month: 3).narrowed_to(Date.after(Date(1990)))
  writing = write_edtf(Date.one_of([scattered_list(5000, edit rng), widened]))
  expect read_edtf(writing.text, Vocabulary.new()) == :date(writing.admitted)
  expect writing.extra is some(extra) and extra.latest() is none
}

test "thousands of days in a few years are worded in good time with years only" {
  set_time_limit(30s)
  var rng = random.new(0), days = List<Date>()
  for _ in 0..2000 {
    days.push(Date(1920 + rng.below(10), 1 + rng.below(12), 1 + rng.below(28)))
  }

  style = Style { ..thirds, mode: each(Mode.all), years_only: true }
  wording = style.describe(Date.one_of(days))
  expect if style.mode == :exact { wording.extra is none } else { wording.text == "the 1920s" }
}
