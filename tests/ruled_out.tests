// An alternative is ruled out if the period's other end leaves none of its days possible.
import circa { Date, Mode, PeriodWording, Style }
import random
import ./helpers/common { extra_days, thirds }
import ./helpers/from_edtf { period }
import ./helpers/grid { Grid }
import ./helpers/samples { dialect }

fn is_exact(wording: PeriodWording) -> Bool {
  wording.start.extra is none and wording.end.extra is none and wording.is_surely_tightest
}

test "a start that's ruled out adds no time" {
  wording = period("[1890..1960,1990]/1925")
  expect wording.text == "from a date between 1890 and 1960 to 1925" and is_exact(wording)
}

test "nor does an end" {
  wording = period("1925/[1850,1890..1960]")
  expect wording.text == "from 1925 to a date between 1890 and 1960" and is_exact(wording)
}

test "what's left still takes on the doubts of the end that ruled it out" {
  wording = period("[1890..1960,1990]/1925?")
  expect wording.text == "from a date possibly between 1890 and 1960 to possibly 1925"
  expect is_exact(wording)
}

test "and is still narrowed where that's just as tight" {
  expect period("[1920..1929,1990]/1926").text == "from the early or mid-1920s to 1926"
  expect period("[1869..1920,1930]/1875").text == "from the late 19th century to 1875"
}

// As whole years, the second start begins in time, and so stretches the bounds to 1990.
test "with years only, one that comes back and adds time leaves the answer unsure" {
  style = Style { ..thirds, years_only: true }
  alone = period("[1890..1934]/[1925..1933-03]", style)
  expect alone.start.text == "between 1890 and 1934" and alone.is_surely_tightest

  listed = period("[1890..1934,1933-08..1990]/[1925..1933-03]", style)
  expect listed.start.text == "between 1890 and 1990" and not listed.is_surely_tightest
}

test "but not if it has no years of its own, or the phrase admits none of them" {
  style = Style { ..thirds, years_only: true }
  expect period("[1890..1934,1933-08..1934]/[1925..1933-03]", style).is_surely_tightest
  expect period("[1890..1934,1933-08..1990]/1933-03", style).is_surely_tightest
}

// Each range is its first and last months, counted from January 1900, forward or backward.
fn any_of(ranges: [(Int, Int)], is_mirrored: Bool, edit rng: random.Rng) -> Date {
  var dates = List<Date>()
  for (first, last) in ranges {
    (from, to) = if is_mirrored { (-last, -first) } else { (first, last) }
    range = Date.between(month_at(from), month_at(to))
    dates.push(if rng.below(4) == 0 { range.marked(:uncertain) } else { range })
  }

  Date.one_of(dates)
}

fn month_at(count: Int) -> Date { Date(1900 + count.floor_div(12), 1 + count.floor_mod(12)) }

// In months. Some ranges have to be too long for any name, and others to end in the same year.
fn gap(edit rng: random.Rng) -> Int { rng.below([3, 30, 150, 1200][rng.below(4)]) }

fn total_extra_days(wording: PeriodWording) -> Int {
  [wording.start.extra, wording.end.extra].sum(
    extra => extra_days(extra) else panic("these periods have limits")
  )
}

// This needs no model of what a conventional phrase is.
test "listing what the other end rules out never adds to a sure period's extra time" {
  set_time_limit(120s)
  var grid = Grid.new()
  style = Style {
    words: dialect(grid.each([true, false])).vocabulary(),
    mode: grid.each([Mode.exact, :conventional, :conventional, :conventional, :conventional]),
    max_names: grid.each([1, 2, 3]),
    years_only: grid.each([true, false]),
  }

  // In a mirrored period, it's an end that's ruled out.
  is_mirrored = grid.each([true, false])
  var rng = random.new(grid.seeds(10))

  // No start can come after this month.
  last = rng.below(480)
  var starts = List<(Int, Int)>()
  for _ in 0..=rng.below(2) {
    first = last - gap(edit rng)
    starts.push((first, max(first, last + gap(edit rng) - rng.below(30))))
  }

  other = any_of([(last - gap(edit rng), last)], is_mirrored, edit rng)
  var list = any_of(starts, is_mirrored, edit rng), fewest = Int.max_value()
  for _ in 0..4 {
    (start, end) = if is_mirrored { (other, list) } else { (list, other) }
    wording = style.describe_period(start, end)
    expect if wording.is_surely_tightest {
      total_extra_days(wording) <= fewest
    } else {
      style.years_only
    }

    fewest = min(fewest, total_extra_days(wording))

    first = last + 1 + gap(edit rng)
    list = Date.one_of([list, any_of([(first, first + gap(edit rng))], is_mirrored, edit rng)])
  }
}
