// An alternative is nested if its days all lie within one other alternative. It adds no extra time.
import circa { Date, Style }
import ./helpers/common { extra_days, thirds, years }
import ./helpers/grid { Grid }
import ./helpers/repeats { growing_lists }
import ./helpers/samples { Piece, Sample, World, dialect }
import ./models/conventional { alternatives_of }
import ./models/day_set { DaySet }
import ./models/reader { Clause, Span, all_time }

fn early_or_march(others: [Date]) -> Date {
  Date.one_of([Date.before(Date(1900)), Date(month: 3)] + others)
}

fn in_the_nineties() -> Date {
  Date.one_of([years(1890, 1893), Date(month: 3).narrowed_to(years(1890, 1895)), Date(1891)])
}

test "a year that's already allowed changes nothing, but for its doubt" {
  plain = thirds.describe(early_or_march([Date(1850)]))
  expect plain.text == "1899 or earlier, or March of an unknown year" and plain.extra is none

  doubted = thirds.describe(early_or_march([Date(1850).marked(:uncertain)]))
  expect doubted.text == "possibly 1899 or earlier, or March of an unknown year"
  expect doubted.extra is none
}

test "nor does it add to a phrase that has extra time" {
  wording = thirds.describe(in_the_nineties())
  expect wording.text == "the early 1890s, or March of an unknown year in the 1890s"
  expect extra_days(wording.extra) == 124 and wording.is_surely_tightest
}

test "nor to a period" {
  wording = thirds.describe_period(in_the_nineties(), Date(1920))
  expect wording.text == "from the early 1890s, or March of an unknown year in the 1890s, to 1920"
  expect wording.is_surely_tightest
}

test "a nested alternative keeps its own name where that adds nothing" {
  expect thirds.describe(Date.one_of([Date(1923), Date(1923, 3).marked(:uncertain)])).text
    == "1923, or possibly March 1923"
}

test "and may get one while another is left out" {
  june = Date(1950, 6).marked(:uncertain)
  date = early_or_march([Date(1850), Date(1923), Date(1930, 3), Date(1950), june])
  expect Style { ..thirds, max_names: 5 }.describe(date).text
    == "1899 or earlier, or March of an unknown year, or sometime in 1923 or 1950, or possibly June 1950"
}

test "doubted ones can share bounds that stop short of a sure one" {
  doubted = [1650, 1750, 1800].map(year => Date(year).marked(:uncertain))
  date = early_or_march(doubted + [Date(1850), Date(1923), Date(1930, 3), Date(1950)])
  expect Style { ..thirds, max_names: 5 }.describe(date).text
    == "1899 or earlier, or March of an unknown year, or possibly between 1650 and 1800, or sometime in 1923 or 1950"
}

test "a doubt with no name of its own goes on the smallest name that covers it" {
  expect thirds.describe(early_or_march([Date(1850), Date(1860, 3).marked(:uncertain)])).text
    == "1899 or earlier, or possibly March of an unknown year"
}

// Each list is tighter for one of its nested alternatives, so it won't do to leave out all or none.
fn expect_unchanged(listed: [Date], added: Date, text: Str) {
  expect thirds.describe(Date.one_of(listed)).text == text
  at = each(0..=listed.size)
  expect thirds.describe(Date.one_of(listed[..at] + [added] + listed[at..])).text == text
}

test "one nested alternative can be kept for its bounds while another is left out" {
  text = "March of an unknown year, or between March 1900 and 1967"
  expect_unchanged([Date(month: 3), Date(1900, 3), years(1901, 1967)], Date(1990, 3), text)
}

test "or for a run of months" {
  early = [2, 3].map(month => Date(month: month).narrowed_to(Date.before(Date(1900))))
  added = Date(month: 6, day: 5).narrowed_to(Date.before(Date(1900)))
  text = "January to March of an unknown year, or the 5th of an unknown month and year"
  expect_unchanged(early + [Date(month: 1, day: 5), Date(day: 5)], added, text)
}

test "a copy can be the one that's left out, wherever it's listed" {
  text = "the 1st of an unknown month and year, or January to February of an unknown year"
  expect_unchanged([Date(day: 1), Date(month: 1), Date(month: 2)], Date(month: 1), text)
}

test "a nested alternative that the other end rules out adds no time, and keeps its doubt" {
  one_name = Style { ..thirds, max_names: 1 }
  (wide, early) = (years(1895, 1960), Date(1898))
  expect one_name.describe_period(wide, early).start.extra is none
  expect one_name.describe_period(Date.one_of([wide, Date(1950)]), early).start.extra is none

  doubted = Date.one_of([years(1920, 1929), Date(1928).marked(:uncertain)])
  expect thirds.describe_period(doubted, Date(1925)).text
    == "from possibly the early or mid-1920s to 1925"
}

test "and its end is still narrowed where that's just as tight" {
  start = Date.one_of([Date.unknown(), Date(1950)])
  expect each(thirds, Style { ..thirds, mode: :exact }).describe_period(start, Date(1894)).text
    == "from 1894 or earlier to 1894"
}

fn sample_of(pieces: [Piece], world: World) -> Sample {
  Sample.of(pieces, world) else panic("a generated list has days")
}

// Each piece that lies within a possible one, if only itself, has its mark on its possible days.
// The phrase has that mark even if there are none.
fn expect_doubts(sample: Sample, clauses: [Clause], possible: Span) {
  all = alternatives_of(sample)
  hosts = all.filter(each => each.days.within(possible).size() > 0)
  for each in all.filter(each => hosts.any(host => host.days.has_all(each.days))) {
    mark = each.mark else continue
    doubted = clauses.filter(clause => clause.marks.has(mark))
    expect not doubted.is_empty()
    expect DaySet.of(doubted, sample.world).has_all(each.days.within(possible))
  }
}

// These two need no model of what a conventional phrase is.
test "listing what's already allowed never loosens a sure phrase, or loses a doubt" {
  set_time_limit(120s)
  var grid = Grid.new()
  count = grid.each([2, 3, 4, 5])
  world = grid.each(World.all)
  language = dialect(grid.each([true, false]))
  chosen = Style { words: language.vocabulary(), max_names: grid.each([2, 3, 4]) }
  seed = grid.seeds(9)

  var fewest = Int.max_value()
  for pieces in growing_lists(count, 8, world, seed) {
    sample = sample_of(pieces, world)
    wording = chosen.describe(sample.date)
    clauses = language.read(wording.text)
    expect_doubts(sample, clauses, all_time)

    size = DaySet.of(clauses, world).size()
    expect if wording.is_surely_tightest { size <= fewest } else { chosen.max_names > 2 }
    fewest = min(fewest, size)
  }
}

test "the same holds of a period's two ends together" {
  set_time_limit(120s)
  var grid = Grid.new()
  count = grid.each([1, 2, 3])
  is_start = grid.each([true, false])
  world = grid.each(World.all)
  language = dialect(grid.each([true, false]))
  chosen = Style { words: language.vocabulary(), max_names: grid.each([1, 2, 3]) }
  seed = grid.seeds(5)

  other = sample_of(growing_lists(count + 1, 0, world, seed)[0][count..], world)
  var fewest = Int.max_value()
  for pieces in growing_lists(count, 5, world, seed) {
    sample = sample_of(pieces, world)
    (start, end) = if is_start { (sample, other) } else { (other, sample) }
    (first, last) = (day_set.of_sample(start).span().first, day_set.of_sample(end).span().last)
    if last < first { return }

    wording = chosen.describe_period(start.date, end.date)
    (from, to) = language.read_period(wording.text)
    expect_doubts(start, from, Span { ..all_time, last })
    expect_doubts(end, to, Span { ..all_time, first })

    size = day_set.size_of_period(DaySet.of(from, world), DaySet.of(to, world))
    expect if wording.is_surely_tightest { size <= fewest } else { chosen.max_names > 2 }
    fewest = min(fewest, size)
  }
}
