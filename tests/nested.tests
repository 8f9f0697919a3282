// An alternative is nested if its days all lie within one other alternative. It adds no extra time.
import circa { Date, Style, Vocabulary }

const style = Style { words: Vocabulary.thirds() }

fn years(first: Int, last: Int) -> Date { Date.between(Date(first), Date(last)) }

fn extra_days(extra: Date?) -> Int? {
  if extra is some(days) { days.day_count() } else { 0 }
}

fn early_or_march(others: [Date]) -> Date {
  Date.one_of([Date.before(Date(1900)), Date(month: 3)] + others)
}

fn in_the_nineties() -> Date {
  Date.one_of([years(1890, 1893), Date(month: 3).narrowed_to(years(1890, 1895)), Date(1891)])
}

test "a year that's already allowed changes nothing, but for its doubt" {
  plain = style.describe(early_or_march([Date(1850)]))
  expect plain.text == "1899 or earlier, or March of an unknown year" and plain.extra is none

  doubted = style.describe(early_or_march([Date(1850).marked(:uncertain)]))
  expect doubted.text == "possibly 1899 or earlier, or March of an unknown year"
  expect doubted.extra is none
}

test "nor does it add to a phrase that has extra time" {
  wording = style.describe(in_the_nineties())
  expect wording.text == "the early 1890s, or March of an unknown year in the 1890s"
  expect extra_days(wording.extra) == 124 and wording.is_surely_tightest
}

test "nor to a period" {
  wording = style.describe_period(in_the_nineties(), Date(1920))
  expect wording.text == "from the early 1890s, or March of an unknown year in the 1890s, to 1920"
  expect wording.is_surely_tightest
}

test "a nested alternative keeps its own name where that adds nothing" {
  expect style.describe(Date.one_of([Date(1923), Date(1923, 3).marked(:uncertain)])).text
    == "1923, or possibly March 1923"
}
