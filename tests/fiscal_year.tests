// A season of all twelve months names a stretch of time, but says nothing about the month.
import circa { Date, Mode, Style }
import ./helpers/common { OneToFour, OneToSix, thirds }
import ./helpers/from_edtf { date }
import ./helpers/samples { DayNumber, MonthNumber }

fn with_fiscal_year() -> Style {
  var style = thirds
  style.words.define("fiscal year", :season, 4, 3)
  style
}

test "a fiscal year doesn't wipe out months with no year" {
  spring = date("[XXXX-03,XXXX-04,XXXX-05]", with_fiscal_year())
  expect spring.text == "March to May of an unknown year" and spring.extra is none

  winter = date("[XXXX-11,XXXX-12,XXXX-01]", with_fiscal_year())
  expect winter.text == "November to January of an unknown year" and winter.extra is none
}

test "it still names a stretch" {
  expect date("[1923-04..1924-03]", with_fiscal_year()).text == "fiscal year 1923–24"
}

test "and a shorter season still names its months" {
  var style = with_fiscal_year()
  style.words.define("spring", :season, 3, 5)
  expect date("[XXXX-03,XXXX-04,XXXX-05]", style).text == "spring of an unknown year"
}

test "no season of twelve months changes any answer for months with no year" (
  known: [(MonthNumber, DayNumber?); 6],
  count: OneToSix,
  first: MonthNumber,
  has_winter: Bool,
  mode: Mode,
  max_names: OneToFour,
) {
  dates = known[..count].filter_map(
    ((month, day)) => Date(month: month, day: day) catch :no_such_day { none }
  )
  months = Date.one_of(dates) catch :no_alternatives { return }
  var plain = Style { ..thirds, mode, max_names }
  if has_winter { plain.words.define("winter", :season, 12, 2) }

  var style = copy plain
  style.words.define("fiscal year", :season, first, if first == 1 { 12 } else { first - 1 })
  expect style.describe(months) == plain.describe(months)
  expect style.describe_period(months, Date(1950)) == plain.describe_period(months, Date(1950))
}
