// A season of all twelve months names a stretch of time, but says nothing about the month.
import circa { Style }
import ./from_edtf { date, thirds }

fn with_fiscal_year() -> Style {
  var style = thirds
  style.words.define("fiscal year", :season, 4, 3)
  style
}

test "a fiscal year doesn't wipe out months with no year" {
  spring = date("[XXXX-03,XXXX-04,XXXX-05]", with_fiscal_year())
  expect spring.text == "March to May of an unknown year" and spring.extra is none

  winter = date("[XXXX-11,XXXX-12,XXXX-01]", with_fiscal_year())
  expect winter.text == "November to January of an unknown year" and winter.extra is none
}

test "it still names a stretch" {
  expect date("[1923-04..1924-03]", with_fiscal_year()).text == "fiscal year 1923–24"
}

test "and a shorter season still names its months" {
  var style = with_fiscal_year()
  style.words.define("spring", :season, 3, 5)
  expect date("[XXXX-03,XXXX-04,XXXX-05]", style).text == "spring of an unknown year"
}
