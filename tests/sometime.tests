// A name mustn't seem to share the day or the month of the clause before it.
import circa { Style }
import ./from_edtf { date, period, thirds }

test "a doubted name is set apart from a finer one" {
  expect date("[1921-03-05,1923?]").text == "5 March 1921, or possibly sometime in 1923"
  expect date("[1921-03-05,1923~]").text == "5 March 1921, or sometime around 1923"
  expect date("[1921-03-05,1923%]").text == "5 March 1921, or possibly sometime around 1923"
  expect date("[1921-03-05,1923-06?]").text == "5 March 1921, or possibly sometime in June 1923"
  expect period("1900/[1921-03-05,1923?]").text
    == "from 1900 to 5 March 1921, or possibly sometime in 1923"
}

test "so is a decade, or a part of a year" {
  expect date("[192X-03,193X]").text
    == "March of an unknown year in the 1920s, or sometime in the 1930s"
  expect date("[1921-XX-05,1923-01..1923-04]").text
    == "the 5th of an unknown month in 1921, or sometime in early 1923"
}

test "and a name after either of two bounds that's finer" {
  exact = Style { ..thirds, mode: :exact }
  expect date("[1900-03..1915,1950?]", exact).text
    == "between March 1900 and 1915, or possibly sometime in 1950"
  expect date("[..1915-03,195X]").text == "March 1915 or earlier, or sometime in the 1950s"
}

test "but not a name that's no larger, or bounds" {
  expect date("[1921,1923?]").text == "1921, or possibly 1923"
  expect date("[1921-03,1923-06?]").text == "March 1921, or possibly June 1923"
  expect date("[1923,1923-03?]").text == "1923, or possibly March 1923"
  expect date("[1921-03-05,1950..]").text == "5 March 1921, or 1950 or later"
}

test "a year or a month with no doubt before it is set apart from any other kind of clause" {
  expect date("[1920..1923,1950]").text == "the early 1920s, or sometime in 1950"
  expect date("[1920..1923,1950?]").text == "the early 1920s, or possibly 1950"
}
