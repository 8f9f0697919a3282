// Answers that lie just on one side of a rule, and that a small change could tip over.
import circa { Mode, Style, Vocabulary }
import ./helpers/common { thirds }
import ./helpers/from_edtf { date, error_in, period }

test "one name can be tighter than two, since bounds are given only where no name reaches" {
  one = date("[1899..1902]", Style { ..thirds, max_names: 1 })
  expect one.text == "between 1899 and 1902" and one.extra is none and one.is_surely_tightest

  two = date("[1899..1902]")
  expect two.text == "the late 1890s or early 1900s decade"
  expect two.extra?.day_count() == 1095 and two.is_surely_tightest
}

test "an exact period words each end by itself" {
  wording = period("[1934..1945]/1945", Style { ..thirds, mode: :exact })
  expect wording.text == "from a date between 1934 and 1945 to 1945"
  expect wording.start.extra is none and wording.end.extra is none
}

test "approximate bounds at a period's start are a date roughly between them" {
  expect period("[1890~..1960]/1970", Style { ..thirds, mode: each(Mode.all) }).text
    == "from a date roughly between 1890 and 1960 to 1970"
}

test "a narrowed end takes a doubt even from an impossible alternative of the other" {
  wording = period("[1923,1950]/[1800?,1930]")
  expect wording.text == "from possibly 1923 to 1930"
  expect wording.start.extra is none and wording.end.extra is none
}

const in_years = Style { ..thirds, years_only: true }

test "years only can bring back a doubt that was ruled out" {
  expect period("[1923-01,1923-08?]/1923-03").text == "from January to March 1923"

  wording = period("[1923-01,1923-08?]/1923-03", in_years)
  expect wording.text == "from possibly 1923 to 1923" and wording.is_surely_tightest
}

test "years only is unsure where it takes two alternatives to make the years possible" {
  wording = period("[192X-08,1923]/1923-03", in_years)
  expect wording.text == "from the 1920s to 1923" and not wording.is_surely_tightest
}

test "a period's ends share words only if they have no doubts" {
  expect period("1923-03-28/1923-04-02").text == "from 28 March to 2 April 1923"
  expect period("192X/192X").text == "within the 1920s"
  expect period("1923?/1923?").text == "from possibly 1923 to possibly 1923"
}

test "names that share an ending share its era" {
  wording = date("[-0299..-0200,0101..0200,0301..0400]", Style { ..thirds, max_names: 3 })
  expect wording.text == "the 3rd century BC, 2nd or 4th century AD" and wording.extra is none
}

test "a day of the month can be kept in a season that runs over the new year" {
  var style = Style { ..thirds, max_names: 1 }
  style.words.define("winter", :season, 12, 2)
  wording = date("[192X-12-05,192X-01-05,192X-02-05]", style)
  expect wording.text
    == "the 5th of an unknown month in the winter months of an unknown year in the 1920s"
  expect wording.admitted.day_count() == 30 and wording.extra is none
}

fn printed_refusal(text: Str, words: Vocabulary) -> Text? {
  error_in(text, words).map(error => "{error}")
}

test "a mark of doubt doesn't let a period run backward" {
  expect printed_refusal("1851/1850~", thirds.words)
    == "no day fits everything that's said about the date, at offset 5"
}

test "a season's word has to be spelled just so" {
  var words = Vocabulary.new()
  words.define("Winter", :season, 12, 2)
  expect printed_refusal("1923-24", words)
    == `the vocabulary has no season called "winter", at offset 5`
}
