// Once a phrase says BC, a reader takes any date with no era to be BC as well.
import circa { Style }
import ./from_edtf { date, period, thirds }

test "a date AD says so beside one BC" {
  expect date("[-1499..1200]").text == "between 1500 BC and 1200 AD"
  expect date("[-0299..-0200,0101..0200]").text == "the 3rd century BC or 2nd century AD"
  expect date("[..-0499,1200-03-05?]").text == "500 BC or earlier, or possibly 5 March 1200 AD"
}

test "and at the end of a period that starts BC" {
  expect period("[-0299..-0200]/[0101..0200]").text
    == "from the 3rd century BC to the 2nd century AD"
  expect period("-0499/[1120..1129]").text == "from 500 BC to the 1120s AD"
  expect period("-0043-03/1200-03").text == "from March 44 BC to March 1200 AD"
}

test "a BC at either end counts for both ends' own texts" {
  wording = period("-1499/1200")
  expect wording.text == "from 1500 BC to 1200 AD" and wording.end.text == "1200 AD"
  expect period("[..1200]/[-0499,1500]").start.text == "1200 AD or earlier"
}

test "a winter gives both of its years in full, as one before 1000 does" {
  var words = thirds.words
  words.define("winter", :season, 12, 2)
  expect period("-0499/1200-24", Style { words }).end.text == "winter 1200 AD–1201 AD"
  expect period("-0499/0999-24", Style { words }).end.text == "winter 999 AD–1000 AD"
}

test "with no BC in the words, there's no need" {
  expect period("1200/1500").text == "from 1200 to 1500"
  expect date("[0101..0200]").text == "the 2nd century"
  expect date("[..1200,-0499]", Style { ..thirds, max_names: 1 }).text == "1200 or earlier"
}
