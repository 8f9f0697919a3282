// An alternative is ruled out if the period's other end leaves none of its days possible.
import circa { PeriodWording, Style }
import ./from_edtf { period, thirds }

fn is_exact(wording: PeriodWording) -> Bool {
  wording.start.extra is none and wording.end.extra is none and wording.is_surely_tightest
}

test "a start that's ruled out adds no time" {
  wording = period("[1890..1960,1990]/1925")
  expect wording.text == "from a date between 1890 and 1960 to 1925" and is_exact(wording)
}

test "nor does an end" {
  wording = period("1925/[1850,1890..1960]")
  expect wording.text == "from 1925 to a date between 1890 and 1960" and is_exact(wording)
}

test "what's left still takes on the doubts of the end that ruled it out" {
  wording = period("[1890..1960,1990]/1925?")
  expect wording.text == "from a date possibly between 1890 and 1960 to possibly 1925"
  expect is_exact(wording)
}

test "and is still narrowed where that's just as tight" {
  expect period("[1920..1929,1990]/1926").text == "from the early or mid-1920s to 1926"
}

// As whole years, the second start begins in time, and so stretches the bounds to 1990.
test "with years only, one that comes back and adds time leaves the answer unsure" {
  style = Style { ..thirds, years_only: true }
  alone = period("[1890..1934]/[1925..1933-03]", style)
  expect alone.start.text == "between 1890 and 1934" and alone.is_surely_tightest

  listed = period("[1890..1934,1933-08..1990]/[1925..1933-03]", style)
  expect listed.start.text == "between 1890 and 1990" and not listed.is_surely_tightest
}

test "but not if it has no years of its own, or the phrase admits none of them" {
  style = Style { ..thirds, years_only: true }
  expect period("[1890..1934,1933-08..1934]/[1925..1933-03]", style).is_surely_tightest
  expect period("[1890..1934,1933-08..1990]/1933-03", style).is_surely_tightest
}
