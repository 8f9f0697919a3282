// Once a phrase says BC, a reader takes any date with no era to be BC as well.
import circa { Date, Mode, Style }
import random
import ./helpers/common { thirds, years }
import ./helpers/from_edtf { date, period }
import ./helpers/grid { Grid }
import ./helpers/samples { dialect }

test "a date AD says so beside one BC" {
  expect date("[-1499..1200]").text == "between 1500 BC and 1200 AD"
  expect date("[-0299..-0200,0101..0200]").text == "the 3rd century BC or 2nd century AD"
  expect date("[..-0499,1200-03-05?]").text == "500 BC or earlier, or possibly 5 March 1200 AD"
}

test "and at the end of a period that starts BC" {
  expect period("[-0299..-0200]/[0101..0200]").text
    == "from the 3rd century BC to the 2nd century AD"
  expect period("-0499/[1120..1129]").text == "from 500 BC to the 1120s AD"
  expect period("-0043-03/1200-03").text == "from March 44 BC to March 1200 AD"
}

test "a BC at either end counts for both ends' own texts" {
  wording = period("-1499/1200")
  expect wording.text == "from 1500 BC to 1200 AD" and wording.end.text == "1200 AD"
  expect period("[..1200]/[-0499,1500]").start.text == "1200 AD or earlier"
}

test "a winter gives both of its years in full, as one before 1000 does" {
  var words = thirds.words
  words.define("winter", :season, 12, 2)
  expect period("-0499/1200-24", Style { words }).end.text == "winter 1200 AD–1201 AD"
  expect period("-0499/0999-24", Style { words }).end.text == "winter 999 AD–1000 AD"
}

test "with no BC in the words, there's no need" {
  expect period("1200/1500").text == "from 1200 to 1500"
  expect date("[0101..0200]").text == "the 2nd century"
  expect date("[..1200,-0499]", Style { ..thirds, max_names: 1 }).text == "1200 or earlier"
}

// Each kind of name and bound, in either era and with years of any length.
fn any_date(edit rng: random.Rng) -> Date {
  reach = [20, 300, 2500, 20_000][rng.below(4)]
  (year, month) = (rng.below(reach) - reach / 3, 1 + rng.below(12))
  range = years(year, year + rng.below([3, 12, 100, 2000][rng.below(4)]))
  drawn = match rng.below(9) {
    0 => Date(year, month, 1 + rng.below(28))
    1 => Date(year, month)
    2 => Date.between(Date(year, 12), Date(year + 1, 1 + rng.below(2)))
    3 => Date.before(Date(year, month))
    4 => Date.after(Date(year))
    5 => Date(month: month).narrowed_to(range)
    else => range
  }

  if rng.below(4) == 0 { drawn.marked(:approximate) } else { drawn }
}

fn any_list(edit rng: random.Rng) -> Date {
  var dates = List<Date>()
  for _ in 0..=rng.below(3) { dates.push(any_date(edit rng)) }
  Date.one_of(dates)
}

// Looks at the word after each year, decade and century.
fn expect_eras(text: Str, says_bc: Bool) {
  words = text.replace("–", " ").replace("-", " ").replace(",", "").words().map(word => "{word}")
  for at, word in words {
    number = word.trim_suffix("s").to_int()
    if number is none and word != "century" { continue }

    next = words.get(at + 1) else ""
    is_day = word.to_int() is some(day) and day <= 31
    is_early = if number is some(year) { year < 1000 } else { words[at - 1] == "1st" }
    if says_bc {
      expect next == "BC" or next == "AD" or is_day
    } else {
      expect next != "AD" or is_early
    }
  }
}

test "a phrase that says BC gives every era, and any other gives only those of early years" {
  set_time_limit(120s)
  var grid = Grid.new()
  style = Style {
    words: dialect(grid.each([true, false])).vocabulary(),
    mode: grid.each(Mode.all),
    max_names: grid.each([1, 2, 3]),
    years_only: grid.each([true, false, false, false]),
  }

  var rng = random.new(grid.seeds(13))
  (start, end) = (any_list(edit rng), any_list(edit rng))
  alone = style.describe(start).text
  expect_eras(alone, alone.contains("BC"))

  wording = style.describe_period(start, end) catch :contradiction { return }
  for text in [wording.text, wording.start.text, wording.end.text] {
    expect_eras(text, wording.text.contains("BC"))
  }
}
