import circa { Date, ReadError, ReadProblem, Style, Vocabulary, read_edtf }
import ./helpers/common { thirds, years }
import ./helpers/from_edtf { date, date_of, error_in, period }

fn seasons() -> Style {
  var words = Vocabulary.thirds()
  words.define("spring", :season, 3, 5)
  words.define("summer", :season, 6, 8)
  words.define("autumn", :season, 9, 11)
  words.define("winter", :season, 12, 2)
  Style { words }
}

fn refusal(text: Str, words: Vocabulary = thirds.words) -> (ReadProblem, Int)? {
  error_in(text, words).map(error => (error.problem, error.offset))
}

test "a plain form is the date with those fields" {
  expect date_of("1923") == Date(1923) and date_of("1923-03") == Date(1923, 3)
  expect date_of("  1923-03-05 ") == Date(1923, 3, 5)
  expect date("0000").text == "1 BC"
    and date("-0000").text == "1 BC"
    and date("-0043").text == "44 BC"
  expect date("Y-170000").text == "170001 BC"
  expect date_of("Y999999-12-31") == Date(999_999, 12, 31)
}

test "X stands for a year's last digits, or for a whole month or day" {
  expect date("192X").text == "the 1920s"
  expect date("192X-03").text == "March of an unknown year in the 1920s"
  expect date("1923-XX-05").text == "the 5th of an unknown month in 1923"
  expect date("XXXX-03").text == "March of an unknown year"
  expect date("19XX").text == "between 1900 and 1999"
  expect date("1923-XX-XX").text == "1923"
  expect date_of("19XX", Vocabulary.new(each(:year_00, :year_01))) == years(1900, 1999)
  expect date_of("XXXX") == Date.unknown() and date_of("1XXX") == years(1000, 1999)
  expect date_of("-004X") == years(-49, -40) and date_of("-000X") == years(-9, 0)
  expect date_of("190X-02-29").day_count() == 2
}

test "months 21 to 24 are my seasons, and start in the year that's given" {
  expect date("1923-24", seasons()).text == "winter 1923–24"
  expect date_of("1923-21", seasons().words) == Date.between(Date(1923, 3), Date(1923, 5))
  expect date("1923-22", seasons()).text == "summer 1923"
    and date("1923-23", seasons()).text == "autumn 1923"

  var southern = Vocabulary.new()
  southern.define("summer", :season, 12, 2)
  southern.define("spring", :part_of_year, 9, 11)
  expect date_of("-0001-22", southern) == Date.between(Date(-1, 12), Date(0, 2))
  expect refusal("1923-21", southern) == (:undefined_season("spring"), 5)
}

test "a season needs a definition, a known year and no day" {
  expect refusal("1923-24") == (:undefined_season("winter"), 5)
  expect refusal(each("192X-21", "XXXX-21", "1923-21-05", "1923-21-XX"), seasons().words)
    == (:misplaced_season, 5)
  expect refusal("Y999999-24", seasons().words) == (:impossible(:year_out_of_range(1_000_000)), 0)
}

test "a mark at the end is on the whole date" {
  expect date("1850~").text == "around 1850" and date("1923%").text == "possibly around 1923"
  expect date_of("1923-03-05?") == Date(1923, 3, 5).marked(:uncertain)
  expect date_of("1923-XX?") == Date(1923).marked(:uncertain)
  expect date("1923-24~", seasons()).text == "around winter 1923–24"
}

test "a mark before a field is on it, and one after an earlier field reaches back to the year" {
  expect date("1923-03-?05").text == "5 March 1923 (day uncertain)"
  expect date("1923-03?-05").text == "5 March 1923 (year uncertain, month uncertain)"
  expect date("1923~-03").text == "March 1923 (year approximate)"
  expect date("?-0043").text == "44 BC (year uncertain)"
  expect date("1923-%XX").text == "1923 (month uncertain, month approximate)"
  expect date("~1923?-~03?").text
    == "possibly March 1923 (year uncertain, year approximate, month approximate)"
}

test "a place takes one mark, and a mark needs a field" {
  expect refusal("1923?~") == (:left_over, 5)
  expect refusal(each("?", "??1923")) == (:bad_year, 1)
  expect refusal(each("-?0043", "19?23")) == (:bad_year, 0)
  expect refusal(each("1923?-", "1923-?")) == (:bad_month, 6)
}

test "brackets hold alternatives, each with its own marks" {
  expect date("[1923?, 1921, 1921]").text == "1921, or possibly 1923"
  expect date("[..1899,XXXX-03]").text == "1899 or earlier, or March of an unknown year"
  expect date_of(" [ 1923 ] ") == Date(1923)
  expect date_of("[1923.. , 1921]") == Date.one_of([Date.not_before(Date(1923)), Date(1921)])
}

test "a range runs from its first limit's earliest day to its last's latest, with their marks" {
  expect date("[1927-01-01..1929-12]").text == "the late 1920s"
  expect date("[..1911?]").text == "possibly 1911 or earlier"
  expect date_of("[192X..193X]") == years(1920, 1939)
  expect date_of("[-0043..-0001]") == years(-43, -1)
  expect date_of("[?1921..1923-XX-05~]")
    == Date.between(Date(1921).marked(:uncertain, :year), Date(1923, day: 5).marked(:approximate))
  expect date_of("[1923-21..1923-24]", seasons().words)
    == Date.between(Date(1923, 3), Date(1924, 2))
}

test "a refusal points into the alternative that's at fault" {
  expect refusal("[1921,1923-02-30,1925]") == (:impossible(:no_such_day), 14)
  expect refusal("[1925..1923]") == (:impossible(:contradiction), 1)
  expect refusal("[XXXX-03..1900]") == (:impossible(:bound_has_no_year), 1)
  expect refusal("[1900..XXXX]") == (:impossible(:bound_has_no_year), 7)
  expect refusal("[1921,]") == (:bad_year, 6)
  expect refusal(each("[]", "[", "[,1921]", "[[1921]]")) == (:bad_year, 1)
  expect refusal(each("[..]", "[.. 1921]")) == (:bad_year, 3)
  expect refusal(each(`{1921,1923}`, "..1923")) == (:bad_year, 0)
  expect refusal(each("1921..1923", "1921,1923", "1921]")) == (:left_over, 4)
  expect refusal("[1921]?") == (:left_over, 6)
  expect refusal(each("[1921", "[1921;1923]")) == (:unfinished_list, 5)
  expect refusal(each("[1921 1923]", "[1921 ..1923]")) == (:unfinished_list, 6)
  expect refusal("[1921.. 1923]") == (:unfinished_list, 8)
  expect refusal("[1921..1922..1923]") == (:unfinished_list, 11)
}

test "a slash makes a period, and an end that's empty or two dots is unknown" {
  expect period("[1927..1929]/1931-03?").text == "from the late 1920s to possibly March 1931"
  expect period(each("1923/", "1923/..", " 1923/ ")).text == "from 1923 to an unknown date"
  expect period(each("/1923", " ../1923")).text == "from an unknown date to 1923"
  expect read_edtf(each("/", "../.."), thirds.words) == :period(Date.unknown(), Date.unknown())
  expect read_edtf("[1920,1930]/1925", thirds.words)
    == :period(Date.one_of([Date(1920), Date(1930)]), Date(1925))
}

test "a period has two ends, and can't end before it starts" {
  expect refusal(each("1925/1923", "1925/[..1924]")) == (:impossible(:contradiction), 5)
  expect refusal("1921/1922/1923") == (:left_over, 9)
  expect refusal(each("1921 /1923", "1921 / 1923")) == (:left_over, 5)
  expect refusal("1921/ 1923") == (:left_over, 6)
  expect refusal("1921/..1923") == (:left_over, 7)
  expect refusal(each("..", "..1921/1923")) == (:bad_year, 0)
  expect refusal("//") == (:bad_year, 1)
}

test "a refusal says why, and where" {
  expect refusal(each("", "23", "1X23", "19234", "192x", "+1923", "-XXXX", "\t1923", "१९२३"))
    == (:bad_year, 0)
  expect refusal(each("Y1923", "Y01923", "Y1923X", "Y")) == (:bad_year, 0)
  expect refusal(each("1923-", "1923-3", "1923-00", "1923-13", "1923-25", "1923-1X", "1923-003"))
    == (:bad_month, 5)
  expect refusal(each("1923-03-5", "1923-03-X5", "1923-03-")) == (:bad_day, 8)
  expect refusal(each("1923-02-29", "1923-03-00", "192X-04-31", "XXXX-XX-32"))
    == (:impossible(:no_such_day), 8)
  expect refusal("1923 circa") == (:left_over, 5)
  expect refusal(each("1923-03-05-01", "1923-03-05T10:00")) == (:left_over, 10)
  expect refusal(" Y1000000") == (:impossible(:year_out_of_range(1_000_000)), 1)
  expect refusal("Y9223372036854775807-24", seasons().words) is some((:impossible(_), 0))
  expect refusal("Y-{"9".repeat(30)}") == (:year_too_long, 0)
}

test "a refusal can be printed" {
  error = ReadError { problem: :impossible(:no_such_day), offset: 8 }
  expect "{error}" == "the calendar has no such month or day, at offset 8"
}
