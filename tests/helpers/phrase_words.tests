// Picks out the words of a phrase, and the days and months among them.
import ../models/reader { month_names }

// The second year of a winter, as in 1901–02, is left out.
pub fn words_of(text: Str) -> List<Text> {
  text.replace("-", " ").replace(",", "").words().map(word => "{word.cut_text("–").0}")
}

// A number is a day unless it's a year, which has an era if it's small, or a century.
pub fn days_named(text: Str) -> List<Int> {
  words = words_of(text) + [""]
  var days = List<Int>()
  for at, word in words {
    number = word.trim_chars(ascii_set("stndrh")).to_int() else continue
    is_era = words[at + 1] == "AD" or words[at + 1] == "BC"
    if number <= 31 and not is_era and not is_century(words[at..]) { days.push(number) }
  }

  days
}

// In "the 1st or 2nd century", both numbers are centuries.
fn is_century(words: [Text]) -> Bool {
  words.first_where(word => word == "century" or word == "of" or month_names.has(word)) == "century"
}

pub fn months_named(text: Str) -> List<Text> {
  words_of(text).filter(word => month_names.has(word))
}
