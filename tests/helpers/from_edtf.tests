// Reads and words what's given as EDTF, which is the shortest way to write a case.
import circa { Date, PeriodWording, ReadError, Style, Vocabulary, Wording, read_edtf }
import ./common { thirds }

pub fn date_of(text: Str, words: Vocabulary = thirds.words) -> Date {
  :date(given) = read_edtf(text, words) else panic("{text} was read as a period")
  given
}

pub fn ends_of(text: Str, words: Vocabulary = thirds.words) -> (Date, Date) {
  :period(start, end) = read_edtf(text, words) else panic("{text} was read as a date")
  (start, end)
}

// Returns none if the text can be read.
pub fn error_in(text: Str, words: Vocabulary = thirds.words) -> ReadError? {
  _ = read_edtf(text, words) catch error { return error }
  none
}

pub fn date(text: Str, style: Style = thirds) -> Wording {
  style.describe(date_of(text, style.words))
}

pub fn period(text: Str, style: Style = thirds) -> PeriodWording {
  (start, end) = ends_of(text, style.words)
  style.describe_period(start, end)
}
