// Words what's given as EDTF, which is the shortest way to write a case.
import circa { Date, PeriodWording, Style, Vocabulary, Wording, read_edtf }
import ./common { thirds }

pub fn date(text: Str, style: Style = thirds) -> Wording {
  :date(given) = read_edtf(text, style.words) else panic("{text} was read as a period")
  style.describe(given)
}

pub fn ends_of(text: Str, words: Vocabulary = thirds.words) -> (Date, Date) {
  :period(start, end) = read_edtf(text, words) else panic("{text} was read as a date")
  (start, end)
}

pub fn period(text: Str, style: Style = thirds) -> PeriodWording {
  (start, end) = ends_of(text, style.words)
  style.describe_period(start, end)
}
