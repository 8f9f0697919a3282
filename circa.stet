// Words partly known dates and periods, as in "the late 1920s" or "March of an unknown year",
// without inventing precision. README.md is the guide.

pub module

import ./src/calendar
import ./src/date
import ./src/edtf_reader
import ./src/edtf_writer
import ./src/style
import ./src/vocabulary

pub type Day = calendar.Day
pub type Month = calendar.Month
pub type Year = calendar.Year

pub type Date = date.Date
pub type DateError = date.DateError
pub type Doubt = date.Doubt
pub type Field = date.Field

pub type Vocabulary = vocabulary.Vocabulary
pub type VocabularyError = vocabulary.VocabularyError
pub type Scale = vocabulary.Scale
pub type CenturyStart = vocabulary.CenturyStart

pub type Style = style.Style
pub type Mode = style.Mode
pub type NameCount = style.NameCount
pub type Wording = style.Wording
pub type PeriodWording = style.PeriodWording
pub type EndWording = style.EndWording

pub type Reading = edtf_reader.Reading
pub type ReadError = edtf_reader.ReadError
pub type ReadProblem = edtf_reader.ReadProblem
pub type Writing = edtf_writer.Writing
pub type PeriodWriting = edtf_writer.PeriodWriting

// Converts a year BC to this package's numbering, in which 1 BC is year 0.
pub fn bc(year: Int) -> Int {
  require year >= 1

  1 - year
}

// Reads a catalog's text, such as 192X or 1923-03~. The vocabulary says what its seasons are.
pub fn read_edtf(text: Str, words: Vocabulary) -> Reading fails ReadError {
  edtf_reader.read_text(text, words)
}

// Writes a date as text that read_edtf reads back, with any vocabulary.
pub fn write_edtf(date: Date) -> Writing { edtf_writer.write_date(date) }

// Fails with :contradiction if the period would have to end before it starts.
pub fn write_edtf_period(start: Date, end: Date) -> PeriodWriting fails DateError {
  edtf_writer.write_period(start, end)
}
