// The caller's definitions of words such as early, late and summer.
import unicode
import ./month_run { MonthRun }
import ./window { Range }

// What a word divides up, and the numbers that its definition may use. The years of a decade or a
// century are counted in the order that they passed, so the early 40s BC start in 49 BC.
pub table Scale   | least: Int | most: Int {
  part_of_month   | 1          | 31
  part_of_year    | 1          | 12
  season          | 1          | 12
  part_of_decade  | 0          | 9
  part_of_century | 1          | 100
}

// Whether the 20th century starts in 1901 or in 1900.
pub type CenturyStart = year_01 | year_00

pub type VocabularyError = blank_word | bad_range(Text) | defined_twice(Text)

VocabularyError is Shown {
  fn text(self) -> Text {
    match self {
      :blank_word => "a word can't be blank"
      :bad_range(word) => "the definition of \"{word}\" runs backward or is off its scale"
      :defined_twice(word) => "\"{word}\" already has a definition on that scale"
    }
  }
}

// What a word stands for, on each scale.
internal type Meaning =
  | part_of_month(Range)
  | part_of_year(MonthRun)
  | season(MonthRun)
  | part_of_decade(Range)
  | part_of_century(Range)

// The numbers have to be on the scale, and only a season's may run backward.
fn Meaning.new(scale: Scale, first: Int, last: Int) -> Meaning {
  match scale {
    :part_of_month => :part_of_month(Range { first, last })
    :part_of_year => :part_of_year(MonthRun { first, last })
    :season => :season(MonthRun { first, last })
    :part_of_decade => :part_of_decade(Range { first, last })
    :part_of_century => :part_of_century(Range { first, last })
  }
}

// What comes after a word in a phrase.
type Whole = month | year | decade | century

table whole_of(meaning: Meaning) -> Whole {
  :part_of_month(_)              => :month
  :part_of_year(_) or :season(_) => :year
  :part_of_decade(_)             => :decade
  :part_of_century(_)            => :century
}

internal data Definition { word: Text, meaning: Meaning }

pub type Vocabulary { internal century_start: CenturyStart, internal definitions: List<Definition> }

// A vocabulary with no words yet, which names only whole days, months, years, decades and
// centuries.
pub fn Vocabulary.new(century_start: CenturyStart = :year_01) -> Vocabulary {
  Vocabulary { century_start, definitions: [] }
}

// Early, mid and late, as rough thirds. It has no seasons, since they depend on the place.
pub fn Vocabulary.thirds(century_start: CenturyStart = :year_01) -> Vocabulary {
  definitions = thirds_of(:part_of_month, 11, 20)
    + thirds_of(:part_of_year, 5, 8)
    + thirds_of(:part_of_decade, 4, 6)
    + thirds_of(:part_of_century, 34, 66)
  Vocabulary { century_start, definitions }
}

fn thirds_of(scale: Scale, mid_first: Int, mid_last: Int) -> List<Definition> {
  [
    Definition { word: "early", meaning: Meaning(scale, scale.least, mid_first - 1) },
    Definition { word: "mid-", meaning: Meaning(scale, mid_first, mid_last) },
    Definition { word: "late", meaning: Meaning(scale, mid_last + 1, scale.most) },
  ]
}

// Says that a word means first to last, including both. Definitions may overlap or leave gaps, and
// a season may run over the new year. A word that ends in a hyphen is joined to what follows it.
pub fn Vocabulary.define(edit self, word: Str, scale: Scale, first: Int, last: Int)
    fails VocabularyError {
  claim if fails { identical(self, old self) }

  trimmed = unicode.trim(word)
  if without_hyphen(trimmed).is_empty() { fail :blank_word }

  numbers = Range { first: scale.least, last: scale.most }
  is_forward = first <= last or scale == :season
  if not (numbers.has(first) and numbers.has(last) and is_forward) { fail :bad_range(trimmed) }

  // A reader couldn't tell which meaning a phrase had.
  added = Definition { word: trimmed, meaning: Meaning(scale, first, last) }
  if @definitions.any(each => each.reads_like(added)) { fail :defined_twice(trimmed) }

  @definitions.push(added)
}

internal fn Vocabulary.word_for(self, meaning: Meaning) -> Text? {
  @definitions.first_where(each => each.meaning == meaning)?.word
}

// The months of the season that has this name.
internal fn Vocabulary.season(self, word: Str) -> MonthRun? {
  for each in @definitions {
    if each.meaning is :season(run) and without_hyphen(each.word) == word { return run }
  }

  none
}

fn Definition.reads_like(self, other: Definition) -> Bool {
  whole_of(@meaning) == whole_of(other.meaning)
    and without_hyphen(@word) == without_hyphen(other.word)
}

internal fn without_hyphen(word: Str) -> Str { word.trim_suffix("-") }
