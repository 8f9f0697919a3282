// The caller's definitions of words such as early, late and summer.
import unicode
import ./window { Range }

// What a word divides up, and the numbers that its definition may use. The years of a decade or a
// century are counted in the order that they passed, so the early 40s BC start in 49 BC.
pub table Scale   | least: Int | most: Int {
  part_of_month   | 1          | 31
  part_of_year    | 1          | 12
  season          | 1          | 12
  part_of_decade  | 0          | 9
  part_of_century | 1          | 100
}

// Whether the 20th century starts in 1901 or in 1900.
pub type CenturyStart = year_01 | year_00

pub type VocabularyError = blank_word | bad_range(Text) | defined_twice(Text)

VocabularyError is Shown {
  fn text(self) -> Text {
    match self {
      :blank_word => "a word can't be blank"
      :bad_range(word) => "the definition of \"{word}\" runs backward or is off its scale"
      :defined_twice(word) => "\"{word}\" already has a definition on that scale"
    }
  }
}

// Only a season's range can end before it starts, which means that it runs into the next year.
internal data Definition { word: Text, scale: Scale, range: Range }

pub type Vocabulary { internal century_start: CenturyStart, internal definitions: List<Definition> }

// A vocabulary with no words yet, which names only whole days, months, years, decades and
// centuries.
pub fn Vocabulary.new(century_start: CenturyStart = :year_01) -> Vocabulary {
  Vocabulary { century_start, definitions: [] }
}

// Early, mid and late, as rough thirds. It has no seasons, since they depend on the place.
pub fn Vocabulary.thirds(century_start: CenturyStart = :year_01) -> Vocabulary {
  definitions = thirds_of(:part_of_month, 11, 20)
    + thirds_of(:part_of_year, 5, 8)
    + thirds_of(:part_of_decade, 4, 6)
    + thirds_of(:part_of_century, 34, 66)
  Vocabulary { century_start, definitions }
}

fn thirds_of(scale: Scale, mid_first: Int, mid_last: Int) -> List<Definition> {
  [
    Definition { word: "early", scale, range: Range { first: scale.least, last: mid_first - 1 } },
    Definition { word: "mid-", scale, range: Range { first: mid_first, last: mid_last } },
    Definition { word: "late", scale, range: Range { first: mid_last + 1, last: scale.most } },
  ]
}

// Says that a word means first to last, including both. Definitions may overlap or leave gaps, and
// a season may run over the new year. A word that ends in a hyphen is joined to what follows it.
pub fn Vocabulary.define(edit self, word: Str, scale: Scale, first: Int, last: Int)
    fails VocabularyError {
  claim if fails { identical(self, old self) }

  trimmed = unicode.trim(word)
  if without_hyphen(trimmed).is_empty() { fail :blank_word }

  numbers = Range { first: scale.least, last: scale.most }
  is_forward = first <= last or scale == :season
  if not (numbers.has(first) and numbers.has(last) and is_forward) { fail :bad_range(trimmed) }

  // A reader couldn't tell which meaning a phrase had.
  if @definitions.any(each => each.reads_like(trimmed, scale)) { fail :defined_twice(trimmed) }

  @definitions.push(Definition { word: trimmed, scale, range: Range { first, last } })
}

internal fn Vocabulary.word_for(self, range: Range, scale: Scale) -> Text? {
  @definitions.first_where(each => each.scale == scale and each.range == range)?.word
}

// The months of the season that has this name.
internal fn Vocabulary.season(self, word: Str) -> Range? {
  @definitions.first_where(each => each.scale == :season and each.reads_like(word, :season))?.range
}

// A season of all twelve months, such as a fiscal year, names a stretch but rules out no month.
internal fn Definition.is_short_season(self) -> Bool {
  @scale == :season and @range.first != @range.last % 12 + 1
}

fn Definition.reads_like(self, word: Str, scale: Scale) -> Bool {
  is_same_place = @scale == scale or (goes_before_a_year(@scale) and goes_before_a_year(scale))
  is_same_place and without_hyphen(@word) == without_hyphen(word)
}

fn goes_before_a_year(scale: Scale) -> Bool { scale is :part_of_year | :season }

internal fn without_hyphen(word: Str) -> Str { word.trim_suffix("-") }
