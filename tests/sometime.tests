// A name mustn't seem to share the day or the month of the clause before it.
import circa { Mode, Style }
import random
import ./helpers/common { thirds }
import ./helpers/from_edtf { date, period }
import ./helpers/grid { Grid }
import ./helpers/phrase_words { days_named, words_of }
import ./helpers/samples { Sample, World, crowded_pieces, dialect }
import ./models/reader { Dialect, month_names }

test "a doubted name is set apart from a finer one" {
  expect date("[1921-03-05,1923?]").text == "5 March 1921, or possibly sometime in 1923"
  expect date("[1921-03-05,1923~]").text == "5 March 1921, or sometime around 1923"
  expect date("[1921-03-05,1923%]").text == "5 March 1921, or possibly sometime around 1923"
  expect date("[1921-03-05,1923-06?]").text == "5 March 1921, or possibly sometime in June 1923"
  expect period("1900/[1921-03-05,1923?]").text
    == "from 1900 to 5 March 1921, or possibly sometime in 1923"
}

test "so is a decade, or a part of a year" {
  expect date("[192X-03,193X]").text
    == "March of an unknown year in the 1920s, or sometime in the 1930s"
  expect date("[1921-XX-05,1923-01..1923-04]").text
    == "the 5th of an unknown month in 1921, or sometime in early 1923"
}

test "and a name after either of two bounds that's finer" {
  exact = Style { ..thirds, mode: :exact }
  expect date("[1900-03..1915,1950?]", exact).text
    == "between March 1900 and 1915, or possibly sometime in 1950"
  expect date("[..1915-03,195X]").text == "March 1915 or earlier, or sometime in the 1950s"
}

test "but not a name that's no larger, or bounds" {
  expect date("[1921,1923?]").text == "1921, or possibly 1923"
  expect date("[1921-03,1923-06?]").text == "March 1921, or possibly June 1923"
  expect date("[1923,1923-03?]").text == "1923, or possibly March 1923"
  expect date("[1921-03-05,1950..]").text == "5 March 1921, or 1950 or later"
}

test "a year or a month with no doubt before it is set apart from any other kind of clause" {
  expect date("[1920..1923,1950]").text == "the early 1920s, or sometime in 1950"
  expect date("[1920..1923,1950?]").text == "the early 1920s, or possibly 1950"
}

table Stated   | size: Int {
  day          | 1
  month        | 2
  part_of_year | 2
  year         | 3
  longer       | 3
}

// The smallest thing that a clause's words state. A part of a month counts as a day here, and a
// season as a part of a year.
fn finest_in(clause: Str, language: Dialect) -> Stated {
  words = words_of(clause.cut_text(" (").0)
  var divided = List<Text>()
  for at in 1..words.size {
    if language.meanings.any(
      each => each.scale != :season and each.word.trim_suffix("-") == words[at - 1]
    ) {
      divided.push(words[at])
    }
  }

  if not days_named(clause).is_empty() or divided.any(word => month_names.has(word)) { return :day }
  if words.any(word => month_names.has(word)) { return :month }
  has_season = language.meanings.any(each => each.scale == :season and words.has(each.word))
  if has_season or divided.any(word => word.to_int() is not none) { return :part_of_year }
  if clause.contains("0s") or words.has("century") { :longer } else { :year }
}

fn is_just_names(clause: Str) -> Bool {
  not ["between", "earlier", "later", "unknown", " of "].any(word => clause.contains(word))
}

fn needs_sometime(previous: Str, clause: Str, language: Dialect) -> Bool {
  if not is_just_names(clause) { return false }
  (before, own) = (finest_in(previous, language), finest_in(clause, language))
  if before.size < own.size { return true }

  is_doubted = clause.contains("possibly") or clause.contains("around")
  own is :month | :year and not is_doubted and not (is_just_names(previous) and before == own)
}

fn expect_set_apart(text: Str, language: Dialect) {
  clauses = text.split_text(", or ").list()
  for at, clause in clauses {
    is_needed = at > 0 and needs_sometime(clauses[at - 1], clause, language)
    expect clause.contains("sometime") == is_needed
  }
}

test "a clause says sometime just where its words and those before it call for that" {
  set_time_limit(120s)
  var grid = Grid.new()
  world = grid.each(World.all)
  language = dialect(grid.each([true, false]))
  style = Style {
    words: language.vocabulary(),
    mode: grid.each(Mode.all),
    max_names: grid.each([2, 3, 4]),
  }

  seed = grid.seeds(34)
  var pieces = crowded_pieces(2, seed) + crowded_pieces(2, seed + 1000), rng = random.new(seed)
  for edit piece in pieces {
    if rng.below(4) == 0 { piece.mark = (:approximate, :whole) }
  }

  sample = Sample.of(pieces, world) else return
  expect_set_apart(style.describe(sample.date).text, language)

  wording = style.describe_period(sample.date, sample.date)
  for end in [wording.start, wording.end] { expect_set_apart(end.text, language) }
}
