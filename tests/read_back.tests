// The rules, checked against what the words of a phrase say.
import circa { Mode, Style }
import ./helpers/common { OneToFour }
import ./helpers/grid { Grid }
import ./helpers/samples {
  Piece, Sample, World, crowded_pieces, dialect, expect_marks_kept, real_day,
}
import ./models/reader { month_names }

fn check_words(sample: Sample, is_tidy: Bool, mode: Mode, max_names: Int) {
  language = dialect(is_tidy)
  wording = Style { words: language.vocabulary(), mode, max_names }.describe(sample.date)
  clauses = language.read(wording.text)
  for day in sample.world.days() {
    real = real_day(day) else panic("the calendars disagree")
    is_allowed = sample.allows(day)
    is_admitted = clauses.any(clause => clause.has(day))
    expect sample.date.allows(real) == is_allowed
    expect wording.admitted.allows(real) == is_admitted
    expect is_admitted or not is_allowed
    expect mode != :exact or is_admitted == is_allowed
    expect (wording.extra is some(extra) and extra.allows(real)) == (is_admitted and not is_allowed)
    expect_marks_kept(sample, clauses, day)
  }

  expect clauses.all(
    clause => clause.marks.all(mark => sample.pieces.any(piece => piece.mark == mark))
  )
  if mode == :conventional { expect clauses.sum(clause => clause.names()) <= max_names }

  // Extra time comes in shapes that no caller builds, and has to be worded as faithfully.
  extra = wording.extra else return
  extra_clauses =
    language.read(Style { words: language.vocabulary(), mode: :exact }.describe(extra).text)
  for day in sample.world.days() {
    is_extra = clauses.any(clause => clause.has(day)) and not sample.allows(day)
    expect extra_clauses.any(clause => clause.has(day)) == is_extra
  }
}

test "the words admit the date, its doubts and just the extra time that's reported" (
  pieces: List<Piece>,
  world: World,
  is_tidy: Bool,
  mode: Mode,
  max_names: OneToFour,
) {
  sample = Sample.of(pieces, world) else return
  check_words(sample, is_tidy, mode, max_names)
}

// Open ends swallow most mixed samples, so these have none.
test "the same holds of plain ranges and lists" (
  ranges: List<(samples.Point, samples.Point?)>,
  world: World,
  is_tidy: Bool,
  mode: Mode,
  max_names: OneToFour,
) {
  pieces = ranges.map(((first, last)) => {
    Piece { bounds: :between(first, last else first), month: none, day: none, mark: none }
  })

  sample = Sample.of(pieces, world) else return
  check_words(sample, is_tidy, mode, max_names)
}

test "and of alternatives that crowd together" {
  set_time_limit(120s)
  var grid = Grid.new()
  count = grid.each([2, 3, 4])
  world = grid.each(World.all)
  is_tidy = grid.each([true, false])
  mode = grid.each(Mode.all)
  max_names = grid.each([2, 3, 4, 5])
  seed = grid.seeds(1)

  sample = Sample.of(crowded_pieces(count, seed), world) else return
  check_words(sample, is_tidy, mode, max_names)
}

test "and of any months with no year" (
  months: List<samples.MonthNumber>,
  day: samples.DayNumber?,
  is_tidy: Bool,
  max_names: OneToFour,
) {
  pieces = months.map(month => Piece { bounds: :open, month, day, mark: none })
  sample = Sample.of(pieces, :modern) else return
  check_words(sample, is_tidy, :conventional, max_names)
}

// There are far too many ways to word these for the search to try them all.
test "and of a phrase whose search was cut short" {
  set_time_limit(120s)
  sample = Sample.of(crowded_pieces(40, 0), :modern) else panic("most pieces have days")
  check_words(sample, true, :conventional, 12)
}

test "a month or a day appears only if the description has one" (
  pieces: List<Piece>,
  knows_months: Bool,
  is_tidy: Bool,
  mode: Mode,
  max_names: OneToFour,
) {
  coarse = pieces.map(piece => piece.coarsened(knows_months))
  sample = Sample.of(coarse, :modern) else return
  text = Style { words: dialect(is_tidy).vocabulary(), mode, max_names }.describe(sample.date).text
  for word in text.replace("-", " ").replace(",", "").words() {
    expect not (word.to_int() is some(number) and number <= 31)
    expect knows_months or not month_names.any(name => name == word)
  }

  expect not text.contains("unknown month")
}
