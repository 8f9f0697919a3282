// Compares the search with one that tries every conventional phrase.
import circa { Doubt, Field, Style }
import random
import ./helpers/common { OneToFive }
import ./helpers/grid { Grid }
import ./helpers/repeats { growing_lists }
import ./helpers/samples { Piece, Sample, World, crowded_pieces, dialect }
import ./models/conventional { Phrase, alternatives_of }
import ./models/day_set { DaySet }

// The fewest days that any of the phrases admits, and then the fewest that it doubts. A day counts
// once for each of its marks.
fn least_of(phrases: [Phrase]) -> (Int, Int) {
  phrases.map(phrase => (phrase.days.size(), phrase.marked.values().sum(days => days.size()))).min()
    else panic("a date has a phrase")
}

// An alternative is left out of its run only where that's tighter.
fn check_tightest(pieces: [Piece], world: World, max_names: Int, is_tidy: Bool) {
  sample = Sample.of(pieces, world) else return
  language = dialect(is_tidy)
  all = alternatives_of(sample)
  in_order = least_of(conventional.phrases(all, max_names, language))
  var fewest = in_order
  if max_names > 1 and in_order.0 > day_set.of_sample(sample).size() {
    for kept in conventional.shortlists(all).filter(kept => kept.size < all.size) {
      for phrase in conventional.phrases(kept, max_names, language) {
        if phrase.days.size() > min(fewest.0, in_order.0 - 1) { continue }
        fewest = min(fewest, least_of(phrase.with_nested_marks(all)))
      }
    }
  }

  wording = Style { words: language.vocabulary(), max_names }.describe(sample.date)
  clauses = language.read(wording.text)
  size = DaySet.of(clauses, world).size()
  marks = Set.of(clauses.flat_map(clause => clause.marks)).keys()
  doubted =
    marks.sum(mark => DaySet.of(clauses.filter(clause => clause.marks.has(mark)), world).size())
  expect fewest == (size, doubted) and wording.is_surely_tightest
  if wording.admitted.day_count() is some(count) { expect count == size }
}

test "one alternative gets its tightest cover" (
  piece: Piece,
  world: World,
  max_names: OneToFive,
  is_tidy: Bool,
) {
  check_tightest([piece], world, max_names, is_tidy)
}

test "so do several that share one name" (pieces: List<Piece>, world: World, is_tidy: Bool) {
  check_tightest(pieces, world, 1, is_tidy)
}

test "and any two months with no year" {
  pieces = [each(1..=12), each(1..=12)].map(month => {
    Piece { bounds: :open, month, day: none, mark: none }
  })

  check_tightest(pieces, :modern, 1, true)
}

test "no other conventional phrase is tighter" (
  choices: [Piece; 5],
  count: OneToFive,
  world: World,
  max_names: OneToFive,
  is_tidy: Bool,
) {
  check_tightest(choices[..count], world, max_names, is_tidy)
}

test "nor is one where the alternatives crowd together" {
  set_time_limit(120s)
  var grid = Grid.new()
  count = grid.each([2, 3, 4, 5, 6])
  world = grid.each(World.all)
  is_tidy = grid.each([true, false])
  max_names = grid.each([2, 3, 4, 5, 6, 7])
  check_tightest(crowded_pieces(count, grid.seeds(5)), world, max_names, is_tidy)
}

test "nor where they have different doubts" {
  set_time_limit(120s)
  var grid = Grid.new()
  count = grid.each([2, 3, 4, 5])
  world = grid.each(World.all)
  is_tidy = grid.each([true, false])
  max_names = grid.each([2, 3, 4, 5, 6])
  seed = grid.seeds(3)

  marks: List<(Doubt, Field)?> = [
    (:uncertain, :whole),
    (:approximate, :whole),
    (:uncertain, :day),
    none,
  ]
  var pieces = crowded_pieces(count, seed), rng = random.new(seed)
  for edit piece in pieces { piece.mark = marks[rng.below(marks.size)] }
  check_tightest(pieces, world, max_names, is_tidy)
}

test "nor where some lie within others" {
  set_time_limit(120s)
  var grid = Grid.new()
  added = grid.each([2, 3])
  count = grid.each([2, 3])
  world = grid.each(World.all)
  is_tidy = grid.each([true, false])
  max_names = grid.each([2, 3, 4])
  pieces = growing_lists(count, added, world, grid.seeds(9))[added]
  check_tightest(pieces, world, max_names, is_tidy)
}

test "nor for any two short ranges of years" {
  (a, b) = (each(-3..=0), each(-3..=0))
  pieces = [Piece.between_offsets(a, a + each(0..3)), Piece.between_offsets(b, b + each(0..3))]
  check_tightest(pieces, :modern, each(2, 4), true)
}
