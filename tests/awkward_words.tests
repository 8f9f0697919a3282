// A definition can have the very words that shape a sentence, and they count as any others would.
import circa { Date, Doubt, Field, Mode, Scale, Style, Vocabulary }
import random
import ./helpers/from_edtf { date, period }
import ./helpers/grid { Grid }
import ./helpers/samples { Sample, crowded_pieces }

fn with_word(word: Str, scale: Scale, first: Int, last: Int) -> Style {
  var words = Vocabulary.new()
  words.define(word, scale, first, last)
  Style { words }
}

test "a start whose word has a to or a comma in it is closed by a comma" {
  expect period("[1924..1929]/1931", with_word("mid to late", :part_of_decade, 4, 9)).text
    == "from the mid to late 1920s, to 1931"
  expect period("[1924..1929]/1931", with_word("long, late", :part_of_decade, 4, 9)).text
    == "from the long, late 1920s, to 1931"
}

test "an approximate name that opens with between is roughly so" {
  expect date("[1923-07~..1923-09]", with_word("between terms", :season, 7, 9)).text
    == "roughly between terms 1923"
}

const awkward: List<Text> = [
  "between", "between-", "between terms", "in between", "to", "to-", "to the end of", "up to",
  "up to-", "mid to late", "late,", "long, late", "early",
]

const marks: List<(Doubt, Field)?> = [
  (:approximate, :whole),
  (:uncertain, :whole),
  (:uncertain, :day),
  (:inferred, :whole),
  none,
]

// Cuts each scale into short parts, so that most phrases use some of them.
fn any_vocabulary(edit rng: random.Rng) -> Vocabulary {
  var words = Vocabulary.new()
  for scale in Scale.all {
    size = (scale.most - scale.least + 1) / 4
    for part in 0..4 {
      (word, first) = (awkward[rng.below(awkward.size)], scale.least + part * size)
      words.define(word, scale, first, first + size - 1) catch :defined_twice(_) {}
    }
  }

  words
}

test "roughly and the comma after a start go just where the finished text calls for them" {
  var grid = Grid.new()
  count = grid.each([1, 2, 4])
  mode = grid.each(Mode.all)
  max_names = grid.each([1, 2, 4])
  seed = grid.seeds(100)

  var rng = random.new(seed), pieces = crowded_pieces(count, seed)
  for edit piece in pieces { piece.mark = marks[rng.below(marks.size)] }

  sample = Sample.of(pieces, :modern) else return
  style = Style { words: any_vocabulary(edit rng), mode, max_names }
  wording = style.describe_period(sample.date, Date.unknown())
  start = wording.start.text
  expect start.count("roughly ") == start.count("roughly between ")
  expect start.count("around between ") == start.count("sometime around between ")
  expect wording.text.contains("{start}, to ") == (start.contains(", ") or start.contains(" to "))
}
