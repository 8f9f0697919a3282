// A definition may be several words, as in "the end of", which make no sense left hanging.
import circa { Date, Mode, Scale, Style, Vocabulary }

// The nth unit of the scale, counted from the start of a month, a year, a decade or a century.
fn unit(scale: Scale, nth: Int) -> Date {
  match scale {
    :part_of_month => Date(1923, 3, nth)
    :part_of_year | :season => Date(1923, nth)
    :part_of_decade => Date(1920 + nth)
    :part_of_century => Date(1900 + nth)
  }
}

test "a definition of several words is always followed by the month or the years that it divides" {
  scale = each(Scale.all)
  words = [each("early", "start of"), each("mid-", "very middle of"), each("late", "end of")]
  var vocabulary = Vocabulary.new(), parts = List<Date>()
  for at, word in words {
    (first, last) = (1 + 3 * at, 3 + 3 * at)
    vocabulary.define(word, scale, first, last)
    parts.push(Date.between(unit(scale, first), unit(scale, last)))
  }

  style = Style { words: vocabulary, mode: each(Mode.all), max_names: 3 }
  texts = [
    style.describe(Date.between(parts[0], parts[1])).text,
    style.describe(Date.one_of([parts[0], parts[2]])).text,
    style.describe(Date.one_of(parts)).text,
    style.describe_period(parts[0], parts[2]).text,
    style.describe_period(Date.one_of(parts[..2]), Date.one_of(parts[1..])).text,
  ]

  whole = ["March", "1923", "1920s", "20th century"]
  for text in texts {
    expect text.count(" of") == whole.sum(name => text.count(" of {name}"))
  }
}
