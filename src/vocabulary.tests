test "a definition has to fit its scale" {
  var words = Vocabulary.new()
  expect words.define("late", :part_of_decade, 7, 10) fails :bad_range("late")
  expect words.define("early", :part_of_century, 0, 30) fails :bad_range("early")
  expect words.define("turn of", :part_of_year, 12, 1) fails :bad_range("turn of")
  expect words.define(each("", " ", "-"), :season, 1, 2) fails :blank_word
  expect words.definitions.is_empty()
  words.define("winter", :season, 12, 2)
}

test "a word can't have two meanings in the same place" {
  var words = Vocabulary.thirds()
  expect words.define("mid", :part_of_decade, 3, 7) fails :defined_twice("mid")
  expect words.define("late", :season, 10, 12) fails :defined_twice("late")
}

test "a space that's pasted in with a word is no part of it" {
  space = each("\u{a0}", "\u{2009}", "\u{3000}")
  var words = Vocabulary.thirds()
  expect words.define(space, :part_of_decade, 1, 2) fails :blank_word
  expect words.define("late{space}", :part_of_decade, 5, 9) fails :defined_twice("late")
}
