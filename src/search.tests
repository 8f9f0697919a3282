import random

fn fewest_days(date: Date, edit searcher: Searcher) -> Int? {
  term.admitted_by(try searcher.terms(date, Scope {})).day_count()
}

// A search that starts with few tries left stops at all kinds of places, even in a short list.
test "a search that doesn't say it stopped early finds as tight a phrase as a full one" {
  set_time_limit(120s)
  var rng = random.new(u64(each(0..200)))
  firsts = List.filled_by(7, _ => 1880 + rng.below(40))
  list = Date.one_of(firsts.map(first => Date.between(Date(first), Date(first + rng.below(9)))))
  (words, max_names) = (Vocabulary.thirds(), 3 + rng.below(10))

  var full = Searcher(words, max_names)
  effort = Effort { tries: max_tries - rng.below(100) }
  var short = Searcher { words, max_names, effort, nested_effort: effort }
  is_as_tight = fewest_days(list, edit short) == fewest_days(list, edit full)
  expect not full.stopped_early and (is_as_tight or short.stopped_early)
}

// The tightest phrase keeps one of the Marches in 1900 and 1990, and leaves out the other.
test "nor does one that stops choosing among nested alternatives" {
  marches = Date(month: 3).narrowed_to(Date.between(Date(1700), Date(2000)))
  range = Date.between(Date(1901), Date(1967))
  list = Date.one_of([Date(1500), marches, Date(1900, 3), range, Date(1990, 3)])
  words = Vocabulary.thirds()

  var full = Searcher(words, 3)
  var short = Searcher(words, 3)
  short.nested_effort.allowance = :left(each(0..60))
  is_as_tight = fewest_days(list, edit short) == fewest_days(list, edit full)
  expect not full.stopped_early and (is_as_tight or short.stopped_early)
}
