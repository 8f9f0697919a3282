// Prints the catalog of a box of family photos, in order of date.
import circa { Date, Style, Vocabulary }

data Photo { title: Text, date: Date }

fn photos() -> List<Photo> {
  twenties = Date.between(Date(1926), Date(1928))
  [
    Photo { title: "Snow in the yard", date: Date(month: 3) },
    Photo { title: "The new car", date: twenties },
    Photo { title: "Ada's birthday", date: Date(month: 5, day: 9).narrowed_to(twenties) },
    Photo { title: "Wedding", date: Date(1923, 6, 2).marked(:uncertain, :day) },
    Photo { title: "At the lake", date: Date.between(Date(1931, 6, 10), Date(1931, 8)) },
    Photo { title: "The old mill", date: Date.before(Date(1912)).marked(:inferred) },
    Photo { title: "School play", date: Date.one_of([Date(1934), Date(1936).marked(:uncertain)]) },
  ]
}

fn main() {
  var words = Vocabulary.new()
  words.define("early", :part_of_decade, 0, 3)
  words.define("late", :part_of_decade, 6, 9)
  words.define("summer", :season, 6, 8)
  short = Style { words }
  exact = Style { words, mode: :exact }

  entries = photos().map(photo => (photo.title, short.describe(photo.date)))
  for (title, wording) in entries.sorted_by(((_, wording)) => wording.key) {
    Console.print("{title}: {wording.text}")
    if wording.extra is some(extra) { Console.print("  which adds {exact.describe(extra).text}") }
  }

  moved_in = Date.between(Date(1920), Date(1922))
  moved_out = Date(1938).marked(:approximate)
  Console.print("The family lived there {short.describe_period(moved_in, moved_out).text}.")
}
