// A day's doubts may come from several alternatives, and end up on several names.
import circa { Date, Doubt, Field, Mode, Style, write_edtf }
import random
import ./helpers/common { thirds }
import ./helpers/from_edtf { date, ends_of, period }
import ./helpers/grid { Grid }
import ./helpers/repeats { growing_lists }
import ./helpers/samples { Piece, World, days_in, dialect, real_day }
import ./models/day_set { DaySet, since, until }
import ./models/reader { Clause, Span, all_time, years_of }

test "one alternative's two doubts can go on different names" {
  style = Style { ..thirds, mode: each(Mode.all) }
  wording = date("[..1925?,192X-03,1921-03%,1922]", style)
  expect wording.text == "possibly 1925 or earlier, or around March of an unknown year in the 1920s"
  expect wording.extra is none
  expect date("[..1923,1922-06%,XXXX-06~,1923?]", style).text
    == "possibly 1923 or earlier, or around June of an unknown year"
}

test "and so can those of a period's start" {
  expect period("[..1925?,192X-03,1921-03%,1922]/1950").text
    == "from possibly 1925 or earlier, or around March of an unknown year in the 1920s, to 1950"
}

test "or a doubt of its own and one that it takes from the end" {
  text = "[1921-03-05~,192X-03,1926-03,XXXX-06~,XXXX-03?]/1924-XX-05?"
  (start, end) = ends_of(text)
  wording = period(text, Style { ..thirds, max_names: 3 })
  starts = start.narrowed_to(Date.not_after(Date(1924, 12, 5)))
  for (given, admitted) in [(starts, wording.start.admitted), (end, wording.end.admitted)] {
    for day in days_in(years_of(1915, 1930)).filter_map(real_day) {
      expect admitted.allows(day) or not given.allows(day)
      expect Doubt.all.all(
        doubt => admitted.is_marked(day, doubt) or not given.is_marked(day, doubt)
      )
    }
  }
}

const marks: List<(Doubt, Field)> = [
  (:uncertain, :whole),
  (:approximate, :whole),
  (:inferred, :day),
]

// A date, and a clause that says the same as each of its alternatives.
data Doubted { date: Date, clauses: List<Clause>, world: World }

// Gives each piece any number of marks.
fn Doubted.new(pieces: [Piece], world: World, edit rng: random.Rng) -> Doubted {
  var dates = List<Date>(), clauses = List<Clause>()
  for piece in pieces {
    var marked = Piece { ..piece, mark: none }.date(world), clause = piece.clause(world)
    for (doubt, field) in marks {
      if rng.below(3) > 0 { continue }
      marked = marked.marked(doubt, field)
      clause.marks.push((doubt, field))
    }

    dates.push(marked)
    clauses.push(clause)
  }

  Doubted { date: Date.one_of(dates), clauses, world }
}

fn Doubted.days(self) -> DaySet { DaySet.of(@clauses, @world) }

fn Doubted.expect_kept(self, said: [Clause], possible: Span) {
  expect DaySet.of(said, @world).has_all(@days().within(possible))
  for mark in marks {
    given = DaySet.of(@clauses.filter(each => each.marks.has(mark)), @world).within(possible)
    expect DaySet.of(said.filter(each => each.marks.has(mark)), @world).has_all(given)
  }
}

test "a date or a period keeps all its days and doubts in any style, however many marks it has" {
  set_time_limit(120s)
  var grid = Grid.new()
  world = grid.each(World.all)
  language = dialect(grid.each([true, false]))
  style = Style {
    words: language.vocabulary(),
    mode: grid.each(Mode.all),
    max_names: grid.each([1, 2, 3, 4]),
    years_only: grid.each([true, false, false]),
  }

  seed = grid.seeds(5)
  var rng = random.new(seed)
  list = Doubted.new(growing_lists(each(2, 3, 4), 5, world, seed)[5], world, edit rng)
  list.expect_kept(language.read(style.describe(list.date).text), all_time)
  expect not write_edtf(list.date).text.is_empty()

  other = Doubted.new(growing_lists(6, 0, world, seed)[0][4..], world, edit rng)
  for (start, end) in [(list, other), (other, list)] {
    if end.days().span().last < start.days().span().first { continue }
    (from, to) = language.read_period(style.describe_period(start.date, end.date).text)
    start.expect_kept(from, until(end.days()))
    end.expect_kept(to, since(start.days()))
  }
}
