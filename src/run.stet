// Runs of neighboring alternatives, and what it costs to word one with each of its covers.
import ./cover { Cover, useful_covers }
import ./date { Alternative, Date, Mark }
import ./month_run { MonthRun }
import ./outline { Outline }
import ./term { Pattern, Term }
import ./vocabulary { Vocabulary }
import ./window { Range, Window, all_time, only }

// The fields are in order of importance. A doubted day counts once for each of its marks, which
// keeps a doubt from spreading to another alternative where that gains nothing.
internal data Cost {
  days: Int = 0,
  doubted_days: Int = 0,
  patterns: Int = 0,
  names: Int = 0,
  covers: Int = 0,
}

pub Cost is Ordered

internal fn Cost.plus(self, other: Cost) -> Cost {
  Cost {
    days: @days + other.days,
    doubted_days: @doubted_days + other.doubted_days,
    patterns: @patterns + other.patterns,
    names: @names + other.names,
    covers: @covers + other.covers,
  }
}

// A phrase may admit only days that are allowed, and is charged only for those that are counted.
internal data Scope { allowed: Range = all_time, counted: Range = all_time }

// A cover, with the days that it's charged for.
internal data Offer { cover: Cover, windows: List<Window>, size: Int, is_allowed: Bool }

fn Offer.new(take cover: Cover, scope: Scope) -> Offer {
  whole = cover.windows()
  is_allowed = scope.allowed == all_time
    or window.trim_all(whole).all(each => scope.allowed.has_all(each.span))
  if scope.counted.has_all(cover.span()) {
    return Offer { windows: whole, size: cover.size, is_allowed, cover }
  }

  windows = whole.map(each => each.overlap(Window { span: scope.counted }))
  Offer { cover, size: windows.sum(each => each.count()), windows, is_allowed }
}

// The alternatives from start up to end, with one way to word them. A run's own time lasts from its
// first day until the next run's, so no day is counted in two runs' own_days.
internal data Run {
  start: Int,
  end: Int,
  marks: Frozen<Set<Mark>>,
  offer: Frozen<Offer>,
  own_days: Int,
} where 0 <= start < end

internal fn Run.names(self) -> Int { @offer.cover.names() }

// What the run adds to a phrase, if that's so many days.
internal fn Run.cost(self, days: Int) -> Cost {
  Cost {
    days,
    doubted_days: days * @marks.size,
    patterns: if @offer.cover.pattern.is_plain() { 0 } else { 1 },
    names: @names(),
    covers: 1,
  }
}

// A date's alternatives, in date order.
internal type Lineup {
  internal readonly alternatives: List<Alternative>,
  internal readonly outlines: List<Outline>,
  internal readonly words: read Vocabulary,
  allows_pairs: Bool,
  scope: Scope,
  has_years: Bool,
}

internal fn Lineup.new(date: Date, words: Vocabulary, allows_pairs: Bool, scope: Scope) -> Lineup {
  alternatives = in_date_order(date.alternatives)
  outlines = alternatives.map(each => Outline.of(each.window))
  has_years = outlines.any(outline => outline.span != all_time)
  Lineup { alternatives, outlines, words, allows_pairs, scope, has_years }
}

internal fn Lineup.size(self) -> Int { @alternatives.size }

// How many of the days come before the own time of a run that starts with this alternative. If no
// alternative has a year, they all start together, so it's each year that's shared out.
internal fn Lineup.count_before(self, at: Int, days: Window) -> Int {
  if at == 0 { return 0 }
  if at == @size() { return days.count() }

  next = @alternatives[at].window
  if @has_years {
    return days.overlap(Window { span: below(next.span) }).count()
  }

  same_month = Window { months: only(next.months.first), days: below(next.days) }
  days.overlap(Window { months: below(next.months) }).count() + days.overlap(same_month).count()
}

fn below(range: Range) -> Range { Range { first: 0, last: range.first - 1 } }

// The runs that may come last when the alternatives up to end have so many names, longest first.
internal fn Lineup.runs_to(self, end: Int, names: Int) -> List<Run> {
  var runs = RunList.new(self, end), days = @outlines[end - 1]
  for start in reverse 0..end {
    days = days.joined(@outlines[start])
    runs.add_marks(@alternatives[start].marks)
    if is_worth_wording(start, names) { runs.add_tightest(start, days) }
  }

  runs.longest_first()
}

// With one name, the only run worth wording is the one that reaches the beginning.
internal fn is_worth_wording(start: Int, names: Int) -> Bool { start == 0 or names > 1 }

fn Lineup.offers(self, take covers: List<Cover>) -> List<Frozen<Offer>> {
  var offers = List<Frozen<Offer>>()
  for cover in take covers { offers.push(Frozen.of(Offer.new(cover, @scope))) }
  offers
}

fn Lineup.run(self, start: Int, end: Int, marks: Frozen<Set<Mark>>, offer: Frozen<Offer>) -> Run {
  own_days = offer.windows.sum(days => @count_before(end, days) - @count_before(start, days))
  Run { start, end, marks, offer, own_days }
}

// Where one run ends with the name that the next starts with, the name is given once.
internal fn Lineup.terms(self, runs: [Run], max_names: Int) -> List<Term> {
  var terms = runs.flat_map(run => run.offer.cover.terms(run.marks))
  terms.dedup()

  listed = terms.flat_map(term => month_by_month(term, @words))
  if listed.size <= max_names { listed } else { terms }
}

// "March or April" reads better than "March to April", but takes another name.
fn month_by_month(term: Term, words: Vocabulary) -> List<Term> {
  months = term.pattern.months
  if not months.is_pair() or words.word_for(:season(months)) is not none { return [term] }

  [months.first, months.last].map(month => Term {
    ..term,
    pattern: Pattern { ..term.pattern, months: MonthRun.single(month) },
  })
}

// Collects the runs that have the same end, from the shortest to the longest.
internal type RunList {
  lineup: read Lineup,
  end: Int,
  runs: List<Run>,

  // The marks of the next run.
  marks: Frozen<Set<Mark>>,

  // What add_tightest offered last.
  tightest: List<Frozen<Offer>>,
}

internal fn RunList.new(lineup: Lineup, end: Int) -> RunList {
  RunList { lineup, end, runs: [], marks: Frozen.of(Set<Mark>()), tightest: [] }
}

internal fn RunList.add_marks(edit self, added: Set<Mark>) {
  if not @marks.has_all(added) { @marks.edit_value(all => all.add_all(added)) }
}

// Adds a run for each useful cover of the days, which include those of the call before.
internal fn RunList.add_tightest(edit self, start: Int, days: Outline) {
  // The covers that were useful for a shorter run still are, if they all fit this one.
  if @tightest.is_empty() or not @tightest.all(offer => offer.cover.fits(days)) {
    @tightest = @lineup.offers(useful_covers(days, @lineup.words, @lineup.allows_pairs))
  }

  for offer in reverse @tightest { @runs.push(@lineup.run(start, @end, @marks, offer)) }
}

internal fn RunList.add_covers(edit self, start: Int, take covers: List<Cover>) {
  offers = @lineup.offers(covers)
  for offer in reverse offers { @runs.push(@lineup.run(start, @end, @marks, offer)) }
}

// Leaves out the runs that the scope doesn't allow.
internal fn RunList.longest_first(take self) -> List<Run> {
  var runs = take @runs
  runs.retain(run => run.offer.is_allowed)
  runs.reverse()
  runs
}

internal fn in_date_order(alternatives: [Alternative]) -> List<Alternative> {
  alternatives.sorted_by(each => each.window.date_order())
}
