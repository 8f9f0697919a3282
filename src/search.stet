// Shares out a limited number of names among a date's alternatives. In date order, it splits them
// into the runs whose covers admit the fewest days, so 1921, 1923 or 1987 with two names becomes
// "the early 1920s, or sometime in 1987".
//
// Covers may overlap, so a phrase can admit fewer days than their sizes add up to. It never admits
// fewer than their own days add up to. The best plan by the first sum is a good phrase, and the
// best by the second says where a better one might still be found.
import ./date { Date }
import ./plans { Plans }
import ./run { Cost, Lineup, Run, Scope }
import ./term { Term }
import ./vocabulary { Vocabulary }
import ./window { Window }

// The number of phrases grows exponentially with the number of names, so the search for a better
// one gives up once it has looked at this many runs. With two names it always finishes.
const max_tries = 100_000

// It also gives up once the phrases that it has tried have this many windows among them. Names that
// cross, such as a day of the month and a year, cut each other into hundreds, which slows each try.
const max_windows = 1_000_000

// With three names or more, it stops asking which nested alternatives a run should keep once it has
// looked at this many, or at covers for them.
const max_nested = 200_000

internal data Effort { tries: Int = 0, windows: Int = 0, nested_left: Int = max_nested }

fn Effort.is_spent(self) -> Bool { @tries >= max_tries or @windows >= max_windows }

// The runs among this many alternatives are kept for that search. All of them might fill memory,
// unless there are only two names.
const max_remembered = 200

// The searches for one date or period share those limits.
internal data Searcher {
  words: read Vocabulary,
  max_names: Int,
  effort: Effort = Effort {},

  // The searches that leave out nested alternatives have as much again.
  nested_effort: Effort = Effort {},

  // Whether any of them gave up on a phrase that might have admitted fewer days.
  stopped_early: Bool = false,
}

// Returns none if every phrase admits a day that the scope doesn't allow.
internal fn Searcher.terms(edit self, date: Date, scope: Scope) -> List<Term>? {
  var lineup = Lineup.new(date, @words, @max_names > 1, scope)
  var found = search(lineup, @max_names, Ending.missing(), edit @effort)

  // One name covers the nested alternatives whether or not it's asked to.
  if @max_names > 1 and lineup.find_nesting() and not found.best.is_exact(date) {
    found = search_nested(edit lineup, @max_names, found.best, edit @nested_effort)
  }

  if found.fewest_untried < found.best.cost.days { @stopped_early = true }
  if found.best.runs.is_empty() { return none }
  lineup.terms(found.best.runs.reversed(), @max_names)
}

// Leaves nested alternatives out, but only if that saves days, so the phrase that keeps them all
// wins any tie. Covers that only serve doubts come last, or they'd use up the effort.
fn search_nested(
  edit lineup: Lineup,
  max_names: Int,
  take keeping_all: Ending,
  edit effort: Effort,
) -> Found {
  if max_names == 2 { effort.nested_left = Int.max_value() }

  days = keeping_all.cost.days
  var found = search(lineup, max_names, Ending { ..keeping_all, cost: Cost { days } }, edit effort)
  if effort.nested_left <= 0 { found.fewest_untried = 0 }
  if found.best.cost.days < days and lineup.offer_covers_for_doubts() {
    found.best = search(lineup, max_names, found.best, edit effort).best
  }

  found
}

// No phrase that the search gave up on admits fewer days than fewest_untried.
data Found { best: Ending, fewest_untried: Int = Int.max_value() }

// The best phrase is the rival, unless one is found that costs less.
fn search(lineup: Lineup, max_names: Int, take rival: Ending, edit effort: Effort) -> Found {
  count = lineup.size()
  var ceilings = Plans.new(), floors = Plans.new(), remembered = List<Frozen<List<Run>>>()
  for end in 1..=count {
    names = if end < count { max_names - 1 } else { max_names }
    runs = if names == 0 { [] } else { lineup.runs_to(end, names, edit effort.nested_left) }
    ceilings.add_row(runs, max_names, run => run.offer.size)
    floors.add_row(runs, max_names, run => run.own_days)
    if end <= max_remembered or max_names == 2 { remembered.push(Frozen.of(runs)) }
  }

  ceiling = ceilings.cost(count, max_names) else return Found { best: rival }
  planned = ceilings.runs(max_names)

  // A plan's cost doesn't include the marks of nested alternatives.
  if floors.cost(count, max_names) == ceiling and not lineup.has_nesting() {
    return Found { best: Ending { start: 0, runs: planned, cost: ceiling } }
  }

  var state = Search { lineup, max_names, floors, remembered, found: Found { best: rival }, effort }
  state.try_whole(planned)
  state.try_before(Ending { start: count }, Cost {})
  effort = state.effort
  state.found
}

// The runs of a phrase from the alternative at start onward, last first. Each day that they admit
// is in just one of the admitted windows, and in one of the doubted ones for each of its marks.
data Ending {
  start: Int,
  runs: List<Run> = [],
  cost: Cost = Cost {},
  admitted: List<Window> = [],
  doubted: List<Window> = [],
}

// Stands for having no phrase yet.
fn Ending.missing() -> Ending { Ending { start: 0, cost: Cost { days: Int.max_value() } } }

fn Ending.is_exact(self, date: Date) -> Bool {
  not @runs.is_empty()
    and window.subtract(@runs.flat_map(run => run.offer.windows), date.windows()).is_empty()
}

fn Ending.prepend(edit self, run: Run) {
  days = add_new_days(edit @admitted, run, @runs)
  var doubted_days = 0
  for mark in run.marks {
    doubted_days += add_new_days(edit @doubted, run, @runs.filter(each => each.marks.has(mark)))
  }

  @cost = @cost.plus(Cost { ..run.cost(days), doubted_days })
  @start = run.start
  @runs.push(run)
}

// Adds the run's days that no other run has, and returns how many they are. The others' own windows
// are taken away, since those that are kept have been cut into many more pieces.
fn add_new_days(edit kept: List<Window>, run: Run, others: [Run]) -> Int {
  span = run.offer.cover.span()
  near = others.filter(other => not other.offer.cover.span().overlap(span).is_empty())
  fresh = window.subtract(run.offer.windows, near.flat_map(other => other.offer.windows))
  kept.extend(fresh)
  fresh.sum(each => each.count())
}

// The cost without the days that come before the ending's own time.
fn Ending.settled_cost(self, lineup: Lineup) -> Cost {
  Cost {
    ..@cost,
    days: @cost.days - @admitted.sum(days => lineup.count_before(@start, days)),
    doubted_days: @cost.doubted_days - @doubted.sum(days => lineup.count_before(@start, days)),
  }
}

type Search {
  lineup: read Lineup,
  max_names: Int,
  floors: Plans,
  remembered: List<Frozen<List<Run>>>,
  found: Found,
  effort: Effort,
}

// Tries a phrase for all the alternatives, whose runs come last first.
fn Search.try_whole(edit self, runs: [Run]) {
  if @lineup.has_nesting() { @effort.windows += @lineup.size() }
  var whole = Ending { start: @lineup.size() }
  for run in @lineup.completed(runs) else return { whole.prepend(run) }
  if whole.cost < @found.best.cost { @found.best = whole }
}

// Whether to give up on some phrases, none of which costs less than the floor.
fn Search.gives_up(edit self, floor: Cost) -> Bool {
  if not @effort.is_spent() { return false }
  @found.fewest_untried = min(@found.fewest_untried, floor.days)
  true
}

// Tries each phrase that has this ending and could be better than the best, likeliest first. None
// of them costs less than the floor.
fn Search.try_before(edit self, ending: Ending, floor: Cost) {
  if ending.cost >= @found.best.cost { return }
  if ending.start == 0 { return @try_whole(ending.runs) }

  // The first choice and the last are made whatever the limits, and with two names there are no
  // others.
  names = @max_names - ending.cost.names
  may_give_up = names > 1 and not ending.runs.is_empty()
  if may_give_up and @gives_up(floor) { return }
  runs = @remembered.get(ending.start - 1)
    else Frozen.of(@lineup.runs_to(ending.start, names, edit @effort.nested_left))
  @effort.tries += runs.size

  settled = ending.settled_cost(@lineup)
  var hopes = List<(Cost, Int)>()
  for at, run in runs {
    before = @floors.cost(run.start, names - run.names()) else continue
    least = before.plus(run.cost(run.own_days)).plus(settled)
    if least < @found.best.cost { hopes.push((least, at)) }
  }

  for (least, at) in hopes.sorted() {
    if least >= @found.best.cost or (may_give_up and @gives_up(least)) { break }
    var longer = copy ending
    longer.prepend(runs[at])
    @effort.windows += longer.admitted.size + longer.doubted.size

    // allow(may-not-terminate): each call has fewer alternatives left, and max_tries runs out
    // within 450 levels.
    @try_before(longer, least)
  }
}
