// Shares out a limited number of names among a date's alternatives. In date order, it splits them
// into the runs whose covers admit the fewest days, so 1921, 1923 or 1987 with two names becomes
// "the early 1920s, or sometime in 1987".
//
// Covers may overlap, so a phrase can admit fewer days than their sizes add up to. It never admits
// fewer than their own days add up to. The best plan by the first sum is a good phrase, and the
// best by the second says where a better one might still be found.
import ./date { Date }
import ./plans { Plans }
import ./run { Cost, Lineup, Run, Scope }
import ./term { Term }
import ./vocabulary { Vocabulary }
import ./window { Window }

// The number of phrases grows exponentially with the number of names, so the search for a better
// one gives up once it has looked at this many runs. With two names it always finishes.
const max_tries = 100_000

// It also gives up once the phrases that it has tried have this many windows among them. Names that
// cross, such as a day of the month and a year, cut each other into hundreds, which slows each try.
const max_windows = 1_000_000

internal data Effort { tries: Int = 0, windows: Int = 0 }

fn Effort.is_spent(self) -> Bool { @tries >= max_tries or @windows >= max_windows }

// The runs among this many alternatives are kept for that search. All of them might fill memory.
const max_remembered = 200

// The searches for one date or period share those limits.
internal data Searcher {
  words: read Vocabulary,
  max_names: Int,
  effort: Effort = Effort {},

  // Whether any of them gave up on a phrase that might have admitted fewer days.
  stopped_early: Bool = false,
}

// Returns none if every phrase admits a day that the scope doesn't allow.
internal fn Searcher.terms(edit self, date: Date, scope: Scope) -> List<Term>? {
  max_names = @max_names
  lineup = Lineup.new(date, @words, max_names > 1, scope)
  count = lineup.size()
  var ceilings = Plans.new(), floors = Plans.new(), remembered = List<Frozen<List<Run>>>()
  for end in 1..=count {
    names = if end < count { max_names - 1 } else { max_names }
    runs = if names == 0 { [] } else { lineup.runs_to(end, names) }
    ceilings.add_row(runs, max_names, run => run.offer.size)
    floors.add_row(runs, max_names, run => run.own_days)
    if end <= max_remembered { remembered.push(Frozen.of(runs)) }
  }

  ceiling = try ceilings.cost(count, max_names)
  planned = ceilings.runs(max_names)
  if floors.cost(count, max_names) == ceiling { return lineup.terms(planned.reversed(), max_names) }

  var best = Ending { start: count }
  for run in planned { best.prepend(run) }
  var search = Search { lineup, max_names, floors, remembered, best, effort: @effort }
  search.try_before(Ending { start: count }, Cost {})
  @effort = search.effort
  if search.fewest_untried < search.best.cost.days { @stopped_early = true }
  lineup.terms(search.best.runs.reversed(), max_names)
}

// The runs of a phrase from the alternative at start onward, last first. Each day that they admit
// is in just one of the admitted windows, and in one of the doubted ones for each of its marks.
data Ending {
  start: Int,
  runs: List<Run> = [],
  cost: Cost = Cost {},
  admitted: List<Window> = [],
  doubted: List<Window> = [],
}

fn Ending.prepend(edit self, run: Run) {
  days = add_new_days(edit @admitted, run, @runs)
  var doubted_days = 0
  for mark in run.marks {
    doubted_days += add_new_days(edit @doubted, run, @runs.filter(each => each.marks.has(mark)))
  }

  @cost = @cost.plus(Cost { ..run.cost(days), doubted_days })
  @start = run.start
  @runs.push(run)
}

// Adds the run's days that no other run has, and returns how many they are. The others' own windows
// are taken away, since those that are kept have been cut into many more pieces.
fn add_new_days(edit kept: List<Window>, run: Run, others: [Run]) -> Int {
  span = run.offer.cover.span()
  near = others.filter(other => not other.offer.cover.span().overlap(span).is_empty())
  fresh = window.subtract(run.offer.windows, near.flat_map(other => other.offer.windows))
  kept.extend(fresh)
  fresh.sum(each => each.count())
}

// The cost without the days that come before the ending's own time.
fn Ending.settled_cost(self, lineup: Lineup) -> Cost {
  Cost {
    ..@cost,
    days: @cost.days - @admitted.sum(days => lineup.count_before(@start, days)),
    doubted_days: @cost.doubted_days - @doubted.sum(days => lineup.count_before(@start, days)),
  }
}

type Search {
  lineup: read Lineup,
  max_names: Int,
  floors: Plans,
  remembered: List<Frozen<List<Run>>>,
  best: Ending,
  effort: Effort,

  // No phrase that the search gave up on admits fewer days than this.
  fewest_untried: Int = Int.max_value(),
}

// Whether to give up on some phrases, none of which costs less than the floor.
fn Search.gives_up(edit self, floor: Cost) -> Bool {
  if not @effort.is_spent() { return false }
  @fewest_untried = min(@fewest_untried, floor.days)
  true
}

// Tries each phrase that has this ending and could be better than the best, likeliest first. None
// of them costs less than the floor.
fn Search.try_before(edit self, ending: Ending, floor: Cost) {
  if ending.cost >= @best.cost { return }
  if ending.start == 0 {
    @best = ending
    return
  }

  // The first choice and the last are made whatever the limits, and with two names there are no
  // others.
  names = @max_names - ending.cost.names
  may_give_up = names > 1 and not ending.runs.is_empty()
  if may_give_up and @gives_up(floor) { return }
  runs = @remembered.get(ending.start - 1) else Frozen.of(@lineup.runs_to(ending.start, names))
  @effort.tries += runs.size

  settled = ending.settled_cost(@lineup)
  var hopes = List<(Cost, Int)>()
  for at, run in runs {
    before = @floors.cost(run.start, names - run.names()) else continue
    least = before.plus(run.cost(run.own_days)).plus(settled)
    if least < @best.cost { hopes.push((least, at)) }
  }

  for (least, at) in hopes.sorted() {
    if least >= @best.cost or (may_give_up and @gives_up(least)) { break }
    var longer = copy ending
    longer.prepend(runs[at])
    @effort.windows += longer.admitted.size + longer.doubted.size

    // allow(may-not-terminate): each call has fewer alternatives left, and max_tries runs out
    // within 450 levels.
    @try_before(longer, least)
  }
}
