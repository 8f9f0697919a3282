// Shares out a limited number of names among a date's alternatives. In date order, it splits them
// into the runs whose covers admit the fewest days, so 1921, 1923 or 1987 with two names becomes
// "the early 1920s, or sometime in 1987".
//
// Covers may overlap, so a phrase can admit fewer days than their sizes add up to. It never admits
// fewer than their own days add up to. The best plan by the first sum is a good phrase, and the
// best by the second says where a better one might still be found.
import ./date { Date }
import ./nesting { Allowance, Goal, Nesting }
import ./plans { Plans }
import ./run { Cost, Lineup, Run, Scope }
import ./term { Term }
import ./vocabulary { Vocabulary }
import ./window { Window }

// The number of phrases grows exponentially with the number of names, so the search for a better
// one gives up once it has looked at this many runs. With two names it always finishes.
const max_tries = 100_000

// It also gives up once the phrases that it has tried have this many windows among them. Names that
// cross, such as a day of the month and a year, cut each other into hundreds, which slows each try.
const max_windows = 1_000_000

// With three names or more, it stops asking which nested alternatives a run should keep once it has
// looked at this many, or at covers for them.
const max_nested = 200_000

internal data Effort { tries: Int = 0, windows: Int = 0, allowance: Allowance = :left(max_nested) }

fn Effort.is_spent(self) -> Bool { @tries >= max_tries or @windows >= max_windows }

// The runs among this many alternatives are kept for that search. All of them might fill memory,
// unless there are only two names.
const max_remembered = 200

// The searches for one date or period share those limits.
internal data Searcher {
  words: read Vocabulary,
  max_names: Int,
  effort: Effort,

  // The searches that leave out nested alternatives have as much again.
  nested_effort: Effort,

  // Whether any of them gave up on a phrase that might have admitted fewer days.
  stopped_early: Bool = false,
}

internal fn Searcher.new(words: Vocabulary, max_names: Int) -> Searcher {
  nested_effort = if max_names > 2 { Effort {} } else { Effort { allowance: :unlimited } }
  Searcher { words, max_names, effort: Effort {}, nested_effort }
}

// Returns none if every phrase admits a day that the scope doesn't allow.
internal fn Searcher.terms(edit self, date: Date, scope: Scope) -> List<Term>? {
  lineup = Lineup.new(date, @words, @max_names > 1, scope)
  var found = search_plain(lineup, @max_names, edit @effort)

  // One name covers the nested alternatives whether or not it's asked to.
  if @max_names > 1 and Nesting.of(lineup) is some(nesting) and not found.is_exact(date) {
    found = search_nested(lineup, nesting, @max_names, found.best, edit @nested_effort)
  }

  if found.may_have_missed_days() { @stopped_early = true }
  best = try found.best
  lineup.terms(best.runs.reversed(), @max_names)
}

// Keeps every alternative in its run.
fn search_plain(lineup: Lineup, max_names: Int, edit effort: Effort) -> Found {
  survey = Survey.new(lineup, :plain, max_names, edit effort.allowance)
  plan = survey.best_plan() else return Found { best: none }
  if survey.floors.cost(lineup.size(), max_names) == plan.cost { return Found { best: plan } }
  survey.search(plan, none, edit effort)
}

// Leaves nested alternatives out, but only if that saves days, so the rival, which keeps them all,
// wins any tie. Covers that only serve doubts come last, or they'd use up the effort.
fn search_nested(
  lineup: Lineup,
  nesting: Nesting,
  max_names: Int,
  take rival: Choice?,
  edit effort: Effort,
) -> Found {
  if edit rival is some(keeping_all) { keeping_all.cost = Cost { days: keeping_all.cost.days } }
  var found = improved(lineup, :nested(nesting, :fewest_days), max_names, rival, edit effort)
  if effort.allowance.is_spent() { found.untried = :unknown }

  if found.best is some(best) and is_cheaper(best.cost, rival) and nesting.has_doubts() {
    found.best =
      improved(lineup, :nested(nesting, :fewest_doubts), max_names, best, edit effort).best
  }

  found
}

// A plan's cost doesn't include the marks of nested alternatives, so no plan is taken on trust.
fn improved(
  lineup: Lineup,
  pass: Pass,
  max_names: Int,
  take rival: Choice?,
  edit effort: Effort,
) -> Found {
  survey = Survey.new(lineup, pass, max_names, edit effort.allowance)
  plan = survey.best_plan() else return Found { best: rival }
  survey.search(plan, rival, edit effort)
}

// The runs of a whole phrase, last first, and the cost that another has to be under to replace it.
data Choice { runs: List<Run>, cost: Cost }

fn is_cheaper(cost: Cost, rival: Choice?) -> Bool {
  not (rival is some(best) and best.cost <= cost)
}

// What's known of the phrases that a search gave up on.
type Untried = nothing | at_least_days(Int) | unknown

data Found { best: Choice?, untried: Untried = :nothing }

fn Found.is_exact(self, date: Date) -> Bool {
  best = @best else return false
  window.subtract(best.runs.flat_map(run => run.offer.windows), date.windows()).is_empty()
}

// Whether a phrase that wasn't tried might admit fewer days than the best.
fn Found.may_have_missed_days(self) -> Bool {
  match @untried {
    :nothing => false
    :at_least_days(days) => not (@best is some(best) and best.cost.days <= days)
    :unknown => true
  }
}

fn Found.give_up_on(edit self, days: Int) {
  @untried = match @untried {
    :nothing => :at_least_days(days)
    :at_least_days(fewest) => :at_least_days(min(fewest, days))
    :unknown => :unknown
  }
}

// Where a search gets its runs.
type Pass = plain | nested(read Nesting, Goal)

fn Pass.runs_to(
  self,
  lineup: Lineup,
  end: Int,
  names: Int,
  edit allowance: Allowance,
) -> List<Run> {
  match self {
    :plain => lineup.runs_to(end, names)
    :nested(nesting, goal) => nesting.runs_to(end, names, goal, edit allowance)
  }
}

// One pass's plans, by the sizes of their covers and by their own days, and the runs in them.
type Survey {
  lineup: read Lineup,
  pass: Pass,
  max_names: Int,
  ceilings: Plans,
  floors: Plans,
  remembered: List<Frozen<List<Run>>>,
}

fn Survey.new(lineup: Lineup, pass: Pass, max_names: Int, edit allowance: Allowance) -> Survey {
  count = lineup.size()
  var ceilings = Plans.new(), floors = Plans.new(), remembered = List<Frozen<List<Run>>>()
  for end in 1..=count {
    names = if end < count { max_names - 1 } else { max_names }
    runs = if names == 0 { [] } else { pass.runs_to(lineup, end, names, edit allowance) }
    ceilings.add_row(runs, max_names, run => run.offer.size)
    floors.add_row(runs, max_names, run => run.own_days)
    if end <= max_remembered or max_names == 2 { remembered.push(Frozen.of(runs)) }
  }

  Survey { lineup, pass, max_names, ceilings, floors, remembered }
}

// Returns none if the scope allows no phrase.
fn Survey.best_plan(self) -> Choice? {
  cost = try @ceilings.cost(@lineup.size(), @max_names)
  Choice { runs: @ceilings.runs(@max_names), cost }
}

// Starts with the plan. The best phrase is the rival, unless one is found that costs less.
fn Survey.search(self, plan: Choice, take rival: Choice?, edit effort: Effort) -> Found {
  var search = Search { survey: self, found: Found { best: rival }, effort }
  search.try_whole(plan.runs)
  search.try_before(Ending { start: @lineup.size() }, Cost {})
  effort = search.effort
  search.found
}

// The runs of a phrase from the alternative at start onward, last first. Each day that they admit
// is in just one of the admitted windows, and in one of the doubted ones for each of its marks.
data Ending {
  start: Int,
  runs: List<Run> = [],
  cost: Cost = Cost {},
  admitted: List<Window> = [],
  doubted: List<Window> = [],
}

fn Ending.prepend(edit self, run: Run) {
  days = add_new_days(edit @admitted, run, @runs)
  var doubted_days = 0
  for mark in run.marks {
    doubted_days += add_new_days(edit @doubted, run, @runs.filter(each => each.marks.has(mark)))
  }

  @cost = @cost.plus(Cost { ..run.cost(days), doubted_days })
  @start = run.start
  @runs.push(run)
}

// Adds the run's days that no other run has, and returns how many they are. The others' own windows
// are taken away, since those that are kept have been cut into many more pieces.
fn add_new_days(edit kept: List<Window>, run: Run, others: [Run]) -> Int {
  span = run.offer.cover.span()
  near = others.filter(other => not other.offer.cover.span().overlap(span).is_empty())
  fresh = window.subtract(run.offer.windows, near.flat_map(other => other.offer.windows))
  kept.extend(fresh)
  fresh.sum(each => each.count())
}

// The cost without the days that come before the ending's own time.
fn Ending.settled_cost(self, lineup: Lineup) -> Cost {
  Cost {
    ..@cost,
    days: @cost.days - @admitted.sum(days => lineup.count_before(@start, days)),
    doubted_days: @cost.doubted_days - @doubted.sum(days => lineup.count_before(@start, days)),
  }
}

type Search { survey: read Survey, found: Found, effort: Effort }

// Tries a phrase for all the alternatives, whose runs come last first.
fn Search.try_whole(edit self, runs: [Run]) {
  count = @survey.lineup.size()
  completed = match @survey.pass {
    :plain => copy runs
    :nested(nesting, _) => {
      @effort.windows += count
      nesting.completed(runs) else return
    }
  }

  var whole = Ending { start: count }
  for run in completed { whole.prepend(run) }
  if @would_win(whole.cost) {
    @found.best = Choice { cost: whole.cost, runs: take whole.runs }
  }
}

fn Search.would_win(self, cost: Cost) -> Bool { is_cheaper(cost, @found.best) }

// Tries each phrase that has this ending and could be better than the best, likeliest first. None
// of them costs less than the floor.
fn Search.try_before(edit self, ending: Ending, floor: Cost) {
  if not @would_win(ending.cost) { return }
  if ending.start == 0 { return @try_whole(ending.runs) }

  // The first choice and the last are made whatever the limits, and with two names there are no
  // others.
  survey = @survey
  names = survey.max_names - ending.cost.names
  may_give_up = names > 1 and not ending.runs.is_empty()
  if may_give_up and @effort.is_spent() { return @found.give_up_on(floor.days) }
  runs = survey.remembered.get(ending.start - 1)
    else Frozen.of(survey.pass.runs_to(survey.lineup, ending.start, names, edit @effort.allowance))
  @effort.tries += runs.size

  settled = ending.settled_cost(survey.lineup)
  var hopes = List<(Cost, Int)>()
  for at, run in runs {
    before = survey.floors.cost(run.start, names - run.names()) else continue
    least = before.plus(run.cost(run.own_days)).plus(settled)
    if @would_win(least) { hopes.push((least, at)) }
  }

  for (least, at) in hopes.sorted() {
    if not @would_win(least) { break }
    if may_give_up and @effort.is_spent() { return @found.give_up_on(least.days) }
    var longer = copy ending
    longer.prepend(runs[at])
    @effort.windows += longer.admitted.size + longer.doubted.size

    // The depth stays small. A call with n alternatives left has about n runs or more to try, so
    // going 450 calls deep takes 1 + 2 + … + 450 tries, which is more than max_tries.
    // allow(may-not-terminate): each call has fewer alternatives left.
    @try_before(longer, least)
  }
}
