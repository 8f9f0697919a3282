// An alternative is nested if its days all lie within another's. A run may leave it out, since the
// other's name covers it anyway. Leaving them all out isn't always tightest, though: one that takes
// a run beyond the reach of every name lets the run be given by its bounds.
import ./calendar { dawn, dusk }
import ./cover { Cover, useful_covers }
import ./date { Mark }
import ./month_run { MonthRun }
import ./outline { Outline }
import ./run { Lineup, Run, RunList, is_worth_wording }
import ./term { Pattern }
import ./vocabulary { Vocabulary }
import ./window { Range, all_time, only }

// An alternative is outer if it isn't nested. Of copies that are side by side and lie within
// nothing else, the first stands for the rest, so it can't be left out.
type Role = outer | first_copy | optional

// The marks of a nested alternative, which can go on any run that covers it.
data LooseMarks { outline: Outline, marks: Set<Mark> }

internal type Nesting {
  lineup: read Lineup,
  roles: List<Role>,
  loose_marks: List<LooseMarks>,

  // The places of copies that lie only within each other, and have something else between them, as
  // two Januaries can have the 1st of any month. Any of them may be the one that's kept.
  scattered: Map<Outline, List<Int>>,
}

// Returns none if no alternative is nested.
internal fn Nesting.of(lineup: Lineup) -> Nesting? {
  outlines = lineup.outlines
  var roles = List.filled(outlines.size, Role.outer), loose_marks = List<LooseMarks>()
  var scattered = Map<Outline, List<Int>>()
  for at, outline in outlines {
    containers = outlines.count(other => other.has_all(outline))
    if containers == 1 { continue }

    roles[at] = :optional
    marks = lineup.alternatives[at].marks
    if not marks.is_empty() { loose_marks.push(LooseMarks { outline, marks }) }
    if outlines.get(at - 1) != outline and outlines.count(other => other == outline) == containers {
      scattered.get_or_insert(outline, []).push(at)
    }
  }

  if roles.all(role => role == :outer) { return none }
  for _, copies in scattered {
    if copies is [at] { roles[at] = :first_copy }
  }

  scattered.retain((_, copies) => copies.size > 1)
  Nesting { lineup, roles, loose_marks, scattered }
}

// Whether any nested alternative has a doubt.
internal fn Nesting.has_doubts(self) -> Bool { not @loose_marks.is_empty() }

// For the fewest doubts, a run is also offered covers that save no days, but could take a doubt
// from a wider name.
internal type Goal = fewest_days | fewest_doubts

// How many more nested alternatives, or covers for them, may be looked at.
internal type Allowance = unlimited | left(Int)

internal fn Allowance.is_spent(self) -> Bool { self is :left(count) and count <= 0 }

fn Allowance.spend(edit self, amount: Int) {
  if self is :left(count) { self = :left(count - amount) }
}

// Each nested alternative could give a run other bounds. All but the tightest only serve to break
// ties over doubts, so no more than this many are tried.
const max_for_doubts = 8

// The days that a run has to cover, if any, and the alternatives in it that it may leave out.
data Members { needed: Outline? = none, optional: List<Outline> = [] }

fn Members.add(edit self, outline: Outline, role: Role) {
  match role {
    :outer | :first_copy => @needed = outline.joined(@needed else outline)
    :optional => @optional.push(outline)
  }
}

// Drops the optional ones that can make no difference to this run or a longer one, and puts the
// rest in order of their last days.
fn Members.prune(edit self) {
  if @needed is some(days) { @optional.retain(each => not days.has_all(each)) }
  @optional.sort_by(each => (each.span.last, each.span.first, each.months, each.days))
  @optional.dedup()
}

// Like Lineup.runs_to, but a run may leave nested alternatives out, and doesn't yet have their
// marks. Choosing which of them to keep uses up the allowance. After that, none is kept.
internal fn Nesting.runs_to(
  self,
  end: Int,
  names: Int,
  goal: Goal,
  edit allowance: Allowance,
) -> List<Run> {
  var runs = RunList.new(@lineup, end), members = Members {}
  for start in reverse 0..end {
    members.add(@lineup.outlines[start], @roles[start])
    if @roles[start] == :outer { runs.add_marks(@lineup.alternatives[start].marks) }
    if not is_worth_wording(start, names) { continue }

    if members.optional.is_empty() or allowance.is_spent() {
      if members.needed is some(days) and @may_keep_none(start) { runs.add_tightest(start, days) }
      continue
    }

    // A scattered copy may have to be kept though it saves no days.
    wants_all = goal == :fewest_doubts or members.optional.any(each => @scattered.has(each))
    if wants_all or members.needed is not none { members.prune() }
    covers = if wants_all { @all_covers(start, members) } else { @covers_for_days(start, members) }
    allowance.spend(1 + covers.size + members.optional.size)
    runs.add_covers(start, covers)
  }

  runs.longest_first()
}

// A run keeps the alternative at its start, since the run before could have left that out. The
// first run needn't.
fn Nesting.may_keep_none(self, start: Int) -> Bool { start == 0 or @roles[start] != :optional }

// Offers to keep optional alternatives only where no cover of just the needed days would do as
// well.
fn Nesting.covers_for_days(self, start: Int, members: Members) -> List<Cover> {
  needed = members.needed else return []
  tightest = useful_covers(needed, @lineup.words, true)
  var others = @all_covers(start, members)
  others.retain(cover => not tightest.any(each => each.can_replace(cover)))
  if @may_keep_none(start) { tightest + others } else { others }
}

// The covers for each choice of optional alternatives to keep. The members have to be pruned.
fn Nesting.all_covers(self, start: Int, members: Members) -> List<Cover> {
  first = @lineup.outlines[start]
  least: List<Outline> = match members.needed {
    some(days) => [if start > 0 { days.joined(first) } else { days }]
    none if start > 0 => [first]
    none => {
      leading = members.optional.filter(each => each.span.first == first.span.first)
      leading.filter(each => @scattered.has(each)) + leading.first_items(max_for_doubts)
    }
  }

  var covers = List<Cover>()
  for outline in least {
    for cover in take covers_keeping_any(outline, members.optional, @lineup.words) {
      covers.push_unique(cover)
    }
  }

  covers
}

// The useful covers of the outline, and of it together with any of the optional ones, which are in
// order of their last days and start no earlier. A cover may as well keep all of them that fit it,
// so it's enough to take in those that fit each pattern, one by one.
fn covers_keeping_any(least: Outline, optional: [Outline], words: Vocabulary) -> List<Cover> {
  tightest = useful_covers(least, words, true)
  if optional.all(each => least.has_all(each)) { return tightest }

  var found = copy tightest
  for pattern in cover.patterns_for(least, words) {
    var outline = least, covers = copy tightest, widened = 0
    for each in optional {
      if not each.fits(pattern) { continue }
      outline = outline.joined(each)
      if covers.all(cover => cover.fits(outline)) { continue }
      if covers[0].stretches[0] is :bounds(..) { widened += 1 }
      if widened > max_for_doubts { break }
      covers = useful_covers(outline, words, true)
      found.extend(covers)
    }
  }

  for outline in endless_outlines(least, optional) {
    found.append(useful_covers(outline, words, true))
  }

  found
}

// A run with no limit on either side can be given as a run of months, which is no pattern of the
// least outline if that has a limit or fits a season. This keeps all that fit each run of months.
fn endless_outlines(least: Outline, optional: [Outline]) -> Set<Outline> {
  var found = Set<Outline>()
  is_endless = least.span.last == dusk or optional.any(each => each.span.last == dusk)
  if least.span.first > dawn or not is_endless { return found }

  // Those with the same months and days fit the same patterns, so each kind is tried just once.
  var kinds = Map<(u32, u32), Outline>()
  for each in optional {
    edit kind = kinds.get_or_insert((each.months, each.days), each)
    kind = kind.joined(each)
  }

  var day_choices: List<Range> = [window.all_days]
  if least.only_day() is some(day) { day_choices.push(only(day)) }
  for first in 1..=12 {
    for last in 1..=12 {
      for days in day_choices {
        pattern = Pattern { months: MonthRun { first, last }, days }
        if not least.fits(pattern) { continue }
        var outline = least
        for _, each in kinds {
          if each.fits(pattern) { outline = outline.joined(each) }
        }

        if outline.span == all_time { found.add(outline) }
      }
    }
  }

  found
}

// Returns the runs with the marks of the nested alternatives, or none if they leave out every copy
// of a scattered one.
internal fn Nesting.completed(self, runs: [Run]) -> List<Run>? {
  for outline, copies in @scattered {
    if not copies.any(at => runs.any(run => keeps(run, at, outline))) { return none }
  }

  // Those with the fewest choices go first, so that the others can share their runs.
  places = List.filled_by(runs.size, at => at)
  choices = @loose_marks.map(loose => {
    (places.filter(at => runs[at].offer.cover.fits(loose.outline)), loose.marks)
  })

  var marked = copy runs
  for (covering, marks) in choices.sorted_by(((covering, _)) => covering.size) {
    for mark in marks {
      if covering.any(at => marked[at].marks.has(mark)) { continue }
      at = covering.min_by(at => runs[at].offer.size) else panic("what it lies within is kept")
      marked[at].marks.edit_value(all => all.extend([mark]))
    }
  }

  marked
}

fn keeps(run: Run, at: Int, outline: Outline) -> Bool {
  run.start <= at < run.end and run.offer.cover.fits(outline)
}
