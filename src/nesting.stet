// An alternative is nested if its days all lie within another's. A run may leave it out, since the
// other's name covers it anyway. Leaving them all out isn't always tightest, though: one that takes
// a run beyond the reach of every name lets the run be given by its bounds.
part of run

// The marks of a nested alternative, which can go on any run that covers it.
data LooseMarks { outline: Outline, marks: Set<Mark> }

data Nesting {
  loose_marks: List<LooseMarks> = [],

  // The places of copies that lie only within each other, and have something else between them, as
  // two Januaries can have the 1st of any month. Any of them may be the one that's kept.
  scattered: Map<Outline, List<Int>> = Map(),

  // Whether to offer covers that save no days, but could take a doubt from a wider name.
  is_for_doubts: Bool = false,
}

// Each nested alternative could give a run other bounds. All but the tightest only serve to break
// ties over doubts, so no more than this many are tried.
const max_for_doubts = 8

// Lets runs leave nested alternatives out, or returns false if there aren't any.
internal fn Lineup.find_nesting(edit self) -> Bool {
  var nesting = Nesting {}, is_any_nested = false
  for at, outline in @outlines {
    containers = @outlines.count(other => other.has_all(outline))
    if containers == 1 { continue }

    is_any_nested = true
    marks = replace(edit @alternatives[at].marks, Set())
    if not marks.is_empty() { nesting.loose_marks.push(LooseMarks { outline, marks }) }

    // Of copies that are side by side, the first stands for the rest.
    @is_optional[at] = true
    if @outlines.get(at - 1) != outline
        and @outlines.count(other => other == outline) == containers {
      nesting.scattered.get_or_insert(outline, []).push(at)
    }
  }

  for _, copies in nesting.scattered {
    if copies is [at] { @is_optional[at] = false }
  }

  nesting.scattered.retain((_, copies) => copies.size > 1)
  if is_any_nested { @nesting = nesting }
  is_any_nested
}

internal fn Lineup.has_nesting(self) -> Bool { @nesting is not none }

// Returns false if no nested alternative has a doubt.
internal fn Lineup.offer_covers_for_doubts(edit self) -> Bool {
  edit nesting = @nesting else return false
  nesting.is_for_doubts = not nesting.loose_marks.is_empty()
  nesting.is_for_doubts
}

// The covers for a run that has the needed days, and may keep any of the optional alternatives. It
// keeps the one at its start, since the run before could have left that out. The first run needn't.
// This also drops the optional ones that can make no difference to a longer run.
fn Lineup.nested_covers(
  self,
  start: Int,
  needed: Outline?,
  edit optional: List<Outline>,
) -> List<Cover> {
  nesting = @nesting else panic("only a nested alternative is optional")
  wants_all = nesting.is_for_doubts or optional.any(each => nesting.scattered.has(each))
  if needed is none and not wants_all { return [] }
  if needed is some(days) { optional.retain(each => not days.has_all(each)) }
  optional.sort_by(each => (each.span.last, each.span.first, each.months, each.days))
  optional.dedup()

  first = @outlines[start]
  least: List<Outline> = match needed {
    some(days) => [if start > 0 { days.joined(first) } else { days }]
    none if start > 0 => [first]
    none => {
      leading = optional.filter(each => each.span.first == first.span.first)
      leading.filter(each => nesting.scattered.has(each)) + leading.first_items(max_for_doubts)
    }
  }

  var covers = List<Cover>()
  for outline in least {
    for cover in take covers_keeping_any(outline, optional, @words) { covers.push_unique(cover) }
  }

  if needed is some(days) and not wants_all {
    tightest = useful_covers(days, @words, true)
    covers.retain(cover => not tightest.any(each => each.can_replace(cover)))
    if start == 0 or not @is_optional[start] { return tightest + covers }
  }

  covers
}

// The useful covers of the outline, and of it together with any of the optional ones, which are in
// order of their last days and start no earlier. A cover may as well keep all of them that fit it,
// so it's enough to take in those that fit each pattern, one by one.
fn covers_keeping_any(least: Outline, optional: [Outline], words: Vocabulary) -> List<Cover> {
  tightest = useful_covers(least, words, true)
  if optional.all(each => least.has_all(each)) { return tightest }

  var found = copy tightest
  for pattern in cover.patterns_for(least, words) {
    var outline = least, covers = copy tightest, widened = 0
    for each in optional {
      if not each.fits(pattern) { continue }
      outline = outline.joined(each)
      if covers.all(cover => cover.fits(outline)) { continue }
      if covers[0].stretches[0] is :bounds(..) { widened += 1 }
      if widened > max_for_doubts { break }
      covers = useful_covers(outline, words, true)
      found.extend(covers)
    }
  }

  for outline in endless_outlines(least, optional) {
    found.append(useful_covers(outline, words, true))
  }

  found
}

// A run with no limit on either side can be given as a run of months, which is no pattern of the
// least outline if that has a limit or fits a season. This keeps all that fit each run of months.
fn endless_outlines(least: Outline, optional: [Outline]) -> Set<Outline> {
  var found = Set<Outline>()
  is_endless = least.span.last == dusk or optional.any(each => each.span.last == dusk)
  if least.span.first > dawn or not is_endless { return found }

  // Those with the same months and days fit the same patterns, so each kind is tried just once.
  var kinds = Map<(u32, u32), Outline>()
  for each in optional {
    edit kind = kinds.get_or_insert((each.months, each.days), each)
    kind = kind.joined(each)
  }

  var day_choices: List<Range> = [window.all_days]
  if least.only_day() is some(day) { day_choices.push(only(day)) }
  for first in 1..=12 {
    for last in 1..=12 {
      for days in day_choices {
        pattern = Pattern { months: MonthRun { first, last }, days }
        if not least.fits(pattern) { continue }
        var outline = least
        for _, each in kinds {
          if each.fits(pattern) { outline = outline.joined(each) }
        }

        if outline.span == all_time { found.add(outline) }
      }
    }
  }

  found
}

// Returns the runs with the marks of the nested alternatives, or none if they leave out every copy
// of a scattered one.
internal fn Lineup.completed(self, runs: [Run]) -> List<Run>? {
  var marked = copy runs
  nesting = @nesting else return marked
  for outline, copies in nesting.scattered {
    if not copies.any(at => runs.any(run => run.keeps(at, outline))) { return none }
  }

  // Those with the fewest choices go first, so that the others can share their runs.
  places = List.filled_by(runs.size, at => at)
  choices = nesting.loose_marks.map(loose => {
    (places.filter(at => runs[at].offer.cover.fits(loose.outline)), loose.marks)
  })

  for (covering, marks) in choices.sorted_by(((covering, _)) => covering.size) {
    for mark in marks {
      if covering.any(at => marked[at].marks.has(mark)) { continue }
      at = covering.min_by(at => runs[at].offer.size) else panic("what it lies within is kept")
      marked[at].marks.edit_value(all => all.extend([mark]))
    }
  }

  marked
}

fn Run.keeps(self, at: Int, outline: Outline) -> Bool {
  @start <= at < @end and @offer.cover.fits(outline)
}
