// Shares out a limited number of names among a date's alternatives. In date order, it splits them
// into the runs whose covers admit the fewest days, so 1921, 1923 or 1987 with two names becomes
// "the early 1920s, or sometime in 1987".
import ./cover { Cover, tightest_covers }
import ./date { Alternative, Date }
import ./outline { Outline }
import ./term { Term }
import ./vocabulary { Vocabulary }

// The fields are in order of importance. Counting the doubted days keeps a doubt from spreading to
// a sure alternative where that gains nothing.
data Cost {
  days: Int = 0,
  doubted_days: Int = 0,
  patterns: Int = 0,
  names: Int = 0,
  covers: Int = 0,
}

Cost is Ordered

fn Cost.plus(self, cover: Cover, is_doubted: Bool) -> Cost {
  Cost {
    days: @days + cover.size,
    doubted_days: @doubted_days + if is_doubted { cover.size } else { 0 },
    patterns: @patterns + if cover.pattern.is_plain() { 0 } else { 1 },
    names: @names + cover.stretches.size,
    covers: @covers + 1,
  }
}

// The best way found to word the first so many alternatives. Its cover is for the last `length`.
data Plan { cost: Cost, length: Int, cover: Cover } where length >= 1

internal fn conventional_terms(date: Date, words: Vocabulary, max_names: Int) -> List<Term> {
  alternatives = in_date_order(date.alternatives)
  outlines = alternatives.map(each => Outline.of(each.window))
  count = alternatives.size

  // plans[n] is for the first n alternatives, and is keyed by how many names a plan uses.
  var plans = List.filled(count + 1, Map<Int, Plan>())
  for start in 0..count {
    var costs: List<Cost> = if start == 0 {
      [Cost {}]
    } else {
      plans[start].map((_, plan) => plan.cost)
    }

    costs.retain(cost => cost.names < max_names)
    if costs.is_empty() { continue }

    // With one name left, the only run worth wording is the one that reaches the end.
    has_spare_names = costs.any(cost => cost.names + 1 < max_names)
    var outline = outlines[start], is_doubted = false, covers = List<Cover>()
    for end in start + 1..=count {
      outline = outline.joined(outlines[end - 1])
      is_doubted = is_doubted or not alternatives[end - 1].marks.is_empty()
      if end < count and not has_spare_names { continue }

      // What was tightest for a shorter run still is, if it covers this one.
      if covers.is_empty() or not covers.all(cover => cover.fits(outline)) {
        covers = tightest_covers(outline, words, max_names > 1)
      }

      for cover in covers {
        for so_far in costs {
          cost = so_far.plus(cover, is_doubted)
          if cost.names > max_names { continue }
          if plans[end].get(cost.names) is some(rival) and rival.cost <= cost { continue }
          plans[end][cost.names] = Plan { cost, length: end - start, cover }
        }
      }
    }
  }

  terms_of_best(plans, alternatives)
}

// Follows the best complete plan back to the start.
fn terms_of_best(plans: [Map<Int, Plan>], alternatives: [Alternative]) -> List<Term> {
  best = plans[alternatives.size].values().min_by(plan => plan.cost)
    else panic("one cover for all the alternatives is always a plan")

  var runs = List<List<Term>>(), end = alternatives.size, names = best.cost.names
  while end > 0 {
    decreases end

    plan = plans[end].get(names) else panic("a plan extends one that was kept")
    runs.push(plan.cover.terms(date.marks_of(alternatives[end - plan.length..end])))
    names -= plan.cover.stretches.size
    end -= plan.length
  }

  runs.reversed().flat_map(run => run)
}

// Alternatives with no year are ordered by their month and day.
internal fn in_date_order(alternatives: [Alternative]) -> List<Alternative> {
  alternatives.sorted_by(each => {
    window = each.window
    (window.span.first, window.span.last, window.months.first, window.days.first)
  })
}
