// Shares out names among runs, taking a phrase's cost to be the sum of its runs' costs.
import ./run { Cost, Run }

// A way to word the first so many alternatives. Only the plan for none of them has no last run.
data Plan { cost: Cost, last: Run? }

// rows[n][names] is the cheapest plan for the first n alternatives that uses at most so many names.
// A row stops where more names would be of no use.
internal type Plans { rows: List<List<Plan?>> }

internal fn Plans.new() -> Plans { Plans { rows: [[Plan { cost: Cost {}, last: none }]] } }

// Adds the row for the next alternative, given the runs that end with it.
internal fn Plans.add_row(edit self, runs: [Run], max_names: Int, days_of: fn(Run) -> Int) {
  var row: List<Plan?> = [none]
  for run in runs {
    added = run.cost(days_of(run))
    earlier = @rows[run.start].first_items(max_names - added.names + 1)
    row.grow_to(earlier.size + added.names, none)
    for names, plan in earlier {
      cost = (plan?.cost else continue).plus(added)
      if is_cheaper(cost, row[names + added.names]) {
        row[names + added.names] = Plan { cost, last: run }
      }
    }
  }

  var useful = 1
  for names in 1..row.size {
    if row[names] is some(plan) and is_cheaper(plan.cost, row[names - 1]) {
      useful = names + 1
    } else {
      row[names] = row[names - 1]
    }
  }

  row.truncate(useful)
  @rows.push(row)
}

fn is_cheaper(cost: Cost, rival: Plan?) -> Bool { not (rival is some(plan) and plan.cost <= cost) }

fn Plans.cheapest(self, end: Int, names: Int) -> read Plan? {
  if names < 0 { none } else { @rows[end][min(names, @rows[end].size - 1)] }
}

// Returns none if so few names can't word the alternatives up to end.
internal fn Plans.cost(self, end: Int, names: Int) -> Cost? { @cheapest(end, names)?.cost }

// The runs of the cheapest plan for all the alternatives, last first.
internal fn Plans.runs(self, max_names: Int) -> List<Run> {
  var runs = List<Run>(), end = @rows.size - 1, names = max_names
  while end > 0 {
    decreases end

    run = @cheapest(end, names)?.last else panic("a plan extends one that was kept")
    names -= run.names()
    end -= run.end - run.start
    runs.push(run)
  }

  runs
}
