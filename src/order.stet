// The order of the keys that callers get, whatever style each is worded in.
part of style

pub spec fn is_before(a: Day?, b: Day?) -> Bool {
  a is some(first) and b is some(second) and first.position() < second.position()
}

// Whether a period goes ahead of what can't start before the given day. It does if it's certainly
// over by then, or has certainly started, or has an earliest day that's earlier.
spec fn goes_ahead(start: Date, end: Date, day: Day?) -> Bool {
  is_before(end.latest(), day) or is_before(start.latest(), day) or is_before(start.earliest(), day)
}

pub proof fn a_date_sorts_before_a_later_date(styles: (Style, Style), a: Date, b: Date) {
  require goes_ahead(a, a, b.earliest())

  claim if styles.0.describe(a) returns earlier {
    if styles.1.describe(b) returns later { earlier.key < later.key }
  }
}

pub proof fn a_date_sorts_before_a_later_period(
  styles: (Style, Style),
  a: Date,
  start: Date,
  end: Date,
) {
  require goes_ahead(a, a, start.earliest())

  claim if styles.0.describe(a) returns earlier {
    if styles.1.describe_period(start, end) returns later { earlier.key < later.key }
  }
}

pub proof fn a_period_sorts_before_a_later_date(
  styles: (Style, Style),
  start: Date,
  end: Date,
  b: Date,
) {
  require goes_ahead(start, end, b.earliest())

  claim if styles.0.describe_period(start, end) returns earlier {
    if styles.1.describe(b) returns later { earlier.key < later.key }
  }
}

pub proof fn a_period_sorts_before_a_later_period(
  styles: (Style, Style),
  a: (Date, Date),
  b: (Date, Date),
) {
  require goes_ahead(a.0, a.1, b.0.earliest())

  claim if styles.0.describe_period(a.0, a.1) returns earlier {
    if styles.1.describe_period(b.0, b.1) returns later { earlier.key < later.key }
  }
}
