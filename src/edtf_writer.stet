// Writes dates as EDTF text. Each entry is read back by the real reader, and a proved check decides
// whether it's used.
import ./calendar { Day, dawn, dusk, max_year }
import ./date { Alternative, Date, DateError, Doubt, Field, Mark, is_in }
import ./edtf_reader
import ./name
import ./outline { Outline }
import ./period_end { can_end, can_start, since, until }
import ./style { EndWording }
import ./vocabulary { Vocabulary }
import ./window { Range, Window, all_days, all_months, all_time, any_has, only }

// An alternative whose first and last years are further apart is widened, and not listed out.
const max_years_apart = 200

pub data Writing {
  text: Text,

  // Every day that the text admits, with the marks of doubt that it gives them.
  admitted: Date,

  // The days that the text admits and the description doesn't, or none if the text is exact.
  extra: Date?,
}

pub fn write_date(date: Date) -> Writing {
  claim keeps(result.admitted, date)
  claim every day: Day {
    is_in(result.extra, day) == (result.admitted.allows(day) and not date.allows(day))
  }

  (unsorted, widened) = entries_for(date)
  prove every day: Day, doubt: Doubt, field: Field {
    if date.is_marked(day, doubt, field) { marks_day(unsorted, day, as_written(doubt), field) }
  }

  entries = in_date_order(unsorted)
  list = entries.map(entry => entry.text).join(",")
  Writing {
    text: if entries.size == 1 and not list.contains("..") { list } else { "[{list}]" },
    admitted: admitted_by(entries),
    extra: Date.of_extra_time(window.subtract(widened, date.windows())),
  }
}

// Every day of the date is admitted, with its doubts. Inferred ones are uncertain.
pub spec fn keeps(admitted: Date, date: Date) -> Bool {
  every day: Day {
    if date.allows(day) { admitted.allows(day) }
  }
    and every day: Day, doubt: Doubt, field: Field {
      if date.is_marked(day, doubt, field) {
        admitted.is_marked(day, if doubt == :inferred { :uncertain } else { doubt }, field)
      }
    }
}

pub data PeriodWriting { text: Text, start: EndWording, end: EndWording }

pub fn write_period(start: Date, end: Date) -> PeriodWriting fails DateError {
  claim every first: Day, last: Day {
    if style.is_period(start, end, first, last) { succeeds }
  }

  claim if style.is_before(end.latest(), start.earliest()) { fails }
  claim if succeeds {
    keeps(result.start.admitted, start) and keeps(result.end.admitted, end)
  }

  // An end's extra time is where the text lets it fall and the description doesn't.
  claim if succeeds {
    every day: Day {
      is_in(result.start.extra, day)
        == (can_start(result.start.admitted, result.end.admitted, day)
          and not can_start(start, end, day))
    }
  }

  claim if succeeds {
    every day: Day {
      is_in(result.end.extra, day)
        == (can_end(result.start.admitted, result.end.admitted, day)
          and not can_end(start, end, day))
    }
  }

  style.check_period(start, end)
  (from, to) = (write_date(start), write_date(end))
  PeriodWriting {
    text: "{from.text}/{to.text}",
    start: from.as_end(start, possible: until(end), allowed: until(to.admitted)),
    end: to.as_end(end, possible: since(start), allowed: since(from.admitted)),
  }
}

// The other end keeps this one to the possible days as it was given, and to the allowed days as
// it's written. Those differ only if it was left open, as `readable` does.
fn Writing.as_end(self, given: Date, possible: Range, allowed: Range) -> EndWording {
  ruled_out = window.subtract(given.windows(), [Window { span: possible }])
  unwanted = (@extra?.windows() else []) + ruled_out
  extra = window.trim_all(unwanted.map(days => days.overlap(Window { span: allowed })))
  EndWording { text: @text, admitted: @admitted, extra: Date.of_extra_time(extra) }
}

// A plain form or a range, and what it's read as.
data Entry { text: Text, days: Date }

fn Entry.new(take text: Text) -> Entry {
  reading = edtf_reader.read_text("[{text}]", Vocabulary.new()) catch _ {
    panic("an entry was written that can't be read")
  }

  :date(days) = reading else panic("a text in brackets is a date")
  Entry { text, days }
}

spec fn admits(entries: [Entry], day: Day) -> Bool { entries.any(each => each.days.allows(day)) }

spec fn marks_day(entries: [Entry], day: Day, doubt: Doubt, field: Field) -> Bool {
  entries.any(each => each.days.is_marked(day, doubt, field))
}

spec fn keeps_alternative(entries: [Entry], alternative: Alternative) -> Bool {
  every day: Day {
    if alternative.window.has(day) { admits(entries, day) }
  }
    and every day: Day, mark: Mark {
      if alternative.window.has(day) and alternative.marks.has(mark) {
        marks_day(entries, day, as_written(mark.doubt), mark.field)
      }
    }
}

fn admitted_by(entries: [Entry]) -> Date {
  claim every day: Day { result.allows(day) == admits(entries, day) }
  claim every day: Day, doubt: Doubt, field: Field {
    result.is_marked(day, doubt, field) == marks_day(entries, day, doubt, field)
  }

  Date.one_of(entries.map(entry => entry.days)) catch _ { panic("an alternative has an entry") }
}

// Ties go by the text, so that repeats come together and the order of the description is ignored.
fn in_date_order(take entries: List<Entry>) -> List<Entry> {
  claim every day: Day { admits(result, day) == admits(old entries, day) }
  claim every day: Day, doubt: Doubt, field: Field {
    marks_day(result, day, doubt, field) == marks_day(old entries, day, doubt, field)
  }

  entries.sort_by(entry => (entry.days.alternatives[0].window.date_order(), entry.text[..]))
  entries.dedup()
  prove every each in old entries { entries.has(each) }
  prove every each in old entries {
    every day: Day, doubt: Doubt, field: Field {
      if each.days.is_marked(day, doubt, field) { marks_day(entries, day, doubt, field) }
    }
  } by {
    a_repeat_has_the_same_marks(entries, each)
  }

  entries
}

proof fn a_repeat_has_the_same_marks(entries: [Entry], repeat: Entry) {
  require entries.has(repeat)

  claim every day: Day, doubt: Doubt, field: Field {
    if repeat.days.is_marked(day, doubt, field) { marks_day(entries, day, doubt, field) }
  }
}

// Also returns the days of the entries that were widened, since only those can be extra.
fn entries_for(date: Date) -> (List<Entry>, List<Window>) {
  claim every each in date.alternatives { keeps_alternative(result.0, each) }
  claim every day: Day {
    if not date.allows(day) { admits(result.0, day) == any_has(result.1, day) }
  }

  var entries = List<Entry>(), widened = List<Window>()
  for each in date.alternatives {
    (mine, is_exact) = checked_entries(each)

    // These are kept from overlapping, so that a day doesn't have to be cut out of many of them.
    if not is_exact {
      widened += window.subtract(admitted_by(mine).windows(), widened)
    }

    entries += mine
  }

  (entries, widened)
}

// Also returns whether the entries add no day to the alternative.
fn checked_entries(alternative: Alternative) -> (List<Entry>, Bool) {
  proved require alternative.window.is_trimmed()
  claim keeps_alternative(result.0, alternative)
  claim every day: Day {
    if result.1 and admits(result.0, day) { alternative.window.has(day) }
  }

  marks = Set.of(alternative.marks.map(mark => Mark { ..mark, doubt: as_written(mark.doubt) }))
  given = Date.of_alternatives([Alternative { ..alternative, marks }])

  // Without this step, the proof takes a long search.
  prove every day: Day, mark: Mark {
    if alternative.window.has(day) and alternative.marks.has(mark) {
      given.is_marked(day, as_written(mark.doubt), mark.field)
    }
  }

  entries = texts_for(readable(alternative.window), marks).map(text => Entry(text))
  admitted = admitted_by(entries)
  if not admitted.has_all(given) { panic("a text lost a day or a doubt") }
  (entries, admitted.without(given) is none)
}

// EDTF has no mark for inferred.
fn as_written(doubt: Doubt) -> Doubt {
  if doubt == :inferred { :uncertain } else { doubt }
}

// A bound or an answer can reach past the years that the reader takes. All that can be said of that
// time is that it's before or after them, so the window gets an open end there.
fn readable(days: Window) -> Window {
  years = name.years_span(-max_year, max_year)
  Range { first, last } = days.span
  if (first == dawn or years.has(first)) and (last == dusk or years.has(last)) { return days }
  span = Range {
    first: if first < years.first { dawn } else { min(first, years.last + 1) },
    last: if last > years.last { dusk } else { max(last, years.first - 1) },
  }

  Window { span }
}

// The window has to be trimmed.
fn texts_for(days: Window, marks: Set<Mark>) -> List<Text> {
  if plain_form(days) is some(form) { return [form.text(marks)] }
  is_unbroken = days.count() == Window { span: days.span }.count()
  if is_unbroken or is_too_long_to_list(days.span) { return [range_text(days, marks)] }

  // allow(may-not-terminate): each cut is finer than the last, and a day's piece is a plain form.
  window.trim_all(slices(days).map(slice => days.overlap(slice)))
    .flat_map(piece => texts_for(piece, marks))
}

// With no year at all, a list needs only months and days.
fn is_too_long_to_list(span: Range) -> Bool {
  if span.first == dawn or span.last == dusk { return span != all_time }
  calendar.year_at(span.last) - calendar.year_at(span.first) > max_years_apart
}

// Where to cut a window that's listed out: into years, and then months. A month of a known year is
// unbroken, so only a window with no year is cut into days.
fn slices(days: Window) -> List<Window> {
  has_no_year = days.span == all_time
  if has_no_year and (days.months == all_months or days.months.is_single()) {
    return List.filled_by(31, at => Window { days: only(at + 1) })
  }

  (first, last) = (calendar.year_at(days.span.first), calendar.year_at(days.span.last))
  if has_no_year or first == last {
    return List.filled_by(12, at => Window { months: only(at + 1) })
  }

  List.filled_by(last - first + 1, at => Window { span: name.years_span(first + at, first + at) })
}

// A plain form. A month or a day that's none isn't known.
data Form { year: Text, month: Int? = none, day: Int? = none }

// Only one form can have just these days: the smallest that has them all.
fn plain_form(days: Window) -> Form? {
  (year, span) = try years_around(days.span)
  outline = Outline.of(days)
  (month, day) = (outline.only_month(), outline.only_day())
  smallest = Window {
    span,
    months: month.map(only) else all_months,
    days: day.map(only) else all_days,
  }

  if smallest.count() == days.count() { Form { year, month, day } } else { none }
}

// The year with the fewest Xs that has all of the span, and all the time that it stands for.
fn years_around(span: Range) -> (Text, Range)? {
  if span == all_time { return ("XXXX", all_time) }
  if span.first == dawn or span.last == dusk { return none }
  (first, last) = (calendar.year_at(span.first), calendar.year_at(span.last))
  if first == last { return (year_text(first), name.years_span(first, last)) }

  for unknown in 1..=3 {
    size = 10.pow(unknown)
    lowest = if first < 0 { -(-first / size * size + size - 1) } else { first / size * size }
    if last < lowest + size and -9999 <= lowest <= 9999 {
      text = year_text(lowest)
      known = text[..text.size - unknown]
      return (known + "X".repeat(unknown), name.years_span(lowest, lowest + size - 1))
    }
  }

  none
}

fn year_text(year: Int) -> Text {
  if year.abs() > 9999 { return "Y{year}" }
  "{if year < 0 { "-" } else { "" }}{year.abs().zero_pad(4)}"
}

// From the window's first day to its last.
fn range_text(days: Window, marks: Set<Mark>) -> Text {
  outline = Outline.of(days)
  first = outline.first_day().map(day => limit(day, day.day == 1, 1).text(marks))
  last = outline.last_day().map(day => {
    limit(day, day.day == calendar.month_length(day.year, day.month), 12).text(marks)
  })

  "{first else ""}..{last else ""}"
}

// A limit leaves off a day that's at the edge of its month, and then a month at that of its year.
fn limit(day: Day, is_edge_day: Bool, edge_month: Int) -> Form {
  Form {
    year: year_text(day.year),
    month: if is_edge_day and day.month == edge_month { none } else { day.month },
    day: if is_edge_day { none } else { day.day },
  }
}

fn Form.text(self, marks: Set<Mark>) -> Text {
  (month_sign, day_sign) = (sign_on(:month, marks), sign_on(:day, marks))
  has_day = @day is not none or day_sign != ""
  has_month = has_day or @month is not none or month_sign != ""

  var text = "{sign_on(:year, marks)}{@year}"
  if has_month { text.add("-{month_sign}{two_digits(@month)}") }
  if has_day { text.add("-{day_sign}{two_digits(@day)}") }
  text + sign_on(:whole, marks)
}

fn two_digits(number: Int?) -> Text { number?.zero_pad(2) else "XX" }

fn sign_on(field: Field, marks: Set<Mark>) -> Text {
  sign(marks.has(Mark { doubt: :uncertain, field }), marks.has(Mark { doubt: :approximate, field }))
}

table sign(is_uncertain: Bool, is_approximate: Bool) -> Str {
  false | false => ""
  true  | false => "?"
  false | true  => "~"
  true  | true  => "%"
}
