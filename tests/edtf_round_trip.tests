// What's written, checked day by day against its description once it's been read back.
import circa {
  Date, Day, Doubt, Field, Style, Vocabulary, read_edtf, write_edtf, write_edtf_period,
}
import ./helpers/common { has_day, thirds }
import ./helpers/from_edtf { date_of }
import ./helpers/grid { Grid }
import ./helpers/samples { Piece, Sample, World, crowded_pieces, dialect, real_day }
import ./models/reader { Ymd }

// What's written has to read back with no words defined.
fn read_back(text: Str) -> Date { date_of(text, Vocabulary.new()) }

fn days_of(world: World) -> List<Day> { world.days().filter_map(day => real_day(day)) }

fn check_date(date: Date, world: World) {
  writing = write_edtf(date)
  back = read_back(writing.text)
  expect back == writing.admitted and write_edtf(back).text == writing.text
  for day in days_of(world) {
    (is_allowed, is_admitted) = (date.allows(day), back.allows(day))
    expect is_admitted or not is_allowed
    expect has_day(writing.extra, day) == (is_admitted and not is_allowed)
  }
}

fn check_sample(sample: Sample) {
  check_date(sample.date, sample.world)
  writing = write_edtf(sample.date)

  // No sample spans 200 years, so only one with an open end and a month or a day can be widened.
  is_widened = sample.pieces.any(piece => {
    piece.bounds is not (:at(_) | :between(..) | :open) and (piece.month else piece.day) is not none
  })

  expect is_widened or writing.extra is none

  back = read_back(writing.text)
  for day in days_of(sample.world) {
    if day.day > 5 and day.day < 28 { continue }
    for field in Field.all {
      for doubt in [Doubt.uncertain, :approximate] {
        is_given = sample.date.is_marked(day, doubt, field)
          or (doubt == :uncertain and sample.date.is_marked(day, :inferred, field))
        is_read = back.is_marked(day, doubt, field)
        expect if is_widened { is_read or not is_given } else { is_read == is_given }
      }
    }
  }
}

test "a date reads back with its days and doubts, and just the extra time that's reported" (
  pieces: List<Piece>,
  world: World,
) {
  check_sample(Sample.of(pieces, world) else return)
}

test "and so do crowded ones, and the admitted and extra dates of their answers" {
  set_time_limit(120s)
  var grid = Grid.new()
  count = grid.each([1, 2, 3, 4])
  world = grid.each(World.all)
  language = dialect(grid.each([true, false]))
  seed = grid.seeds(3)

  sample = Sample.of(crowded_pieces(count, seed), world) else return
  check_sample(sample)
  wording = Style { words: language.vocabulary() }.describe(sample.date)
  check_date(wording.admitted, sample.world)
  for extra in [wording.extra, write_edtf(sample.date).extra] {
    if extra is some(date) { check_date(date, sample.world) }
  }
}

fn may_start(start: Date, end: Date, day: Day) -> Bool {
  start.allows(day) and not (end.latest() is some(last) and ymd(last) < ymd(day))
}

fn may_end(start: Date, end: Date, day: Day) -> Bool {
  end.allows(day) and not (start.earliest() is some(first) and ymd(day) < ymd(first))
}

fn ymd(day: Day) -> Ymd { Ymd { year: day.year, month: day.month, day: day.day } }

test "a period is refused just when its wording is, and otherwise reads back end by end" (
  starts: [Piece; 2],
  ends: [Piece; 2],
  world: World,
) {
  start = Sample.of(starts, world)?.date else return
  end = Sample.of(ends, world)?.date else return
  text = "{write_edtf(start).text}/{write_edtf(end).text}"
  _ = thirds.describe_period(start, end) catch _ {
    expect write_edtf_period(start, end) fails :contradiction
    expect read_edtf(text, Vocabulary.new()) fails _
    return
  }

  writing = write_edtf_period(start, end)
  (from, to) = (writing.start.admitted, writing.end.admitted)
  expect writing.text == text and read_edtf(text, Vocabulary.new()) == :period(from, to)
  for day in days_of(world) {
    expect has_day(writing.start.extra, day)
      == (may_start(from, to, day) and not may_start(start, end, day))
    expect has_day(writing.end.extra, day)
      == (may_end(from, to, day) and not may_end(start, end, day))
  }
}

// The year, month and day forms of a day, coarsest first.
fn forms_of(day: Day) -> List<Text> {
  year = "{if day.year < 0 { "-" } else { "" }}{day.year.abs().zero_pad(4)}"
  month = "{year}-{day.month.zero_pad(2)}"
  [year, month, "{month}-{day.day.zero_pad(2)}"]
}

// Tries every plain form around the first day, and then every range. Returns none if none fits.
fn text_by_search(days: [Day]) -> Text? {
  (first, last) = (days[0], days[days.size - 1])
  (year, month, day) = (forms_of(first)[0], first.month.zero_pad(2), first.day.zero_pad(2))
  var texts = List<Text>()
  for unknown in 0..=3 {
    for fields in ["", "-{month}", "-XX-{day}", "-{month}-{day}"] {
      texts.push("{year[..year.size - unknown]}{"X".repeat(unknown)}{fields}")
    }
  }

  for from in forms_of(first) {
    for to in forms_of(last) { texts.push("[{from}..{to}]") }
  }

  var fitting = List<Text>()
  for text in texts {
    date = read_back(text)
    if date.day_count() == days.size and days.all(each => date.allows(each)) { fitting.push(text) }
  }

  fitting.min_by(text => (text.contains(".."), text.size))
}

fn check_form(piece: Piece, world: World) {
  date = Sample.of([Piece { ..piece, mark: none }], world)?.date else return
  if date.day_count() is none { return }
  text = write_edtf(date).text
  match text_by_search(days_of(world).filter(day => date.allows(day))) {
    some(shortest) => expect text == shortest
    none => expect text.contains(",")
  }
}

test "an alternative gets the shortest form that a search finds, or is listed if there's none" (
  piece: Piece,
  world: World,
) {
  check_form(piece, world)
}

test "and so do those that fill a decade, or nearly" {
  (first, last) = each((-10, -1), (-9, 0), (0, 9), (1, 9), (0, 10), (4, 8))
  (month, day) = each((none, none), (3, none), (none, 31), (2, 29))
  check_form(Piece { ..Piece.between_offsets(first, last), month, day }, each(World.all))
}
