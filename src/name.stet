// Stretches of time that have a name, such as March 1923, winter 1923-24 or the late 1920s.
import ./calendar { Day, position_of }
import ./month_run { MonthRun }
import ./vocabulary { Definition, Vocabulary }
import ./window { Range }

// What a name is made of, with nothing finer left over. The finest comes first.
internal type Grain = days | months | years

internal table Kind | grain: Grain {
  day               | :days
  month             | :months
  year              | :years
  decade            | :years
  century           | :years
  part_of_month     | :days
  part_of_year      | :months
  season            | :months
  part_of_decade    | :years
  part_of_century   | :years
}

internal type Era = bc | ad

// The piece of the calendar that a name is, or is a part of.
internal type Unit =
  | day(Day)
  | month(Int, Int)  // The year, and then the month.
  | year(Int)
  | turn_of_year(Int)  // This year and the next.
  | decade(Era, Int)   // The lowest year in it, such as 1920.
  | century(Era, Int)  // Its ordinal, such as 20.

// The word is the caller's, and is there only if the name is a part of its unit.
internal data Name { kind: Kind, unit: Unit, word: Text? = none, span: Range }

internal fn Name.starts_bc(self) -> Bool { @span.first < position_of(1, 1, 1) }

// Every name that includes the day. The ones that need no word come first.
internal fn names_around(day: Day, words: Vocabulary) -> List<Name> {
  decade = decade_of(day.year)
  century = century_of(day.year, words)
  var names: List<Name> = [day_name(day), month_name(day), year_name(day)]
  if decade is some(years) { names.push(years.whole(:decade)) }
  names.push(century.whole(:century))

  for Definition { word, meaning } in words.definitions {
    match meaning {
      :part_of_month(days) => names.push(part_of_month(day, word, days))
      :part_of_year(run) => names.push(months_from(day.year, :part_of_year, word, run))
      :season(run) => {
        year = if day.month < run.first { day.year - 1 } else { day.year }
        names.push(months_from(year, :season, word, run))
      }
      :part_of_decade(range) => if decade is some(years) {
        names.push(years.part(:part_of_decade, word, range.first, range.last))
      }
      :part_of_century(range) => {
        names.push(century.part(:part_of_century, word, range.first - 1, range.last - 1))
      }
    }
  }

  names.retain(name => name.span.has(day.position()))
  names
}

internal fn day_name(day: Day) -> Name {
  Name { kind: :day, unit: :day(day), span: window.only(day.position()) }
}

internal fn month_name(day: Day) -> Name {
  Name { kind: :month, unit: :month(day.year, day.month), span: days_span(day, window.all_days) }
}

internal fn year_name(day: Day) -> Name {
  Name { kind: :year, unit: :year(day.year), span: years_span(day.year, day.year) }
}

fn part_of_month(day: Day, word: Str, days: Range) -> Name {
  Name { ..month_name(day), kind: :part_of_month, word, span: days_span(day, days) }
}

fn months_from(year: Int, kind: Kind, word: Str, run: MonthRun) -> Name {
  Name {
    kind,
    unit: if run.is_over_new_year() { :turn_of_year(year) } else { :year(year) },
    word,
    span: Range {
      first: position_of(year, run.first, 1),
      last: position_of(run.last_year(year), run.last, 31),
    },
  }
}

fn days_span(day: Day, days: Range) -> Range {
  Range {
    first: position_of(day.year, day.month, days.first),
    last: position_of(day.year, day.month, days.last),
  }
}

internal fn years_span(first: Int, last: Int) -> Range {
  Range { first: position_of(first, 1, 1), last: position_of(last, 12, 31) }
}

// From the start of the span's first year to the end of its last. An open end stays open, since
// dawn starts a year and dusk ends one.
internal fn whole_years(span: Range) -> Range {
  years_span(calendar.year_at(span.first), calendar.year_at(span.last))
}

// The year as people write it, since there's no year 0 between 1 BC and AD 1.
internal fn written_year(year: Int) -> (Era, Int) {
  if year >= 1 { (:ad, year) } else { (:bc, 1 - year) }
}

// A decade or a century: size years of an era, whose lowest written number is lowest.
type Years { unit: Unit, era: Era, lowest: Int, size: Int }

// The years 1 to 9 have no name that readers know.
fn decade_of(year: Int) -> Years? {
  (era, number) = written_year(year)
  lowest = number / 10 * 10
  if lowest == 0 { none } else { Years { unit: :decade(era, lowest), era, lowest, size: 10 } }
}

fn century_of(year: Int, words: Vocabulary) -> Years {
  (era, number) = written_year(year)
  offset = match words.century_start {
    :year_01 => 1
    :year_00 => 0
  }

  earlier = (number - offset) / 100
  Years { unit: :century(era, earlier + 1), era, lowest: earlier * 100 + offset, size: 100 }
}

fn Years.whole(self, kind: Kind) -> Name { Name { kind, unit: @unit, span: @span(0, @size - 1) } }

fn Years.part(self, kind: Kind, word: Str, first: Int, last: Int) -> Name {
  Name { kind, unit: @unit, word, span: @span(first, last) }
}

// Counts from 0, in the order that the years passed. If centuries start in 00, the first one of
// each era is a year short, and mustn't borrow that year from the other era.
fn Years.span(self, first: Int, last: Int) -> Range {
  match @era {
    :ad => years_span(max(@lowest + first, 1), @lowest + last)
    :bc => {
      start = 1 - (@lowest + @size - 1)
      years_span(start + first, min(start + last, 0))
    }
  }
}
