// Words a date. The search only proposes a phrase, and a proved check decides whether it's used.
part period, order

import ./calendar { Day }
import ./date { Date, DateError, Doubt, Field, is_in }
import ./english { PeriodTexts }
import ./exact
import ./key
import ./name
import ./pairing
import ./period_end { Basis, End, Side, can_end, can_start, keeps_marks, since, until }
import ./run { Scope }
import ./search { Searcher }
import ./term { Term }
import ./vocabulary { Vocabulary }
import ./window { Range, Window }

// A conventional phrase is short, and may admit extra days. An exact one is as long as it has to
// be.
pub type Mode = conventional | exact

pub type NameCount = Int where it >= 1

pub data Style {
  words: Vocabulary,
  mode: Mode = :conventional,

  // The most names that a conventional phrase may join with "or".
  max_names: NameCount = 2,

  // Words each alternative as the whole years from its first to its last. An exact phrase does so
  // only if that adds no time.
  years_only: Bool = false,
}

pub data Wording {
  text: Text,

  // Sorts dates and periods in order of time. It's the same in every style.
  key: Int,

  // Every day that the text admits, with the marks of doubt that it gives them.
  admitted: Date,

  // The days that the text admits and the description doesn't, or none if the text is exact.
  extra: Date?,

  // False if the search stopped early, so that another conventional phrase may add less time.
  is_surely_tightest: Bool,
}

pub fn Style.describe(self, date: Date) -> Wording {
  claim every day: Day {
    if date.allows(day) { result.admitted.allows(day) }
  }

  claim every day: Day, doubt: Doubt, field: Field {
    if date.is_marked(day, doubt, field) { result.admitted.is_marked(day, doubt, field) }
  }

  claim every day: Day {
    is_in(result.extra, day) == (result.admitted.allows(day) and not date.allows(day))
  }

  // With years only, a conventional phrase leaves out no part of a year that the date may be in.
  claim if @years_only and @mode == :conventional {
    every day: Day, other: Day {
      if date.allows(day) and other.year == day.year { result.admitted.allows(other) }
    }
  }

  claim if @mode == :exact { result.extra is none }
  claim if result.extra is none { result.is_surely_tightest }
  claim result.key == key.of_date(date)
  claim key.is_placed(result.key, date.span(), date.span())

  Phrase { terms, admitted, extra, is_surely_tightest } = if @years_only {
    @phrase_in_years(date)
  } else {
    @phrase_for(date)
  }

  text = english.phrase(terms, @words)
  Wording { text, key: key.of_date(date), admitted, extra, is_surely_tightest }
}

data Phrase { terms: List<Term>, admitted: Date, extra: Date?, is_surely_tightest: Bool }

fn Style.phrase_for(self, date: Date) -> Phrase {
  var searcher = Searcher(@words, @max_names)
  terms = searcher.terms(date, Scope {}) else panic("one cover for all the alternatives is a plan")
  conventional = checked(terms, date, searcher.stopped_early)
  if @mode == :conventional or conventional.extra is none { return conventional }

  longer = checked(exact.exact_terms(date, @words), date, false)
  if longer.extra is not none { panic("an exact phrase admitted an extra day") }
  longer
}

// The extra time is still measured from the date as it was given.
fn Style.phrase_in_years(self, date: Date) -> Phrase {
  widened = @phrase_for(date.in_whole_years())
  phrase = checked(widened.terms, date, not widened.is_surely_tightest)
  if @mode == :conventional or phrase.extra is none { phrase } else { @phrase_for(date) }
}

fn checked(take terms: List<Term>, date: Date, stopped_early: Bool) -> Phrase {
  admitted = term.admitted_by(terms)
  if not admitted.has_all(date) { panic("a phrase lost a day or a doubt") }
  extra = admitted.without(date)
  Phrase { terms, is_surely_tightest: extra is none or not stopped_early, extra, admitted }
}
