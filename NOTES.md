# Notes

## Open questions about the spec
- **What is a "conventional" phrase?** "Between 1926 and 1928" is never looser than "the late
  1920s", so if it counted, no phrase would be shortened. Here a conventional phrase is made of
  names: days, months, years, decades, centuries and the caller's parts of them. It gives bounds
  only where no name covers the possibilities. Exact mode gives bounds wherever it needs them.
  So more names can be looser: 1899 to 1902 is "between 1899 and 1902" with one name, and "the late
  1890s or early 1900s decade" with two.
- **Should the phrase depend on how the same days were described?** Here it does. A name covers
  whole alternatives that are next to each other in date order, and rule 6 is about those phrases
  alone. So "before 1900 or any March" is "1899 or earlier, or March of an unknown year", but with
  1850 as a third alternative it's "an unknown date". And 1850–51 or 1851–52 takes four names to be
  "1850, 1851 or 1852", where the three years listed take three. Letting a name cover any days at
  all would be tighter, and would need a slower search.
- **Does "around 1850" allow 1849?** Here a mark of doubt never widens a date. It's carried into
  the words, and a caller who means "give or take five years" gives those bounds. So a period from
  1851 to around 1850 is refused.
- **Should a bound that's open on its own side be accepted?** Here between "before 1850" and 1900
  fails with `:bound_has_no_year`. It could be "1900 or earlier".
- **Does "6 December 1923 or later" state a month that wasn't known?** It's the wording for after
  "the 5th of an unknown month in 1923". Here that keeps rule 2: a limit says where the
  possibilities end, and not when the date was, and no other limit would keep rules 1 and 4. The
  same goes for a limit that comes from merged alternatives or from a period's other end. If the
  limits leave just one month or day, it counts as known, so that date narrowed to 1923 is in
  "December 1923".
- **When is a period tighter?** Here it's when its two ends have fewer extra days between them. That
  can choose a wider name for one end, as in "from the mid-20th century to 1945", if the other end
  rules out what the name adds.
- **May rule 6 give way to speed?** Where names overlap, the only way that we know to be sure of the
  tightest phrase takes exponential time. With `max_names` of 3 or more, the search stops after a
  fixed amount of work and gives the best phrase so far, whose extra time is still reported exactly.
  That has been seen from about ten alternatives up, where they overlap heavily. Of 336 lists of 6
  to 40, a far longer search did better on two, with up to 7% less extra time. Without the limit, a
  long list could hang the caller.

## Rules that must always hold
1. A phrase includes every date that my description allows.
2. A month or a day that I didn't know is never stated as fact.
3. Every mark of doubt that I gave is still in the phrase, however much it's shortened.
4. In exact mode, the phrase admits no date that my description doesn't.
5. The extra time that's reported is just what the phrase admits and my description doesn't.
6. No other conventional phrase that covers my date or my period is tighter.
7. A date or a period that's certainly earlier than another sorts before it.

## Other rules that a user would notice
- Two whole centuries don't count as a pair of neighbors, so 1890 to 1960 is given by its bounds.
- Of phrases that are equally tight, the one that spreads doubts over the fewest days is chosen,
  counting a day once for each mark. Then comes the one that repeats no month or day across years,
  and then the one with the fewest names.
- Phrases with an open end or no year are compared by their days in about a million years each way.
- A name that ends one run of alternatives and starts the next is written once, and counts twice
  toward `max_names`. So "1850, 1851 or 1852" takes four names if it's two overlapping pairs.
- When alternatives are merged, the merged phrase has the marks of all of them.
- A doubt about a field is kept even if the phrase no longer states that field.
- Months with no year that fit no season are given as a run: "March to May of an unknown year". It
  goes the way round the year that has fewer days, so March and September are "September to March".
  A run counts as one name. Runs of two are listed, as in "March or April", if there are names
  enough for all of them.
- A period may start and end on the same day.
- Each end of a period keeps the phrase that it would have alone, unless another pair adds less
  time.
- One end of a period can rule out some of the other's days. If the wording relies on that, the
  narrowed end takes on the other's marks of doubt. An alternative that's ruled out is dropped.
- A decade that opens a century is "the 1900s decade", so that it isn't read as the century. The
  years 1 to 9 of each era have no decade.
- Years before 1000 carry "AD" or "BC". The early part of a decade or century BC is the part that
  came first, which has the higher numbers.
