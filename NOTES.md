# Notes

## Rules that must always hold
1. Every date and period that's accepted gets a phrase, in any style. It includes every date that my
   description allows, and every mark of doubt that I gave, however much it's shortened.
2. A month or a day that I didn't know is never stated as fact.
3. In exact mode, the phrase admits no date that my description doesn't, even if it then gives more
   than years with years only.
4. The extra time that's reported is just what the phrase admits and my description doesn't.
5. When an answer says that it's sure, no other conventional phrase that covers my date or my period
   is tighter. With years only, that compares just the phrases that give years only.
6. Listing a date that one of my alternatives already allows, or that a period's other end wholly
   rules out, never adds to a sure answer's extra time. The first kind never loses a doubt either.
   With years only, the second kind may add time if the answer then isn't sure.
7. A date or a period that's certainly earlier than another sorts before it.
8. Years only affects nothing but the wording of what's finer than whole years. So in any style it
   changes no key, no refusal, and no phrase for a date that's made of whole years.
9. A bound that's open on its own side rules out no day, and its doubts are kept.
10. A phrase that says BC anywhere never leaves an era to be guessed.
11. What's written as EDTF reads back with every day that I described and every doubt on it,
    inferred coming back as uncertain. Any day that it adds is reported as extra.
12. A text that's read is worded and sorted just as if I'd built it by hand. No text, however
    mangled, crashes the reader or is read only in part.

## Other rules that a user would notice
### Choosing a phrase
- A limit that's worked out says where the possibilities end, and doesn't state an unknown month as
  fact. So after "the 5th of an unknown month in 1923" is "6 December 1923 or later". The same goes
  for a limit that comes from merged alternatives or from a period's other end. If the limits leave
  just one month or day, it counts as known, so that date narrowed to 1923 is in "December 1923".
- Two whole centuries don't count as a pair of neighbors, so 1890 to 1960 is given by its bounds.
- Phrases with an open end or no year are compared by their days in about a million years each way.
- Of phrases that are equally tight, the one that spreads doubts over the fewest days is chosen,
  counting a day once for each mark. Then comes the one that repeats no month or day across years,
  and then the one with the fewest names.
- An alternative that lies within another is left out of its run only where that saves time. Its
  marks then go on a name that has them already, or else on the smallest that covers it. Keeping it
  can save time too, by taking a run beyond the reach of every name. March of any year or 1901–1967
  gets "between March 1900 and 1967" if March 1900 is added.
- A name that ends one run of alternatives and starts the next is written once, and counts twice
  toward `max_names`. So "1850, 1851 or 1852" takes four names if it's two overlapping pairs.
- A name has the marks of all the alternatives in its run, even a doubt about a field that it
  doesn't state. So with years only, a doubted day is "1923 (day uncertain)".
- Months with no year that fit no season are given as a run: "March to May of an unknown year". It
  goes the way round the year that has fewer days, so March and September are "September to March".
  A run counts as one name. Runs of two are listed, as in "March or April", if there are names
  enough for all of them.

### Names
- A decade that opens a century is "the 1900s decade", so that it isn't read as the century. The
  years 1 to 9 of each era have no decade.
- The early part of a decade or century BC is the part that came first, which has the higher
  numbers.
- Names that share an ending share its era, as in "the 3rd century BC, 2nd or 3rd century AD". A
  season over the new year that needs its era gives both years in full: "winter 1200 AD–1201 AD".

### Periods
- A period may start and end on the same day.
- Each end of a period keeps the phrase that it would have alone, unless another pair adds less
  time.
- One end of a period can rule out some of the other's days. If the wording relies on that, the
  narrowed end takes on the other's marks of doubt. An alternative that's ruled out is dropped.
  If it lies within one that's still possible, its marks go to the smallest such one. So a start of
  the 1920s or possibly 1928, with an end of 1925, is "from possibly the early or mid-1920s to
  1925". Otherwise what's left of its end takes on the other end's marks. Either way the end is cut
  to its possible days, unless it's tighter with the remaining alternatives left whole.
- With years only, a period with extra time is sure only if the whole years that are left of each
  alternative all lie within the years that one alternative could really be in. So
  `[192X,1923-08]/1923-03` is sure. `[192X-08,1923]/1923-03` isn't, since 1920 to 1923 is left of
  its first alternative, which could really be in only 1920 to 1922. If the phrase adds a whole
  year, each alternative that's left must also lie, uncut, within the years of one that's possible.

### EDTF
- `-0000` is the year 0, so `-000X` is -9 to 0. `-XXXX` is refused, since it could mean either the
  years back to -9999 or all of those BC. A year after `Y` can't start with 0.
- Only the space character is ignored, and not beside a `/` or inside a range. A place takes one
  mark, so `1923?~` is refused.
- A season's word has to be spelled just so: "Winter" and "fall" aren't found. A season may be a
  range's limit or a period's end, and a mark just before its number is on the month.
- An alternative is listed year by year, and a year that's no plain form or range goes month by
  month. So the 5th of a month in 1923 or 1924 is `[1923-XX-05,1924-XX-05]`. One with no year is
  listed by its months, or else by its days.
- Written alternatives are in the order that a phrase has them: by first day, and then by last. So
  those with no first day come first. Two with the same days and different marks aren't repeats.
- An answer can have a day outside the years -999,999 to 999,999: the late 10000th century ends in
  the year 1,000,000. That end is left open, as in `[Y999967..]`. `[Y1000000..]` and `[..Y-1000000]`
  are read, since they're just after 999,999 and before -999,999.
