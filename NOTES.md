# Notes

## Open questions about the spec
- **What is a "conventional" phrase?** "Between 1926 and 1928" is never looser than "the late
  1920s", so if it counted, no phrase would be shortened. Here a conventional phrase is made of
  names: days, months, years, decades, centuries and the caller's parts of them. It gives bounds
  only where no name covers the possibilities. Exact mode gives bounds wherever it needs them.
- **Does "around 1850" allow 1849?** Here a mark of doubt never widens a date. It's carried into
  the words, and a caller who means "give or take five years" gives those bounds.

## Rules that must always hold
1. A phrase includes every date that my description allows.
2. A month or a day that I didn't know is never stated as fact.
3. Every mark of doubt that I gave is still in the phrase, however much it's shortened.
4. In exact mode, the phrase admits no date that my description doesn't.
5. The extra time that's reported is just what the phrase admits and my description doesn't.
6. No other conventional phrase that covers my date is tighter.
7. A date that's certainly earlier than another sorts before it.
