# Reviews

## 8 January 2027, at 85ac3ef
Tried, through a caller that isn't committed:
- About 120 cases by hand: leap days, the turn of the era, the last years, seasons over the new
  year, odd EDTF, periods whose ends overlap, and years only.
- Over a million drawn dates and periods, with drawn vocabularies. Each was worded again shuffled,
  with a nested alternative added, with one more name and in exact mode. It was also written as
  EDTF, and its extra time was worded. Only bug 1 showed, about 50 times.
- 4,700 dates against a separate day-by-day model, for day counts, written EDTF and what an exact
  phrase admits. All agreed.
- Nine kinds of list of 5,000 alternatives. With one or two names, none took over 3 s.

Inputs below are EDTF, with the thirds vocabulary and two names.

### Bugs, worst first
1. **Wording a valid date panics.** `[..1925?,192X-03,1921-03%,1922]` is read without complaint.
   - It should be "possibly 1925 or earlier, or around March of an unknown year in the 1920s", with
     no extra time. That has every day and both doubts on March 1921, placed as NOTES.md says. It's
     the answer given when `1921-03%` is listed as `1921-03?,1921-03~`.
   - `describe` panics with "a phrase lost a day or a doubt", in exact mode too. So does
     `describe_period`, with `/1950` added. One such record ends a program that labels a catalog.
   - It was also seen with three to five names, and in periods with no more than one mark on any
     alternative.
2. **An exact period isn't the conventional one, though that adds nothing.** `[1934..1945]/1945` in
   exact mode.
   - It should be "from the mid-20th century to 1945". That's its conventional phrase, which has no
     extra time, and README.md says that an exact phrase is then the same.
   - It's "from a date between 1934 and 1945 to 1945". That's still true and exact, so the owner may
     prefer to change the sentence.
3. **A period with years only isn't sure, though no year came back.** `[192X-08,1923]/1923-03`.
   - It should be sure. All that widening brings back is 1923, which is a possible alternative
     itself, and NOTES.md's last rule says that such an answer is still sure.
   - It's "from the 1920s to 1923" with `is_surely_tightest` false, so it's checked by hand for
     nothing.

### For the owner to decide
- **A doubted year can seem to share the day before it.** `[1921-03-05,1923?]` is "5 March 1921, or
  possibly 1923", which a reader may take for 5 March 1923. Without the `?` it's "5 March 1921, or
  sometime in 1923", which can't be misread so.
- **A season that lasts a whole year wipes out runs of months.** `[XXXX-03,XXXX-04,XXXX-05]` is
  "March to May of an unknown year". Define a fiscal year as the season 4 to 3, and it's "an unknown
  date", and sure. NOTES.md gives a run only to months that fit no season.
- **Years only can bring back a doubt that was ruled out,** as well as a year.
  `[1923-01,1923-08?]/1923-03` is "from January to March 1923". With the setting it's "from possibly
  1923 to 1923", and sure, though the start is certainly in 1923.
- **In exact mode, years only can have no effect,** and nothing in the answer says so. A timeline
  then gets "5 March 1923". This is NOTES.md's first open question.
- **Long lists with many names take minutes.** Scattered days that are all listed took 4 s for 1,000
  and 27 s for 2,000, and 5,000 were stopped after 200 s. Exact mode with two names lists those in
  under a second. With three names the 5,000 took 31 s.
