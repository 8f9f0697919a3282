# Reviews
Each review describes the commit that it names. Of their bugs, only the first review's 2 and 3 are
still open. Of their items for the owner, the ones still open are the doubt that comes back with
years only, the time that long lists take, and the doubt that moves from an impossible date.

## 8 January 2027, at 85ac3ef
Tried, through a caller that isn't committed:
- About 120 cases by hand: leap days, the turn of the era, the last years, seasons over the new
  year, odd EDTF, periods whose ends overlap, and years only.
- Over a million drawn dates and periods, with drawn vocabularies. Each was worded again shuffled,
  with a nested alternative added, with one more name and in exact mode. It was also written as
  EDTF, and its extra time was worded. Only bug 1 showed, about 50 times.
- 4,700 dates against a separate day-by-day model, for day counts, written EDTF and what an exact
  phrase admits. All agreed.
- Nine kinds of list of 5,000 alternatives. With one or two names, none took over 3 s.

Inputs below are EDTF, with the thirds vocabulary and two names.

### Bugs, worst first
1. **Wording a valid date panics.** `[..1925?,192X-03,1921-03%,1922]` is read without complaint.
   - It should be "possibly 1925 or earlier, or around March of an unknown year in the 1920s", with
     no extra time. That has every day and both doubts on March 1921, placed as NOTES.md says. It's
     the answer given when `1921-03%` is listed as `1921-03?,1921-03~`.
   - `describe` panics with "a phrase lost a day or a doubt", in exact mode too. So does
     `describe_period`, with `/1950` added. One such record ends a program that labels a catalog.
   - It was also seen with three to five names, and in periods with no more than one mark on any
     alternative.
2. **An exact period isn't the conventional one, though that adds nothing.** `[1934..1945]/1945` in
   exact mode.
   - It should be "from the mid-20th century to 1945". That's its conventional phrase, which has no
     extra time, and README.md says that an exact phrase is then the same.
   - It's "from a date between 1934 and 1945 to 1945". That's still true and exact, so the owner may
     prefer to change the sentence.
3. **A period with years only isn't sure, though no year came back.** `[192X-08,1923]/1923-03`.
   - It should be sure. All that widening brings back is 1923, which is a possible alternative
     itself, and NOTES.md's last rule says that such an answer is still sure.
   - It's "from the 1920s to 1923" with `is_surely_tightest` false, so it's checked by hand for
     nothing.

### For the owner to decide
- **A doubted year can seem to share the day before it.** `[1921-03-05,1923?]` is "5 March 1921, or
  possibly 1923", which a reader may take for 5 March 1923. Without the `?` it's "5 March 1921, or
  sometime in 1923", which can't be misread so.
- **A season that lasts a whole year wipes out runs of months.** `[XXXX-03,XXXX-04,XXXX-05]` is
  "March to May of an unknown year". Define a fiscal year as the season 4 to 3, and it's "an unknown
  date", and sure. NOTES.md gives a run only to months that fit no season.
- **Years only can bring back a doubt that was ruled out,** as well as a year.
  `[1923-01,1923-08?]/1923-03` is "from January to March 1923". With the setting it's "from possibly
  1923 to 1923", and sure, though the start is certainly in 1923.
- **In exact mode, years only can have no effect,** and nothing in the answer says so. A timeline
  then gets "5 March 1923". This is NOTES.md's first open question.
- **Long lists with many names take minutes.** Scattered days that are all listed took 4 s for 1,000
  and 27 s for 2,000, and 5,000 were stopped after 200 s. Exact mode with two names lists those in
  under a second. With three names the 5,000 took 31 s.

## 9 January 2027, at 6940af6
This looked where the first review didn't. Tried, through a caller and tests that aren't committed:
- About 130 cases by hand, mostly periods with alternatives that are ruled out, and English that
  could be misread. README.md's three programs print what they say, from another project.
- 53,000 drawn cases, each with its own vocabulary, against the tests' English reader or their
  search of every phrase. All agreed, but that search shares bug 1 below.
- 2.4 million drawn calls with several marks on an alternative, the calendar's last years, and
  `admitted` and `extra` fed back in. Only the first review's panic showed, 42 times.
- 105,000 calls against the package as it was before years only. With it off, no answer changed.
- 140,000 answers against a copy whose search gives up early. Where the extra days could be counted,
  no sure answer was looser than the other.
- Periods with 5,000 alternatives at each end, and lists of 5,000 that were counted, written, and
  had their extra time worded exactly. With two names, none took over 10 s.

Inputs below are EDTF, with the thirds vocabulary and two names.

### Bugs
1. **An alternative that's ruled out makes a period looser, and the answer still says that it's
   sure.** `[1890..1960,1990]/1925`, where the start can't be 1990.
   - It should be "from a date between 1890 and 1960 to 1925", with no extra time. NOTES.md says
     that 1990 is dropped, and that's the answer for `[1890..1960]/1925`, which is the same period.
     The phrase that the start has alone would add nothing either. Rule 6 says that no conventional
     phrase is tighter than a sure one.
   - It's "from the late 19th or early 20th century to 1925", and sure. That adds 8,401 days, from
     1867 to 1889.
   - An end does the same: `1925/[1850,1890..1960]` adds 1961 to 1966, and `1925/[1890..1960]` adds
     nothing. Of 20,000 drawn periods like the first, 2,931 got looser in this way.

The first review's three bugs are still open. Its panic is less rare in longer lists: it ended 13 of
1,500 drawn dates and periods that had 8 to 120 alternatives, many of them marked.

### For the owner to decide
- **A doubt can move from an impossible date to a certain one.** `[1923,1950]/[1800?,1930]` is "from
  possibly 1923 to 1930". The only doubt was on 1800, which is dropped and had no part in ruling out
  1950. NOTES.md has a narrowed end take on the other's marks, without saying which.
- **A date AD can be read as BC.** `-1499/1200` is "from 1500 BC to 1200", and
  `[-0299..-0200]/[0101..0200]` is "from the 3rd century BC to the 2nd century". Both end in AD, but
  a reader would expect BC.
- **A decade or a part of a year can seem to share the month or the day before it.**
  `[192X-03,193X]` is "March of an unknown year in the 1920s, or the 1930s", though no month is
  known in the 1930s. `[192X-03,193X-03]` is nearly the same: "March of an unknown year in the 1920s
  or 1930s". So too "the 5th of an unknown month in 1921, or early 1923". A plain year would get
  "sometime in".
