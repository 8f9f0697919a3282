# circa
Archives, family histories and photo libraries hold dates that are only partly known. This Stet
package puts such dates and periods into English without inventing precision, as in "the late 1920s"
or "March of an unknown year".

You say what you know about a date, and what words such as early and late mean. The package gives
you the tightest conventional phrase that covers every possibility, a key to sort by, and any extra
time that the phrase admits. It also reads and writes EDTF, the date format that many catalogs use.

## Wording a date
Add the package to your Stet program with `stet add PATH/TO/THIS/FOLDER local/circa`. Then put this
in src/main.stet, and start it with `stet run`. Each comment shows what its line prints.

```stet
import local/circa { Date, Style, Vocabulary }

fn main() {
  var words = Vocabulary.new()
  words.define("late", :part_of_decade, 6, 9)
  short = Style { words }
  exact = Style { words, mode: :exact }

  date = Date.between(Date(1926), Date(1928))
  wording = short.describe(date)
  Console.print(wording.text)  // the late 1920s
  if wording.extra is some(extra) { Console.print(exact.describe(extra).text) }  // 1929
  Console.print(exact.describe(date).text)  // between 1926 and 1928

  end = Date(1931, 3).marked(:uncertain)
  period = short.describe_period(date, end)
  Console.print(period.text)  // from the late 1920s to possibly March 1931
}
```

A `Date` holds what you know, a `Vocabulary` holds your words, and a `Style` turns a date into a
phrase. Here "late" means the years 6 to 9 of a decade, so "the late 1920s" also admits 1929, which
is reported as extra time. There's a longer example in demo/main.stet, which sorts and labels a box
of photos.

## Saying what you know
These calls build a date.

| Call | Its phrase, with `Vocabulary.thirds()` |
|-|-|
| `Date(1923, 3, 5)` | 5 March 1923 |
| `Date(month: 3)` | March of an unknown year |
| `Date(1923, day: 5)` | the 5th of an unknown month in 1923 |
| `Date.unknown()` | an unknown date |
| `Date(circa.bc(44))` | 44 BC |
| `Date.between(Date(1928), Date(1932))` | the late 1920s or early 1930s |
| `Date.not_before(Date(1923))` | 1923 or later |
| `Date.before(Date(1923))` | 1922 or earlier |
| `Date.one_of([Date(1923, 3), Date(1923, 6)])` | March or June 1923 |
| `Date(month: 3).narrowed_to(Date.between(Date(1927), Date(1929)))` | March of an unknown year in the late 1920s |
| `Date(1850).marked(:approximate)` | around 1850 |
| `Date(1923, 3, 5).marked(:uncertain, :day)` | 5 March 1923 (day uncertain) |

There are also `Date.not_after` and `Date.after`. A mark is `:uncertain`, `:approximate` or
`:inferred`, and is on the whole date or on its `:year`, `:month` or `:day`. It never widens the
date, so a period from 1851 to around 1850 is refused. A description that no day fits fails with a
`DateError`, as does a bound with no limit on either side, such as March of an unknown year.

For `between`, `not_before` and `not_after`, a bound that's open on the side that's needed sets no
limit, and still passes on its marks. So between "before 1850" and 1900 is "1900 or earlier".
`before` and `after` refuse such a bound.

Ask a date about itself with `allows(day)`, `is_marked(day, doubt, field)`, `earliest()`, `latest()`
and `day_count()`. The last three are none where there's no limit. `Day.of(1923, 3, 5)` makes a day.

The calendar is Gregorian throughout, with years from -999,999 to 999,999. Year 0 is 1 BC, so write
`bc(44)` and not -44.

## Defining words
`Vocabulary.new()` has no words, and `words.define(word, scale, first, last)` adds one.
`Vocabulary.thirds()` starts with the words below. Centuries run from 1901 to 2000, unless you pass
either of them `:year_00`.

| Scale | Counts | early, mid- and late in `thirds()` |
|-|-|-|
| `:part_of_month` | days 1 to 31 | 1–10, 11–20, 21–31 |
| `:part_of_year` | months 1 to 12 | 1–4, 5–8, 9–12 |
| `:season` | months, so 12 to 2 is a winter | none, since they depend on the place |
| `:part_of_decade` | years 0 to 9 | 0–3, 4–6, 7–9 |
| `:part_of_century` | years 1 to 100 | 1–33, 34–66, 67–100 |

Definitions may overlap or leave gaps. A word that ends in a hyphen joins what follows it. A
definition may have several words. A decade or a century gets "the" in front, so define "first half
of the" to get "the first half of the 20th century".

A season of all twelve months, such as a fiscal year from 4 to 3, names a stretch: "fiscal year
1923–24". Months with no year are worded as if it weren't defined.

## Choosing a style
A Style needs only its `words`, and has three other settings.

| Setting | Default | What it does |
|-|-|-|
| `mode` | `:conventional` | A conventional phrase is short, and may admit extra days. An `:exact` one admits none, however long that makes it. |
| `max_names` | 2 | A conventional phrase joins at most this many names with "or", as in "1921 or 1923". |
| `years_only` | false | If it's true, a phrase leaves out days and months. |

## What you get
`style.describe(date)` returns a `Wording` with five fields.
- `text` is the phrase.
- `key` is an Int to sort by. It needs all 64 bits, and is the same in every style.
- `admitted` is a Date of all that the phrase admits.
- `extra` is a Date of what the phrase admits and your description doesn't, or none.
- `is_surely_tightest` is false if a tighter phrase may have been missed, so those are the labels to
  check by hand. We call an answer "sure" if it's true. An answer is always sure if it has no extra
  time. It's also sure with one or two names, except for some periods with years only.

`style.describe_period(start, end)` takes a Date for each end, and fails if the period would have to
end before it starts. It returns a `text`, `is_surely_tightest` and a `key`, which sorts among those
of dates. It also returns a `start` and an `end`, which each have their own `text`, `admitted` and
`extra`.

## Showing years only
Set `years_only` in the Style for a timeline or a family tree. It's off unless you ask for it.

```stet
import local/circa { Date, Style, Vocabulary }

fn main() {
  style = Style { words: Vocabulary.thirds(), years_only: true }
  Console.print(style.describe(Date(1923, 3, 5)).text)  // 1923
  Console.print(style.describe(Date.before(Date(1923, 3, 5))).text)  // 1923 or earlier
  Console.print(style.describe(Date(month: 3)).text)  // an unknown date

  war = style.describe_period(Date(1914, 7, 28), Date(1918, 11, 11))
  Console.print(war.text)  // from 1914 to 1918
}
```

You get the phrase that you would if each alternative had been given as the whole years from its
first to its last, with the same marks. So it has no day, month, season or part of a year. An open
end stays open. Decades, centuries, your words for their parts and `max_names` work as usual.
- The `key` doesn't change, so the dates of one year still sort by month and day. Nor does whether a
  period is refused, or how EDTF is read and written.
- `extra` goes by your description, so for 5 March 1923 it's the other 364 days.
- **An exact phrase still adds no time.** In exact mode the setting applies only where whole years
  add none, so 5 March 1923 stays "5 March 1923".
- `is_surely_tightest` compares just the phrases that give years only.

## Reading and writing EDTF
```stet
import local/circa { Style, Vocabulary }

fn label(text: Str, style: Style) -> Text {
  match circa.read_edtf(text, style.words) {
    :date(date) => style.describe(date).text
    :period(start, end) => style.describe_period(start, end).text
  }
}

fn main() {
  style = Style { words: Vocabulary.thirds() }
  Console.print(label("192X-03", style))  // March of an unknown year in the 1920s
  Console.print(label("[1927..1929]/1931?", style))  // from the late 1920s to possibly 1931
  Console.print(circa.write_edtf(circa.Date(1850).marked(:approximate)).text)  // 1850~
}
```

| Form | Example | Its phrase, with `Vocabulary.thirds()` |
|-|-|-|
| A year, a month or a day | `1923`, `1923-03`, `1923-03-05` | 1923, March 1923, 5 March 1923 |
| A year of four digits, perhaps with a minus | `0000`, `-0043` | 1 BC, 44 BC |
| A longer year | `Y-170000` | 170001 BC |
| A year's last digits unknown | `192X`, `19XX` | the 1920s, between 1900 and 1999 |
| Any year at all | `XXXX-03` | March of an unknown year |
| A whole month or day unknown | `1923-XX-05` | the 5th of an unknown month in 1923 |
| Seasons 21 to 24 | `1923-24` | winter 1923–24, once you've defined winter |
| Uncertain, approximate, both | `1923?`, `1850~`, `1923%` | possibly 1923, around 1850, possibly around 1923 |
| A mark before a field | `1923-03-?05` | 5 March 1923 (day uncertain) |
| A mark after an earlier field | `1923-03?-05` | 5 March 1923 (year uncertain, month uncertain) |
| Alternatives | `[1921,1923?]` | 1921, or possibly 1923 |
| Ranges, which need brackets | `[1927..1929]`, `[1923..]`, `[..1899]` | the late 1920s, 1923 or later, 1899 or earlier |
| A period | `[1927..1929]/1931` | from the late 1920s to 1931 |
| A period with an unknown end | `1923/`, `1923/..` | from 1923 to an unknown date |

Some of these go beyond the standard. The rows above Alternatives are the plain forms. Seasons 21 to
24 are those that you've defined as "spring", "summer", "autumn" and "winter". Each starts in the
year given, which has to be known, and takes no day.

**`circa.read_edtf(text, words)`** returns `:date(date)` or `:period(start, end)`. Spaces around the
text or an alternative are ignored. Anything else fails with a `ReadError`, as does what you
couldn't build by hand, or a period that couldn't be worded. Its `problem` says why, and its
`offset`, from 0, says where. So `1923-02-29` prints as "the calendar has no such month or day, at
offset 8".

**`circa.write_edtf(date)`** takes any date, and returns `text`, `admitted` and `extra`, as a
wording does. Each alternative is written in the first of these ways that has just its days:
1. The shortest plain form, such as `192X`. Seasons aren't written by number.
2. A range with the coarsest limits that fit, such as `[1931-06-10..1931-08]`.
3. A list, such as `[1927-03,1928-03,1929-03]`. But if it has just one open end, or its first and
   last years are more than 200 apart, it's widened to a range, such as `[1700-03..1901-03]`.

Only that widening adds time, except that an end beyond the year 999,999 or -999,999 is left open.
Alternatives go in date order, with no repeats. A mark on the whole date goes at the end, and one on
a field goes before it, as in `1923-XX-?XX`. A range has its marks on each limit. Inferred is
written as uncertain.

**`circa.write_edtf_period(start, end)`** writes both ends as you gave them, and is refused when
`describe_period` would be. It returns a `text`, and a `start` and an `end` like those of a period's
wording, so a start isn't extra if it would come after every end.

Reading takes about 1 µs for each alternative. Writing 5,000 usually takes under half a second, and
took 2.4 s when each was listed out over 200 years.

## Limits
The examples here are EDTF, worded with `Vocabulary.thirds()` and two names.

**Years only can bring back a year or a doubt that was ruled out.** A period's ends become whole
years before one narrows the other. So `[1900,1923-08]/1923-03` is "from 1900 or 1923 to 1923",
though it can't start in August 1923, and that answer isn't sure. `[1923-01,1923-08?]/1923-03` is
"from possibly 1923 to 1923", though the only doubt was on August. The test for a year that came
back is cautious, so a period can be unsure with no need. `[192X-08,1923]/1923-03` is "from the
1920s to 1923" and isn't sure, though no phrase in years is tighter.

**A narrowed end can take a doubt from an impossible alternative of the other end.** It takes on all
of that end's marks. So `[1923,1950]/[1800?,1930]` is "from possibly 1923 to 1930", though the only
doubt was on 1800.

**Long lists with many names are slow, and exact mode lists them much faster.** One date takes about
10 µs to word. With two names, the time grows with the square of its alternatives, to about a second
for 5,000. The worst lists of that size that were tried, in which many lie within others, took 7 s.
With three names, 5,000 scattered days take 20 to 30 s. With a name for each, 1,000 take 3 or 4 s,
2,000 take 20 to 30 s, and 5,000 take minutes. To list them all, use exact mode and leave
`max_names` at 2, which takes under a second for 5,000.

**With three names or more, the search for the tightest phrase can stop early.** It stops after a
fixed amount of work, which takes up to a second or so. That has been seen from about ten
alternatives up, where they overlap heavily, and from about a hundred where many lie within others.
If a tighter phrase may have been missed, the answer isn't sure, and every other rule still holds.

## What's proved and what's only tested
In short, it's proved that an answer's extra time is right, and that a date with an earlier first
day sorts first. Every call checks that its answer has lost no day or doubt. The English itself, and
the choice of the tightest phrase, are only tested.

### Proved
These hold for every call that returns. Here, what a phrase or an EDTF text "admits" means its
answer's `admitted`. That the text itself says the same is only tested.
- A Date allows just the days that its fields, alternatives and narrowing say, and `marked`,
  `one_of` and `narrowed_to` lose no mark from a day that they keep.
- `earliest()` and `latest()`, where there are any, are the first and last days that a date allows.
- `between`, `before`, `after`, `not_before` and `not_after` cut at their bound's first or last day,
  or nowhere if it has none on that side. Every day of the result has all of the bound's marks.
- `between`, `not_before` and `not_after` are refused just when a bound has no limit on either side,
  or no day fits.
- A date's extra time is exactly what its phrase admits and its description doesn't.
- The extra time of a period's end is exactly the days on which the two phrases let it fall and the
  description doesn't.
- An answer is sure if it has no extra time, and in exact mode.
- A date's key is the same in every style, with years only or without.
- `describe_period` and `write_edtf_period` accept a period if some start and end fit it, and refuse
  it if its end's `latest()` is before its start's `earliest()`.
- Of any two dates or periods that have earliest days, in any styles, the one whose day is earlier
  has the smaller key. So does one whose `latest()`, at either end of a period, is before the
  other's earliest day.
- No text makes `read_edtf` panic or run forever.
- The extra time of a written date, or of a written period's end, is exact in the same way as a
  wording's.

### Checked on every call
A call panics if one of these checks fails. An answer that passes is proved to keep these rules, and
the check for lost days and doubts is proved to pass whatever keeps them all. That the search always
finds such an answer is only tested.
- A phrase admits every day that a date allows, and every start and end that a period allows.
- Each day of a date, and each possible start and end of a period, keeps its marks of doubt. An end
  whose phrase leaves out a day that it was given has the other end's marks too.
- An exact phrase admits no other date or period.
- With years only, a date's conventional phrase admits the whole of each year that it may be in.
- What's written has every day of a date or of a period's ends in its `admitted`, with every doubt,
  inferred as uncertain. That comes from reading back each plain form and range that's written.

### Only tested
Tests try these on examples and on generated dates. Most of those dates lie around 1900 or around
1 BC, use one of two vocabularies, and have at most one mark on each alternative.
- The English admits the days that `admitted` does, keeps every mark, has none that you didn't give,
  and keeps to `max_names`. An independent reader parses generated phrases back, and compares them
  with their descriptions day by day. It knows only definitions of one word.
- A season of twelve months changes no answer for months with no year.
- "Sometime in" is on just the clauses that need it. "Roughly", and the comma after a period's
  start, go where they should even if your own words have "between" or "to" in them.
- A phrase that says BC gives every era. That's tried for years up to about 15,000.
- `before` and `after` accept a bound that has the limit they need.
- No unknown month or day is stated as fact. Each clause of a date or a period has to be true of a
  whole alternative, and to name only months and days that come from what was known of it, or limits
  that are worked out from those.
- The phrase is the tightest, compared with a search of every conventional phrase. That covers dates
  of up to six alternatives and periods of up to three at each end, including those with an open
  end, with no year, or that no name reaches. The rules for ties are tested in the same way as far
  as a date's doubted days, and beyond that by examples.
- Listing an alternative that lies within another, or that a period's other end rules out, never
  loosens a sure answer.
- A search that may have missed a tighter phrase says so. Sure answers for longer lists are compared
  with those for fewer names, and searches that are cut short with full ones.
- An answer is sure with one or two names, and for short lists, unless it's a period in years only.
- Years only gives the phrase for whole years that are built by hand, and states nothing finer than
  a year. It makes no difference to a date that's already whole years, to a period's key, or to
  whether a period is refused. A period is sure only if no pair of phrases in years is tighter.
- The rest of the order of keys is right: the wider date comes first, and dates with no earliest day
  or no year go in their places.
- An EDTF text is read whole, as the date or period that you'd build by hand, or else refused. A
  separate model of the forms is compared on every one-character slip in a set of texts, and on
  splices of them. A refusal's reason and place are tested by examples.
- A whole written text reads back as its `admitted`, gains no doubt or day unless it's widened, and
  has the shortest forms. Their order and the places of their marks are tested by examples.
- The checks on every call pass, even with up to three marks on each alternative, and a period's
  search comes to an end.
- `day_count()` gives the right number.
- Long lists are worded in good time, and narrowing a date again and again doesn't swell it.

## The fine print
You don't need this section to use the package. It says how a phrase is chosen and how keys sort,
and NOTES.md has the smaller rules.

**A conventional phrase** joins at most `max_names` names with "or", which is 2 unless you set it in
the Style. A name is a day, month, year, decade or century, or one of your words for a part of one,
and it keeps a month, season or day that all of its dates share. Each run of alternatives, in date
order, gets one name or two neighbors of the same kind. Of all such phrases, the one that admits the
fewest days is chosen, and a day that two names admit counts once. Where no name reaches a run, the
phrase gives bounds: "between 1890 and 1960". It gives them nowhere else, so one name can be tighter
than two. The years 1899 to 1902 are "between 1899 and 1902" with one, and "the late 1890s or early
1900s decade" with two. An alternative is never split or taken out of its order, so the same days
can get a looser phrase if they're described in another way.

**An alternative that lies within another** never adds extra time to a sure phrase, since its run
may leave it out. So "before 1900, March of any year, or 1850" is "1899 or earlier, or March of an
unknown year". If it gets no name of its own, its marks go on one that covers it.

**A period's two phrases** are chosen together, so that its ends' extra days add up to the fewest.
A start isn't extra if it would come after every end, so a period that starts between 1934 and 1945
and ends in 1945 is "from the mid-20th century to 1945". An alternative that the other end rules out
never adds extra time to a sure period, so `[1890..1960,1990]/1925` is "from a date between 1890 and
1960 to 1925".

**"Sometime in"** keeps a name from seeming to share the day or month before it, as in "5 March
1921, or possibly sometime in 1923". A clause that's just names gets it if the clause before states
anything of a smaller size. The three sizes are a day or a part of a month; a month, a season or a
part of a year; and a year or anything longer. Years or months with no "possibly" or "around" get it
after any clause that isn't just names of the same kind: "the early 1920s, or sometime in 1950". An
approximate one says "sometime around". Bounds never get it, and a period's end doesn't get it on
account of the start.

**Eras** are given where they're needed. Years and decades before 1000, and the 1st century, say
"AD". If a phrase gives any year, decade or century BC, then every one that's AD says so: "from 1500
BC to 1200 AD". For a period, a BC at either end counts for the whole text and for both ends' own
texts.

**An exact phrase** is the conventional one if that adds nothing. Otherwise it uses as many names
and bounds as it needs. Each end of an exact period is worded by itself, so its words may differ
from the conventional period's even where that adds nothing.

**Keys** sort by earliest day, and then the wider first, so 1923 comes before January 1923. A date
with no earliest day goes just after its latest one, so "1922 or earlier" comes after 31 December
1922 and before 1923. Dates with neither, such as those with no year, come last, by month and day.
A period sorts like a date from its earliest start to its latest end. If it has no earliest start,
it goes just after its latest possible start, or last if it has none of those either.
