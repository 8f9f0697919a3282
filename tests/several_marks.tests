// A day's doubts may come from several alternatives, and end up on several names.
import circa { Date, Doubt, Mode, Style }
import ./from_edtf { date, ends_of, period, thirds }
import ./reader { years }
import ./samples { days_in, real_day }

test "one alternative's two doubts can go on different names" {
  style = Style { ..thirds, mode: each(Mode.all) }
  wording = date("[..1925?,192X-03,1921-03%,1922]", style)
  expect wording.text == "possibly 1925 or earlier, or around March of an unknown year in the 1920s"
  expect wording.extra is none
  expect date("[..1923,1922-06%,XXXX-06~,1923?]", style).text
    == "possibly 1923 or earlier, or around June of an unknown year"
}

test "and so can those of a period's start" {
  expect period("[..1925?,192X-03,1921-03%,1922]/1950").text
    == "from possibly 1925 or earlier, or around March of an unknown year in the 1920s, to 1950"
}

test "or a doubt of its own and one that it takes from the end" {
  text = "[1921-03-05~,192X-03,1926-03,XXXX-06~,XXXX-03?]/1924-XX-05?"
  (start, end) = ends_of(text)
  wording = period(text, Style { ..thirds, max_names: 3 })
  starts = start.narrowed_to(Date.not_after(Date(1924, 12, 5)))
  for (given, admitted) in [(starts, wording.start.admitted), (end, wording.end.admitted)] {
    for day in days_in(years(1915, 1930)).filter_map(real_day) {
      expect admitted.allows(day) or not given.allows(day)
      expect Doubt.all.all(
        doubt => admitted.is_marked(day, doubt) or not given.is_marked(day, doubt)
      )
    }
  }
}
