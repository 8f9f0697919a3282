import ./calendar { position_of }

// Extra time can have any run of months and of days, which no caller's date does.
test "every shape of window is listed exactly" {
  span = each(all_time, name.years_span(1900, 1900), Range {
    first: position_of(-1, 2, 10),
    last: position_of(1, 11, 30),
  })

  (first_month, last_month) = each((1, 12), (1, 2), (2, 2), (2, 12), (4, 9))
  (first_day, last_day) = each((1, 31), (1, 28), (1, 30), (6, 31), (29, 31), (30, 31), (31, 31))
  months = Range { first: first_month, last: last_month }
  days = Window { span, months, days: Range { first: first_day, last: last_day } }
  given = Date.of_alternatives([Alternative.trimmed(days, Set()) else return])
  writing = write_date(given)
  expect writing.extra is none and writing.admitted.without(given) is none
  expect edtf_reader.read_text(writing.text, Vocabulary.new()) == :date(writing.admitted)
}
