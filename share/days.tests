pub fn day_of(written: Str) -> Day {
  (time.Date.parse(written) else panic("not a date")).day_number()
}

pub fn span_of(first: Str, last: Str) -> Span { Span { first: day_of(first), last: day_of(last) } }

test "a span is written without repeating its month or year" {
  expect span_of("2027-07-04", "2027-07-04").text() == "Jul 4, 2027"
  expect span_of("2027-07-04", "2027-07-09").text() == "Jul 4–9, 2027"
  expect span_of("2027-07-04", "2027-08-02").text() == "Jul 4 – Aug 2, 2027"
  expect span_of("2027-07-04", "2028-07-09").text() == "Jul 4, 2027 – Jul 9, 2028"
}

test "a span includes both of its ends" {
  week = Span { first: 1, last: 7 }
  expect week.nights() == 7
  expect week.has(each(1, 7)) and not week.has(each(0, 8))
  expect week.overlaps(Span { first: 7, last: 9 }) and week.overlaps(Span { first: 0, last: 1 })
  expect not week.overlaps(Span { first: 8, last: 9 })
}
