test "the clock counts each period down" {
  expect Periods.halves.start_text(0) == "H1 20:00"
  expect Periods.halves.start_text(27) == "H2 13:00"
  expect Periods.quarters.start_text(27) == "Q3 3:00"
}

test "a break is the end of one period and the start of the next" {
  expect Periods.halves.end_text(20) == "H1 0:00"
  expect Periods.halves.start_text(20) == "H2 20:00"
  expect Periods.halves.end_text(0) == "H1 20:00"
  expect Periods.quarters.start_text(40) == "Q4 0:00"
}

test "a span names its second period only if it has one" {
  expect Periods.halves.span_text(Span { start: 16, end: 20 }) == "H1 4:00–0:00"
  expect Periods.halves.span_text(Span { start: 16, end: 23 }) == "H1 4:00–H2 17:00"
}

expect Periods.quarters.spans().map(span => span.end) == [10, 20, 30, 40]
