const margins = Margins { before: 2s, after: 3s }

expect margins.around(10_000_000) == Window { first: 8_000_000, last: 13_000_000 }
expect margins.around(5).first == 0
expect margins.around(end_of_time).last == end_of_time

test "windows overlap if they share even one instant" {
  window = Window { first: 10, last: 20 }
  expect window.overlaps(Window { first: 20, last: 30 })
  expect not window.overlaps(Window { first: 21, last: 30 })
  expect window.joined(Window { first: 20, last: 30 }) == Window { first: 10, last: 30 }
}

test "a window has the samples at both of its ends" {
  expect Window { first: 100, last: 130 }.numbers(10) == Span { start: 10, end: 14 }
  expect Window { first: 101, last: 129 }.numbers(10) == Span { start: 11, end: 13 }
}

test "a window between two samples has none" {
  expect Window { first: 101, last: 109 }.numbers(10).size() == 0
}
