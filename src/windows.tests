import ./helpers { hour, hours }

test "windows that overlap, touch or nest become one" {
  expect merge([hours(3, 6), hours(0, 4)]) == [hours(0, 6)]
  expect merge([hours(0, 3), hours(3, 6)]) == [hours(0, 6)]
  expect merge([hours(0, 9), hours(2, 3), hours(5, 6), hours(0, 9)]) == [hours(0, 9)]
}

test "a gap between windows stays" {
  expect merge([hours(5, 6), hours(0, 1), hours(1, 2)]) == [hours(0, 2), hours(5, 6)]
  expect merge([]).is_empty()
}

test "a moment in a gap is followed by the start of the next window" {
  (asked, next) = each((0, 1), (1, 1), (2, 2), (3, 3), (4, 6), (6, 6))
  expect next_covered([hours(1, 3), hours(6, 6)], hour(asked)) == hour(next)
}

expect next_covered([hours(1, 3)], hour(4)) is none
