import ./helpers { hour }

test "a record from a nanosecond after a moment counts as later" {
  expect rounded_up("1970-01-01T01:00:00.000000001Z") == hour(1) + 1us
  expect rounded_up("1969-12-31T23:59:59.999999999Z") == hour(0)
  expect rounded_up("1970-01-01T01:00:00Z") == hour(1)
}

test "all of a leap second lies between the end of one day and the start of the next" {
  stamp = each("1969-12-31T23:59:60Z", "1969-12-31T23:59:60.9999999Z", "1970-01-01T00:59:60.5+01")
  expect rounded_down(stamp) == hour(0) - 1us
  expect rounded_up(stamp) == hour(0)
}
