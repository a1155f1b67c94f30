import ./helpers { delay, hour, hours }

const sample = `
  {"name": "delay", "service": "deliveries", "series": "delay_minutes", "key": "depot",
   "id": "parcel", "look_back": "7h", "split": "1970-01-01T12:00:00+02:00", "as_of": "1970-01-02"}
  `

expect parse(sample) == Backtest { ..delay(), as_of: hour(24) }

test "a plan has exactly its fields, and none is blank" {
  (right, wrong) = each(
    (`"id": "parcel",`, ""),
    (`"id": "parcel",`, `"id": "parcel", "id": "box",`),
    (`"id": "parcel",`, `"id": "parcel", "summary": "latest",`),
    (`"parcel"`, `" "`),
    (`"delay"`, `""`),
    (`"7h"`, "7"),
    ("deliveries", "weather"),
  )
  expect parse(sample.replace(right, wrong)) fails json.Error { .. }
}

test "a look_back needs a unit, and can't reach into the future" {
  expect parse(sample.replace("7h", each("7", "-1h", "", "soon"))) fails Problem.bad_look_back
}

test "split and as_of are moments, in that order" {
  expect parse(sample.replace("+02:00", "")) fails Problem.bad_moment("split")
  expect parse(sample.replace("01-02", "02-30")) fails Problem.bad_moment("as_of")
  expect parse(sample.replace("01-02", "01-01T09:59:59.999999Z")) fails Problem.as_of_before_split
  expect parse(sample.replace("01-02", "01-01T10:00:00Z")).as_of == hour(10)
}

test "an example's window ends at split if it's before split, and otherwise at as_of" {
  expect delay().window(hour(9)) == hours(2, 10)
  expect delay().window(hour(10)) == hours(3, 20)
  expect delay().window(hour(27)) == hours(20, 20)
  expect delay().window(hour(27) + 1us) is none
}
