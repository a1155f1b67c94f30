const sample = `[{"name": "delay_7d", "service": "deliveries", "series": "delay", "key": "depot", "summary": "average", "max_age": "7d"}]`

test "a definition is read" {
  expect parse(sample) == [
    Column {
      name: "delay_7d",
      service: :deliveries,
      series: "delay",
      key: "depot",
      summary: :average,
      max_age: 168h,
    },
  ]
}

test "a max_age needs a unit, and can't reach into the future" {
  max_age = each(`"7"`, `"-1h"`, `""`, `"soon"`)
  expect parse(sample.replace(`"7d"`, max_age)) fails BadLength {
    field: "max_age",
    column: "delay_7d",
  }
}

fn with_ahead(ahead: Str) -> Text { sample.replace(`"7d"`, `"7d", "ahead": ` + ahead) }

test "ahead is written like max_age, and is zero if it's left out or null" {
  expect parse(with_ahead(`"1h30m"`))[0].ahead == 90m
  expect parse(sample)[0].ahead == 0s
  expect parse(with_ahead(each("null", `"0s"`))) == parse(sample)
}

test "ahead needs a unit, and can't be negative by any amount" {
  ahead = each(`"6"`, `"-1h"`, `"-1ns"`, `""`, `"soon"`)
  expect parse(with_ahead(ahead)) fails BadLength { field: "ahead", column: "delay_7d" }
}

test "a misspelled or blank part is refused" {
  (right, wrong) =
    each(("deliveries", "weather"), ("average", "mode"), ("max_age", "age"), ("depot", " "))
  expect parse(sample.replace(right, wrong)) fails json.Error { .. }
}
