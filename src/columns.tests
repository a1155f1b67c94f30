const sample = `[{"name": "delay_7d", "service": "deliveries", "series": "delay", "key": "depot", "summary": "average", "max_age": "7d"}]`

test "a definition is read" {
  expect parse(sample) == [
    Column {
      name: "delay_7d",
      service: :deliveries,
      series: "delay",
      key: "depot",
      summary: :average,
      max_age: 168h,
    },
  ]
}

test "a max_age needs a unit, and can't reach into the future" {
  max_age = each(`"7"`, `"-1h"`, `""`, `"soon"`)
  expect parse(sample.replace(`"7d"`, max_age)) fails BadMaxAge { column: "delay_7d" }
}

test "a misspelled or blank part is refused" {
  (right, wrong) =
    each(("deliveries", "weather"), ("average", "mode"), ("max_age", "age"), ("depot", " "))
  expect parse(sample.replace(right, wrong)) fails json.Error { .. }
}
