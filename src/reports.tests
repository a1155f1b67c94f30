import ./helpers { backlog }
import ./history { Value }

expect table_csv(["at", "depot"], [backlog(1h)], []) == "at,depot,backlog\n"

expect outcome_counts_csv([])
  == "set,known,pending,withdrawn,early,missing\ntrain,0,0,0,0,0\ntest,0,0,0,0,0\n"

test "a value is written so that it reads back exactly" (value: Value) {
  expect cell_text(:value(value)).to_float() == value
}
