import ./helpers { delay, history_of, record }
import ./reports { outcome_counts_csv, outcomes_csv }

test "each example is repeated in its place with its outcome, and counted in its set" {
  sheet = examples.parse(
    """
      at,depot,parcel
      1970-01-01T12:00:00Z,north,"a, b"
      1970-01-01T02:00:00Z,north,"a, b"
      1970-01-01T02:00:00Z,north,c
      1970-01-01T02:00:00Z,north,d
      1970-01-01T02:00:00Z,,c
      1970-01-09T00:00:00Z,south,c
      1970-01-01T02:00:00Z,north,"a, b"
      """,
    [],
    delay(),
  )
  north = Source { service: :deliveries, series: "delay_minutes", key: "north" }
  past = history_of([record("a, b", 6, 6, -12.5), record("c", 7, 7, none)])
  built = build(sheet.examples, delay(), Map.of_pairs([(north, past)]))

  expect outcomes_csv(sheet.headings, delay(), built) == """
    at,depot,parcel,delay_set,delay_state,delay
    1970-01-01T12:00:00Z,north,"a, b",test,early,
    1970-01-01T02:00:00Z,north,"a, b",train,known,-12.5
    1970-01-01T02:00:00Z,north,c,train,withdrawn,
    1970-01-01T02:00:00Z,north,d,train,pending,
    1970-01-01T02:00:00Z,,c,train,missing,
    1970-01-09T00:00:00Z,south,c,test,pending,
    1970-01-01T02:00:00Z,north,"a, b",train,known,-12.5

    """
  expect outcome_counts_csv(built)
    == "set,known,pending,withdrawn,early,missing\ntrain,2,1,1,0,1\ntest,0,1,0,1,0\n"
}
