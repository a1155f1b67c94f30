import ./helpers { history_of, hour, hours, record }

fn values(records: [Record], window: Window) -> List<F64> {
  history_of(records).facts(Scope { recorded: window, happened: window }).map(fact => fact.value)
}

test "a fact counts from when it's recorded, and not from when it happened" {
  log = [record("a", happened: 1, recorded: 5, value: 10.0)]
  expect values(log, hours(0, 4)).is_empty()
  expect values(log, hours(0, 5)) == [10.0]
}

test "a correction or a withdrawal counts from when it's recorded" {
  log = [
    record("a", 1, 1, 10.0),
    record("a", 1, 3, 12.0),
    record("a", 1, 5, none),
    record("a", 1, 7, 9.0),
  ]
  expect values(log, hours(0, 2)) == [10.0]
  expect values(log, hours(0, 3)) == [12.0]
  expect values(log, hours(0, 5)).is_empty()
  expect values(log, hours(0, 7)) == [9.0]
}

test "a correction can move a fact out of the window, or into it" {
  log = [
    record("in", 1, 1, 1.0),
    record("out", 5, 5, 2.0),
    record("out", 2, 7, 2.0),
    record("in", 6, 7, 1.0),
  ]
  expect values(log, hours(4, 6)) == [2.0]
  expect values(log, hours(4, 7)) == [1.0]
}

test "of two versions recorded at once, the later in the log stands" {
  expect values([record("a", 1, 2, 10.0), record("a", 1, 2, 7.0)], hours(0, 2)) == [7.0]
}

test "a fact recorded ahead of time waits until it happens, and ages from its record" {
  log = [record("a", happened: 5, recorded: 1, value: 10.0)]
  expect values(log, hours(0, 4)).is_empty()
  expect values(log, hours(1, 5)) == [10.0]
  expect values(log, hours(2, 6)).is_empty()
}

test "a scope can take facts that happen after its records end, but none of the later records" {
  past = history_of([
    record("a", happened: 5, recorded: 1, value: 10.0),
    record("b", happened: 7, recorded: 2, value: 20.0),
    record("a", happened: 5, recorded: 3, value: 11.0),
    record("c", happened: 6, recorded: 3, value: 30.0),
  ])
  scope = Scope { recorded: hours(0, 2), happened: hours(0, 6) }
  expect past.facts(scope).map(fact => fact.value) == [10.0]
  expect past.latest(scope)?.value == 10.0
}

expect History.of([record("a", 1, 2, 1.0), record("b", 1, 1, 1.0)], hour(1)) is none
expect History.of([record("a", 1, 1, 1.0)], hour(2)) is none
