import ./helpers { delay, history_of, hour, record }

// The split is at hour 10, `as_of` is at hour 20, and `look_back` is 7h.
fn outcome_at(at: Int, log: [Record]) -> Outcome {
  window = delay().window(hour(at)) else panic("the test's example has a window")
  Versions.of(history_of(log)).outcome("a", hour(at), window)
}

test "a correction counts up to the cutoff, and no later" {
  log = [record("a", 6, 6, 10.0), record("a", 6, 10, 20.0), record("a", 6, 11, 90.0)]
  expect outcome_at(5, log) == :known(20.0)
}

test "only the records with the example's own id count" {
  expect outcome_at(5, [record("A", 6, 6, 1.0), record("a ", 6, 6, 2.0)]) == :pending
  expect outcome_at(5, [record("a", 6, 6, 1.0), record("b", 6, 7, none)]) == :known(1.0)
}

test "of two versions recorded at once, the later in the log stands" {
  log = [record("a", 6, 6, 1.0), record("a", 6, 6, none)]
  expect outcome_at(5, log) == :withdrawn and outcome_at(6, log) == :withdrawn
  expect outcome_at(5, log.reversed()) == :known(1.0) and outcome_at(6, log.reversed()) == :early
}

test "an example is early by the last record that it could see, whatever came after" {
  log = [record("a", 2, 2, 1.0), record("a", 8, 4, 2.0), record("a", 8, 6, none)]
  expect outcome_at(3, log) == :early
  expect outcome_at(4, log[..2]) == :known(2.0)
  expect outcome_at(4, log) == :withdrawn
}

test "a fact that's moved past the cutoff is pending, unless it's withdrawn" {
  expect outcome_at(5, [record("a", 6, 6, 1.0), record("a", 11, 7, 1.0)]) == :pending
  expect outcome_at(5, [record("a", 6, 6, 1.0), record("a", 11, 7, none)]) == :withdrawn
}

test "look_back limits when a record was recorded, and not when its fact happened" {
  expect outcome_at(10, [record("a", happened: 12, recorded: 3, value: 1.0)]) == :known(1.0)
  expect outcome_at(11, [record("a", happened: 12, recorded: 3, value: 1.0)]) == :pending
  expect outcome_at(10, [record("a", happened: 0, recorded: 11, value: 1.0)]) == :known(1.0)
}

test "an example after as_of is early only by what had arrived by as_of" {
  expect outcome_at(25, [record("a", happened: 22, recorded: 22, value: 3.0)]) == :pending
  expect outcome_at(25, [record("a", happened: 22, recorded: 20, value: 3.0)]) == :early
}
