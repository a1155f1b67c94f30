import ./columns { Length }
import ./helpers { backlog, history_of, hour, record }
import ./history { Record }

fn cell_at(at: Int, summary: Summary, log: [Record]) -> Cell {
  column = Column { ..backlog(6h), summary }
  cell(column, hour(at), history_of(log))
}

test "each summary uses only the facts that are young enough" {
  log = [
    record("old", 0, 0, 99.0),
    record("a", 4, 4, 8.0),
    record("b", 5, 5, -2.0),
    record("c", 6, 6, 1.5),
  ]
  expect cell_at(7, :latest, log) == :value(1.5)
  expect cell_at(7, :average, log) == :value(2.5)
  expect cell_at(7, :minimum, log) == :value(-2.0)
  expect cell_at(7, :maximum, log) == :value(8.0)
}

test "the latest fact is the last to happen, even if an older one arrived or was corrected since" {
  log = [
    record("a", 1, 1, 10.0),
    record("c", 3, 3, 30.0),
    record("b", 2, 4, 20.0),
    record("a", 1, 5, 11.0),
  ]
  expect cell_at(5, :latest, log) == :value(30.0)
}

test "a tie for the latest goes to the last one recorded" {
  expect cell_at(3, :latest, [record("b", 1, 1, 10.0), record("a", 1, 2, 5.0)]) == :value(5.0)
}

test "withdrawing the latest fact brings back the one before" {
  log = [record("a", 1, 1, 10.0), record("b", 2, 2, 20.0), record("b", 2, 3, none)]
  expect cell_at(2, :latest, log) == :value(20.0)
  expect cell_at(3, :latest, log) == :value(10.0)
}

test "a cell is missing until a fact arrives, and stale once it's older than max_age" {
  summary = each(Summary.all)
  log = [record("a", happened: 1, recorded: 3, value: 10.0)]
  expect cell_at(2, summary, log) == :missing
  expect cell_at(7, summary, log) == :value(10.0)
  expect cell_at(8, summary, log) == :stale
  expect cell_at(1_000_000, summary, log) == :stale
}

test "an old fact that hasn't arrived yet doesn't even make a cell stale" {
  log = [record("a", happened: 0, recorded: 20, value: 10.0)]
  expect cell_at(19, :latest, log) == :missing
  expect cell_at(20, :latest, log) == :stale
}

test "the largest values average without overflowing" {
  log = [record("a", 1, 1, 1e100), record("b", 2, 2, 1e100)]
  expect cell_at(2, each(Summary.all), log) == :value(1e100)
}

fn cell_ahead(at: Int, ahead: Length, summary: Summary, log: [Record]) -> Cell {
  cell(Column { ..backlog(6h), summary, ahead }, hour(at), history_of(log))
}

test "looking ahead sees nothing that's recorded between the row's moment and its target" {
  summary = each(Summary.all)
  known = record("a", happened: 5, recorded: 2, value: 10.0)
  later = each(
    record("a", 5, 4, 99.0),
    record("a", 5, 4, none),
    record("a", 9, 4, 10.0),
    record("b", 6, 4, 99.0),
    record("b", -9, 4, 99.0),
  )
  expect cell_ahead(3, 3h, summary, [known, later]) == :value(10.0)
  expect cell_ahead(3, 3h, summary, [later]) == :missing
}

test "with ahead equal to max_age, only a record from exactly the row's moment is young enough" {
  summary = each(Summary.all)
  log = [record("a", happened: 5, recorded: 3, value: 10.0)]
  expect cell_ahead(2, 6h, summary, log) == :missing
  expect cell_ahead(3, 6h, summary, log) == :value(10.0)
  expect cell_ahead(4, 6h, summary, log) == :stale
}

test "with ahead beyond max_age, a cell is missing until a record arrives, and then stale" {
  (ahead, summary) = (each(6h + 1us, 9h, 24h * 365 * 30_000), each(Summary.all))
  log = [record("a", happened: 5, recorded: 3, value: 10.0)]
  expect cell_ahead(2, ahead, summary, log) == :missing
  expect cell_ahead(3, ahead, summary, log) == :stale
  expect cell_ahead(3, ahead, summary, []) == :missing
}

test "ages are exact even if the target is beyond the last Moment" {
  ahead = 24h * 365 * 30_000
  column = Column { ..backlog(ahead + 2h), ahead }
  past = history_of([record("a", happened: 1_000_000, recorded: 3, value: 10.0)])
  expect cell(column, hour(5), past) == :value(10.0)
  expect cell(column, hour(6), past) == :stale
}
