// The two rules that compare one run with another. A `log` here is all that a service holds about
// one thing, of which a run fetches just some windows.
import ./cells { cell }
import ./columns { Column }
import ./history { History, Record, fetching_keeps_window, is_fetched }
import ./windows { Window }

// Whatever is added to a log after a row's moment, the row's cell stays the same. That includes
// whether it's stale or missing.
pub proof fn later_records_change_nothing(
  column: Column,
  at: Moment,
  fetched: [Window],
  log: [Record],
  later: [Record],
  before: History,
  after: History,
) {
  require every record in later { record.recorded_at > at }
  require windows.covers_all_of(fetched, column.window(at))
  require is_fetched(before, log, fetched), is_fetched(after, log + later, fetched)

  claim identical(cell(column, at, before), cell(column, at, after))

  window = column.window(at)
  fetching_keeps_window(log, fetched, window)
  fetching_keeps_window(log + later, fetched, window)
  filter_join(log, later, record => window.start <= record.recorded_at <= window.end)
  filter_none(later, record => window.start <= record.recorded_at <= window.end)
}

// A cell is the same whatever else was fetched for the sake of other examples.
pub proof fn other_examples_change_nothing(
  column: Column,
  at: Moment,
  log: [Record],
  one_fetch: [Window],
  other_fetch: [Window],
  one: History,
  other: History,
) {
  require windows.covers_all_of(one_fetch, column.window(at)), is_fetched(one, log, one_fetch)
  require windows.covers_all_of(other_fetch, column.window(at)), is_fetched(other, log, other_fetch)

  claim identical(cell(column, at, one), cell(column, at, other))

  // Inside the cell's window, each fetch has just what the log has.
  fetching_keeps_window(log, one_fetch, column.window(at))
  fetching_keeps_window(log, other_fetch, column.window(at))
}
