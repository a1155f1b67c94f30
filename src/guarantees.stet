// SPEC.md's rules, in its own terms. A `log` here is all that a service holds about one thing, of
// which a run fetches just some windows.
import ./api { Archive }
import ./backtests { Backtest }
import ./cells { right_cell, usable_facts }
import ./columns { Column }
import ./examples { Example, Subject }
import ./history { Fact, Record, Scope, in_recorded_order, recorded_in }
import ./outcome_rows { OutcomeRow, is_right_outcome_row }
import ./outcomes { own_records, right_outcome }
import ./plan { Source }
import ./rows { Row, is_right_table, log_for }
import ./windows { Window }

spec fn known_at(at: Moment, log: [Record]) -> [Record] {
  log.filter(record => record.recorded_at <= at)
}

pub spec data Run { archive: Archive, given: List<Example>, saved: List<Row> }

// Two runs give an example the same row, whatever other examples each had, and however their logs
// differ after its moment. `run` in main.stet proves `is_right_table` of all that it saves.
pub proof fn a_row_depends_only_on_its_own_past(
  wanted: [Column],
  one: Run,
  other: Run,
  i: Int,
  k: Int,
) {
  require is_right_table(one.saved, one.given, wanted, one.archive)
  require is_right_table(other.saved, other.given, wanted, other.archive)
  require 0 <= i < one.given.size, 0 <= k < other.given.size, one.given[i] == other.given[k]
  require every source: Source {
    at = one.given[i].at
    identical(known_at(at, one.archive.log(source)), known_at(at, other.archive.log(source)))
  }

  claim identical(one.saved[i], other.saved[k])

  example = one.given[i]
  prove every j, column in wanted { identical(one.saved[i].cells[j], other.saved[k].cells[j]) } by {
    // Each run's cell is the one that their shared past gives.
    only_the_past_counts(column, example.at, log_for(column, example.keys[j], one.archive))
    only_the_past_counts(column, example.at, log_for(column, example.keys[j], other.archive))
  }
}

proof fn only_the_past_counts(column: Column, at: Moment, log: [Record]) {
  require log.size <= 1 << 48

  claim identical(right_cell(column, at, log), right_cell(column, at, known_at(at, log)))

  if column.scope(at) is some(scope) { window_is_in_the_past(log, scope.recorded) }
}

proof fn window_is_in_the_past(log: [Record], window: Window) {
  claim identical(recorded_in(known_at(window.end, log), window), recorded_in(log, window))

  if log.size > 0 { window_is_in_the_past(log[..log.size - 1], window) }
}

// Two runs give an example the same cell for a column that they share, whatever their other columns
// are, and however far those look ahead.
pub proof fn other_columns_change_nothing(
  one: Run,
  other: Run,
  one_wanted: [Column],
  other_wanted: [Column],
  i: Int,
  j: Int,
  k: Int,
) {
  require is_right_table(one.saved, one.given, one_wanted, one.archive)
  require is_right_table(other.saved, other.given, other_wanted, other.archive)
  require identical(one.archive.logs, other.archive.logs)
  require 0 <= i < one.given.size, i < other.given.size, one.given[i].at == other.given[i].at
  require 0 <= j < one_wanted.size, 0 <= k < other_wanted.size, one_wanted[j] == other_wanted[k]
  require one.given[i].keys[j] == other.given[i].keys[k]

  claim identical(one.saved[i].cells[j], other.saved[i].cells[k])
}

// A column that doesn't look ahead fetches and uses just the `max_age` up to its row's moment.
pub proof fn no_ahead_looks_only_back(column: Column, at: Moment) {
  require column.ahead == 0s

  claim column.scope(at) == Scope {
    recorded: Window { start: at - column.max_age, end: at },
    happened: Window { start: at - column.max_age, end: at },
  }
}

// Whether a row at this moment may use the record at `index`: it had arrived by then and nothing
// had replaced it, and at the column's target it has happened and is young enough.
spec fn is_usable(column: Column, at: Moment, log: [Record], index: Int) -> Bool {
  record = log.get(index) else return false
  record.recorded_at <= at
    and record.happened_at - at <= column.ahead
    and at - record.recorded_at <= column.max_age - column.ahead
    and at - record.happened_at <= column.max_age - column.ahead
    and every later in index + 1..log.size {
      log[later].id != record.id or log[later].recorded_at > at
    }
}

// The facts behind a cell are those of the usable records that have a value, and no others, though
// they're found from just the cell's window.
pub proof fn a_cell_uses_just_the_usable_facts(
  column: Column,
  at: Moment,
  log: [Record],
  fact: Fact,
) {
  require in_recorded_order(log)

  claim (any used in usable_facts(column, at, log) { identical(used, fact) })
    == any index, record in log { is_usable(column, at, log, index) and states(record, fact) }

  if log.size > 0 {
    a_cell_uses_just_the_usable_facts(column, at, log[1..], fact)
    prove every index in 0..log.size - 1 {
      is_usable(column, at, log[1..], index) == is_usable(column, at, log, index + 1)
    }
  }
}

spec fn states(record: Record, fact: Fact) -> Bool {
  record.happened_at == fact.happened_at and identical(record.value, some(fact.value))
}

pub spec data OutcomeRun { archive: Archive, example: Example, saved: OutcomeRow }

// Two runs of a backtest give an example the same outcome row, whatever columns and other examples
// each had, and however their logs differ after its cutoff. So nothing that's recorded after
// `split` changes a training row.
pub proof fn an_outcome_depends_only_on_its_cutoffs_past(
  backtest: Backtest,
  one: OutcomeRun,
  other: OutcomeRun,
) {
  require is_right_outcome_row(one.saved, one.example, backtest, one.archive)
  require is_right_outcome_row(other.saved, other.example, backtest, other.archive)
  require one.example == Example { ..other.example, keys: one.example.keys }
  require every source: Source {
    cutoff = if one.saved.set is :training { backtest.split } else { backtest.as_of }
    identical(
      known_at(cutoff, one.archive.log(source)),
      known_at(cutoff, other.archive.log(source)),
    )
  }

  claim identical(one.saved, other.saved)

  if one.example.subject is some(subject) {
    at = one.example.at
    own_records_are_known_at_cutoff(
      backtest,
      subject.id,
      at,
      outcome_rows.log_for(backtest, subject, one.archive),
    )
    own_records_are_known_at_cutoff(
      backtest,
      subject.id,
      at,
      outcome_rows.log_for(backtest, subject, other.archive),
    )
  }
}

proof fn own_records_are_known_at_cutoff(backtest: Backtest, id: Text, at: Moment, log: [Record]) {
  claim identical(
    own_records(backtest, id, at, known_at(backtest.cutoff(at), log)),
    own_records(backtest, id, at, log),
  )

  if log.size > 0 {
    own_records_are_known_at_cutoff(backtest, id, at, log[..log.size - 1])
  }
}

// A known outcome had both happened and arrived by `as_of`, and by `split` if it's for training,
// but not by its example's own moment.
pub proof fn a_known_outcome_is_honest(
  backtest: Backtest,
  subject: Subject,
  at: Moment,
  log: [Record],
  value: F64,
) {
  require right_outcome(backtest, subject, at, log) is :known(found) and identical(found, value)

  claim any record in log {
    record.id == subject.id
      and (record.value is some(given) and identical(F64(given), value))
      and at < max(record.happened_at, record.recorded_at) <= backtest.as_of
      and if at < backtest.split {
        max(record.happened_at, record.recorded_at) <= backtest.split
      }
  }
}
