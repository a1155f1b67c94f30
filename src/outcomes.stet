// Works out what became of one example's fact, as far as was known at its cutoff.
import ./backtests { Backtest }
import ./examples { Subject }
import ./history { History, Record, in_recorded_order, recorded_in }
import ./windows { Window }

pub type Outcome =
  | known(F64)
  | pending
  | withdrawn
  | early    // it was already known at the example's moment, so there was nothing to predict
  | missing  // the example's key or id is empty

// These are in the order that they're counted.
pub type State = known | pending | withdrawn | early | missing

pub table Outcome.state(self) -> State {
  :known(_)  => :known
  :pending   => :pending
  :withdrawn => :withdrawn
  :early     => :early
  :missing   => :missing
}

// What an outcome should be, given the whole of its log. No plan, fetch, column or other example
// comes into it.
pub spec fn right_outcome(
  backtest: Backtest,
  subject: Subject,
  at: Moment,
  log: [Record],
) -> Outcome {
  if subject.key.is_empty() or subject.id.is_empty() { return :missing }
  outcome_of(own_records(backtest, subject.id, at, log), at, backtest.cutoff(at))
}

pub spec fn own_records(backtest: Backtest, id: Text, at: Moment, log: [Record]) -> [Record] {
  log.filter(
    record => record.id == id
      and at - record.recorded_at <= backtest.look_back
      and record.recorded_at <= backtest.cutoff(at)
  )
}

spec fn outcome_of(own: [Record], at: Moment, cutoff: Moment) -> Outcome {
  if own.last_where(record => record.recorded_at <= at) is some(seen)
      and seen.value is not none
      and seen.happened_at <= at {
    return :early
  }

  last = own.last() else return :pending
  value = last.value else return :withdrawn
  if last.happened_at <= cutoff { :known(value) } else { :pending }
}

spec fn with_id(records: [Record], id: Text) -> [Record] {
  records.filter(record => record.id == id)
}

// A history's records by their id, so that an outcome doesn't read its whole window.
pub type Versions { by_id: Map<Text, List<Record>> }
  claim every _, versions in @by_id { in_recorded_order(versions) }

pub spec fn Versions.are_of(self, records: [Record]) -> Bool {
  every id: Text { identical(@by_id.get(id) else [], with_id(records, id)) }
}

pub fn Versions.of(past: History) -> Versions {
  claim result.are_of(past.records)

  Versions { by_id: past.records.group_by(record => record.id) }
}

// Returns the outcome of an example at this moment, whose key and id aren't empty.
pub fn Versions.outcome(self, id: Text, at: Moment, window: Window) -> Outcome {
  claim every records: List<Record> {
    if @are_of(records) {
      identical(result, outcome_of(recorded_in(with_id(records, id), window), at, window.end))
    }
  }

  versions = @by_id.get(id) else return :pending
  (start, end) = history.span(versions, window)
  own = versions[start..end]

  arrived = own[..own.partition_point(record => record.recorded_at <= at)]
  if arrived.last() is some(seen) and seen.value is not none and seen.happened_at <= at {
    return :early
  }

  last = own.last() else return :pending
  value = last.value else return :withdrawn
  if last.happened_at <= window.end { :known(value) } else { :pending }
}

// An example's window, in any fetch that covers it, has just the example's own records.
pub proof fn fetching_keeps_own_records(
  backtest: Backtest,
  id: Text,
  at: Moment,
  window: Window,
  log: [Record],
  fetched: [Window],
) {
  require backtest.window(at) == window, windows.covers_all_of(fetched, window)

  claim identical(
    recorded_in(
      with_id(log.filter(record => windows.covers(fetched, record.recorded_at)), id),
      window,
    ),
    own_records(backtest, id, at, log),
  )

  if log.size > 0 {
    fetching_keeps_own_records(backtest, id, at, window, log[..log.size - 1], fetched)
  }
}
