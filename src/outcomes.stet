// Works out what became of one example's fact, as far as was known at its cutoff.
import ./backtests { Backtest }
import ./examples { Subject }
import ./history { History, Record, in_recorded_order, is_fetched }
import ./windows { Window, covers_all_of }

pub type Outcome =
  | known(F64)
  | pending
  | withdrawn
  | early    // it was already known at the example's moment, so there was nothing to predict
  | missing  // the example's key or id is empty

// These are in the order that they're counted.
pub type State = known | pending | withdrawn | early | missing

pub table Outcome.state(self) -> State {
  :known(_)  => :known
  :pending   => :pending
  :withdrawn => :withdrawn
  :early     => :early
  :missing   => :missing
}

// What an outcome should be, given the whole of its log. No plan, fetch, column or other example
// comes into it.
pub spec fn right_outcome(
  backtest: Backtest,
  subject: Subject,
  at: Moment,
  log: [Record],
) -> Outcome {
  if subject.key.is_empty() or subject.id.is_empty() { return :missing }
  cutoff = if at < backtest.split { backtest.split } else { backtest.as_of }
  own = log.filter(
    record => record.id == subject.id
      and at - record.recorded_at <= backtest.look_back
      and record.recorded_at <= cutoff
  )

  if own.last_where(record => record.recorded_at <= at) is some(seen)
      and seen.value is not none
      and seen.happened_at <= at {
    return :early
  }

  last = own.last() else return :pending
  value = last.value else return :withdrawn
  if last.happened_at <= cutoff { :known(value) } else { :pending }
}

// A history's records by their id, so that an outcome doesn't read its whole window.
pub type Versions { by_id: Map<Text, List<Record>> }

pub fn Versions.of(past: History) -> Versions {
  Versions { by_id: past.records.group_by(record => record.id) }
}

// Returns the outcome of an example at this moment, whose key and id aren't empty.
pub fn Versions.outcome(self, id: Str, at: Moment, window: Window) -> Outcome {
  versions = @by_id.get(id) else return :pending
  (start, end) = history.span(versions, window)
  own = versions[start..end]

  arrived = own[..own.partition_point(record => record.recorded_at <= at)]
  if arrived.last() is some(seen) and seen.value is not none and seen.happened_at <= at {
    return :early
  }

  last = own.last() else return :pending
  value = last.value else return :withdrawn
  if last.happened_at <= window.end { :known(value) } else { :pending }
}
