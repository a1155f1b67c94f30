// Works out one cell of the table from a history.
import ./columns { Column, Summary }
import ./history { Fact, History, Record, Scope, facts_in, in_recorded_order, is_fetched }
import ./windows { Window, covers_all_of }

pub type Cell =
  | value(F64)
  | stale  // there's no value, but a record that's too old for the column had arrived
  | missing

// What each summary means, for facts in the order of their records. It's none if there are no
// facts.
pub spec fn summary_of(summary: Summary, facts: [Fact]) -> F64? {
  if facts.size == 0 { return none }
  match summary {
    :latest =>
      facts.last_where(fact => facts.all(other => other.happened_at <= fact.happened_at))?.value
    :average => facts.sum(fact => fact.value) / F64(facts.size)
    :minimum => facts.first_where(fact => facts.all(other => fact.value <= other.value))?.value
    :maximum => facts.first_where(fact => facts.all(other => other.value <= fact.value))?.value
  }
}

// What a cell should be, given the whole of its log. No plan, fetch or other example comes into it.
pub spec fn right_cell(column: Column, at: Moment, log: [Record]) -> Cell {
  window = column.window(at)
  facts = facts_in(log, column.scope(at))
  if summary_of(column.summary, facts) is some(value) { return :value(value) }
  is_stale = any record in log {
    record.recorded_at <= at
      and (record.recorded_at < window.start or record.happened_at < window.start)
  }

  if is_stale { :stale } else { :missing }
}

pub fn cell(column: Column, at: Moment, past: History) -> Cell {
  // A cell is empty just when no fact was both known and young enough.
  claim (result is :value(_)) == (past.facts(column.scope(at)).size > 0)

  // Its value comes from those facts alone.
  claim if result is :value(value) {
    identical(summary_of(column.summary, past.facts(column.scope(at))), some(value))
  }

  // It's what the whole log would give, as long as its window was fetched.
  claim every log: List<Record>, fetched: List<Window> {
    if in_recorded_order(log)
        and is_fetched(past, log, fetched)
        and covers_all_of(fetched, column.window(at)) {
      identical(result, right_cell(column, at, log))
    }
  } by {
    history.fetching_keeps_window(log, fetched, column.window(at))
  }

  scope = column.scope(at)
  if summarize(column.summary, past, scope) is some(value) { return :value(value) }
  if past.has_older_record(scope.recorded) { :stale } else { :missing }
}

fn summarize(summary: Summary, past: History, scope: Scope) -> F64? {
  claim (result is none) == past.facts(scope).is_empty()
  claim identical(result, summary_of(summary, past.facts(scope)))

  match summary {
    :latest => past.latest(scope)?.value
    :average => average(past.facts(scope))
    :minimum => past.facts(scope).min_by(fact => fact.value)?.value
    :maximum => past.facts(scope).max_by(fact => fact.value)?.value
  }
}

fn average(facts: [Fact]) -> F64? {
  if facts.is_empty() { none } else { facts.sum(fact => fact.value) / F64(facts.size) }
}
