// Works out one cell of the table from a history.
import ./columns { Column, Summary }
import ./history { Fact, History, Record, Scope, facts_in, in_recorded_order, is_fetched }
import ./windows { Window, covers_all_of }

pub type Cell =
  | value(F64)
  | stale  // there's no value, but a record that's too old for the column had arrived
  | missing

// What each summary means, for facts in the order of their records. It's none if there are no
// facts.
pub spec fn summary_of(summary: Summary, facts: [Fact]) -> F64? {
  if facts.size == 0 { return none }
  match summary {
    :latest =>
      facts.last_where(fact => facts.all(other => other.happened_at <= fact.happened_at))?.value
    :average => facts.sum(fact => fact.value) / F64(facts.size)
    :minimum => facts.first_where(fact => facts.all(other => fact.value <= other.value))?.value
    :maximum => facts.first_where(fact => facts.all(other => other.value <= fact.value))?.value
  }
}

pub spec fn usable_facts(column: Column, at: Moment, records: [Record]) -> [Fact] {
  if column.scope(at) is some(scope) { facts_in(records, scope) } else { [] }
}

// What a cell should be, given the whole of its log. No plan, fetch, other column or other example
// comes into it.
pub spec fn right_cell(column: Column, at: Moment, log: [Record]) -> Cell {
  if summary_of(column.summary, usable_facts(column, at, log)) is some(value) {
    return :value(value)
  }

  is_stale = any record in log {
    record.recorded_at <= at
      and (column.is_too_old(at, record.recorded_at) or column.is_too_old(at, record.happened_at))
  }

  if is_stale { :stale } else { :missing }
}

// Whether these windows take in every record that a cell may use.
pub spec fn covers_cell(fetched: [Window], column: Column, at: Moment) -> Bool {
  if column.scope(at) is some(scope) { covers_all_of(fetched, scope.recorded) } else { true }
}

pub fn cell(column: Column, at: Moment, past: History) -> Cell {
  // A cell is empty just when no fact was both known and young enough.
  claim (result is :value(_)) == (usable_facts(column, at, past.records).size > 0)

  // Its value comes from those facts alone.
  claim if result is :value(value) {
    identical(summary_of(column.summary, usable_facts(column, at, past.records)), some(value))
  }

  // It's what the whole log would give, as long as its window was fetched.
  claim every log: List<Record>, fetched: List<Window> {
    if in_recorded_order(log)
        and is_fetched(past, log, fetched)
        and covers_cell(fetched, column, at) {
      identical(result, right_cell(column, at, log))
    }
  } by {
    if column.scope(at) is some(scope) {
      history.fetching_keeps_window(log, fetched, scope.recorded)
    }
  }

  scope = column.scope(at) else {
    // Whatever had arrived is too old.
    return if past.began_at is some(began) and began <= at { :stale } else { :missing }
  }

  if summarize(column.summary, past, scope) is some(value) { return :value(value) }
  if past.has_older_record(scope.recorded) { :stale } else { :missing }
}

fn summarize(summary: Summary, past: History, scope: Scope) -> F64? {
  claim (result is none) == past.facts(scope).is_empty()
  claim identical(result, summary_of(summary, past.facts(scope)))

  match summary {
    :latest => past.latest(scope)?.value
    :average => average(past.facts(scope))
    :minimum => past.facts(scope).min_by(fact => fact.value)?.value
    :maximum => past.facts(scope).max_by(fact => fact.value)?.value
  }
}

fn average(facts: [Fact]) -> F64? {
  if facts.is_empty() { none } else { facts.sum(fact => fact.value) / F64(facts.size) }
}
