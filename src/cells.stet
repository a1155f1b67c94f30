// Works out one cell of the table from a history.
import ./columns { Column, Summary }
import ./history { Fact, History }

pub type Cell =
  | value(F64)
  | stale  // there's no value, but a record that's too old for the column had arrived
  | missing

// What each summary means, for facts in the order of their records. It's none if there are no
// facts.
pub spec fn summary_of(summary: Summary, facts: [Fact]) -> F64? {
  if facts.size == 0 { return none }
  match summary {
    :latest =>
      facts.last_where(fact => facts.all(other => other.happened_at <= fact.happened_at))?.value
    :average => facts.sum(fact => fact.value) / F64(facts.size)
    :minimum => facts.first_where(fact => facts.all(other => fact.value <= other.value))?.value
    :maximum => facts.first_where(fact => facts.all(other => other.value <= fact.value))?.value
  }
}

pub fn cell(column: Column, at: Moment, past: History) -> Cell {
  // A cell is empty just when no fact was both known and young enough.
  claim (result is :value(_)) == (past.facts(column.window(at)).size > 0)

  // Its value comes from those facts alone.
  claim if result is :value(value) {
    identical(summary_of(column.summary, past.facts(column.window(at))), some(value))
  }

  window = column.window(at)
  if summarize(column.summary, past.facts(window)) is some(value) { return :value(value) }
  if past.has_older_record(window) { :stale } else { :missing }
}

fn summarize(summary: Summary, facts: [Fact]) -> F64? {
  claim (result is none) == facts.is_empty()
  claim identical(result, summary_of(summary, facts))

  match summary {
    :latest => latest(facts)?.value
    :average => if facts.is_empty() {
      none
    } else {
      facts.sum(fact => fact.value) / F64(facts.size)
    }
    :minimum => facts.min_by(fact => fact.value)?.value
    :maximum => facts.max_by(fact => fact.value)?.value
  }
}

// Of facts that happened at the same time, the one that was recorded or corrected last wins.
fn latest(facts: [Fact]) -> Fact? {
  claim (result is none) == facts.is_empty()
  claim if result is some(chosen) {
    (any i, fact in facts {
      identical(fact, chosen)
        and every later in facts[i + 1..] { later.happened_at < chosen.happened_at }
    }) and every fact in facts { fact.happened_at <= chosen.happened_at }
  }

  var newest: Fact = try facts.first()
  for fact in facts {
    if fact.happened_at >= newest.happened_at { newest = fact }
  }

  newest
}
