// Works out which stretches of which logs a table and its outcomes need.
import ./backtests { Backtest }
import ./cells { covers_cell }
import ./columns { Column, Service }
import ./examples { Example, Subject }
import ./windows { Window, are_apart, covers_all_of }

// Names one log, such as the backlog of the north depot.
pub data Source { service: Service, series: Text, key: Text }

// An example with an empty key has nothing to look up.
pub fn source_of(column: Column, key: Str) -> Source? {
  claim (result is none) == key.is_empty()
  claim if result is some(source) {
    source.service == column.service and source.series == column.series and source.key == key
  }

  if key.is_empty() { return none }
  Source { service: column.service, series: column.series, key }
}

// Nor has one with an empty key or id in a backtest.
pub fn outcome_source(backtest: Backtest, subject: Subject) -> Source? {
  claim (result is none) == (subject.key.is_empty() or subject.id.is_empty())
  claim if result is some(source) {
    source.service == backtest.service
      and source.series == backtest.series
      and source.key == subject.key
  }

  if subject.key.is_empty() or subject.id.is_empty() { return none }
  Source { service: backtest.service, series: backtest.series, key: subject.key }
}

pub type Plan = Map<Source, List<Window>>

pub spec fn includes(needed: Plan, source: Source, window: Window) -> Bool {
  needed.get(source) is some(planned) and covers_all_of(planned, window)
}

pub spec fn provides(needed: Plan, column: Column, key: Text, at: Moment) -> Bool {
  source = source_of(column, key) else return true
  needed.get(source) is some(planned) and covers_cell(planned, column, at)
}

pub spec fn provides_all(needed: Plan, rows: [Example], wanted: [Column]) -> Bool {
  every example in rows {
    example.keys.size == wanted.size
      and every i in 0..wanted.size { provides(needed, wanted[i], example.keys[i], example.at) }
  }
}

pub spec fn provides_outcome(needed: Plan, backtest: Backtest, example: Example) -> Bool {
  subject = example.subject else return true
  source = outcome_source(backtest, subject) else return true
  window = backtest.window(example.at) else return true
  includes(needed, source, window)
}

pub fn needed_windows(rows: [Example], wanted: [Column], backtest: Backtest? = none) -> Plan {
  require every example in rows { example.keys.size == wanted.size }

  // Every cell's whole window is fetched, and so is every outcome's.
  claim provides_all(result, rows, wanted)
  claim if backtest is some(asked) {
    every example in rows { provides_outcome(result, asked, example) }
  }

  // No moment of a log is in two windows.
  claim every _, planned in result { are_apart(planned) }

  var needed: Plan = Map()
  for done, example in rows {
    for index, column in wanted {
      invariant every earlier in rows[..done] {
        every i in 0..wanted.size { provides(needed, wanted[i], earlier.keys[i], earlier.at) }
      }

      invariant every i in 0..index { provides(needed, wanted[i], example.keys[i], example.at) }

      if source_of(column, example.keys[index]) is some(source) {
        add_window(edit needed, source, column.scope(example.at)?.recorded)
      }
    }
  }

  if backtest is some(asked) { add_outcome_windows(edit needed, asked, rows) }
  merge_each(edit needed)
  needed
}

spec fn provides_as_much(after: Plan, before: Plan) -> Bool {
  (every source, _ in before { after.has(source) }) and every source: Source, window: Window {
    if includes(before, source, window) { includes(after, source, window) }
  }
}

fn add_outcome_windows(edit needed: Plan, backtest: Backtest, rows: [Example]) {
  claim every example in rows { provides_outcome(needed, backtest, example) }
  claim provides_as_much(needed, old needed)

  for example in rows {
    if example.subject is some(subject)
        and outcome_source(backtest, subject) is some(source)
        and backtest.window(example.at) is some(window) {
      add_window(edit needed, source, window)
    }
  }
}

// A log is planned even with no window, since its first record tells stale cells from missing ones.
fn add_window(edit needed: Plan, source: Source, window: Window?) {
  claim needed.has(source) and provides_as_much(needed, old needed)
  claim if window is some(added) { includes(needed, source, added) }

  edit planned = needed.get_or_insert(source, [])
  if window is some(added) { planned.push(added) }
}

fn merge_each(edit needed: Plan) {
  claim provides_as_much(needed, old needed)
  claim every _, planned in needed { are_apart(planned) }

  for _, edit planned in needed { planned = windows.merge(planned) }
}
