// Works out which stretches of which logs a table needs.
import ./columns { Column, Service }
import ./examples { Example }
import ./windows { Window, are_apart, covers_all_of }

// Names one log, such as the backlog of the north depot.
pub data Source { service: Service, series: Text, key: Text }

// An example with an empty key has nothing to look up.
pub fn source_of(column: Column, key: Str) -> Source? {
  claim (result is none) == key.is_empty()
  claim if result is some(source) {
    source.service == column.service and source.series == column.series and source.key == key
  }

  if key.is_empty() { return none }
  Source { service: column.service, series: column.series, key }
}

pub type Plan = Map<Source, List<Window>>

pub spec fn provides(needed: Plan, column: Column, key: Text, at: Moment) -> Bool {
  source = source_of(column, key) else return true
  needed.get(source) is some(planned) and covers_all_of(planned, column.window(at))
}

pub spec fn provides_all(needed: Plan, rows: [Example], wanted: [Column]) -> Bool {
  every example in rows {
    example.keys.size == wanted.size
      and every i in 0..wanted.size { provides(needed, wanted[i], example.keys[i], example.at) }
  }
}

pub fn needed_windows(rows: [Example], wanted: [Column]) -> Plan {
  require every example in rows { example.keys.size == wanted.size }

  // Every cell's whole window is fetched.
  claim provides_all(result, rows, wanted)

  // No moment of a log is in two windows.
  claim every _, planned in result { are_apart(planned) }

  var needed: Plan = Map()
  for done, example in rows {
    for index, column in wanted {
      invariant every earlier in rows[..done] {
        every i in 0..wanted.size { provides(needed, wanted[i], earlier.keys[i], earlier.at) }
      }

      invariant every i in 0..index { provides(needed, wanted[i], example.keys[i], example.at) }

      add_window(edit needed, column, example.keys[index], example.at)
    }
  }

  merge_each(edit needed)
  needed
}

spec fn provides_as_much(after: Plan, before: Plan) -> Bool {
  every column: Column, key: Text, at: Moment {
    if provides(before, column, key, at) { provides(after, column, key, at) }
  }
}

fn add_window(edit needed: Plan, column: Column, key: Text, at: Moment) {
  claim provides(needed, column, key, at) and provides_as_much(needed, old needed)

  source = source_of(column, key) else return
  needed.get_or_insert(source, []).push(column.window(at))
}

fn merge_each(edit needed: Plan) {
  claim provides_as_much(needed, old needed)
  claim every _, planned in needed { are_apart(planned) }

  for _, edit planned in needed { planned = windows.merge(planned) }
}
