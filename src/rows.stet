// What a right table is, and making a row of each example.
import ./api { Archive }
import ./cells { Cell, right_cell }
import ./columns { Column }
import ./examples { Example }
import ./history { History, Record, is_fetched }
import ./plan { Plan, Source, provides, provides_all }

pub type Histories = Map<Source, History>

pub data Row { fields: List<Text>, cells: List<Cell> }

// Whether each history is what the archive has of that log, in the windows planned for it.
pub spec fn are_fetched(histories: Histories, archive: Archive, needed: Plan) -> Bool {
  archive.is_in_order() and every source, past in histories {
    needed.get(source) is some(planned) and is_fetched(past, archive.log(source), planned)
  }
}

// The whole of the log that a column reads for this key.
pub spec fn log_for(column: Column, key: Text, archive: Archive) -> [Record] {
  if key.is_empty() { return [] }
  archive.log(Source { service: column.service, series: column.series, key })
}

pub spec fn is_right_row(row: Row, example: Example, wanted: [Column], archive: Archive) -> Bool {
  row.fields == example.fields
    and row.cells.size == wanted.size
    and example.keys.size == wanted.size
    and every j, column in wanted {
      identical(
        row.cells[j],
        right_cell(column, example.at, log_for(column, example.keys[j], archive)),
      )
    }
}

pub spec fn is_right_table(
  built: [Row],
  given: [Example],
  wanted: [Column],
  archive: Archive,
) -> Bool {
  built.size == given.size
    and every i, example in given { is_right_row(built[i], example, wanted, archive) }
}

spec fn has_log(histories: Histories, column: Column, key: Text) -> Bool {
  if plan.source_of(column, key) is some(source) { histories.has(source) } else { true }
}

pub fn build(given: [Example], wanted: [Column], histories: Histories) -> List<Row> {
  proved require every example in given {
    example.keys.size == wanted.size
      and every j, column in wanted { has_log(histories, column, example.keys[j]) }
  }

  // Any plan that covers these examples gives the same table as the whole logs would.
  claim every archive: Archive, needed: Plan {
    if are_fetched(histories, archive, needed) and provides_all(needed, given, wanted) {
      is_right_table(result, given, wanted, archive)
    }
  }

  // Every example yields exactly one row, whose cells are worked out at its own moment.
  claim result.size == given.size
  claim every i, example in given {
    result[i].fields == example.fields
      and result[i].cells.size == wanted.size
      and every j, column in wanted {
        identical(result[i].cells[j], look_up(column, example.keys[j], example.at, histories))
      }
  }

  by_column = List.filled_by(wanted.size, j => cells_of(wanted[j], j, given, histories))
  List.filled_by(given.size, i => Row {
    fields: given[i].fields,
    cells: by_column.map(found => found[i]),
  })
}

// The cell that an example gets by itself.
spec fn look_up(column: Column, key: Text, at: Moment, histories: Histories) -> Cell {
  source = plan.source_of(column, key) else return :missing
  past = histories.get(source) else return :missing
  cells.cell(column, at, past)
}

// Returns each example's cell in the column at position `j`. A cell may take in a whole log, so
// examples with the same key and moment share one.
fn cells_of(column: Column, j: Int, given: [Example], histories: Histories) -> List<Cell> {
  proved require every example in given {
    0 <= j < example.keys.size and has_log(histories, column, example.keys[j])
  }

  claim never panics except ["deep recursion"]  // A tournament is halved at each level.
  claim result.size == given.size
  claim every i, example in given {
    identical(result[i], look_up(column, example.keys[j], example.at, histories))
  }

  var found = List.filled(given.size, Cell.missing)
  groups = by_key(given, j)
  for key, group in groups {
    invariant every i, example in given {
      identical(found[i], look_up(column, example.keys[j], example.at, histories))
        or (not example.keys[j].is_empty() and _rest.has(example.keys[j]))
    }

    source = plan.source_of(column, key) else continue
    past = histories.get(source) else panic("every planned log was fetched")
    fill_in(edit found, group, column, past)
  }

  found
}

// An example's moment, and its position among the examples.
data Asked { at: Moment, row: Int }

// Groups the examples by their keys for the column at position `j`, each group in order of time.
fn by_key(given: [Example], j: Int) -> Map<Str, List<Asked>> {
  proved require every example in given { 0 <= j < example.keys.size }

  claim every key, group in result {
    group.size > 0 and every asked in group {
      0 <= asked.row < given.size
        and given[asked.row].at == asked.at
        and given[asked.row].keys[j] == key
    }
  }

  claim every row, example in given {
    result.get(example.keys[j]) is some(group) and any asked in group { asked.row == row }
  }

  var groups = Map<Str, List<Asked>>()
  for row, example in given {
    groups.get_or_insert(example.keys[j][..], []).push(Asked { at: example.at, row })
  }

  for _, edit group in groups { group.sort_by_int(asked => asked.at.micros()) }
  groups
}

fn fill_in(edit found: [Cell], group: [Asked], column: Column, past: History) {
  proved require every asked in group { 0 <= asked.row < found.size }
  proved require every one in group {
    every other in group { one.row != other.row or one.at == other.at }
  }

  claim every asked in group {
    identical(found[asked.row], cells.cell(column, asked.at, past))
  }

  claim every row in 0..found.size {
    identical(found[row], (old found)[row]) or any asked in group { asked.row == row }
  }

  var cell = Cell.missing
  for k, asked in group {
    invariant if k > 0 { identical(cell, cells.cell(column, group[k - 1].at, past)) }

    if k == 0 or asked.at != group[k - 1].at { cell = cells.cell(column, asked.at, past) }
    found[asked.row] = cell
  }
}
