// Works out one column's cells for all of the examples. A cell may take in a whole log, so examples
// with the same key and moment share one.
import ./cells { Cell }
import ./columns { Column }
import ./examples { Example }
import ./history { History }
import ./plan
import ./rows { Histories }

pub spec fn has_log(histories: Histories, column: Column, key: Text) -> Bool {
  if plan.source_of(column, key) is some(source) { histories.has(source) } else { true }
}

// The cell that an example gets by itself.
pub spec fn cell_alone(column: Column, key: Text, at: Moment, histories: Histories) -> Cell {
  source = plan.source_of(column, key) else return :missing
  past = histories.get(source) else return :missing
  cells.cell(column, at, past)
}

// Returns each example's cell. `column_index` says which of an example's keys is this column's.
pub fn cells_of(
  column: Column,
  column_index: Int,
  given: [Example],
  histories: Histories,
) -> List<Cell> {
  proved require every example in given {
    0 <= column_index < example.keys.size and has_log(histories, column, example.keys[column_index])
  }

  claim never panics except ["deep recursion"]  // A tournament is halved at each level.
  claim result.size == given.size
  claim every i, example in given {
    identical(result[i], cell_alone(column, example.keys[column_index], example.at, histories))
  }

  var found = List.filled(given.size, Cell.missing)
  groups = by_key(given, column_index)
  for key, group in groups {
    invariant every i, example in given {
      identical(found[i], cell_alone(column, example.keys[column_index], example.at, histories))
        or (not example.keys[column_index].is_empty() and _rest.has(example.keys[column_index]))
    }

    source = plan.source_of(column, key) else continue
    past = histories.get(source) else panic("every planned log was fetched")
    share_cells(edit found, group, column, past)
  }

  found
}

// An example's moment, and its position among the examples.
data Asked { at: Moment, row: Int }

// Groups the examples by their keys for one column, each group in order of time.
fn by_key(given: [Example], column_index: Int) -> Map<Str, List<Asked>> {
  proved require every example in given { 0 <= column_index < example.keys.size }

  claim every key, group in result {
    group.size > 0 and every asked in group {
      0 <= asked.row < given.size
        and given[asked.row].at == asked.at
        and given[asked.row].keys[column_index] == key
    }
  }

  claim every row, example in given {
    result.get(example.keys[column_index]) is some(group)
      and any asked in group { asked.row == row }
  }

  var groups = Map<Str, List<Asked>>()
  for row, example in given {
    groups.get_or_insert(example.keys[column_index][..], []).push(Asked { at: example.at, row })
  }

  for _, edit group in groups { group.sort_by_int(asked => asked.at.micros()) }
  groups
}

// Gives each example in one key's group its cell. The group is in order of time, so a cell is only
// worked out for the first of the examples at each moment.
fn share_cells(edit found: [Cell], group: [Asked], column: Column, past: History) {
  proved require every asked in group { 0 <= asked.row < found.size }
  proved require every one in group {
    every other in group { one.row != other.row or one.at == other.at }
  }

  claim every asked in group {
    identical(found[asked.row], cells.cell(column, asked.at, past))
  }

  claim every row in 0..found.size {
    identical(found[row], (old found)[row]) or any asked in group { asked.row == row }
  }

  var cell = Cell.missing
  for index, asked in group {
    invariant if index > 0 {
      identical(cell, cells.cell(column, group[index - 1].at, past))
    }

    if index == 0 or asked.at != group[index - 1].at { cell = cells.cell(column, asked.at, past) }
    found[asked.row] = cell
  }
}
