// What a right table is, and making a row of each example.
import ./api { Archive }
import ./cells { Cell, right_cell }
import ./column_cells { cell_alone, cells_of, has_log }
import ./columns { Column }
import ./examples { Example }
import ./history { History, Record, is_fetched }
import ./plan { Plan, Source, provides_all }

pub type Histories = Map<Source, History>

pub data Row { fields: List<Text>, cells: List<Cell> }

// Whether each history is what the archive has of that log, in the windows planned for it.
pub spec fn are_fetched(histories: Histories, archive: Archive, needed: Plan) -> Bool {
  archive.is_in_order() and every source, past in histories {
    needed.get(source) is some(planned) and is_fetched(past, archive.log(source), planned)
  }
}

// The whole of the log that a column reads for this key.
pub spec fn log_for(column: Column, key: Text, archive: Archive) -> [Record] {
  if key.is_empty() { return [] }
  archive.log(Source { service: column.service, series: column.series, key })
}

pub spec fn is_right_row(row: Row, example: Example, wanted: [Column], archive: Archive) -> Bool {
  row.fields == example.fields
    and row.cells.size == wanted.size
    and example.keys.size == wanted.size
    and every j, column in wanted {
      identical(
        row.cells[j],
        right_cell(column, example.at, log_for(column, example.keys[j], archive)),
      )
    }
}

pub spec fn is_right_table(
  built: [Row],
  given: [Example],
  wanted: [Column],
  archive: Archive,
) -> Bool {
  built.size == given.size
    and every i, example in given { is_right_row(built[i], example, wanted, archive) }
}

pub fn build(given: [Example], wanted: [Column], histories: Histories) -> List<Row> {
  proved require every example in given {
    example.keys.size == wanted.size
      and every j, column in wanted { has_log(histories, column, example.keys[j]) }
  }

  // Any plan that covers these examples gives the same table as the whole logs would.
  claim every archive: Archive, needed: Plan {
    if are_fetched(histories, archive, needed) and provides_all(needed, given, wanted) {
      is_right_table(result, given, wanted, archive)
    }
  }

  // Every example yields exactly one row, whose cells are worked out at its own moment.
  claim result.size == given.size
  claim every i, example in given {
    result[i].fields == example.fields
      and result[i].cells.size == wanted.size
      and every j, column in wanted {
        identical(result[i].cells[j], cell_alone(column, example.keys[j], example.at, histories))
      }
  }

  by_column =
    List.filled_by(wanted.size, position => cells_of(wanted[position], position, given, histories))
  List.filled_by(given.size, i => Row {
    fields: given[i].fields,
    cells: by_column.map(found => found[i]),
  })
}
