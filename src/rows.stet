// Makes a row of each example, and writes the rows and their counts as CSV.
import csv
import ./cells { Cell }
import ./columns { Column }
import ./examples { Example }
import ./history { History }
import ./plan { Source }

pub type Histories = Map<Source, History>

pub data Row { fields: List<Text>, cells: List<Cell> }

pub fn build(given: [Example], wanted: [Column], histories: Histories) -> List<Row> {
  // Every example yields exactly one row, whose cells are worked out at its own moment.
  claim result.size == given.size
  claim every i, example in given {
    result[i].fields == example.fields
      and result[i].cells.size == wanted.size
      and every j, column in wanted {
        identical(result[i].cells[j], look_up(column, example.keys[j], example.at, histories))
      }
  }

  given.map(example => Row {
    fields: example.fields,
    cells: List.filled_by(
      wanted.size,
      j => look_up(wanted[j], example.keys[j], example.at, histories),
    ),
  })
}

fn look_up(column: Column, key: Str, at: Moment, histories: Histories) -> Cell {
  source = plan.source_of(column, key) else return :missing
  past = histories.get(source) else panic("every planned log was fetched")
  cells.cell(column, at, past)
}

pub fn table_csv(headings: [Text], wanted: [Column], built: [Row]) -> Text {
  var writer = csv.Writer.for_programs(',', line_ending: :lf)
  writer.write_row(headings + wanted.map(column => column.name))
  for row in built { writer.write_row(row.fields + row.cells.map(cell_text)) }
  writer.take_text()
}

fn cell_text(cell: Cell) -> Text {
  match cell {
    :value(value) => "{value}"
    :stale | :missing => ""
  }
}

data Counts { filled: Int, stale: Int, missing: Int }

fn count_cells(column_cells: [Cell]) -> Counts {
  // Every cell is counted once.
  claim result.filled + result.stale + result.missing == column_cells.size

  Counts {
    filled: column_cells.count(cell => cell is :value(_)),
    stale: column_cells.count(cell => cell is :stale),
    missing: column_cells.count(cell => cell is :missing),
  }
}

pub fn counts_csv(wanted: [Column], built: [Row]) -> Text {
  var writer = csv.Writer.for_programs(',', line_ending: :lf)
  writer.write_row(["column", "filled", "stale", "missing"])
  for index, column in wanted {
    counts = count_cells(built.map(row => row.cells[index]))
    writer.write_row([column.name, "{counts.filled}", "{counts.stale}", "{counts.missing}"])
  }

  writer.take_text()
}
