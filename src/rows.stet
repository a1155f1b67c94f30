// Makes a row of each example, and writes the rows and their counts as CSV.
import csv
import ./api { Archive }
import ./cells { Cell, right_cell }
import ./columns { Column }
import ./examples { Example }
import ./history { History, Record, is_fetched }
import ./plan { Plan, Source, provides, provides_all }

pub type Histories = Map<Source, History>

pub data Row { fields: List<Text>, cells: List<Cell> }

// Whether each history is what the archive has of that log, in the windows planned for it.
pub spec fn are_fetched(histories: Histories, archive: Archive, needed: Plan) -> Bool {
  archive.is_in_order() and every source, past in histories {
    needed.get(source) is some(planned) and is_fetched(past, archive.log(source), planned)
  }
}

// The whole of the log that a column reads for this key.
pub spec fn log_for(column: Column, key: Text, archive: Archive) -> [Record] {
  if key.is_empty() { return [] }
  archive.log(Source { service: column.service, series: column.series, key })
}

pub spec fn is_right_row(row: Row, example: Example, wanted: [Column], archive: Archive) -> Bool {
  row.fields == example.fields
    and row.cells.size == wanted.size
    and example.keys.size == wanted.size
    and every j, column in wanted {
      identical(
        row.cells[j],
        right_cell(column, example.at, log_for(column, example.keys[j], archive)),
      )
    }
}

pub spec fn is_right_table(
  built: [Row],
  given: [Example],
  wanted: [Column],
  archive: Archive,
) -> Bool {
  built.size == given.size
    and every i, example in given { is_right_row(built[i], example, wanted, archive) }
}

spec fn has_log(histories: Histories, column: Column, key: Text) -> Bool {
  if plan.source_of(column, key) is some(source) { histories.has(source) } else { true }
}

pub fn build(given: [Example], wanted: [Column], histories: Histories) -> List<Row> {
  proved require every example in given {
    example.keys.size == wanted.size
      and every j, column in wanted { has_log(histories, column, example.keys[j]) }
  }

  // Any plan that covers these examples gives the same table as the whole logs would.
  claim every archive: Archive, needed: Plan {
    if are_fetched(histories, archive, needed) and provides_all(needed, given, wanted) {
      is_right_table(result, given, wanted, archive)
    }
  }

  // Every example yields exactly one row, whose cells are worked out at its own moment.
  claim result.size == given.size
  claim every i, example in given {
    result[i].fields == example.fields
      and result[i].cells.size == wanted.size
      and every j, column in wanted {
        identical(result[i].cells[j], look_up(column, example.keys[j], example.at, histories))
      }
  }

  given.map(example => Row {
    fields: example.fields,
    cells: List.filled_by(
      wanted.size,
      j => look_up(wanted[j], example.keys[j], example.at, histories),
    ),
  })
}

fn look_up(column: Column, key: Text, at: Moment, histories: Histories) -> Cell {
  proved require has_log(histories, column, key)

  claim never panics except ["deep recursion"]  // A tournament is halved at each level.
  claim every archive: Archive, needed: Plan {
    if are_fetched(histories, archive, needed) and provides(needed, column, key, at) {
      identical(result, right_cell(column, at, log_for(column, key, archive)))
    }
  }

  source = plan.source_of(column, key) else return :missing
  past = histories.get(source) else panic("every planned log was fetched")
  cells.cell(column, at, past)
}

pub spec fn csv_line(texts: [Text]) -> [u8] { csv.format_row(texts, texts.size, ',') + "\n" }

pub fn table_csv(headings: [Text], wanted: [Column], built: [Row]) -> Text {
  // After the headings, there's one line for each row, in order, and nothing else.
  claim result
    == csv_line(all_headings(headings, wanted)) + built.flat_map(row => csv_line(row.texts()))

  var writer = csv.Writer.for_programs(',', line_ending: :lf)
  writer.write_row(all_headings(headings, wanted))
  for done, row in built {
    invariant writer.pending_text()
      == csv_line(all_headings(headings, wanted))
        + built[..done].flat_map(each => csv_line(each.texts()))

    writer.write_row(row.texts())
  }

  writer.take_text()
}

fn all_headings(headings: [Text], wanted: [Column]) -> List<Text> {
  claim result.size == headings.size + wanted.size and headings.is_prefix_of(result)
  claim every j, column in wanted { result[headings.size + j] == column.name }

  headings + wanted.map(column => column.name)
}

fn Row.texts(self) -> List<Text> {
  claim result.size == @fields.size + @cells.size and @fields.is_prefix_of(result)
  claim every j, cell in @cells { result[@fields.size + j] == cell_text(cell) }

  @fields + @cells.map(cell_text)
}

pub fn cell_text(cell: Cell) -> Text {
  claim result.is_empty() == (cell is not :value(_))

  match cell {
    :value(value) => "{value}"
    :stale | :missing => ""
  }
}

data Counts { filled: Int, stale: Int, missing: Int }

fn count_cells(built: [Row], index: Int) -> Counts {
  require every row in built { 0 <= index < row.cells.size }

  // Every cell of this column is counted once, as what it is.
  claim result.filled + result.stale + result.missing == built.size
  claim result.stale == built.count(row => row.cells[index] is :stale)
  claim result.missing == built.count(row => row.cells[index] is :missing)

  column_cells = built.map(row => row.cells[index])
  Counts {
    filled: column_cells.count(cell => cell is :value(_)),
    stale: column_cells.count(cell => cell is :stale),
    missing: column_cells.count(cell => cell is :missing),
  }
}

fn Counts.texts(self, name: Text) -> List<Text> { [name, "{@filled}", "{@stale}", "{@missing}"] }

const counts_headings: List<Text> = ["column", "filled", "stale", "missing"]

pub fn counts_csv(wanted: [Column], built: [Row]) -> Text {
  require every row in built { row.cells.size == wanted.size }

  // After the headings, each column has a line that counts its own cells, in all of the rows.
  claim result
    == csv_line(counts_headings) + range_list(0, wanted.size)
      .flat_map(j => csv_line(count_cells(built, j).texts(wanted[j].name)))

  var writer = csv.Writer.for_programs(',', line_ending: :lf)
  writer.write_row(counts_headings)
  for index, column in wanted {
    invariant writer.pending_text()
      == csv_line(counts_headings)
        + range_list(0, index).flat_map(j => csv_line(count_cells(built, j).texts(wanted[j].name)))

    writer.write_row(count_cells(built, index).texts(column.name))
  }

  writer.take_text()
}
