// Writes the table, the outcomes and their counts as CSV.
import csv
import ./backtests { Backtest, RowSet }
import ./cells { Cell }
import ./columns { Column }
import ./outcome_rows { OutcomeRow }
import ./outcomes { State }
import ./rows { Row }

spec fn csv_line(texts: [Text]) -> [u8] { csv.format_row(texts, texts.size, ',') + "\n" }

// Only one row's texts are held at a time.
fn csv_text<T>(headings: [Text], rows: [T], texts: fn(T) -> List<Text>) -> Text {
  claim result == csv_line(headings) + rows.flat_map(row => csv_line(texts(row)))

  var writer = csv.Writer.for_programs(',', line_ending: :lf)
  writer.write_row(headings)
  for done, row in rows {
    invariant writer.pending_text()
      == csv_line(headings) + rows[..done].flat_map(each => csv_line(texts(each)))

    writer.write_row(texts(row))
  }

  writer.take_text()
}

pub fn table_csv(headings: [Text], wanted: [Column], built: [Row]) -> Text {
  // After the headings, there's one line for each row, in order, and nothing else.
  claim result
    == csv_line(all_headings(headings, wanted)) + built.flat_map(row => csv_line(row_texts(row)))

  csv_text(all_headings(headings, wanted), built, row_texts)
}

fn all_headings(headings: [Text], wanted: [Column]) -> List<Text> {
  claim result.size == headings.size + wanted.size and headings.is_prefix_of(result)
  claim every j, column in wanted { result[headings.size + j] == column.name }

  headings + wanted.map(column => column.name)
}

fn row_texts(row: Row) -> List<Text> {
  claim result.size == row.fields.size + row.cells.size and row.fields.is_prefix_of(result)
  claim every j, cell in row.cells { result[row.fields.size + j] == cell_text(cell) }

  row.fields + row.cells.map(cell_text)
}

fn cell_text(cell: Cell) -> Text {
  claim result.is_empty() == (cell is not :value(_))

  match cell {
    :value(value) => number_text(value)
    :stale | :missing => ""
  }
}

fn number_text(value: F64) -> Text { "{value}" }

data Counts { filled: Int, stale: Int, missing: Int }

fn count_cells(built: [Row], index: Int) -> Counts {
  require every row in built { 0 <= index < row.cells.size }

  // Every cell of this column is counted once, as what it is.
  claim result.filled + result.stale + result.missing == built.size
  claim result.stale == built.count(row => row.cells[index] is :stale)
  claim result.missing == built.count(row => row.cells[index] is :missing)

  column_cells = built.map(row => row.cells[index])
  Counts {
    filled: column_cells.count(cell => cell is :value(_)),
    stale: column_cells.count(cell => cell is :stale),
    missing: column_cells.count(cell => cell is :missing),
  }
}

fn Counts.texts(self, name: Text) -> List<Text> { [name, "{@filled}", "{@stale}", "{@missing}"] }

const counts_headings: List<Text> = ["column", "filled", "stale", "missing"]

pub fn counts_csv(wanted: [Column], built: [Row]) -> Text {
  require every row in built { row.cells.size == wanted.size }

  // After the headings, each column has a line that counts its own cells, in all of the rows.
  claim result
    == csv_line(counts_headings) + range_list(0, wanted.size)
      .flat_map(j => csv_line(count_cells(built, j).texts(wanted[j].name)))

  var writer = csv.Writer.for_programs(',', line_ending: :lf)
  writer.write_row(counts_headings)
  for index, column in wanted {
    invariant writer.pending_text()
      == csv_line(counts_headings)
        + range_list(0, index).flat_map(j => csv_line(count_cells(built, j).texts(wanted[j].name)))

    writer.write_row(count_cells(built, index).texts(column.name))
  }

  writer.take_text()
}

pub fn outcomes_csv(headings: [Text], backtest: Backtest, built: [OutcomeRow]) -> Text {
  // After the headings, there's one line for each row, in order, and nothing else.
  claim result
    == csv_line(headings + backtest.headings())
      + built.flat_map(row => csv_line(outcome_row_texts(row)))

  csv_text(headings + backtest.headings(), built, outcome_row_texts)
}

fn outcome_row_texts(row: OutcomeRow) -> List<Text> {
  claim result.size == row.fields.size + 3 and row.fields.is_prefix_of(result)
  claim result[row.fields.size + 2].is_empty() == (row.outcome is not :known(_))

  value = if row.outcome is :known(known) { number_text(known) } else { "" }
  row.fields + [row.set.label, row.outcome.state().name, value]
}

fn outcome_counts_headings() -> List<Text> { ["set"] + State.all.map(state => Text(state.name)) }

fn set_counts(built: [OutcomeRow], set: RowSet) -> List<Text> {
  // Each of the set's rows is counted once.
  claim State.all.sum(state => count_rows(built, set, state)) == built.count(row => row.set == set)

  [set.label] + State.all.map(state => "{count_rows(built, set, state)}")
}

fn count_rows(built: [OutcomeRow], set: RowSet, state: State) -> Int {
  built.count(row => row.set == set and row.outcome.state() == state)
}

pub fn outcome_counts_csv(built: [OutcomeRow]) -> Text {
  claim result
    == csv_line(outcome_counts_headings())
      + csv_line(set_counts(built, :training))
      + csv_line(set_counts(built, :testing))

  var writer = csv.Writer.for_programs(',', line_ending: :lf)
  writer.write_row(outcome_counts_headings())
  writer.write_row(set_counts(built, :training))
  writer.write_row(set_counts(built, :testing))
  writer.take_text()
}
