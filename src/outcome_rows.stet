// Gives each example its outcome, and writes those rows and their counts as CSV.
import csv
import ./backtests { Backtest, RowSet }
import ./examples { Example, Subject }
import ./outcomes { Outcome, State, Versions }
import ./plan { Source }
import ./rows { Histories, csv_line }

pub data OutcomeRow { fields: List<Text>, set: RowSet, outcome: Outcome }

pub fn build(given: [Example], backtest: Backtest, histories: Histories) -> List<OutcomeRow> {
  require every example in given { example.subject is not none }

  logs = versions_by_source(backtest, histories)
  given.map(example => {
    subject = example.subject else panic("a backtest's examples have subjects")
    OutcomeRow {
      fields: example.fields,
      set: backtest.set_of(example.at),
      outcome: look_up(backtest, subject, example.at, logs),
    }
  })
}

fn versions_by_source(backtest: Backtest, histories: Histories) -> Map<Source, Versions> {
  var logs = Map<Source, Versions>()
  for source, past in histories {
    if source.service == backtest.service and source.series == backtest.series {
      logs[source] = Versions.of(past)
    }
  }

  logs
}

fn look_up(
  backtest: Backtest,
  subject: Subject,
  at: Moment,
  logs: Map<Source, Versions>,
) -> Outcome {
  source = plan.outcome_source(backtest, subject) else return :missing
  window = backtest.window(at) else return :pending
  versions = logs.get(source) else panic("every planned log was fetched")
  versions.outcome(subject.id, at, window)
}

pub fn outcomes_csv(headings: [Text], backtest: Backtest, built: [OutcomeRow]) -> Text {
  // After the headings, there's one line for each row, in order, and nothing else.
  claim result
    == csv_line(headings + backtest.headings()) + built.flat_map(row => csv_line(row.texts()))

  var writer = csv.Writer.for_programs(',', line_ending: :lf)
  writer.write_row(headings + backtest.headings())
  for done, row in built {
    invariant writer.pending_text()
      == csv_line(headings + backtest.headings())
        + built[..done].flat_map(each => csv_line(each.texts()))

    writer.write_row(row.texts())
  }

  writer.take_text()
}

fn OutcomeRow.texts(self) -> List<Text> {
  claim result.size == @fields.size + 3 and @fields.is_prefix_of(result)
  claim result[@fields.size + 2].is_empty() == (@outcome is not :known(_))

  value = if @outcome is :known(known) { rows.cell_text(:value(known)) } else { "" }
  @fields + [@set.label, @outcome.state().name, value]
}

fn counts_headings() -> List<Text> { ["set"] + State.all.map(state => Text(state.name)) }

fn count_texts(built: [OutcomeRow], set: RowSet) -> List<Text> {
  [set.label] + State.all.map(state => "{count_rows(built, set, state)}")
}

fn count_rows(built: [OutcomeRow], set: RowSet, state: State) -> Int {
  built.count(row => row.set == set and row.outcome.state() == state)
}

pub fn counts_csv(built: [OutcomeRow]) -> Text {
  claim result
    == csv_line(counts_headings())
      + csv_line(count_texts(built, :training))
      + csv_line(count_texts(built, :testing))

  var writer = csv.Writer.for_programs(',', line_ending: :lf)
  writer.write_row(counts_headings())
  writer.write_row(count_texts(built, :training))
  writer.write_row(count_texts(built, :testing))
  writer.take_text()
}
