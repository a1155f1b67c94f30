// What the right outcome rows are, and giving each example its own.
import ./api { Archive }
import ./backtests { Backtest, RowSet }
import ./examples { Example, Subject }
import ./history { Record }
import ./outcomes { Outcome, Versions, right_outcome }
import ./plan { Plan, Source, provides_outcome }
import ./rows { Histories, are_fetched }

pub data OutcomeRow { fields: List<Text>, set: RowSet, outcome: Outcome }

// The whole of the log that this subject's fact is in.
pub spec fn log_for(backtest: Backtest, subject: Subject, archive: Archive) -> [Record] {
  archive.log(Source { service: backtest.service, series: backtest.series, key: subject.key })
}

pub spec fn is_right_outcome_row(
  row: OutcomeRow,
  example: Example,
  backtest: Backtest,
  archive: Archive,
) -> Bool {
  subject = example.subject else return false
  log = log_for(backtest, subject, archive)
  row.fields == example.fields
    and (row.set is :training) == (example.at < backtest.split)
    and identical(row.outcome, right_outcome(backtest, subject, example.at, log))
}

pub spec fn are_right_outcomes(
  built: [OutcomeRow],
  given: [Example],
  backtest: Backtest,
  archive: Archive,
) -> Bool {
  built.size == given.size
    and every i, example in given { is_right_outcome_row(built[i], example, backtest, archive) }
}

pub fn build(given: [Example], backtest: Backtest, histories: Histories) -> List<OutcomeRow> {
  // Any plan that covers these examples gives the same outcomes as the whole logs would.
  claim every archive: Archive, needed: Plan {
    if are_fetched(histories, archive, needed)
        and (every example in given { provides_outcome(needed, backtest, example) }) {
      are_right_outcomes(result, given, backtest, archive)
    }
  }

  // Every example yields exactly one row, whatever was fetched.
  claim result.size == given.size
  claim every i, example in given { result[i].fields == example.fields }

  logs = versions_by_source(backtest, histories)
  given.map(example => OutcomeRow {
    fields: example.fields,
    set: backtest.set_of(example.at),
    outcome: look_up(backtest, example, logs),
  })
}

type Logs = Map<Source, Versions>

spec fn are_versions_of(logs: Logs, histories: Histories) -> Bool {
  every source, versions in logs {
    histories.get(source) is some(past) and versions.are_of(past.records)
  }
}

fn versions_by_source(backtest: Backtest, histories: Histories) -> Logs {
  claim are_versions_of(result, histories)

  var logs: Logs = Map()
  for source, past in histories {
    if source.service == backtest.service and source.series == backtest.series {
      logs[source] = Versions.of(past)
    }
  }

  logs
}

fn look_up(backtest: Backtest, example: Example, logs: Logs) -> Outcome {
  claim every archive: Archive, needed: Plan, histories: Histories {
    if are_fetched(histories, archive, needed)
        and are_versions_of(logs, histories)
        and provides_outcome(needed, backtest, example) {
      example.subject is some(subject)
        and identical(
          result,
          right_outcome(backtest, subject, example.at, log_for(backtest, subject, archive)),
        )
    }
  } by {
    if example.subject is some(subject)
        and plan.outcome_source(backtest, subject) is some(source)
        and backtest.window(example.at) is some(window)
        and needed.get(source) is some(planned) {
      outcomes.fetching_keeps_own_records(
        backtest,
        subject.id,
        example.at,
        window,
        archive.log(source),
        planned,
      )
    }
  }

  subject = example.subject else panic("a backtest's examples have subjects")
  source = plan.outcome_source(backtest, subject) else return :missing
  window = backtest.window(example.at) else return :pending
  versions = logs.get(source) else panic("every planned log was fetched")
  versions.outcome(subject.id, example.at, window)
}
