// known-then EXAMPLES COLUMNS --out TABLE [--backtest PLAN --outcomes OUTCOMES]
import cli
import error
import io
import settings
import tasks
import web
import ./api { Archive }
import ./backtests { Backtest }
import ./columns { Column }
import ./examples { Example, Sheet }
import ./history { History, is_fetched }
import ./outcome_rows { OutcomeRow, are_right_outcomes }
import ./outputs { Pair, save_backtest, save_table, would_overwrite }
import ./plan { Plan, Source }
import ./reports
import ./rows { Histories, Row, are_fetched, is_right_table }
import ./service { pages_came_from }
import ./windows { Window, are_apart }

// Builds a table that gives each example only the facts that had arrived by its own moment, and
// prints how many cells are stale or missing. DEPOTS_URL and DELIVERIES_URL say where the two
// history services are.
data Options {
  examples: cli.File,   // the dated examples, as CSV
  columns: cli.File,    // the column definitions, as JSON
  out: cli.File,        // where to save the table, as CSV
  backtest: cli.File?,  // the plan for a backtest, as JSON
  outcomes: cli.File?,  // where to save each example's outcome in that backtest, as CSV
} where (backtest is none) == (outcomes is none), "--backtest and --outcomes go together"

Options is cli.Cli {
  examples as "EXAMPLES",
  columns as "COLUMNS",
  out as "-o --out TABLE",
  backtest as "--backtest PLAN",
  outcomes as "--outcomes OUTCOMES"
}

// Each case holds the message for the user.
type Failure = not_written(LogLine) | bad_input(LogLine) | not_fetched(LogLine)

type Services { depots: service.Client, deliveries: service.Client }

fn connect() -> Services {
  depots = settings.url("DEPOTS_URL") else fail error.other("DEPOTS_URL isn't set")
  deliveries = settings.url("DELIVERIES_URL") else fail error.other("DELIVERIES_URL isn't set")
  Services { depots: service.Client(depots), deliveries: service.Client(deliveries) }
}

fn Services.fetch(self, source: Source, planned: [Window]) -> History {
  proved require are_apart(planned)

  // No failed call, and no page that was refused, is passed over.
  claim if succeeds {
    web.SendResult.require_success never failed
      and web.Response.parse_json never failed
      and service.Client.get_page never failed
  }

  // Each log is asked of its own service.
  claim before service.Client.fetch(client, asked, _) {
    identical(client, if asked.service is :depots { @depots } else { @deliveries })
  }

  claim every archive: Archive {
    if succeeds and pages_came_from(archive) { is_fetched(result, archive.log(source), planned) }
  }

  client = match source.service {
    :depots => @depots
    :deliveries => @deliveries
  }

  client.fetch(source, planned) catch e {
    fail Failure.not_fetched(
      "can't get {source.series} for {source.key} from the {source.service} service: {e}"
    )
  }
}

const max_calls_at_once = 8

fn Services.fetch_all(self, needed: Plan) -> Histories {
  proved require every _, planned in needed { are_apart(planned) }

  // Every planned log is fetched, and kept under its own name.
  claim if succeeds {
    every source, _ in needed { result.has(source) }
  }

  claim every archive: Archive {
    if succeeds and pages_came_from(archive) { are_fetched(result, archive, needed) }
  }

  sources = needed.keys()
  fetched = tasks.map(
    sources,
    max_tasks: max_calls_at_once,
    source => (source, @fetch(source, needed[source])),
  )
  prove every i, source in sources { fetched[i].0 == source }
  prove every archive: Archive {
    if pages_came_from(archive) {
      every pair in fetched {
        needed.get(pair.0) is some(planned) and is_fetched(pair.1, archive.log(pair.0), planned)
      }
    }
  }

  Map.of_pairs(fetched)
}

// Returns the table's rows, and the outcome rows if there's a backtest.
fn Services.rows_for(
  self,
  given: [Example],
  wanted: [Column],
  backtest: Backtest?,
) -> (List<Row>, List<OutcomeRow>) {
  require every example in given { example.keys.size == wanted.size }

  claim every archive: Archive {
    if succeeds and pages_came_from(archive) { is_right_table(result.0, given, wanted, archive) }
  }

  claim every archive: Archive {
    if succeeds and pages_came_from(archive) and backtest is some(asked) {
      are_right_outcomes(result.1, given, asked, archive)
    }
  }

  histories = @fetch_all(plan.needed_windows(given, wanted, backtest))
  built = rows.build(given, wanted, histories)
  (built, if backtest is some(asked) { outcome_rows.build(given, asked, histories) } else { [] })
}

// The two checks differ, and each one's exit codes depend on that. An --out that can't be looked
// up, such as a link to itself, is bad input. Such an --outcomes is let through, since the table is
// still saved if the outcomes can't be. `would_overwrite` also goes by name if the input is
// missing.
fn read_input(file: cli.File, options: Options) -> Text {
  if io.is_same_file(file.path(), options.out.path()) {
    fail error.other("--out would overwrite it")
  }

  if options.outcomes is some(outcomes) and would_overwrite(outcomes.path(), file.path()) {
    fail error.other("--outcomes would overwrite it")
  }

  io.read_text(file.path())
}

// What --backtest and --outcomes ask for together.
data BacktestJob { plan: Backtest, outcomes_file: Path }

fn read_backtest(options: Options) -> BacktestJob? {
  plan_file = try options.backtest
  outcomes = try options.outcomes
  BacktestJob {
    plan: backtests.parse(read_input(plan_file, options)),
    outcomes_file: outcomes.path(),
  }
}

// The claims on `run` cover the whole program, since there's no other way to save or to fetch.
claim never uses files except [files.read, run]
claim never uses network except [service.Client.search, service.Client.first_page]

fn run(options: Options) {
  // Nothing is written until every log has been fetched.
  claim before save_table(_, _) { Services.fetch_all returned _ }
  claim before save_backtest(_) { Services.fetch_all returned _ }
  claim never uses files except [files.read, save_table, save_backtest, io.write_stdout]

  // What's saved as the table is the right one for the examples and columns that were read, if the
  // services' pages kept to their API. No backtest comes into it.
  claim before save_table(_, contents) {
    any columns.parse returned wanted {
      any examples.parse(_, keyed_for, _) returned sheet {
        any reports.table_csv(headings, named, built) returned text {
          contents == text
            and headings == sheet.headings
            and named == wanted
            and keyed_for == wanted
            and every archive: Archive {
              if pages_came_from(archive) { is_right_table(built, sheet.examples, wanted, archive) }
            }
        }
      }
    }
  }

  // What's saved beside it is the right outcomes for the plan that was read.
  claim before save_backtest(pair) {
    any backtests.parse returned asked {
      any examples.parse(_, _, keyed_for) returned sheet {
        any reports.outcomes_csv(headings, named, found) returned text {
          pair.outcomes_text == text
            and headings == sheet.headings
            and named == asked
            and keyed_for == asked
            and every archive: Archive {
              if pages_came_from(archive) {
                are_right_outcomes(found, sheet.examples, asked, archive)
              }
            }
        }
      }
    }
  }

  // The counts are of those same rows, and a run only succeeds once it has written everything.
  claim before io.write_stdout(printed) {
    any reports.table_csv(_, wanted, built) returned _ {
      any reports.counts_csv(named, counted) returned text {
        named == wanted
          and identical(counted, built)
          and if options.backtest is none {
            printed == text.bytes
          } else {
            any reports.outcomes_csv(_, _, found) returned _ {
              any reports.outcome_counts_csv(tallied) returned more {
                printed == text.bytes + "\n" + more.bytes and identical(tallied, found)
              }
            }
          }
      }
    }
  }

  claim before io.write_stdout(_) {
    if options.backtest is none { save_table returned _ } else { save_backtest returned _ }
  }

  claim if succeeds { io.write_stdout returned _ }

  services = connect() catch e { fail Failure.bad_input("{e}") }
  if options.outcomes is some(file) {
    outputs.check_differ(options.out.path(), file.path()) catch e { fail Failure.bad_input("{e}") }
  }

  wanted = columns.parse(read_input(options.columns, options)) catch e {
    fail Failure.bad_input("the columns file: {e}")
  }

  backtest = read_backtest(options) catch e { fail Failure.bad_input("the backtest's plan: {e}") }

  sheet = examples.parse(read_input(options.examples, options), wanted, backtest?.plan) catch e {
    fail Failure.bad_input("the examples file: {e}")
  }

  (built, found) = services.rows_for(sheet.examples, wanted, backtest?.plan)

  table_text = reports.table_csv(sheet.headings, wanted, built)
  var counts = reports.counts_csv(wanted, built)
  {
    if backtest is some(BacktestJob { plan: asked, outcomes_file }) {
      outcomes_text = reports.outcomes_csv(sheet.headings, asked, found)
      counts.add("\n" + reports.outcome_counts_csv(found))
      save_backtest(Pair {
        table_file: options.out.path(),
        table_text,
        outcomes_file,
        outcomes_text,
      })
    } else {
      save_table(options.out.path(), table_text)
    }
  } catch e {
    fail Failure.not_written("{e}")
  }

  io.write_stdout(counts) catch e {
    fail Failure.not_written("the table is saved, but its counts couldn't be printed: {e}")
  }
}

fn main() -> u8 {
  claim if run failed _ { result != 0 }

  options = cli.read<Options>("known-then") catch e { return cli.report(e) }
  run(options) catch failure {
    return match failure {
      :not_written(message) => io.report(1, "known-then: {message}")
      :bad_input(message) => io.report(2, "known-then: {message}")
      :not_fetched(message) => io.report(3, "known-then: {message}")
    }
  }

  0
}
