// known-then EXAMPLES COLUMNS --out TABLE
import cli
import error
import io
import settings
import tasks
import ./columns
import ./examples
import ./plan { Plan }
import ./rows { Histories }
import ./service

// Builds a table that gives each example only the facts that had arrived by its own moment, and
// prints how many cells are stale or missing. DEPOTS_URL and DELIVERIES_URL say where the two
// history services are.
data Options {
  examples: cli.File,  // the dated examples, as CSV
  columns: cli.File,   // the column definitions, as JSON
  out: cli.File,       // where to save the table, as CSV
}

Options is cli.Cli {
  examples as "EXAMPLES", columns as "COLUMNS", out as "-o --out TABLE"
}

// Each case holds the message for the user.
type Failure = not_written(LogLine) | bad_input(LogLine) | not_fetched(LogLine)

type Services { depots: service.Client, deliveries: service.Client }

fn connect() -> Services {
  depots = settings.url("DEPOTS_URL") else fail error.other("DEPOTS_URL isn't set")
  deliveries = settings.url("DELIVERIES_URL") else fail error.other("DELIVERIES_URL isn't set")
  Services { depots: service.Client(depots), deliveries: service.Client(deliveries) }
}

const max_calls_at_once = 8

fn Services.fetch_all(self, needed: Plan) -> Histories {
  Map.of_pairs(tasks.map(needed.keys(), max_tasks: max_calls_at_once, source => {
    client = match source.service {
      :depots => @depots
      :deliveries => @deliveries
    }

    past = client.fetch(source, needed[source]) catch e {
      fail Failure.not_fetched(
        "can't get {source.series} for {source.key} from the {source.service} service: {e}"
      )
    }

    (source, past)
  }))
}

fn read_input(file: cli.File, out: cli.File) -> Text {
  if io.is_same_file(file.path(), out.path()) { fail error.other("--out would overwrite it") }
  io.read_text(file.path())
}

fn run(options: Options) {
  // Nothing is written until every log has been fetched.
  claim before io.save(_, _, _) { Services.fetch_all returned _ }
  claim never uses files except [files.read, io.save, io.write_stdout]

  services = connect() catch e { fail Failure.bad_input("{e}") }
  wanted = columns.parse(read_input(options.columns, options.out)) catch e {
    fail Failure.bad_input("the columns file: {e}")
  }

  sheet = examples.parse(read_input(options.examples, options.out), wanted) catch e {
    fail Failure.bad_input("the examples file: {e}")
  }

  histories = services.fetch_all(plan.needed_windows(sheet.examples, wanted))
  built = rows.build(sheet.examples, wanted, histories)

  io.save(options.out.path(), rows.table_csv(sheet.headings, wanted, built)) catch e {
    fail Failure.not_written("can't save the table: {e}")
  }

  io.write_stdout(rows.counts_csv(wanted, built)) catch e {
    fail Failure.not_written("the table is saved, but its counts couldn't be printed: {e}")
  }
}

fn main() -> u8 {
  options = cli.read<Options>("known-then") catch e { return cli.report(e) }
  run(options) catch failure {
    return match failure {
      :not_written(message) => io.report(1, "known-then: {message}")
      :bad_input(message) => io.report(2, "known-then: {message}")
      :not_fetched(message) => io.report(3, "known-then: {message}")
    }
  }

  0
}
