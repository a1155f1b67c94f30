// known-then EXAMPLES COLUMNS --out TABLE
import cli
import error
import io
import settings
import tasks
import ./api { Archive }
import ./columns
import ./examples
import ./history { History, is_fetched }
import ./plan { Plan, Source }
import ./rows { Histories }
import ./service { pages_came_from }
import ./windows { Window, are_apart }

// Builds a table that gives each example only the facts that had arrived by its own moment, and
// prints how many cells are stale or missing. DEPOTS_URL and DELIVERIES_URL say where the two
// history services are.
data Options {
  examples: cli.File,  // the dated examples, as CSV
  columns: cli.File,   // the column definitions, as JSON
  out: cli.File,       // where to save the table, as CSV
}

Options is cli.Cli {
  examples as "EXAMPLES", columns as "COLUMNS", out as "-o --out TABLE"
}

// Each case holds the message for the user.
type Failure = not_written(LogLine) | bad_input(LogLine) | not_fetched(LogLine)

type Services { depots: service.Client, deliveries: service.Client }

fn connect() -> Services {
  depots = settings.url("DEPOTS_URL") else fail error.other("DEPOTS_URL isn't set")
  deliveries = settings.url("DELIVERIES_URL") else fail error.other("DELIVERIES_URL isn't set")
  Services { depots: service.Client(depots), deliveries: service.Client(deliveries) }
}

fn Services.fetch(self, source: Source, planned: [Window]) -> History {
  proved require are_apart(planned)

  // Each log is asked of its own service.
  claim before service.Client.fetch(client, asked, _) {
    identical(client, if asked.service is :depots { @depots } else { @deliveries })
  }

  claim every archive: Archive {
    if succeeds and pages_came_from(archive) { is_fetched(result, archive.log(source), planned) }
  }

  client = match source.service {
    :depots => @depots
    :deliveries => @deliveries
  }

  client.fetch(source, planned) catch e {
    fail Failure.not_fetched(
      "can't get {source.series} for {source.key} from the {source.service} service: {e}"
    )
  }
}

const max_calls_at_once = 8

fn Services.fetch_all(self, needed: Plan) -> Histories {
  proved require every _, planned in needed { are_apart(planned) }

  // Every planned log is fetched, and kept under its own name.
  claim if succeeds {
    every source, _ in needed { result.has(source) }
  }

  claim every archive: Archive {
    if succeeds and pages_came_from(archive) {
      every source, past in result {
        needed.get(source) is some(planned) and is_fetched(past, archive.log(source), planned)
      }
    }
  }

  sources = needed.keys()
  fetched = tasks.map(
    sources,
    max_tasks: max_calls_at_once,
    source => (source, @fetch(source, needed[source])),
  )
  prove every i, source in sources { fetched[i].0 == source }
  prove every archive: Archive {
    if pages_came_from(archive) {
      every pair in fetched {
        needed.get(pair.0) is some(planned) and is_fetched(pair.1, archive.log(pair.0), planned)
      }
    }
  }

  Map.of_pairs(fetched)
}

fn read_input(file: cli.File, out: cli.File) -> Text {
  if io.is_same_file(file.path(), out.path()) { fail error.other("--out would overwrite it") }
  io.read_text(file.path())
}

fn run(options: Options) {
  // Nothing is written until every log has been fetched.
  claim before io.save(_, _, _) { Services.fetch_all returned _ }
  claim never uses files except [files.read, io.save, io.write_stdout]

  services = connect() catch e { fail Failure.bad_input("{e}") }
  wanted = columns.parse(read_input(options.columns, options.out)) catch e {
    fail Failure.bad_input("the columns file: {e}")
  }

  sheet = examples.parse(read_input(options.examples, options.out), wanted) catch e {
    fail Failure.bad_input("the examples file: {e}")
  }

  histories = services.fetch_all(plan.needed_windows(sheet.examples, wanted))
  built = rows.build(sheet.examples, wanted, histories)

  io.save(options.out.path(), rows.table_csv(sheet.headings, wanted, built)) catch e {
    fail Failure.not_written("can't save the table: {e}")
  }

  io.write_stdout(rows.counts_csv(wanted, built)) catch e {
    fail Failure.not_written("the table is saved, but its counts couldn't be printed: {e}")
  }
}

fn main() -> u8 {
  options = cli.read<Options>("known-then") catch e { return cli.report(e) }
  run(options) catch failure {
    return match failure {
      :not_written(message) => io.report(1, "known-then: {message}")
      :bad_input(message) => io.report(2, "known-then: {message}")
      :not_fetched(message) => io.report(3, "known-then: {message}")
    }
  }

  0
}
