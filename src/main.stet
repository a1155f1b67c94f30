// known-then EXAMPLES COLUMNS --out TABLE
import cli
import error
import io
import settings
import tasks
import web
import ./api { Archive }
import ./columns { Column }
import ./examples { Example }
import ./history { History, is_fetched }
import ./plan { Plan, Source }
import ./rows { Histories, Row, are_fetched, is_right_table }
import ./service { pages_came_from }
import ./windows { Window, are_apart }

// Builds a table that gives each example only the facts that had arrived by its own moment, and
// prints how many cells are stale or missing. DEPOTS_URL and DELIVERIES_URL say where the two
// history services are.
data Options {
  examples: cli.File,  // the dated examples, as CSV
  columns: cli.File,   // the column definitions, as JSON
  out: cli.File,       // where to save the table, as CSV
}

Options is cli.Cli {
  examples as "EXAMPLES", columns as "COLUMNS", out as "-o --out TABLE"
}

// Each case holds the message for the user.
type Failure = not_written(LogLine) | bad_input(LogLine) | not_fetched(LogLine)

type Services { depots: service.Client, deliveries: service.Client }

fn connect() -> Services {
  depots = settings.url("DEPOTS_URL") else fail error.other("DEPOTS_URL isn't set")
  deliveries = settings.url("DELIVERIES_URL") else fail error.other("DELIVERIES_URL isn't set")
  Services { depots: service.Client(depots), deliveries: service.Client(deliveries) }
}

fn Services.fetch(self, source: Source, planned: [Window]) -> History {
  proved require are_apart(planned)

  // No failed call, and no page that was refused, is passed over.
  claim if succeeds {
    web.SendResult.require_success never failed
      and web.Response.parse_json never failed
      and service.Client.get_page never failed
  }

  // Each log is asked of its own service.
  claim before service.Client.fetch(client, asked, _) {
    identical(client, if asked.service is :depots { @depots } else { @deliveries })
  }

  claim every archive: Archive {
    if succeeds and pages_came_from(archive) { is_fetched(result, archive.log(source), planned) }
  }

  client = match source.service {
    :depots => @depots
    :deliveries => @deliveries
  }

  client.fetch(source, planned) catch e {
    fail Failure.not_fetched(
      "can't get {source.series} for {source.key} from the {source.service} service: {e}"
    )
  }
}

const max_calls_at_once = 8

fn Services.fetch_all(self, needed: Plan) -> Histories {
  proved require every _, planned in needed { are_apart(planned) }

  // Every planned log is fetched, and kept under its own name.
  claim if succeeds {
    every source, _ in needed { result.has(source) }
  }

  claim every archive: Archive {
    if succeeds and pages_came_from(archive) { are_fetched(result, archive, needed) }
  }

  sources = needed.keys()
  fetched = tasks.map(
    sources,
    max_tasks: max_calls_at_once,
    source => (source, @fetch(source, needed[source])),
  )
  prove every i, source in sources { fetched[i].0 == source }
  prove every archive: Archive {
    if pages_came_from(archive) {
      every pair in fetched {
        needed.get(pair.0) is some(planned) and is_fetched(pair.1, archive.log(pair.0), planned)
      }
    }
  }

  Map.of_pairs(fetched)
}

fn Services.rows_for(self, given: [Example], wanted: [Column]) -> List<Row> {
  require every example in given { example.keys.size == wanted.size }

  claim every archive: Archive {
    if succeeds and pages_came_from(archive) { is_right_table(result, given, wanted, archive) }
  }

  needed = plan.needed_windows(given, wanted)
  rows.build(given, wanted, @fetch_all(needed))
}

fn read_input(file: cli.File, out: cli.File) -> Text {
  if io.is_same_file(file.path(), out.path()) { fail error.other("--out would overwrite it") }
  io.read_text(file.path())
}

// The claims on `run` cover the whole program, since there's no other way to save or to fetch.
claim never uses files except [files.read, run]
claim never uses network except [service.Client.search, service.Client.first_page]

fn run(options: Options) {
  // Nothing is written until every log has been fetched.
  claim before io.save(_, _, _) { Services.fetch_all returned _ }
  claim never uses files except [files.read, io.save, io.write_stdout]

  // What's saved is the right table for the examples and columns that were read, if the services'
  // pages kept to their API.
  claim before io.save(_, contents, _) {
    any columns.parse returned wanted {
      any examples.parse(_, keyed_for) returned sheet {
        any rows.table_csv(headings, named, built) returned text {
          contents == text.bytes
            and headings == sheet.headings
            and named == wanted
            and keyed_for == wanted
            and every archive: Archive {
              if pages_came_from(archive) { is_right_table(built, sheet.examples, wanted, archive) }
            }
        }
      }
    }
  }

  // The counts are of that same table, and a run only succeeds once it has written both.
  claim before io.write_stdout(printed) {
    any rows.table_csv(_, wanted, built) returned _ {
      any rows.counts_csv(named, counted) returned text {
        printed == text.bytes and named == wanted and identical(counted, built)
      }
    }
  }

  claim if succeeds { io.save returned _ and io.write_stdout returned _ }

  services = connect() catch e { fail Failure.bad_input("{e}") }
  wanted = columns.parse(read_input(options.columns, options.out)) catch e {
    fail Failure.bad_input("the columns file: {e}")
  }

  sheet = examples.parse(read_input(options.examples, options.out), wanted) catch e {
    fail Failure.bad_input("the examples file: {e}")
  }

  built = services.rows_for(sheet.examples, wanted)

  io.save(options.out.path(), rows.table_csv(sheet.headings, wanted, built)) catch e {
    fail Failure.not_written("can't save the table: {e}")
  }

  io.write_stdout(rows.counts_csv(wanted, built)) catch e {
    fail Failure.not_written("the table is saved, but its counts couldn't be printed: {e}")
  }
}

fn main() -> u8 {
  claim if run failed _ { result != 0 }

  options = cli.read<Options>("known-then") catch e { return cli.report(e) }
  run(options) catch failure {
    return match failure {
      :not_written(message) => io.report(1, "known-then: {message}")
      :bad_input(message) => io.report(2, "known-then: {message}")
      :not_fetched(message) => io.report(3, "known-then: {message}")
    }
  }

  0
}
