// These tests run the real main against two fake services, on a simulated disk and network.
import server/scenarios {
  CommandResult, Peers, checkpoint, peer_address, read_file, run_command, set_peer, write_file,
}
import ./fake_services { FakeServices, Logged }
import ./helpers { record }
import ./model { Definition, Event, Hour, Question }

with scenarios
with Peers = FakeServices.new()

const command = "examples.csv columns.json --out table.csv"

const sample_columns = `
  [{"name": "backlog", "service": "depots", "series": "backlog", "key": "depot",
    "summary": "latest", "max_age": "4h"},
   {"name": "delay", "service": "deliveries", "series": "delay", "key": "depot",
    "summary": "average", "max_age": "7d"}]
  `

const sample_examples = """
  at,depot
  1970-01-01T20:00:00Z,north
  1970-01-01T03:00:00Z,north
  1970-01-01T05:00:00Z,north
  1970-01-01T05:00:00Z,south

  """

const sample_table = """
  at,depot,backlog,delay
  1970-01-01T20:00:00Z,north,,40
  1970-01-01T03:00:00Z,north,40,10
  1970-01-01T05:00:00Z,north,45,15
  1970-01-01T05:00:00Z,south,,

  """

fn with_services(story: fn()) {
  variables: [Str] = [
    "DEPOTS_URL={peer_address("depots")}",
    "DELIVERIES_URL={peer_address("deliveries")}",
  ]
  scenarios.run(main, autostart: false, settings: variables, story)
}

fn with_sample(story: fn()) {
  for each in [record("b", 2, 2, 40.0), record("b", 2, 4, 45.0)] {
    Peers.append(Logged { service: :depots, series: "backlog", key: "north", record: each })
  }

  for each in [record("x", 1, 1, 10.0), record("y", 2, 5, 20.0), record("z", 1, 9, 90.0)] {
    Peers.append(Logged { service: :deliveries, series: "delay", key: "north", record: each })
  }

  with_services(() => {
    write_file("examples.csv", sample_examples)
    write_file("columns.json", sample_columns)
    write_file("table.csv", "an earlier table")
    story()
  })
}

test "it saves the table and prints the counts" {
  with_sample(() => {
    counts = "column,filled,stale,missing\nbacklog,2,1,1\ndelay,3,0,1\n"
    expect run_command(command) == CommandResult { exit_code: 0, stdout: counts }
    expect read_file("table.csv") == sample_table
  })
}

test "overlapping windows are fetched once" {
  with_sample(() => {
    since = checkpoint()
    expect run_command(command).exit_code == 0

    // North's backlog has two windows, and its delays one of two pages. South has one of each.
    expect since.outgoing_calls("GET /records").count(call => call.contains("recorded_through"))
      == 6
  })
}

test "if either service fails, the earlier table stays" {
  name = each("depots", "deliveries")
  with_sample(() => {
    set_peer(name, each(:status(404), :status(503), :stall, :down))
    outcome = run_command(command)
    expect outcome.exit_code == 3 and outcome.stdout == ""
    expect outcome.stderr.contains("from the {name} service")
    expect read_file("table.csv") == "an earlier table"
  })
}

// Such a page used to pass for the last, so the row at 02:00 got 3 alone and 2 beside one at 01:00.
test "a cursor under another name fails the run, whichever examples are asked for" {
  for at in 0..3 {
    logged = record("fact {at}", at, at, F64(at + 1))
    Peers.append(Logged { service: :depots, series: "backlog", key: "north", record: logged })
  }

  other = each("", "1970-01-01T01:00:00Z,north\n")
  with_services(() => {
    write_file("columns.json", sample_columns.replace("4h", "90m"))
    write_file("examples.csv", "at,depot\n{other}1970-01-01T02:00:00Z,north\n")
    expect run_command(command).exit_code == 0
    saved = read_file("table.csv") else panic("the table was saved")
    expect saved.ends_with("1970-01-01T02:00:00Z,north,3,\n")

    Peers.rewrite_replies(`"next"`, `"next_cursor"`)
    outcome = run_command(command)
    expect outcome.exit_code == 3 and outcome.stderr.contains("needs a next, or null")
    expect read_file("table.csv") == saved
  })
}

test "whatever fails, the table is whole or untouched" {
  with_sample(() => {
    outcome = simulate(() => run_command(command))
    saved = read_file("table.csv")
    expect saved == sample_table or (outcome.exit_code != 0 and saved == "an earlier table")
  })
}

test "bad input is reported before any call is made" {
  (file, text, message) = each(
    ("examples.csv", "at,depot\nyesterday,north\n", "the examples file: line 2: expected a moment"),
    ("examples.csv", "at\n", "the examples file: there's no heading called depot"),
    ("columns.json", "[1]", "the columns file: "),
  )
  with_sample(() => {
    write_file(file, text)
    since = checkpoint()
    outcome = run_command(command)
    expect outcome.exit_code == 2 and outcome.stderr.contains(message)
    expect since.outgoing_calls("GET").is_empty()
  })
}

test "the table can't overwrite an input" {
  input = each("examples.csv", "columns.json")
  with_sample(() => {
    before = read_file(input)
    outcome = run_command("examples.csv columns.json --out ./{input}")
    expect outcome.exit_code == 2 and outcome.stderr.contains("--out would overwrite it")
    expect read_file(input) == before
  })
}

test "a service's address is required" {
  scenarios.run(main, autostart: false, () => {
    expect run_command(command)
      == CommandResult { exit_code: 2, stderr: "known-then: DEPOTS_URL isn't set\n" }
  })
}

test "together or alone, examples get the rows that a plain model gives" (
  events: List<Event>,
  questions: List<Question>,
  ages: [Hour; 4],
) {
  log = events.sorted_by(event => event.recorded)
  for event in log {
    Peers.append(Logged {
      service: if event.is_delivery { :deliveries } else { :depots },
      series: "load",
      key: event.depot.name,
      record: record(
        event.id.name,
        event.happened,
        event.recorded,
        event.amount.map(amount => F64(amount)),
      ),
    })
  }

  var wanted = List<Definition>()
  for index, summary in ["latest", "average", "minimum", "maximum"] {
    for is_delivery in [false, true] {
      wanted.push(Definition { is_delivery, summary, max_age: ages[index] })
    }
  }

  with_services(() => {
    write_file("columns.json", model.columns_text(wanted))
    for asked in [questions[..], questions.last_items(1)] {
      write_file("examples.csv", model.examples_text(asked))
      expect run_command(command)
        == CommandResult { exit_code: 0, stdout: model.counts_text(log, asked, wanted) }
      expect read_file("table.csv") == model.table_text(log, asked, wanted)
    }
  })
}
