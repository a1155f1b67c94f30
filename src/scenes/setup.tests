// What the scenes share: starting the fake services, putting records in their logs, writing the
// command's inputs, and reading back what it saved.
import json
import server/scenarios { Peers, peer_address, read_file, run_command, write_file }
import ../columns { Service }
import ../fake_services { Entry, FakeServices, Logged }
import ../helpers { hour }
import ../main

with scenarios
with Peers = FakeServices.new()

pub const command = "examples.csv columns.json --out table.csv"
pub const backtest_command = "{command} --backtest plan.json --outcomes outcomes.csv"

pub fn with_services(story: fn()) {
  variables: [Str] = [
    "DEPOTS_URL={peer_address("depots")}",
    "DELIVERIES_URL={peer_address("deliveries")}",
  ]
  scenarios.run(main.main, autostart: false, settings: variables, story)
}

pub fn january(day: Int, time: Str = "00:00:00") -> Text { "2027-01-{day.zero_pad(2)}T{time}Z" }

pub table Series | service: Service {
  backlog        | :depots
  staff          | :depots
  delay_minutes  | :deliveries
}

pub fn log_record(
  series: Series,
  id: Str,
  happened: Str,
  recorded: Str,
  value: F64?,
  depot: Str = "north",
) {
  entry = Entry { id, happened_at: happened, recorded_at: recorded, value }
  Peers.append(Logged { service: series.service, series: series.name, key: depot, entry })
}

// A column whose key is the example's depot.
pub data ColumnJson {
  name: Text,
  series: Series,
  summary: Text = "latest",
  max_age: Text,
  ahead: Text? = none,  // as JSON, so that it can be null or a number. With none, it's left out.
}

pub const backlog = ColumnJson { name: "backlog", series: :backlog, max_age: "4h" }

pub const delay_7d = ColumnJson {
  name: "delay_7d",
  series: :delay_minutes,
  summary: "average",
  max_age: "7d",
}

fn ColumnJson.text(self) -> Text {
  written = json.object()
    .put("name", @name)
    .put("service", @series.service.name)
    .put("series", @series.name)
    .put("key", "depot")
    .put("summary", @summary)
    .put("max_age", @max_age)
  if @ahead is some(ahead) { written.raw("ahead", ahead).finish() } else { written.finish() }
}

pub fn write_columns(wanted: [ColumnJson]) {
  write_file("columns.json", "[{wanted.map(column => column.text()).join(",\n")}]")
}

// The plan for a backtest of each parcel's delay.
pub data PlanJson {
  name: Text = "delay",
  id: Text = "parcel",
  look_back: Text = "7d",
  split: Text = "2027-01-10",
  as_of: Text = "2027-01-20",
}

pub fn PlanJson.text(self) -> Text {
  json.object()
    .put("name", @name)
    .put("service", "deliveries")
    .put("series", "delay_minutes")
    .put("key", "depot")
    .put("id", @id)
    .put("look_back", @look_back)
    .put("split", @split)
    .put("as_of", @as_of)
    .finish()
}

pub fn write_plan(plan: PlanJson) { write_file("plan.json", plan.text()) }

// Writes an example for the north depot at each of these moments.
pub fn write_moments(moments: [Text]) {
  write_file("examples.csv", "at,depot\n" + moments.map(at => "{at},north\n").join(""))
}

pub fn write_parcels(lines: [Text]) {
  write_file("examples.csv", "parcel,at,depot\n" + lines.join("\n"))
}

// Returns what each row of a saved file has after its example's own fields.
pub fn added_fields(file: Str, own_fields: Int) -> List<Text> {
  saved = read_file(file) else panic("the file was saved")
  saved.lines()[1..].map(line => line.split(',').list()[own_fields..].join(","))
}

// Returns north's cell at each of these moments, and the column's line of counts.
pub fn cells_at(moments: [Text], column: ColumnJson) -> (List<Text>, Text) {
  write_columns([column])
  write_moments(moments)
  ran = run_command(command)
  expect ran.exit_code == 0
  (added_fields("table.csv", own_fields: 2), ran.stdout.lines()[1])
}

// Returns each of these parcels' set, state and value, and all that was printed.
pub fn backtest_of(lines: [Text]) -> (List<Text>, Text) {
  write_parcels(lines)
  ran = run_command(backtest_command)
  expect ran.exit_code == 0
  (added_fields("outcomes.csv", own_fields: 3), ran.stdout)
}

pub const sample_columns: List<ColumnJson> = [backlog, ColumnJson { ..delay_7d, name: "delay" }]

const sample_examples = """
  at,depot
  1970-01-01T20:00:00Z,north
  1970-01-01T03:00:00Z,north
  1970-01-01T05:00:00Z,north
  1970-01-01T05:00:00Z,south

  """

pub const sample_table = """
  at,depot,backlog,delay
  1970-01-01T20:00:00Z,north,,40
  1970-01-01T03:00:00Z,north,40,10
  1970-01-01T05:00:00Z,north,45,15
  1970-01-01T05:00:00Z,south,,

  """

// Runs the story with the sample's logs and inputs, and an earlier table.
pub fn with_sample(story: fn()) {
  log_record(:backlog, "b", "{hour(2)}", "{hour(2)}", 40.0)
  log_record(:backlog, "b", "{hour(2)}", "{hour(4)}", 45.0)
  log_record(:delay_minutes, "x", "{hour(1)}", "{hour(1)}", 10.0)
  log_record(:delay_minutes, "y", "{hour(2)}", "{hour(5)}", 20.0)
  log_record(:delay_minutes, "z", "{hour(1)}", "{hour(9)}", 90.0)
  with_services(() => {
    write_file("examples.csv", sample_examples)
    write_columns(sample_columns)
    write_file("table.csv", "an earlier table")
    story()
  })
}

// Runs the story with the inputs for a backtest of one parcel, and both earlier outputs.
pub fn with_backtest(story: fn()) {
  with_services(() => {
    write_parcels(["a,2027-01-04,north"])
    write_columns([delay_7d])
    write_plan(PlanJson {})
    write_file("table.csv", "an earlier table")
    write_file("outcomes.csv", "earlier outcomes")
    story()
  })
}

pub fn has_earlier_files() -> Bool {
  read_file("table.csv") == "an earlier table" and read_file("outcomes.csv") == "earlier outcomes"
}
