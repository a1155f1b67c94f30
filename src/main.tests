// These tests run the real main against two fake services, on a simulated disk and network.
import tasks
import unix
import server/scenarios {
  CommandResult, Peers, check_all_or_nothing, check_concurrent, checkpoint, main_host, peer_address,
  read_file, remove_file, run_command, set_disk_fault, set_peer, start_command, wait, write_file,
}
import ./fake_services { FakeServices, RateLimit }
import ./scenes/setup {
  ColumnJson, PlanJson, backlog, backtest_command, backtest_of, cells_at, command, delay_7d,
  expect_refusal, has_earlier_files, january, log_record, sample_table, with_backtest, with_sample,
  write_columns, write_parcels, write_plan,
}

with scenarios
with Peers = FakeServices.new()

pub fn with_services(story: fn()) {
  variables: [Str] = [
    "DEPOTS_URL={peer_address("depots")}",
    "DELIVERIES_URL={peer_address("deliveries")}",
  ]
  scenarios.run(main, autostart: false, settings: variables, story)
}

test "it saves the table and prints the counts" {
  with_sample(() => {
    counts = "column,filled,stale,missing\nbacklog,2,1,1\ndelay,3,0,1\n"
    expect run_command(command) == CommandResult { exit_code: 0, stdout: counts }
    expect read_file("table.csv") == sample_table
  })
}

test "whatever fails, the table is whole or untouched" {
  with_sample(() => {
    ran = simulate(() => run_command(command))
    saved = read_file("table.csv")
    expect saved == sample_table or (ran.exit_code != 0 and saved == "an earlier table")
  })
}

test "a kill, a power cut or a failing disk never leaves part of a table" {
  with_sample(() => check_all_or_nothing(command))
}

test "a table that can't be saved has no counts" {
  with_sample(() => {
    ran = run_command("examples.csv columns.json --out nowhere/table.csv")
    expect ran.exit_code == 1 and ran.stdout == ""
    expect ran.stderr.contains("can't save the table")
  })
}

test "bad input is reported before any call is made" {
  (file, text, message) = each(
    ("examples.csv", "at,depot\nyesterday,north\n", "the examples file: line 2: expected a moment"),
    ("examples.csv", "at\n", "the examples file: there's no heading called depot"),
    ("columns.json", "[1]", "the columns file: "),
  )
  with_sample(() => {
    write_file(file, text)
    since = checkpoint()
    ran = run_command(command)
    expect ran.exit_code == 2 and ran.stderr.contains(message)
    expect since.outgoing_calls("GET").is_empty()
  })
}

test "the table can't overwrite an input" {
  input = each("examples.csv", "columns.json")
  with_sample(() => {
    before = read_file(input)
    ran = run_command("examples.csv columns.json --out ./{input}")
    expect ran.exit_code == 2 and ran.stderr.contains("--out would overwrite it")
    expect read_file(input) == before
  })
}

test "a service's address is required" {
  scenarios.run(main, autostart: false, () => {
    expect run_command(command)
      == CommandResult { exit_code: 2, stderr: "known-then: DEPOTS_URL isn't set\n" }
  })
}

test "a backtest saves each outcome as of its cutoff, and leaves the table as it would be" {
  log_record(:delay_minutes, "a", january(6), january(6), 10.0)
  log_record(:delay_minutes, "b", january(9, "12:00:00"), january(11), 20.0)
  log_record(:delay_minutes, "a", january(6), january(12), 90.0)
  log_record(:delay_minutes, "c", january(12), january(12), 30.0)
  log_record(:delay_minutes, "c", january(12), january(15), 35.0)
  log_record(:delay_minutes, "d", january(21), january(21), 5.0)
  expected_table = """
    parcel,at,depot,delay_7d
    a,2027-01-04,north,
    b,2027-01-09,north,10
    c,2027-01-10,north,10
    d,2027-01-19,north,35

    """
  counts = "column,filled,stale,missing\ndelay_7d,3,0,1\n"
  outcome_counts = "set,known,pending,withdrawn,early,missing\ntrain,1,1,0,0,0\ntest,1,1,0,0,0\n"
  with_backtest(() => {
    write_parcels([
      "a,2027-01-04,north", "b,2027-01-09,north", "c,2027-01-10,north", "d,2027-01-19,north",
    ])
    expect run_command(backtest_command) == CommandResult { stdout: "{counts}\n{outcome_counts}" }
    expect read_file("table.csv") == expected_table
    expect read_file("outcomes.csv") == """
      parcel,at,depot,delay_set,delay_state,delay
      a,2027-01-04,north,train,known,10
      b,2027-01-09,north,train,pending,
      c,2027-01-10,north,test,known,35
      d,2027-01-19,north,test,pending,

      """

    expect run_command(command) == CommandResult { stdout: counts }
    expect read_file("table.csv") == expected_table
  })
}

test "a record from exactly the cutoff counts, as does one from exactly the example's moment" {
  log_record(:delay_minutes, "c", january(8), january(8), 9.0)
  log_record(:delay_minutes, "d", january(7), january(9), 0.0)
  log_record(:delay_minutes, "a", january(10), january(10), 7.0)
  log_record(:delay_minutes, "b", january(10), january(10, "00:00:00.000001"), 7.0)
  with_backtest(() => {
    (found, printed) = backtest_of([
      "a,2027-01-08,north", "b,2027-01-08,north", "c,2027-01-08,north", "d,2027-01-08,north",
    ])
    expect found == ["train,known,7", "train,pending,", "train,early,", "train,known,0"]
    expect printed.ends_with("\ntrain,2,1,0,1,0\ntest,0,0,0,0,0\n")
  })
}

test "examples that share an id each have their own outcome, together or alone" {
  log_record(:delay_minutes, "a", january(6), january(6), 10.0)
  log_record(:delay_minutes, "a", january(6), january(8), none)
  log_record(:delay_minutes, "a", january(11), january(11), 12.0)
  lines: List<Text> = ["a,2027-01-05,north", "a,2027-01-07,north", "a,2027-01-10,north"]
  expected: List<Text> = ["train,withdrawn,", "train,early,", "test,known,12"]
  with_backtest(() => {
    expect backtest_of(lines).0 == expected
    for index, line in lines { expect backtest_of([line]).0 == [expected[index]] }
  })
}

test "a fact recorded ahead of time is known once it happens, if it's within look_back" {
  log_record(:delay_minutes, "a", january(12), january(3), 15.0)
  with_backtest(() => {
    expect backtest_of(["a,2027-01-04,north", "a,2027-01-10,north", "a,2027-01-11,north"]).0
      == ["train,pending,", "test,known,15", "test,pending,"]
  })
}

test "an outcome needs a key and an id, and uses neither another log nor what a cell fetched" {
  log_record(:delay_minutes, "s", january(6), january(6), 4.0, depot: "south")
  log_record(:delay_minutes, "a", january(22), january(22), 3.0)
  with_backtest(() => {
    expect backtest_of([
      ",2027-01-04,north", "a,2027-01-04,", "s,2027-01-04,north", "a,2027-01-25,north",
    ]).0 == ["train,missing,", "train,missing,", "train,pending,", "test,pending,"]
    expect read_file("table.csv") is some(saved) and saved.ends_with("\na,2027-01-25,north,3\n")
  })
}

test "a plan that's bad, or doesn't suit the table, is refused before any call" {
  (file, text, message) = each(
    ("plan.json", PlanJson { as_of: "2027-01-09" }.text(), "plan: as_of can't be before split"),
    ("plan.json", PlanJson { id: "box" }.text(), "there's no heading called box"),
    ("plan.json", PlanJson { name: "delay_7d" }.text(), "heading delay_7d repeats"),
    ("plan.json", Text("[]"), "the backtest's plan: "),
    ("examples.csv", Text("parcel,at,depot,delay_state\n"), "heading delay_state repeats"),
  )
  with_backtest(() => {
    write_file(file, text)
    expect_refusal(backtest_command, message)
  })
}

test "--backtest and --outcomes are given together or not at all" {
  option = each("--backtest plan.json", "--outcomes outcomes.csv")
  with_backtest(() => expect_refusal("{command} {option}", "go together"))
}

test "neither of a backtest's outputs can overwrite an input" {
  input = each("examples.csv", "columns.json", "plan.json")
  (option, output) = each(("--out", "table.csv"), ("--outcomes", "outcomes.csv"))
  with_backtest(() => {
    before = read_file(input)
    expect_refusal(backtest_command.replace(output, "./{input}"), "{option} would overwrite it")
    expect read_file(input) == before
  })
}

test "the two outputs can't be one file, whether or not it exists yet" {
  name = each("table.csv", "new.csv")
  outputs = "--out {name} --outcomes {each("", "./")}{name}"
  with_backtest(() => {
    expect_refusal(
      "examples.csv columns.json --backtest plan.json {outputs}",
      "overwrite the table",
    )
    expect read_file("new.csv") is none
  })
}

const lone_table = "parcel,at,depot,delay_7d\na,2027-01-04,north,\n"

test "if the outcomes can't be saved, it says that the table was, and prints no counts" {
  path = each("nowhere/outcomes.csv", "outcomes.csv/below.csv")
  with_backtest(() => {
    ran = run_command(backtest_command.replace("outcomes.csv", path))
    expect ran.exit_code == 1 and ran.stdout == "" and ran.stderr.contains("the table was saved")
    expect read_file("table.csv") == lone_table
  })
}

test "if the table can't be saved, nor are the outcomes" {
  with_backtest(() => {
    ran = run_command(backtest_command.replace("table.csv", "nowhere/table.csv"))
    expect ran.exit_code == 1 and ran.stdout == "" and has_earlier_files()
  })
}

test "whatever fails in a backtest, each file is whole or untouched, and the table comes first" {
  log_record(:delay_minutes, "a", january(6), january(6), 10.0)
  outcomes = "parcel,at,depot,delay_set,delay_state,delay\na,2027-01-04,north,train,known,10\n"
  with_backtest(() => {
    ran = simulate(() => run_command(backtest_command))
    has_table = read_file("table.csv") == lone_table
    if not (has_table and read_file("outcomes.csv") == outcomes) {
      expect ran.exit_code != 0 and ran.stdout == ""
      expect has_earlier_files() or (has_table and read_file("outcomes.csv") == "earlier outcomes")
    }
  })
}

// Each of these backtests has one example, whose parcel has the backtest's name.
const rivals: List<Text> = ["a", "b", "c"]

fn rival_command(name: Str) -> Text { backtest_command.replace("examples.csv", "{name}.csv") }

// Runs the story for each choice of the outputs that are there already.
fn with_rivals(story: fn()) {
  absent = each<List<Str>>([], ["table.csv"], ["outcomes.csv"], ["table.csv", "outcomes.csv"])
  with_backtest(() => {
    for name in rivals {
      write_file("{name}.csv", "parcel,at,depot\n{name},2027-01-04,north\n")
    }

    for path in absent { remove_file(path) }
    story()
  })
}

fn has_files_of(name: Str) -> Bool {
  read_file("table.csv") == "parcel,at,depot,delay_7d\n{name},2027-01-04,north,\n"
    and read_file("outcomes.csv")
      == "parcel,at,depot,delay_set,delay_state,delay\n{name},2027-01-04,north,train,pending,\n"
}

test "wherever one backtest overtakes another, it's as if they had run one after the other" {
  with_rivals(() => check_concurrent(rival_command("a"), rival_command("b")))
}

test "however three backtests interleave, they all succeed, and both files come from one" {
  with_rivals(() => {
    ran = simulate(only: [], () => tasks.map(rivals, name => run_command(rival_command(name))))
    expect ran.all(each => each.exit_code == 0) and rivals.any(name => has_files_of(name))
  })
}

test "a backtest is still saved on a disk that has no locks" {
  with_rivals(() => {
    main_host().edit_disk(disk => { disk.has_flock = false })
    expect run_command(rival_command("a")).exit_code == 0 and has_files_of("a")
  })
}

test "outcomes that may not be written, and so can't be locked, are reported as a failed save" {
  with_backtest(() => {
    main_host().edit_disk(disk => disk.denied.push("outcomes.csv"))
    ran = run_command(backtest_command)
    expect ran.exit_code == 1 and ran.stdout == "" and ran.stderr.contains("the table was saved")
    expect read_file("table.csv") == lone_table
  })
}

test "whenever a backtest is told to stop, it does so at once or saves both files" {
  kind = each<unix.SignalKind>(:int, :term, :hup, :quit)
  delay = 500ms + 1s * each(0..7)
  with_rivals(() => {
    // The calls take 2 s in all, and then the saves take 4 s.
    set_peer("deliveries", :slow(1s), optional: true)
    set_disk_fault(:slow(1s), optional: true)
    before = (read_file("table.csv"), read_file("outcomes.csv"))
    running = start_command(rival_command("a"))
    wait(delay)
    running.signal(kind)
    if delay < 2s {
      expect running.wait_for_exit(100ms) is some(code) and code != 0
      expect (read_file("table.csv"), read_file("outcomes.csv")) == before
    } else {
      expect running.wait_for_exit(1m) is not none and has_files_of("a")
    }
  })
}

const staff = ColumnJson { name: "staff", series: :staff, max_age: "7d", ahead: `"6h"` }

fn with_roster(story: fn()) {
  log_record(:staff, "a", january(4, "06:00:00"), january(1), 12.0)
  log_record(:staff, "b", january(4, "14:00:00"), january(1), 8.0)
  log_record(:staff, "c", january(4, "22:00:00"), january(1), 4.0)
  with_backtest(() => {
    write_columns([staff])
    story()
  })
}

// Runs `staff`, with this JSON as its `ahead`, beside `staff_now`, which has none.
fn run_beside_staff_now(ahead: Str) -> CommandResult {
  staff_now = ColumnJson { ..staff, name: "staff_now", ahead: none }
  write_columns([ColumnJson { ..staff, ahead }, staff_now])
  write_parcels([
    "p1,2027-01-04T01:00:00Z,north",
    "p2,2027-01-04T07:59:59.999999Z,north",
    "p3,2027-01-04T08:00:00Z,north",
    "p4,2027-01-04T17:00:00Z,north",
  ])
  run_command(command)
}

test "a column that looks ahead gets the shift at its target, beside one that doesn't" {
  with_roster(() => {
    expect run_beside_staff_now(`"6h"`)
      == CommandResult { stdout: "column,filled,stale,missing\nstaff,4,0,0\nstaff_now,3,0,1\n" }
    expect read_file("table.csv") == """
      parcel,at,depot,staff,staff_now
      p1,2027-01-04T01:00:00Z,north,12,
      p2,2027-01-04T07:59:59.999999Z,north,12,12
      p3,2027-01-04T08:00:00Z,north,8,12
      p4,2027-01-04T17:00:00Z,north,4,8

      """
  })
}

test "an ahead of zero or null gives the cells, counts and calls that no ahead does" {
  ahead = each(`"0s"`, "null")
  with_roster(() => {
    expect run_beside_staff_now(ahead)
      == CommandResult { stdout: "column,filled,stale,missing\nstaff,3,0,1\nstaff_now,3,0,1\n" }
    expect read_file("table.csv") == """
      parcel,at,depot,staff,staff_now
      p1,2027-01-04T01:00:00Z,north,,
      p2,2027-01-04T07:59:59.999999Z,north,12,12
      p3,2027-01-04T08:00:00Z,north,12,12
      p4,2027-01-04T17:00:00Z,north,8,8

      """

    queries = Peers.queries
    write_columns([ColumnJson { ..staff, ahead: none }])
    expect run_command(command).exit_code == 0
    expect Peers.queries == queries + queries
  })
}

test "an ahead that isn't a length of time, or is negative, is refused by name before any call" {
  ahead = each(`"-1h"`, `"soon"`, "6")
  with_roster(() => {
    write_columns([ColumnJson { ..staff, ahead }])
    expect_refusal(command, "ahead")
  })
}

test "every summary takes in the facts up to the target" {
  (summary, at_nine, at_five) =
    each(("average", "10", "8"), ("minimum", "8", "4"), ("maximum", "12", "12"))
  with_roster(() => {
    moments = [january(4, "09:00:00"), january(4, "17:00:00")]
    expect cells_at(moments, ColumnJson { ..staff, summary }).0 == [at_nine, at_five]
  })
}

test "a shift that's yet to start can be corrected or withdrawn" {
  with_roster(() => {
    log_record(:staff, "b", january(4, "14:00:00"), january(2), 9.0)
    log_record(:staff, "c", january(4, "22:00:00"), january(2), none)
    expect cells_at([january(4, "09:00:00"), january(4, "17:00:00")], staff).0 == ["9", "9"]
  })
}

test "a correction can move a shift past the target" {
  with_roster(() => {
    log_record(:staff, "b", january(4, "16:00:00"), january(2), 8.0)
    expect cells_at([january(4, "09:00:00"), january(4, "17:00:00")], staff).0 == ["12", "4"]
  })
}

test "a roster that changes before the target only changes the rows that already knew" {
  (id, value, changed) = each<(Str, F64?, Str)>(("b", 5.0, "5"), ("b", none, "12"), ("d", 7.0, "7"))
  with_roster(() => {
    log_record(:staff, id, january(4, "14:00:00"), january(4, "11:00:00"), value)
    before = january(4, "10:59:59.999999")
    expect cells_at([before], staff).0 == ["8"]
    expect cells_at([before, january(4, "11:00:00")], staff).0 == ["8", changed]
  })
}

test "a roster ages from its record to the target" {
  with_roster(() => {
    write_parcels([
      "p1,2027-01-07T18:00:00Z,north",
      "p2,2027-01-07T18:00:00.000001Z,north",
      "p3,2027-01-03T12:00:00Z,north",
      "p4,2027-01-04T09:00:00Z,",
    ])
    expect run_command(command)
      == CommandResult { stdout: "column,filled,stale,missing\nstaff,1,1,2\n" }
    expect read_file("table.csv") == """
      parcel,at,depot,staff
      p1,2027-01-07T18:00:00Z,north,4
      p2,2027-01-07T18:00:00.000001Z,north,
      p3,2027-01-03T12:00:00Z,north,
      p4,2027-01-04T09:00:00Z,,

      """
  })
}

test "if max_age doesn't cover a roster's notice, a correction brings back a shift that's over" {
  column = ColumnJson { ..staff, max_age: "2d" }
  moments = [january(4, "09:00:00"), january(4, "17:00:00")]
  with_roster(() => {
    expect cells_at(moments, column) == (["", ""], "staff,0,2,0")
    log_record(:staff, "a", january(4, "06:00:00"), january(3), 11.0)
    expect cells_at(moments, column) == (["11", "11"], "staff,2,0,0")
  })
}

test "an ahead beyond max_age needs only the first record, which counts once it has arrived" {
  column = ColumnJson { ..staff, max_age: "1h" }
  with_roster(() => {
    expect cells_at(["2026-12-31T23:00:00Z"], column) == ([""], "staff,0,0,1")
    expect cells_at([january(1), january(4, "09:00:00")], column) == (["", ""], "staff,0,2,0")
    expect Peers.queries.map(query => query["limit"]) == ["1", "1"]

    set_peer("depots", :status(404))
    expect run_command(command).exit_code == 3
  })
}

test "a target after the split changes neither an example's set nor its outcome" {
  log_record(:delay_minutes, "p1", january(7, "12:00:00"), january(7, "12:00:00"), 20.0)
  ahead = each(staff.ahead, none)
  with_roster(() => {
    write_columns([ColumnJson { ..staff, ahead }])
    write_plan(PlanJson { split: "2027-01-06", as_of: "2027-01-08" })
    expect backtest_of(["p1,2027-01-05T23:00:00Z,north"]).0 == ["train,pending,"]
    expect read_file("table.csv") == "parcel,at,depot,staff\np1,2027-01-05T23:00:00Z,north,4\n"
  })
}

test "a backtest's plan can't have an ahead" {
  plan = `
    {"name": "delay", "service": "deliveries", "series": "delay_minutes", "key": "depot",
     "id": "parcel", "look_back": "7d", "ahead": "6h", "split": "2027-01-10", "as_of": "2027-01-20"}
    `
  with_roster(() => {
    write_file("plan.json", plan)
    expect_refusal(backtest_command, "plan: line 2: the name at column 37 isn't allowed here")
  })
}

// Depots k0, k1 and so on each have one example, and one fact whose value is their number.
fn with_depots(count: Int, story: fn()) {
  var asked = "at,depot\n"
  for number in 0..count {
    log_record(:backlog, "a", january(1), january(1), F64(number), depot: "k{number}")
    asked.add("2027-01-01,k{number}\n")
  }

  with_services(() => {
    write_columns([ColumnJson { ..backlog, max_age: "1d" }])
    write_file("examples.csv", asked)
    write_file("table.csv", "an earlier table")
    story()
  })
}

// Returns the exit code, if the run ends in time, and what was printed.
fn run_within(time_limit: Duration) -> (Int?, Text) {
  running = start_command(command)
  (running.wait_for_exit(time_limit), running.stdout())
}

fn expect_depots_table(count: Int, time_limit: Duration) {
  expect run_within(time_limit) == (0, "column,filled,stale,missing\nbacklog,{count},0,0\n")
  lines = List.filled_by(count, number => "2027-01-01,k{number},{number}\n")
  expect read_file("table.csv") == "at,depot,backlog\n" + lines.join("")
  expect Peers.queries.size == 2 * count
}

test "a rate limit takes at most twice the time that it needs, and changes nothing else" {
  (count, calls) = each((20, 2), (20, 1), (200, 10))
  Peers.set_limit(RateLimit { calls })
  needed = 1s * (2 * count / calls)
  with_depots(count, () => expect_depots_table(count, time_limit: needed * 2))
}

type DepotCount = Int where 1 <= it <= 12
type CallsPerSecond = Int where 1 <= it <= 4
type ErrorCount = Int where 0 <= it <= 4

table Pause | ms: Int {
  instant   | 0
  brief     | 30
  long      | 1500
  very_long | 20_000
}

table RetryAfter | seconds: Int? {
  absent         | none
  zero           | 0
  a_second       | 1
  the_most       | 160
}

test "no rate limit fails a run that would succeed without it" (
  count: DepotCount,
  calls: CallsPerSecond,
  retry_after: RetryAfter,
  delays: [Pause; 3],
  refusal_delay: Pause,
  errors: ErrorCount,
) {
  Peers.set_limit(RateLimit {
    calls,
    retry_after: retry_after.seconds,
    delays_ms: delays.map(delay => delay.ms),
    refusal_delay_ms: refusal_delay.ms,
    errors,
  })

  with_depots(count, () => expect_depots_table(count, time_limit: 24h))
}

test "a limit that the two services share doesn't change the table" {
  Peers.set_limit(RateLimit { calls: 1 })
  with_sample(() => {
    expect simulate(only: [], () => run_command(command)).exit_code == 0
    expect read_file("table.csv") == sample_table
  })
}

test "a service that never stops refusing every log, or just one, fails the run within a minute" {
  limit = each(
    RateLimit { calls: 0 },
    RateLimit { calls: 0, refusal_delay_ms: 3000 },
    RateLimit { calls: 1000, refused_key: "k7" },
    RateLimit { calls: 1, refused_key: "k7" },
  )
  Peers.set_limit(limit)
  with_depots(20, () => {
    expect run_within(1m) == (3, "")
    expect read_file("table.csv") == "an earlier table"
  })
}
