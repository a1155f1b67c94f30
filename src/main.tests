// These tests run the real main against two fake services, on a simulated disk and network.
import server/scenarios {
  CommandResult, Peers, read_file, run_command, set_peer, start_command, write_file,
}
import ./fake_services { FakeServices, RateLimit }
import ./scenes/setup {
  ColumnJson, PlanJson, backlog, backtest_command, backtest_of, cells_at, command, delay_7d,
  january, log_record, sample_table, with_backtest, with_sample, with_services, write_columns,
  write_parcels, write_plan,
}

with scenarios
with Peers = FakeServices.new()

test "it saves the table and prints the counts" {
  with_sample(() => {
    counts = "column,filled,stale,missing\nbacklog,2,1,1\ndelay,3,0,1\n"
    expect run_command(command) == CommandResult { exit_code: 0, stdout: counts }
    expect read_file("table.csv") == sample_table
  })
}

test "a backtest saves each outcome as of its cutoff, and leaves the table as it would be" {
  log_record(:delay_minutes, "a", january(6), january(6), 10.0)
  log_record(:delay_minutes, "b", january(9, "12:00:00"), january(11), 20.0)
  log_record(:delay_minutes, "a", january(6), january(12), 90.0)
  log_record(:delay_minutes, "c", january(12), january(12), 30.0)
  log_record(:delay_minutes, "c", january(12), january(15), 35.0)
  log_record(:delay_minutes, "d", january(21), january(21), 5.0)
  expected_table = """
    parcel,at,depot,delay_7d
    a,2027-01-04,north,
    b,2027-01-09,north,10
    c,2027-01-10,north,10
    d,2027-01-19,north,35

    """
  counts = "column,filled,stale,missing\ndelay_7d,3,0,1\n"
  outcome_counts = "set,known,pending,withdrawn,early,missing\ntrain,1,1,0,0,0\ntest,1,1,0,0,0\n"
  with_backtest(() => {
    write_parcels([
      "a,2027-01-04,north", "b,2027-01-09,north", "c,2027-01-10,north", "d,2027-01-19,north",
    ])
    expect run_command(backtest_command) == CommandResult { stdout: "{counts}\n{outcome_counts}" }
    expect read_file("table.csv") == expected_table
    expect read_file("outcomes.csv") == """
      parcel,at,depot,delay_set,delay_state,delay
      a,2027-01-04,north,train,known,10
      b,2027-01-09,north,train,pending,
      c,2027-01-10,north,test,known,35
      d,2027-01-19,north,test,pending,

      """

    expect run_command(command) == CommandResult { stdout: counts }
    expect read_file("table.csv") == expected_table
  })
}

test "a record from exactly the cutoff counts, as does one from exactly the example's moment" {
  log_record(:delay_minutes, "c", january(8), january(8), 9.0)
  log_record(:delay_minutes, "d", january(7), january(9), 0.0)
  log_record(:delay_minutes, "a", january(10), january(10), 7.0)
  log_record(:delay_minutes, "b", january(10), january(10, "00:00:00.000001"), 7.0)
  with_backtest(() => {
    (found, printed) = backtest_of([
      "a,2027-01-08,north", "b,2027-01-08,north", "c,2027-01-08,north", "d,2027-01-08,north",
    ])
    expect found == ["train,known,7", "train,pending,", "train,early,", "train,known,0"]
    expect printed.ends_with("\ntrain,2,1,0,1,0\ntest,0,0,0,0,0\n")
  })
}

test "examples that share an id each have their own outcome, together or alone" {
  log_record(:delay_minutes, "a", january(6), january(6), 10.0)
  log_record(:delay_minutes, "a", january(6), january(8), none)
  log_record(:delay_minutes, "a", january(11), january(11), 12.0)
  lines: List<Text> = ["a,2027-01-05,north", "a,2027-01-07,north", "a,2027-01-10,north"]
  expected: List<Text> = ["train,withdrawn,", "train,early,", "test,known,12"]
  with_backtest(() => {
    expect backtest_of(lines).0 == expected
    for index, line in lines { expect backtest_of([line]).0 == [expected[index]] }
  })
}

test "a fact recorded ahead of time is known once it happens, if it's within look_back" {
  log_record(:delay_minutes, "a", january(12), january(3), 15.0)
  with_backtest(() => {
    expect backtest_of(["a,2027-01-04,north", "a,2027-01-10,north", "a,2027-01-11,north"]).0
      == ["train,pending,", "test,known,15", "test,pending,"]
  })
}

test "an outcome needs a key and an id, and uses neither another log nor what a cell fetched" {
  log_record(:delay_minutes, "s", january(6), january(6), 4.0, depot: "south")
  log_record(:delay_minutes, "a", january(22), january(22), 3.0)
  with_backtest(() => {
    expect backtest_of([
      ",2027-01-04,north", "a,2027-01-04,", "s,2027-01-04,north", "a,2027-01-25,north",
    ]).0 == ["train,missing,", "train,missing,", "train,pending,", "test,pending,"]
    expect read_file("table.csv") is some(saved) and saved.ends_with("\na,2027-01-25,north,3\n")
  })
}

const staff = ColumnJson { name: "staff", series: :staff, max_age: "7d", ahead: `"6h"` }

fn with_roster(story: fn()) {
  log_record(:staff, "a", january(4, "06:00:00"), january(1), 12.0)
  log_record(:staff, "b", january(4, "14:00:00"), january(1), 8.0)
  log_record(:staff, "c", january(4, "22:00:00"), january(1), 4.0)
  with_backtest(() => {
    write_columns([staff])
    story()
  })
}

// Runs `staff`, with this JSON as its `ahead`, beside `staff_now`, which has none.
fn run_beside_staff_now(ahead: Str) -> CommandResult {
  staff_now = ColumnJson { ..staff, name: "staff_now", ahead: none }
  write_columns([ColumnJson { ..staff, ahead }, staff_now])
  write_parcels([
    "p1,2027-01-04T01:00:00Z,north",
    "p2,2027-01-04T07:59:59.999999Z,north",
    "p3,2027-01-04T08:00:00Z,north",
    "p4,2027-01-04T17:00:00Z,north",
  ])
  run_command(command)
}

test "a column that looks ahead gets the shift at its target, beside one that doesn't" {
  with_roster(() => {
    expect run_beside_staff_now(`"6h"`)
      == CommandResult { stdout: "column,filled,stale,missing\nstaff,4,0,0\nstaff_now,3,0,1\n" }
    expect read_file("table.csv") == """
      parcel,at,depot,staff,staff_now
      p1,2027-01-04T01:00:00Z,north,12,
      p2,2027-01-04T07:59:59.999999Z,north,12,12
      p3,2027-01-04T08:00:00Z,north,8,12
      p4,2027-01-04T17:00:00Z,north,4,8

      """
  })
}

test "an ahead of zero or null gives the cells, counts and calls that no ahead does" {
  ahead = each(`"0s"`, "null")
  with_roster(() => {
    expect run_beside_staff_now(ahead)
      == CommandResult { stdout: "column,filled,stale,missing\nstaff,3,0,1\nstaff_now,3,0,1\n" }
    expect read_file("table.csv") == """
      parcel,at,depot,staff,staff_now
      p1,2027-01-04T01:00:00Z,north,,
      p2,2027-01-04T07:59:59.999999Z,north,12,12
      p3,2027-01-04T08:00:00Z,north,12,12
      p4,2027-01-04T17:00:00Z,north,8,8

      """

    queries = Peers.queries
    write_columns([ColumnJson { ..staff, ahead: none }])
    expect run_command(command).exit_code == 0
    expect Peers.queries == queries + queries
  })
}

test "every summary takes in the facts up to the target" {
  (summary, at_nine, at_five) =
    each(("average", "10", "8"), ("minimum", "8", "4"), ("maximum", "12", "12"))
  with_roster(() => {
    moments = [january(4, "09:00:00"), january(4, "17:00:00")]
    expect cells_at(moments, ColumnJson { ..staff, summary }).0 == [at_nine, at_five]
  })
}

test "a shift that's yet to start can be corrected or withdrawn" {
  with_roster(() => {
    log_record(:staff, "b", january(4, "14:00:00"), january(2), 9.0)
    log_record(:staff, "c", january(4, "22:00:00"), january(2), none)
    expect cells_at([january(4, "09:00:00"), january(4, "17:00:00")], staff).0 == ["9", "9"]
  })
}

test "a correction can move a shift past the target" {
  with_roster(() => {
    log_record(:staff, "b", january(4, "16:00:00"), january(2), 8.0)
    expect cells_at([january(4, "09:00:00"), january(4, "17:00:00")], staff).0 == ["12", "4"]
  })
}

test "a roster that changes before the target only changes the rows that already knew" {
  (id, value, changed) = each<(Str, F64?, Str)>(("b", 5.0, "5"), ("b", none, "12"), ("d", 7.0, "7"))
  with_roster(() => {
    log_record(:staff, id, january(4, "14:00:00"), january(4, "11:00:00"), value)
    before = january(4, "10:59:59.999999")
    expect cells_at([before], staff).0 == ["8"]
    expect cells_at([before, january(4, "11:00:00")], staff).0 == ["8", changed]
  })
}

test "a roster ages from its record to the target" {
  with_roster(() => {
    write_parcels([
      "p1,2027-01-07T18:00:00Z,north",
      "p2,2027-01-07T18:00:00.000001Z,north",
      "p3,2027-01-03T12:00:00Z,north",
      "p4,2027-01-04T09:00:00Z,",
    ])
    expect run_command(command)
      == CommandResult { stdout: "column,filled,stale,missing\nstaff,1,1,2\n" }
    expect read_file("table.csv") == """
      parcel,at,depot,staff
      p1,2027-01-07T18:00:00Z,north,4
      p2,2027-01-07T18:00:00.000001Z,north,
      p3,2027-01-03T12:00:00Z,north,
      p4,2027-01-04T09:00:00Z,,

      """
  })
}

test "if max_age doesn't cover a roster's notice, a correction brings back a shift that's over" {
  column = ColumnJson { ..staff, max_age: "2d" }
  moments = [january(4, "09:00:00"), january(4, "17:00:00")]
  with_roster(() => {
    expect cells_at(moments, column) == (["", ""], "staff,0,2,0")
    log_record(:staff, "a", january(4, "06:00:00"), january(3), 11.0)
    expect cells_at(moments, column) == (["11", "11"], "staff,2,0,0")
  })
}

test "an ahead beyond max_age needs only the first record, which counts once it has arrived" {
  column = ColumnJson { ..staff, max_age: "1h" }
  with_roster(() => {
    expect cells_at(["2026-12-31T23:00:00Z"], column) == ([""], "staff,0,0,1")
    expect cells_at([january(1), january(4, "09:00:00")], column) == (["", ""], "staff,0,2,0")
    expect Peers.queries.map(query => query["limit"]) == ["1", "1"]

    set_peer("depots", :status(404))
    expect run_command(command).exit_code == 3
  })
}

test "a target after the split changes neither an example's set nor its outcome" {
  log_record(:delay_minutes, "p1", january(7, "12:00:00"), january(7, "12:00:00"), 20.0)
  ahead = each(staff.ahead, none)
  with_roster(() => {
    write_columns([ColumnJson { ..staff, ahead }])
    write_plan(PlanJson { split: "2027-01-06", as_of: "2027-01-08" })
    expect backtest_of(["p1,2027-01-05T23:00:00Z,north"]).0 == ["train,pending,"]
    expect read_file("table.csv") == "parcel,at,depot,staff\np1,2027-01-05T23:00:00Z,north,4\n"
  })
}

// Depots k0, k1 and so on each have one example, and one fact whose value is their number.
fn with_depots(count: Int, story: fn()) {
  var asked = "at,depot\n"
  for number in 0..count {
    log_record(:backlog, "a", january(1), january(1), F64(number), depot: "k{number}")
    asked.add("2027-01-01,k{number}\n")
  }

  with_services(() => {
    write_columns([ColumnJson { ..backlog, max_age: "1d" }])
    write_file("examples.csv", asked)
    write_file("table.csv", "an earlier table")
    story()
  })
}

// Returns the exit code, if the run ends in time, and what was printed.
fn run_within(time_limit: Duration) -> (Int?, Text) {
  running = start_command(command)
  (running.wait_for_exit(time_limit), running.stdout())
}

fn expect_depots_table(count: Int, time_limit: Duration) {
  expect run_within(time_limit) == (0, "column,filled,stale,missing\nbacklog,{count},0,0\n")
  lines = List.filled_by(count, number => "2027-01-01,k{number},{number}\n")
  expect read_file("table.csv") == "at,depot,backlog\n" + lines.join("")
  expect Peers.queries.size == 2 * count
}

test "a rate limit takes at most twice the time that it needs, and changes nothing else" {
  (count, calls) = each((20, 2), (20, 1), (200, 10))
  Peers.set_limit(RateLimit { calls })
  needed = 1s * (2 * count / calls)
  with_depots(count, () => expect_depots_table(count, time_limit: needed * 2))
}

type DepotCount = Int where 1 <= it <= 12
type CallsPerSecond = Int where 1 <= it <= 4
type ErrorCount = Int where 0 <= it <= 4

table Pause | ms: Int {
  instant   | 0
  brief     | 30
  long      | 1500
  very_long | 20_000
}

table RetryAfter | seconds: Int? {
  absent         | none
  zero           | 0
  a_second       | 1
  the_most       | 160
}

test "no rate limit fails a run that would succeed without it" (
  count: DepotCount,
  calls: CallsPerSecond,
  retry_after: RetryAfter,
  delays: [Pause; 3],
  refusal_delay: Pause,
  errors: ErrorCount,
) {
  Peers.set_limit(RateLimit {
    calls,
    retry_after: retry_after.seconds,
    delays_ms: delays.map(delay => delay.ms),
    refusal_delay_ms: refusal_delay.ms,
    errors,
  })

  with_depots(count, () => expect_depots_table(count, time_limit: 24h))
}

test "a limit that the two services share doesn't change the table" {
  Peers.set_limit(RateLimit { calls: 1 })
  with_sample(() => {
    expect simulate(only: [], () => run_command(command)).exit_code == 0
    expect read_file("table.csv") == sample_table
  })
}

test "a service that never stops refusing every log, or just one, fails the run within a minute" {
  limit = each(
    RateLimit { calls: 0 },
    RateLimit { calls: 0, refusal_delay_ms: 3000 },
    RateLimit { calls: 1000, refused_key: "k7" },
    RateLimit { calls: 1, refused_key: "k7" },
  )
  Peers.set_limit(limit)
  with_depots(20, () => {
    expect run_within(1m) == (3, "")
    expect read_file("table.csv") == "an earlier table"
  })
}
