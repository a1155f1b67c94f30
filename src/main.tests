// These tests run the real main against two fake services, on a simulated disk and network.
import server/scenarios { CommandResult, Peers, read_file, run_command, start_command, write_file }
import ./fake_services { FakeServices, RateLimit }
import ./scenes/setup {
  ColumnJson, backlog, backtest_command, command, delay_7d, january, log_record, sample_table,
  with_backtest, with_sample, with_services, write_columns, write_parcels,
}

with scenarios
with Peers = FakeServices.new()

test "it saves the table and prints the counts" {
  with_sample(() => {
    counts = "column,filled,stale,missing\nbacklog,2,1,1\ndelay,3,0,1\n"
    expect run_command(command) == CommandResult { exit_code: 0, stdout: counts }
    expect read_file("table.csv") == sample_table
  })
}

test "a backtest saves each outcome as of its cutoff, and leaves the table as it would be" {
  log_record(:delay_minutes, "a", january(6), january(6), 10.0)
  log_record(:delay_minutes, "b", january(9, "12:00:00"), january(11), 20.0)
  log_record(:delay_minutes, "a", january(6), january(12), 90.0)
  log_record(:delay_minutes, "c", january(12), january(12), 30.0)
  log_record(:delay_minutes, "c", january(12), january(15), 35.0)
  log_record(:delay_minutes, "d", january(21), january(21), 5.0)
  expected_table = """
    parcel,at,depot,delay_7d
    a,2027-01-04,north,
    b,2027-01-09,north,10
    c,2027-01-10,north,10
    d,2027-01-19,north,35

    """
  counts = "column,filled,stale,missing\ndelay_7d,3,0,1\n"
  outcome_counts = "set,known,pending,withdrawn,early,missing\ntrain,1,1,0,0,0\ntest,1,1,0,0,0\n"
  with_backtest(() => {
    write_parcels([
      "a,2027-01-04,north", "b,2027-01-09,north", "c,2027-01-10,north", "d,2027-01-19,north",
    ])
    expect run_command(backtest_command) == CommandResult { stdout: "{counts}\n{outcome_counts}" }
    expect read_file("table.csv") == expected_table
    expect read_file("outcomes.csv") == """
      parcel,at,depot,delay_set,delay_state,delay
      a,2027-01-04,north,train,known,10
      b,2027-01-09,north,train,pending,
      c,2027-01-10,north,test,known,35
      d,2027-01-19,north,test,pending,

      """

    expect run_command(command) == CommandResult { stdout: counts }
    expect read_file("table.csv") == expected_table
  })
}

// Depots k0, k1 and so on each have one example, and one fact whose value is their number.
fn with_depots(count: Int, story: fn()) {
  var asked = "at,depot\n"
  for number in 0..count {
    log_record(:backlog, "a", january(1), january(1), F64(number), depot: "k{number}")
    asked.add("2027-01-01,k{number}\n")
  }

  with_services(() => {
    write_columns([ColumnJson { ..backlog, max_age: "1d" }])
    write_file("examples.csv", asked)
    write_file("table.csv", "an earlier table")
    story()
  })
}

// Returns the exit code, if the run ends in time, and what was printed.
fn run_within(time_limit: Duration) -> (Int?, Text) {
  running = start_command(command)
  (running.wait_for_exit(time_limit), running.stdout())
}

fn expect_depots_table(count: Int, time_limit: Duration) {
  expect run_within(time_limit) == (0, "column,filled,stale,missing\nbacklog,{count},0,0\n")
  lines = List.filled_by(count, number => "2027-01-01,k{number},{number}\n")
  expect read_file("table.csv") == "at,depot,backlog\n" + lines.join("")
  expect Peers.queries.size == 2 * count
}

test "a rate limit takes at most twice the time that it needs, and changes nothing else" {
  (count, calls) = each((20, 2), (20, 1), (200, 10))
  Peers.set_limit(RateLimit { calls })
  needed = 1s * (2 * count / calls)
  with_depots(count, () => expect_depots_table(count, time_limit: needed * 2))
}

type DepotCount = Int where 1 <= it <= 12
type CallsPerSecond = Int where 1 <= it <= 4
type ErrorCount = Int where 0 <= it <= 4

table Pause | ms: Int {
  instant   | 0
  brief     | 30
  long      | 1500
  very_long | 20_000
}

table RetryAfter | seconds: Int? {
  absent         | none
  zero           | 0
  a_second       | 1
  the_most       | 160
}

test "no rate limit fails a run that would succeed without it" (
  count: DepotCount,
  calls: CallsPerSecond,
  retry_after: RetryAfter,
  delays: [Pause; 3],
  refusal_delay: Pause,
  errors: ErrorCount,
) {
  Peers.set_limit(RateLimit {
    calls,
    retry_after: retry_after.seconds,
    delays_ms: delays.map(delay => delay.ms),
    refusal_delay_ms: refusal_delay.ms,
    errors,
  })

  with_depots(count, () => expect_depots_table(count, time_limit: 24h))
}

test "a limit that the two services share doesn't change the table" {
  Peers.set_limit(RateLimit { calls: 1 })
  with_sample(() => {
    expect simulate(only: [], () => run_command(command)).exit_code == 0
    expect read_file("table.csv") == sample_table
  })
}

test "a service that never stops refusing every log, or just one, fails the run within a minute" {
  limit = each(
    RateLimit { calls: 0 },
    RateLimit { calls: 0, refusal_delay_ms: 3000 },
    RateLimit { calls: 1000, refused_key: "k7" },
    RateLimit { calls: 1, refused_key: "k7" },
  )
  Peers.set_limit(limit)
  with_depots(20, () => {
    expect run_within(1m) == (3, "")
    expect read_file("table.csv") == "an earlier table"
  })
}
