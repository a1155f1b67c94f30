// Services that refuse calls for a while, as a rate limit does.
import server/scenarios { Peers, read_file, run_command, start_command, write_file }
import ../fake_services { FakeServices, RateLimit }
import ./setup {
  ColumnJson, backlog, command, january, log_record, sample_table, with_sample, with_services,
  write_columns,
}

with scenarios
with Peers = FakeServices.new()

type DepotCount = Int where 1 <= it <= 12
type CallsPerSecond = Int where 1 <= it <= 4
type ErrorCount = Int where 0 <= it <= 4

table Pause | ms: Int {
  instant   | 0
  brief     | 30
  long      | 1500
  very_long | 20_000
}

table RetryAfter | seconds: Int? {
  absent         | none
  zero           | 0
  a_second       | 1
  the_most       | 160
}

// Depots k0, k1 and so on each have one example, and one fact whose value is their number.
fn with_depots(count: Int, story: fn()) {
  var asked = "at,depot\n"
  for number in 0..count {
    log_record(:backlog, "a", january(1), january(1), F64(number), depot: "k{number}")
    asked.add("2027-01-01,k{number}\n")
  }

  with_services(() => {
    write_columns([ColumnJson { ..backlog, name: "c", max_age: "30d" }])
    write_file("examples.csv", asked)
    write_file("table.csv", "an earlier table")
    story()
  })
}

// Returns the exit code, if the run ends in time, and what was printed.
fn run_within(time_limit: Duration) -> (Int?, Text) {
  running = start_command(command)
  (running.wait_for_exit(time_limit), running.stdout())
}

fn expect_depots_table(count: Int, time_limit: Duration) {
  expect run_within(time_limit) == (0, "column,filled,stale,missing\nc,{count},0,0\n")
  lines = List.filled_by(count, number => "2027-01-01,k{number},{number}\n")
  expect read_file("table.csv") == "at,depot,c\n" + lines.join("")
  expect Peers.queries.size == 2 * count
}

fn expect_failure(time_limit: Duration) {
  expect run_within(time_limit) == (3, "")
  expect read_file("table.csv") == "an earlier table"
}

test "a rate limit takes at most twice the time that it needs, and changes nothing else" {
  (count, calls) = each((20, 2), (20, 1), (200, 10))
  Peers.set_limit(RateLimit { calls })
  needed = 1s * (2 * count / calls)
  with_depots(count, () => expect_depots_table(count, time_limit: needed * 2))
}

test "a limit on the calls in each second fails no run, whatever its delays and Retry-After" (
  count: DepotCount,
  calls: CallsPerSecond,
  retry_after: RetryAfter,
  delays: [Pause; 3],
  refusal_delay: Pause,
  errors: ErrorCount,
) {
  Peers.set_limit(RateLimit {
    calls,
    retry_after: retry_after.seconds,
    delays_ms: delays.map(delay => delay.ms),
    refusal_delay_ms: refusal_delay.ms,
    errors,
  })

  with_depots(count, () => expect_depots_table(count, time_limit: 24h))
}

test "a limit that the two services share doesn't change the table" {
  Peers.set_limit(RateLimit { calls: 1 })
  with_sample(() => {
    expect simulate(only: [], () => run_command(command)).exit_code == 0
    expect read_file("table.csv") == sample_table
  })
}

test "a service that never stops refusing every log, or just one, fails the run within a minute" {
  limit = each(
    RateLimit { calls: 0 },
    RateLimit { calls: 0, refusal_delay_ms: 3000 },
    RateLimit { calls: 1000, refused_key: "k7" },
    RateLimit { calls: 1, refused_key: "k7" },
  )
  Peers.set_limit(limit)
  with_depots(20, () => expect_failure(time_limit: 1m))
}

const thirty_in_20s = RateLimit { calls: 30, period: :any_span(20s) }

test "a limit with a long period is waited out if its Retry-After says how long that takes" {
  Peers.set_limit(RateLimit { ..thirty_in_20s, retry_after: 20 })
  with_depots(20, () => expect_depots_table(20, time_limit: 1m))
}

test "a limit whose period is longer than its Retry-After admits fails the run" {
  Peers.set_limit(RateLimit { ..thirty_in_20s, retry_after: 1 })
  with_depots(20, () => expect_failure(time_limit: 1m))
}

const k0_refused_five_times = RateLimit {
  calls: Int.max_value(),
  refused_key: "k0",
  refusals: 5,
  delays_ms: [1500],
}

test "five 429s don't fail a call while others are getting through" {
  Peers.set_limit(k0_refused_five_times)
  with_depots(20, () => expect_depots_table(20, time_limit: 1m))
}

test "five 503s fail a call even while others are getting through" {
  Peers.set_limit(RateLimit { ..k0_refused_five_times, status: 503 })
  with_depots(20, () => expect_failure(time_limit: 1m))
}
