// How logs are paged through, how many calls that takes, and what happens if a service fails.
import time
import server/scenarios { Peers, checkpoint, read_file, run_command, set_peer, write_file }
import ../fake_services { FakeServices }
import ../helpers { hour }
import ./setup {
  ColumnJson, PlanJson, backlog, backtest_command, cells_at, command, delay_7d, has_earlier_files,
  january, log_record, sample_columns, with_backtest, with_sample, with_services, write_columns,
  write_moments, write_parcels, write_plan,
}

with scenarios
with Peers = FakeServices.new()

const backlog_90m = ColumnJson { ..backlog, max_age: "90m" }

type LogHour = Int where 0 <= it <= 23
type RecordsPerHour = Int where 0 <= it <= 3
type PageSize = Int where 1 <= it <= 9

// Returns the most calls that a log may take, by trying every way to group its merged ranges. Each
// of `needed` is the first and last hour of a range.
fn allowed_calls(recorded: [Int], needed: [(Int, Int)], page_size: Int) -> Int {
  starts = Set.of(needed.map(range => range.0)).keys().sorted()
  ends = Set.of(needed.map(range => range.1)).keys().sorted()
  range_starts = starts.filter(start => not needed.any(range => range.0 < start <= range.1))
  range_ends = ends.filter(end => not needed.any(range => range.0 <= end < range.1))
  var allowed: List<Int> = [1]  // for each number of ranges, starting with just the first record
  for last, end in range_ends {
    choices = List.filled_by(last + 1, first => {
      found = recorded.count(at => range_starts[first] <= at <= end)
      allowed[first] + max(found.ceil_div(page_size), 1) + 1
    })

    allowed.push(choices.min() else panic("a range can be a group by itself"))
  }

  allowed[range_ends.size]
}

// Checks the calls and the table, for examples that each average the hour up to one of `ends`.
fn check_paging(recorded: [Int], ends: [Int], page_size: Int) {
  Peers.set_page_size(page_size)

  // The values are powers of two, so that no record can be left out unnoticed.
  for index, at in recorded {
    log_record(:backlog, "fact {index}", "{hour(at)}", "{hour(at)}", 2.0.powi(index % 30))
  }

  var expected = "at,depot,backlog\n"
  for end in ends {
    var total = 0.0, count = 0
    for index, at in recorded {
      if end - 1 <= at <= end {
        total += 2.0.powi(index % 30)
        count += 1
      }
    }

    expected.add("{hour(end)},north,{if count == 0 { "" } else { "{total / F64(count)}" }}\n")
  }

  with_services(() => {
    write_columns([ColumnJson { ..backlog, summary: "average", max_age: "1h" }])
    write_moments(ends.map(end => "{hour(end)}"))
    expect run_command(command).exit_code == 0
    expect read_file("table.csv") == expected
  })

  queries = Peers.queries
  expect queries.size <= allowed_calls(recorded, ends.map(end => (end - 1, end)), page_size)
  searches = queries.filter(query => query["limit"] != "1")
  expect queries.size - searches.size <= 1
  for query in searches {
    expect time.parse(query["recorded_after"]) is some(after) and hour(ends[0] - 1) <= after + 1us
    expect time.parse(query["recorded_through"]) is some(through)
      and through <= hour(ends[ends.size - 1])
  }
}

test "overlapping windows are fetched once" {
  with_sample(() => {
    since = checkpoint()
    expect run_command(command).exit_code == 0

    // North's backlog has two windows that share a page, and its delays one of two pages. South has
    // one of each.
    expect since.outgoing_calls("GET /records").count(call => call.contains("recorded_through"))
      == 5
  })
}

test "what's recorded between two examples' ranges changes neither row" {
  log_record(:backlog, "a", january(4, "06:00:00"), january(4, "06:05:00"), 40.0)
  log_record(:backlog, "b", january(4, "11:30:00"), january(4, "09:00:00"), 9.0)
  log_record(:backlog, "a", january(4, "06:00:00"), january(4, "09:30:00"), 140.0)
  (seven, noon) = (january(4, "07:00:00"), january(4, "12:00:00"))
  with_services(() => {
    expect cells_at([seven, noon], backlog_90m) == (["40", ""], "backlog,1,1,0")
    expect cells_at([seven], backlog_90m) == (["40"], "backlog,1,0,0")
    expect cells_at([noon], backlog_90m) == ([""], "backlog,0,1,0")
  })
}

test "a record between two ranges doesn't make the earlier one's missing cell stale" {
  log_record(:backlog, "a", january(4, "01:00:00"), january(4, "09:00:00"), 40.0)
  (seven, noon) = (january(4, "07:00:00"), january(4, "12:00:00"))
  with_services(() => {
    expect cells_at([seven, noon], backlog_90m) == (["", ""], "backlog,0,1,1")
    expect cells_at([seven], backlog_90m) == ([""], "backlog,0,0,1")
  })
}

test "records that tie at the end of a range are each used once, though they fill several pages" {
  noon = january(4, "12:00:00")
  for value in 1..=5 { log_record(:backlog, "fact {value}", noon, noon, F64(value)) }
  log_record(:backlog, "fact 6", january(4, "17:00:00"), january(4, "17:00:00"), 8.0)
  average = ColumnJson { ..backlog_90m, summary: "average" }
  with_services(() => {
    expect cells_at([noon, january(4, "18:00:00")], average) == (["3", "8"], "backlog,2,0,0")
  })
}

test "any log, in pages of any size, gives the right table in no more calls than are allowed" (
  counts: [RecordsPerHour; 24],
  asked: List<LogHour>,
  page_size: PageSize,
) {
  var recorded = List<Int>(), ends: List<Int> = asked.map(at => Int(at)).sorted()
  for at, count in counts { recorded.grow_by(count, at) }
  ends.dedup()
  check_paging(recorded, ends, page_size)
}

test "close ranges share calls and a long gap is skipped, wherever the pages end" {
  hourly = List.filled_by(100, at => at)
  check_paging(hourly, [2, 4, 6, 8, 10, 12, 85, 87, 89, 91, 93, 95], page_size: each(1..=14))
}

test "a log that a column and a backtest both read takes no more calls than its ranges allow" (
  counts: [RecordsPerHour; 24],
  asked: List<LogHour>,
  cutoffs: [LogHour; 2],
  page_size: PageSize,
) {
  Peers.set_page_size(page_size)
  var recorded = List<Int>()
  for at, count in counts { recorded.grow_by(count, at) }
  for at in recorded {
    log_record(:delay_minutes, "a", "{hour(at)}", "{hour(at)}", 1.0)
  }

  split = min(cutoffs[0], cutoffs[1])
  as_of = max(cutoffs[0], cutoffs[1])
  var needed = List<(Int, Int)>()
  for at in asked {
    cutoff = if at < split { split } else { as_of }
    needed.push((at - 1, at))
    if at - 2 <= cutoff { needed.push((at - 2, cutoff)) }
  }

  with_backtest(() => {
    write_parcels(asked.map(at => "a,{hour(at)},north"))
    write_columns([ColumnJson { ..delay_7d, max_age: "1h" }])
    write_plan(PlanJson { look_back: "2h", split: "{hour(split)}", as_of: "{hour(as_of)}" })
    expect run_command(backtest_command).exit_code == 0
  })

  expect Peers.queries.size <= allowed_calls(recorded, needed, page_size)
}

test "if either service fails, the earlier table stays" {
  name = each("depots", "deliveries")
  with_sample(() => {
    set_peer(name, each(:status(404), :status(503), :stall, :down))
    ran = run_command(command)
    expect ran.exit_code == 3 and ran.stdout == ""
    expect ran.stderr.contains("from the {name} service")
    expect read_file("table.csv") == "an earlier table"
  })
}

test "if only the outcomes' service fails, both earlier files stay" {
  with_backtest(() => {
    write_columns([ColumnJson { ..backlog, max_age: "12h" }])
    set_peer("deliveries", :status(500))
    ran = run_command(backtest_command)
    expect ran.exit_code == 3 and ran.stdout == "" and has_earlier_files()
    expect ran.stderr.contains("from the deliveries service")
  })
}

// Such a page used to pass for the last, so the row at 02:00 got 3 alone and 2 beside one at 01:00.
test "a cursor under another name fails the run, whichever examples are asked for" {
  for at in 0..3 {
    log_record(:backlog, "fact {at}", "{hour(at)}", "{hour(at)}", F64(at + 1))
  }

  other = each("", "1970-01-01T01:00:00Z,north\n")
  with_services(() => {
    write_columns([ColumnJson { ..backlog, max_age: "90m" }, sample_columns[1]])
    write_file("examples.csv", "at,depot\n{other}1970-01-01T02:00:00Z,north\n")
    expect run_command(command).exit_code == 0
    saved = read_file("table.csv") else panic("the table was saved")
    expect saved.ends_with("1970-01-01T02:00:00Z,north,3,\n")

    Peers.rewrite_replies(`"next"`, `"next_cursor"`)
    ran = run_command(command)
    expect ran.exit_code == 3 and ran.stderr.contains("needs a next, or null")
    expect read_file("table.csv") == saved
  })
}

test "a first record that can't be read fails the run, though no cell needs it" {
  log_record(:backlog, "a", january(1), january(1), 0.5)
  log_record(:backlog, "b", january(10), january(10), 5.0)
  with_services(() => {
    expect cells_at([january(10)], ColumnJson { ..backlog, name: "c", max_age: "1h" })
      == (["5"], "c,1,0,0")

    write_file("table.csv", "an earlier table")
    Peers.rewrite_replies(`"value":0.5`, `"value":"x"`)
    ran = run_command(command)
    expect ran.exit_code == 3 and ran.stdout == ""
    expect read_file("table.csv") == "an earlier table"
  })
}
