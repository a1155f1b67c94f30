// Runs the real main against two fake services, on a simulated disk and network. Here are its two
// main jobs, and src/scenes/ has a file for each other subject.
import server/scenarios { CommandResult, Peers, read_file, run_command }
import ./fake_services { FakeServices }
import ./scenes/setup {
  backtest_command, command, january, log_record, sample_table, with_backtest, with_sample,
  write_parcels,
}

with scenarios
with Peers = FakeServices.new()

test "it saves the table and prints the counts" {
  with_sample(() => {
    counts = "column,filled,stale,missing\nbacklog,2,1,1\ndelay,3,0,1\n"
    expect run_command(command) == CommandResult { exit_code: 0, stdout: counts }
    expect read_file("table.csv") == sample_table
  })
}

test "a backtest saves each outcome as of its cutoff, and leaves the table as it would be" {
  log_record(:delay_minutes, "a", january(6), january(6), 10.0)
  log_record(:delay_minutes, "b", january(9, "12:00:00"), january(11), 20.0)
  log_record(:delay_minutes, "a", january(6), january(12), 90.0)
  log_record(:delay_minutes, "c", january(12), january(12), 30.0)
  log_record(:delay_minutes, "c", january(12), january(15), 35.0)
  log_record(:delay_minutes, "d", january(21), january(21), 5.0)
  expected_table = """
    parcel,at,depot,delay_7d
    a,2027-01-04,north,
    b,2027-01-09,north,10
    c,2027-01-10,north,10
    d,2027-01-19,north,35

    """
  counts = "column,filled,stale,missing\ndelay_7d,3,0,1\n"
  outcome_counts = "set,known,pending,withdrawn,early,missing\ntrain,1,1,0,0,0\ntest,1,1,0,0,0\n"
  with_backtest(() => {
    write_parcels([
      "a,2027-01-04,north", "b,2027-01-09,north", "c,2027-01-10,north", "d,2027-01-19,north",
    ])
    expect run_command(backtest_command) == CommandResult { stdout: "{counts}\n{outcome_counts}" }
    expect read_file("table.csv") == expected_table
    expect read_file("outcomes.csv") == """
      parcel,at,depot,delay_set,delay_state,delay
      a,2027-01-04,north,train,known,10
      b,2027-01-09,north,train,pending,
      c,2027-01-10,north,test,known,35
      d,2027-01-19,north,test,pending,

      """

    expect run_command(command) == CommandResult { stdout: counts }
    expect read_file("table.csv") == expected_table
  })
}
