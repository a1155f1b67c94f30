// Which set, state and value a backtest gives an example.
import server/scenarios { Peers, read_file }
import ../fake_services { FakeServices }
import ./setup { backtest_of, january, log_record, with_backtest }

with scenarios
with Peers = FakeServices.new()

test "a record from exactly the cutoff counts, as does one from exactly the example's moment" {
  log_record(:delay_minutes, "c", january(8), january(8), 9.0)
  log_record(:delay_minutes, "d", january(7), january(9), 0.0)
  log_record(:delay_minutes, "a", january(10), january(10), 7.0)
  log_record(:delay_minutes, "b", january(10), january(10, "00:00:00.000001"), 7.0)
  with_backtest(() => {
    (found, printed) = backtest_of([
      "a,2027-01-08,north", "b,2027-01-08,north", "c,2027-01-08,north", "d,2027-01-08,north",
    ])
    expect found == ["train,known,7", "train,pending,", "train,early,", "train,known,0"]
    expect printed.ends_with("\ntrain,2,1,0,1,0\ntest,0,0,0,0,0\n")
  })
}

test "examples that share an id each have their own outcome, together or alone" {
  log_record(:delay_minutes, "a", january(6), january(6), 10.0)
  log_record(:delay_minutes, "a", january(6), january(8), none)
  log_record(:delay_minutes, "a", january(11), january(11), 12.0)
  lines: List<Text> = ["a,2027-01-05,north", "a,2027-01-07,north", "a,2027-01-10,north"]
  expected: List<Text> = ["train,withdrawn,", "train,early,", "test,known,12"]
  with_backtest(() => {
    expect backtest_of(lines).0 == expected
    for index, line in lines { expect backtest_of([line]).0 == [expected[index]] }
  })
}

test "a fact recorded ahead of time is known once it happens, if it's within look_back" {
  log_record(:delay_minutes, "a", january(12), january(3), 15.0)
  with_backtest(() => {
    expect backtest_of(["a,2027-01-04,north", "a,2027-01-10,north", "a,2027-01-11,north"]).0
      == ["train,pending,", "test,known,15", "test,pending,"]
  })
}

test "an outcome needs a key and an id, and uses neither another log nor what a cell fetched" {
  log_record(:delay_minutes, "s", january(6), january(6), 4.0, depot: "south")
  log_record(:delay_minutes, "a", january(22), january(22), 3.0)
  with_backtest(() => {
    expect backtest_of([
      ",2027-01-04,north", "a,2027-01-04,", "s,2027-01-04,north", "a,2027-01-25,north",
    ]).0 == ["train,missing,", "train,missing,", "train,pending,", "test,pending,"]
    expect read_file("table.csv") is some(saved) and saved.ends_with("\na,2027-01-25,north,3\n")
  })
}
