// Which set, state and value a backtest gives an example.
import server/scenarios { Peers, read_file }
import ../fake_services { FakeServices }
import ./setup {
  ColumnJson, PlanJson, added_fields, backtest_of, january, log_record, with_backtest,
  write_columns, write_plan,
}

with scenarios
with Peers = FakeServices.new()

// This reads the log that the outcomes are in.
const latest_delay = ColumnJson { name: "c", series: :delay_minutes, max_age: "30d" }

// Returns the cell and the outcome of a parcel on the 10th, in a backtest that's split on the 12th.
fn cell_and_outcome(parcel: Str, column: ColumnJson, look_back: Str = "7d") -> (Text, Text) {
  write_columns([column])
  write_plan(PlanJson { look_back, split: "2027-01-12" })
  (found, _) = backtest_of(["{parcel},2027-01-10,north"])
  (added_fields("table.csv", own_fields: 3)[0], found[0])
}

test "a record from exactly the cutoff counts, as does one from exactly the example's moment" {
  log_record(:delay_minutes, "c", january(8), january(8), 9.0)
  log_record(:delay_minutes, "d", january(7), january(9), 0.0)
  log_record(:delay_minutes, "a", january(10), january(10), 7.0)
  log_record(:delay_minutes, "b", january(10), january(10, "00:00:00.000001"), 7.0)
  with_backtest(() => {
    (found, printed) = backtest_of([
      "a,2027-01-08,north", "b,2027-01-08,north", "c,2027-01-08,north", "d,2027-01-08,north",
    ])
    expect found == ["train,known,7", "train,pending,", "train,early,", "train,known,0"]
    expect printed.ends_with("\ntrain,2,1,0,1,0\ntest,0,0,0,0,0\n")
  })
}

test "examples that share an id each have their own outcome, together or alone" {
  log_record(:delay_minutes, "a", january(6), january(6), 10.0)
  log_record(:delay_minutes, "a", january(6), january(8), none)
  log_record(:delay_minutes, "a", january(11), january(11), 12.0)
  lines: List<Text> = ["a,2027-01-05,north", "a,2027-01-07,north", "a,2027-01-10,north"]
  expected: List<Text> = ["train,withdrawn,", "train,early,", "test,known,12"]
  with_backtest(() => {
    expect backtest_of(lines).0 == expected
    for index, line in lines { expect backtest_of([line]).0 == [expected[index]] }
  })
}

test "a fact recorded ahead of time is known once it happens, if it's within look_back" {
  log_record(:delay_minutes, "a", january(12), january(3), 15.0)
  with_backtest(() => {
    expect backtest_of(["a,2027-01-04,north", "a,2027-01-10,north", "a,2027-01-11,north"]).0
      == ["train,pending,", "test,known,15", "test,pending,"]
  })
}

test "an outcome needs a key and an id, and uses neither another log nor what a cell fetched" {
  log_record(:delay_minutes, "s", january(6), january(6), 4.0, depot: "south")
  log_record(:delay_minutes, "a", january(22), january(22), 3.0)
  with_backtest(() => {
    expect backtest_of([
      ",2027-01-04,north", "a,2027-01-04,", "s,2027-01-04,north", "a,2027-01-25,north",
    ]).0 == ["train,missing,", "train,missing,", "train,pending,", "test,pending,"]
    expect read_file("table.csv") is some(saved) and saved.ends_with("\na,2027-01-25,north,3\n")
  })
}

test "a look_back that's too short makes an early outcome known" {
  log_record(:delay_minutes, "p", january(1), january(1), 20.0)
  log_record(:delay_minutes, "p", january(1), january(11), 20.0)
  with_backtest(() => {
    expect cell_and_outcome("p", latest_delay, look_back: "7d") == ("20", "train,known,20")
    expect cell_and_outcome("p", latest_delay, look_back: "30d") == ("20", "train,early,")
  })
}

test "a column with an ahead can show an example its own outcome" {
  log_record(:delay_minutes, "p", january(10, "03:00:00"), january(9), 20.0)
  looking_ahead = ColumnJson { ..latest_delay, ahead: `"6h"` }
  with_backtest(() => {
    expect cell_and_outcome("p", latest_delay) == ("", "train,known,20")
    expect cell_and_outcome("p", looking_ahead) == ("20", "train,known,20")
  })
}

test "an id that the log never had is pending, even if it's the same number as one that it has" {
  log_record(:delay_minutes, "007", january(11), january(11), 20.0)
  with_backtest(() => {
    expect cell_and_outcome("007", latest_delay) == ("", "train,known,20")
    expect cell_and_outcome("7", latest_delay) == ("", "train,pending,")
  })
}

test "a time that's finer than a microsecond makes an early outcome known" {
  (time, outcome) =
    each(("09:00:00.123456", "train,early,"), ("09:00:00.123456789", "train,known,20"))
  at = january(4, time)
  log_record(:delay_minutes, "p", at, at, 20.0)
  with_backtest(() => { expect backtest_of(["p,{at},north"]).0 == [outcome] })
}
