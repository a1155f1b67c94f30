// Columns with an `ahead`, on a roster that's recorded days in advance.
import server/scenarios { CommandResult, Peers, read_file, run_command, set_peer }
import ../fake_services { FakeServices }
import ./setup {
  ColumnJson, PlanJson, backtest_of, cells_at, command, january, log_record, with_backtest,
  write_columns, write_parcels, write_plan,
}

with scenarios
with Peers = FakeServices.new()

const staff = ColumnJson { name: "staff", series: :staff, max_age: "7d", ahead: `"6h"` }

fn with_roster(story: fn()) {
  log_record(:staff, "a", january(4, "06:00:00"), january(1), 12.0)
  log_record(:staff, "b", january(4, "14:00:00"), january(1), 8.0)
  log_record(:staff, "c", january(4, "22:00:00"), january(1), 4.0)
  with_backtest(() => {
    write_columns([staff])
    story()
  })
}

// Runs `staff`, with this JSON as its `ahead`, beside `staff_now`, which has none.
fn run_beside_staff_now(ahead: Str) -> CommandResult {
  staff_now = ColumnJson { ..staff, name: "staff_now", ahead: none }
  write_columns([ColumnJson { ..staff, ahead }, staff_now])
  write_parcels([
    "p1,2027-01-04T01:00:00Z,north",
    "p2,2027-01-04T07:59:59.999999Z,north",
    "p3,2027-01-04T08:00:00Z,north",
    "p4,2027-01-04T17:00:00Z,north",
  ])
  run_command(command)
}

test "a column that looks ahead gets the shift at its target, beside one that doesn't" {
  with_roster(() => {
    expect run_beside_staff_now(`"6h"`)
      == CommandResult { stdout: "column,filled,stale,missing\nstaff,4,0,0\nstaff_now,3,0,1\n" }
    expect read_file("table.csv") == """
      parcel,at,depot,staff,staff_now
      p1,2027-01-04T01:00:00Z,north,12,
      p2,2027-01-04T07:59:59.999999Z,north,12,12
      p3,2027-01-04T08:00:00Z,north,8,12
      p4,2027-01-04T17:00:00Z,north,4,8

      """
  })
}

test "an ahead of zero or null gives the cells, counts and calls that no ahead does" {
  ahead = each(`"0s"`, "null")
  with_roster(() => {
    expect run_beside_staff_now(ahead)
      == CommandResult { stdout: "column,filled,stale,missing\nstaff,3,0,1\nstaff_now,3,0,1\n" }
    expect read_file("table.csv") == """
      parcel,at,depot,staff,staff_now
      p1,2027-01-04T01:00:00Z,north,,
      p2,2027-01-04T07:59:59.999999Z,north,12,12
      p3,2027-01-04T08:00:00Z,north,12,12
      p4,2027-01-04T17:00:00Z,north,8,8

      """

    queries = Peers.queries
    write_columns([ColumnJson { ..staff, ahead: none }])
    expect run_command(command).exit_code == 0
    expect Peers.queries == queries + queries
  })
}

test "every summary takes in the facts up to the target" {
  (summary, at_nine, at_five) =
    each(("average", "10", "8"), ("minimum", "8", "4"), ("maximum", "12", "12"))
  with_roster(() => {
    moments = [january(4, "09:00:00"), january(4, "17:00:00")]
    expect cells_at(moments, ColumnJson { ..staff, summary }).0 == [at_nine, at_five]
  })
}

test "a shift that's yet to start can be corrected or withdrawn" {
  with_roster(() => {
    log_record(:staff, "b", january(4, "14:00:00"), january(2), 9.0)
    log_record(:staff, "c", january(4, "22:00:00"), january(2), none)
    expect cells_at([january(4, "09:00:00"), january(4, "17:00:00")], staff).0 == ["9", "9"]
  })
}

test "a correction can move a shift past the target" {
  with_roster(() => {
    log_record(:staff, "b", january(4, "16:00:00"), january(2), 8.0)
    expect cells_at([january(4, "09:00:00"), january(4, "17:00:00")], staff).0 == ["12", "4"]
  })
}

test "a roster that changes before the target only changes the rows that already knew" {
  (id, value, changed) = each<(Str, F64?, Str)>(("b", 5.0, "5"), ("b", none, "12"), ("d", 7.0, "7"))
  with_roster(() => {
    log_record(:staff, id, january(4, "14:00:00"), january(4, "11:00:00"), value)
    before = january(4, "10:59:59.999999")
    expect cells_at([before], staff).0 == ["8"]
    expect cells_at([before, january(4, "11:00:00")], staff).0 == ["8", changed]
  })
}

test "a roster ages from its record to the target" {
  with_roster(() => {
    write_parcels([
      "p1,2027-01-07T18:00:00Z,north",
      "p2,2027-01-07T18:00:00.000001Z,north",
      "p3,2027-01-03T12:00:00Z,north",
      "p4,2027-01-04T09:00:00Z,",
    ])
    expect run_command(command)
      == CommandResult { stdout: "column,filled,stale,missing\nstaff,1,1,2\n" }
    expect read_file("table.csv") == """
      parcel,at,depot,staff
      p1,2027-01-07T18:00:00Z,north,4
      p2,2027-01-07T18:00:00.000001Z,north,
      p3,2027-01-03T12:00:00Z,north,
      p4,2027-01-04T09:00:00Z,,

      """
  })
}

test "if max_age doesn't cover a roster's notice, a correction brings back a shift that's over" {
  column = ColumnJson { ..staff, max_age: "2d" }
  moments = [january(4, "09:00:00"), january(4, "17:00:00")]
  with_roster(() => {
    expect cells_at(moments, column) == (["", ""], "staff,0,2,0")
    log_record(:staff, "a", january(4, "06:00:00"), january(3), 11.0)
    expect cells_at(moments, column) == (["11", "11"], "staff,2,0,0")
  })
}

test "an ahead beyond max_age needs only the first record, which counts once it has arrived" {
  column = ColumnJson { ..staff, max_age: "1h" }
  with_roster(() => {
    expect cells_at(["2026-12-31T23:00:00Z"], column) == ([""], "staff,0,0,1")
    expect cells_at([january(1), january(4, "09:00:00")], column) == (["", ""], "staff,0,2,0")
    expect Peers.queries.map(query => query["limit"]) == ["1", "1"]

    set_peer("depots", :status(404))
    expect run_command(command).exit_code == 3
  })
}

test "a target after the split changes neither an example's set nor its outcome" {
  log_record(:delay_minutes, "p1", january(7, "12:00:00"), january(7, "12:00:00"), 20.0)
  ahead = each(staff.ahead, none)
  with_roster(() => {
    write_columns([ColumnJson { ..staff, ahead }])
    write_plan(PlanJson { split: "2027-01-06", as_of: "2027-01-08" })
    expect backtest_of(["p1,2027-01-05T23:00:00Z,north"]).0 == ["train,pending,"]
    expect read_file("table.csv") == "parcel,at,depot,staff\np1,2027-01-05T23:00:00Z,north,4\n"
  })
}
