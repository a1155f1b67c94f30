// Times that the program can't hold exactly: in a leap second, or finer than a microsecond.
import server/scenarios { Peers, read_file, run_command }
import ../fake_services { FakeServices }
import ./setup { command, log_record, sample_columns, with_services, write_columns, write_moments }

with scenarios
with Peers = FakeServices.new()

// Instants around a leap second, earliest first, in several spellings. Each says whether it's a
// whole microsecond of an ordinary second, which is all that the program can hold.
const instants: List<(Text, Bool)> = [
  ("2016-12-31T23:59:59Z", true),
  ("2016-12-31T23:59:59.000000000001Z", false),
  ("2016-12-31T23:59:59.0000001Z", false),
  ("2017-01-01T05:29:59.000001000000+05:30", true),
  ("2016-12-31T23:59:59.999999Z", true),
  ("2016-12-31T23:59:59.9999999999Z", false),
  ("2016-12-31T23:59:60Z", false),
  ("2016-12-31 09:59:60.000001-14:00", false),
  ("2017-01-01T05:29:60.5+0530", false),
  ("2016-12-31T23:59:60.9999999z", false),
  ("2017-01-01T01:00:00+01", true),
  ("2017-01-01T00:00:00.0000000001Z", false),
  ("2017-01-01T00:00:00.2Z", true),
  ("2017-01-01T00:00:01Z", true),
]

test "a row in a leap second doesn't get what was recorded after it" {
  log_record(:backlog, "a", "2016-12-31T23:00:00Z", "2017-01-01T00:00:00.2Z", 7.0)
  with_services(() => {
    write_columns(sample_columns)
    write_moments(["2016-12-31T23:59:60.5Z"])
    expect run_command(command).exit_code == 0
    expect read_file("table.csv") == "at,depot,backlog,delay\n2016-12-31T23:59:60.5Z,north,,\n"
  })
}

test "however two times are written, a row has a record just if it surely came first" {
  // The log has a record from every instant, whose value is that instant's position.
  for position, (recorded_at, _) in instants {
    log_record(:backlog, "a", "2016-12-31T23:00:00Z", recorded_at, F64(position))
  }

  var expected = "at,depot,backlog,delay\n", last_known = 0
  for position, (at, is_whole) in instants {
    if is_whole { last_known = position }
    expected.add("{at},north,{last_known},\n")
  }

  with_services(() => {
    write_columns(sample_columns)
    write_moments(instants.map(((at, _)) => at))
    expect run_command(command).exit_code == 0
    expect read_file("table.csv") == expected
  })
}
