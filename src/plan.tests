import ./helpers { backlog, delay, hour, hours }

const north = Source { service: :depots, series: "backlog", key: "north" }

fn example(at: Int, keys: List<Text>) -> Example { Example { at: hour(at), fields: [], keys } }

test "windows are merged across examples, for each log by itself" {
  rows = [
    example(30, ["north"]),
    example(10, ["north"]),
    example(12, ["south"]),
    example(14, ["north"]),
  ]
  needed = needed_windows(rows, [backlog(6h)])
  expect needed.size == 2
  expect needed[north] == [hours(4, 14), hours(24, 30)]
  expect needed[Source { ..north, key: "south" }] == [hours(6, 12)]
}

test "columns share a fetch only if they read the same log" {
  wanted = [backlog(2h), backlog(6h), Column { ..backlog(1h), service: :deliveries }]
  needed = needed_windows([example(10, ["north", "north", "north"])], wanted)
  expect needed.size == 2
  expect needed[north] == [hours(4, 10)]
  expect needed[Source { ..north, service: :deliveries }] == [hours(9, 10)]
}

test "looking ahead shortens a window, which never reaches past its row's moment" {
  (ahead, planned) =
    each<(Duration, List<Window>)>((2h, [hours(6, 10)]), (6h, [hours(10, 10)]), (7h, []))
  expect needed_windows([example(10, ["north"])], [Column { ..backlog(6h), ahead }])[north]
    == planned
}

expect needed_windows([example(10, [""])], [backlog(6h)]).is_empty()

const north_delays = Source { service: :deliveries, series: "delay_minutes", key: "north" }

fn parcel(id: Str, at: Int, key: Str) -> Example {
  Example { ..example(at, [key]), subject: Subject { key, id } }
}

test "an outcome's window is merged with those of the columns that read its log" {
  rows = [parcel("a", 2, "north"), parcel("b", 19, "north"), parcel("c", 40, "north")]
  expect needed_windows(rows, [backlog(1h)], delay())[north_delays]
    == [hours(-5, 10), hours(12, 20)]

  column = Column { ..backlog(8h), service: :deliveries, series: "delay_minutes" }
  needed = needed_windows(rows, [column], delay())
  expect needed.size == 1 and needed[north_delays] == [hours(-6, 10), hours(11, 20), hours(32, 40)]
}

test "nothing is fetched for an outcome that can have no records" {
  rows = [parcel("", 2, "north"), parcel("a", 2, ""), parcel("a", 28, "north")]
  expect needed_windows(rows, [backlog(1h)], delay()).keys() == [north]
}
