import ./helpers { backlog, hour, hours }

const north = Source { service: :depots, series: "backlog", key: "north" }

fn example(at: Int, keys: List<Text>) -> Example { Example { at: hour(at), fields: [], keys } }

test "windows are merged across examples, for each log by itself" {
  rows = [
    example(30, ["north"]),
    example(10, ["north"]),
    example(12, ["south"]),
    example(14, ["north"]),
  ]
  needed = needed_windows(rows, [backlog(6h)])
  expect needed.size == 2
  expect needed[north] == [hours(4, 14), hours(24, 30)]
  expect needed[Source { ..north, key: "south" }] == [hours(6, 12)]
}

test "columns share a fetch only if they read the same log" {
  wanted = [backlog(2h), backlog(6h), Column { ..backlog(1h), service: :deliveries }]
  needed = needed_windows([example(10, ["north", "north", "north"])], wanted)
  expect needed.size == 2
  expect needed[north] == [hours(4, 10)]
  expect needed[Source { ..north, service: :deliveries }] == [hours(9, 10)]
}

expect needed_windows([example(10, [""])], [backlog(6h)]).is_empty()
