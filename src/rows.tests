import ./helpers { backlog, history_of, record }
import ./reports { counts_csv, table_csv }

test "the table repeats each example in its place, and its empty cells are counted" {
  wanted = [backlog(24h)]
  sheet = examples.parse(
    """
      at,depot,note
      1970-01-05,north,too late
      1970-01-02,north,"fragile, heavy"
      1970-01-01,north,too early
      1970-01-02,,no depot
      1970-01-02,north,"fragile, heavy"
      """,
    wanted,
  )
  north = Source { service: :depots, series: "backlog", key: "north" }
  built =
    build(sheet.examples, wanted, Map.of_pairs([(north, history_of([record("a", 3, 4, 12.5)]))]))

  expect table_csv(sheet.headings, wanted, built) == """
    at,depot,note,backlog
    1970-01-05,north,too late,
    1970-01-02,north,"fragile, heavy",12.5
    1970-01-01,north,too early,
    1970-01-02,,no depot,
    1970-01-02,north,"fragile, heavy",12.5

    """
  expect counts_csv(wanted, built) == "column,filled,stale,missing\nbacklog,2,1,2\n"
}
