import error
import ./helpers { hour, hours, record }

pub const source = Source { service: :depots, series: "backlog", key: "a&b" }

pub fn entry(id: Str, recorded: Int, value: Str = "1") -> Text {
  `{"id":"`
    + id
    + `","happened_at":"1970-01-01T00:00:00Z","recorded_at":"`
    + "{hour(recorded)}"
    + `","value":`
    + value
    + `}`
}

pub fn page(entries: [Text], next: Str = "null") -> Text {
  `{"records":[` + entries.join(",") + `],"next":` + next + `}`
}

// Returns the history that these replies give, and the addresses that were called.
pub fn fetch_from(bodies: [Text], planned: [Window]) -> (History, List<Text>) {
  proved require are_apart(planned)

  var http = web.FakeHttp { replies: bodies.map(body => web.reply(200, body)) }
  past = with Http = edit http { Client.new("https://depots.example").fetch(source, planned) }
  (past, http.sent.map(call => "{call.url}"))
}

test "it follows the pages, and then asks when the log began" {
  (past, calls) = fetch_from(
    [
      page([entry("a", 2, "2.5")], `"p 2"`),
      page([entry("a", 3, "null")]),
      page([entry("z", 1)], `"more"`),
    ],
    [hours(2, 3)],
  )
  expect past.records == [record("a", 0, 2, 2.5), record("a", 0, 3, none)]
  expect past.began_at == hour(1)

  log = "https://depots.example/records?series=backlog&key=a%26b"
  range =
    "recorded_after=1970-01-01T01%3A59%3A59.999999Z&recorded_through=1970-01-01T03%3A00%3A00.000Z"
  expect calls
    == ["{log}&{range}&limit=1000", "{log}&{range}&limit=1000&cursor=p%202", "{log}&limit=1"]
}

// The address of the first page of a search from the start of one hour through another.
fn search_of(start: Int, end: Int) -> Text {
  after = "{hour(start) - 1us}".percent_encode()
  through = "{hour(end)}".percent_encode()
  "https://depots.example/records?series=backlog&key=a%26b"
    + "&recorded_after={after}&recorded_through={through}&limit=1000"
}

const three_windows: List<Window> = [hours(1, 2), hours(4, 5), hours(8, 9)]

test "windows share a page, and the records between them aren't kept" {
  all = page([entry("a", 2), entry("b", 3), entry("c", 4), entry("d", 7), entry("e", 9)])
  (past, calls) = fetch_from([all, all], three_windows)
  expect past.records.map(each => each.id) == ["a", "c", "e"]
  expect calls.size == 2 and calls[0] == search_of(1, 9)
}

test "a page that ends in a window is followed, and one that ends in a gap starts a new search" {
  first = page([entry("a", 2)], `"1"`)
  (past, calls) = fetch_from(
    [
      first,
      page([entry("b", 2), entry("c", 6)], `"3"`),
      page([entry("d", 8)], `"1"`),  // Another search may have the same cursor.
      page([entry("e", 9)]),
      first,
    ],
    three_windows,
  )
  expect past.records.map(each => each.id) == ["a", "b", "d", "e"]
  expect calls[..4] == [
    search_of(1, 9),
    "{search_of(1, 9)}&cursor=1",
    search_of(8, 9),
    "{search_of(8, 9)}&cursor=1",
  ]
}

test "a record between windows is checked like any other" {
  start = page([entry("z", 0)], `"1"`)
  unreadable = page([entry("a", 2), entry("b", 3, `"many"`)])
  expect fetch_from([unreadable, start], three_windows) fails error.Error { .. }

  (earlier, later) = each((3, 2), (4, 3), (7, 6))
  backward = page([entry("a", earlier), entry("b", later)])
  expect fetch_from([backward, start], three_windows) fails BadReply.out_of_order

  in_gap = page([entry("a", 3)], `"1"`)
  expect fetch_from([in_gap, in_gap], three_windows) fails BadReply.out_of_range
  expect fetch_from(
    [page([entry("a", 2)], `"1"`), in_gap],
    three_windows,
  ) fails BadReply.endless_pages

  late_start = each(page([]), page([entry("b", 4)], `"1"`))
  expect fetch_from(
    [in_gap, page([entry("b", 4)]), late_start],
    three_windows,
  ) fails BadReply.wrong_first_record
}

test "a window that reaches back before the year 0 has no lower bound" {
  (_, calls) = fetch_from([page([]), page([])], [hours(-20_000_000, 0)])
  expect not calls[0].contains("recorded_after")
}

test "records that are out of order or out of range are refused" {
  backward = [page([entry("a", 3)], `"2"`), page([entry("b", 2)]), page([entry("b", 2)])]
  expect fetch_from(backward, [hours(0, 5)]) fails BadReply.out_of_order
  expect fetch_from([page([entry("a", 6)])], [hours(0, 5)]) fails BadReply.out_of_range
}

test "pages that never end are refused" {
  stuck = page([entry("a", 1)], `"again"`)
  expect fetch_from([stuck, stuck], [hours(0, 5)]) fails BadReply.endless_pages
  expect fetch_from([page([], `"more"`)], [hours(0, 5)]) fails BadReply.endless_pages
}

test "an empty page with a cursor isn't taken for an empty log" {
  expect fetch_from([page([]), page([], `"more"`)], [hours(4, 5)]) fails BadReply.endless_pages
}

test "a log can't be empty, or begin later, once it has sent a record" {
  sent = page([entry("a", 2)])
  start = each(page([]), page([entry("b", 3)], `"more"`))
  expect fetch_from([sent, start], [hours(0, 5)]) fails BadReply.wrong_first_record
}

test "a log may get its first record while it's being fetched" {
  (past, _) = fetch_from([page([]), page([entry("a", 6)])], [hours(0, 5)])
  expect past.records.is_empty() and past.began_at == hour(6)
}
