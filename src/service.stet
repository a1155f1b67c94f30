// The client for a history service. Both services have the API that README.md describes.
import json { Json }
import time
import web
import ./history { History, Record, Value }
import ./plan { Source }
import ./windows { Window }

const page_size = 1000

pub type Client { api: web.Client }

// Every call only reads, so one that fails can simply be made again.
pub fn Client.new(url: Url) -> Client {
  retry = web.Retry { max_attempts: 5, first_delay: 250ms, statuses: [429, 500, 502, 503, 504] }
  Client { api: web.Client { site: web.site(url), timeout: 30s, retry } }
}

// A service that does one of these can't be trusted to have sent everything.
pub type BadReply = out_of_order | out_of_range | endless_pages | wrong_first_record

pub BadReply is Shown {
  fn text(self) -> LogLine {
    match self {
      :out_of_order => "its records aren't in the order that they were recorded"
      :out_of_range => "it sent a record from outside the range that was asked for"
      :endless_pages => "its pages don't move on"
      :wrong_first_record => "it sent a record from before what it says is the start of the log"
    }
  }
}

// `planned` has to be in order, with no overlap.
pub fn Client.fetch(self, source: Source, planned: [Window]) -> History {
  log: Url = "/records?series={source.series}&key={source.key}"
  var records = List<Record>()
  for window in planned { records.append(@records_in(log, window)) }

  // Whether a cell is stale mustn't depend on which old records other examples happened to need.
  began_at = @get_page("{log}&limit=1").records.first()?.recorded_at
  if records.first() is some(first)
      and not (began_at is some(began) and began <= first.recorded_at) {
    fail BadReply.wrong_first_record
  }

  History.of(records, began_at) else fail BadReply.out_of_order
}

fn Client.records_in(self, log: Url, window: Window) -> List<Record> {
  search = log
    .add_query_param("recorded_after", just_before(window.start))
    .add_query_param("recorded_through", time.format(window.end))
    .add_query_param("limit", "{page_size}")

  var records = List<Record>(), cursor: Text? = none, used_cursors = Set<Text>()
  loop {
    page = @get_page(search.add_query_param("cursor", cursor))
    for record in take page.records {
      if not window.has(record.recorded_at) { fail BadReply.out_of_range }
      records.push(record)
    }

    next = page.next else return records
    if used_cursors.has(next) { fail BadReply.endless_pages }
    used_cursors.add(next)
    cursor = next
  }
}

data Page { records: List<Record>, next: Text? }

fn Client.get_page(self, address: Url) -> Page {
  reply = @api.get_json<Reply>(address)
  next = reply.next else panic("a Reply has a next, or null")
  if reply.records.is_empty() and next is not none { fail BadReply.endless_pages }
  Page { records: reply.records.map(entry => entry.record()), next }
}

// Returns none if that's before the year 0, where timestamps begin.
fn just_before(start: Moment) -> Text? {
  if start <= Moment.from_ms(time.min_millis) { none } else { time.format(start - 1us) }
}

// Only an explicit null ends the pages, so that a misnamed cursor can't cut a log short.
data Reply is Json { records: List<Entry>, next: Text?? }
  where next is not none, "needs a next, or null"

// Only an explicit null withdraws a fact, so that a misnamed field can't empty the whole table.
data Entry is Json {
  id: Text,
  happened_at: time.Timestamp,
  recorded_at: time.Timestamp,
  value: Value??,
} where value is not none, "needs a value, or null"

fn Entry.record(self) -> Record {
  Record {
    id: @id,
    happened_at: @happened_at.moment(),
    recorded_at: rounded_up(@recorded_at),
    value: @value else panic("an Entry has a value, or null"),
  }
}

// A Moment has no nanoseconds. Dropping them would let in a record from just after a row's moment.
fn rounded_up(timestamp: time.Timestamp) -> Moment {
  moment = timestamp.moment()
  if time.Timestamp.of(moment) < timestamp { moment + 1us } else { moment }
}
