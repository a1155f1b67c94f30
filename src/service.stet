// Searches a history service for a log's records in some windows, and skips the long gaps between
// them. Both services have the API that README.md describes.
part proofs/service

import time
import web
import ./api { Archive, Page }
import ./calls
import ./history { History, Record, in_recorded_order, is_fetched, recorded_in }
import ./pages
import ./plan { Source }
import ./windows { Window, are_apart, covers, next_covered }

const page_size = 1000

pub type Client { api: web.Client }

pub fn Client.new(url: Url) -> Client { Client { api: web.Client { site: web.site(url) } } }

// A service that does one of these can't be trusted to have sent everything.
pub type BadReply = out_of_order | out_of_range | endless_pages | wrong_first_record

pub BadReply is Shown {
  fn text(self) -> LogLine {
    match self {
      :out_of_order => "its records aren't in the order that they were recorded"
      :out_of_range => "it sent a record from outside the range that was asked for"
      :endless_pages => "its pages don't move on"
      :wrong_first_record => "it sent a record from before what it says is the start of the log"
    }
  }
}

// Whether every page so far is one that services with this archive could have sent.
pub spec fn pages_came_from(archive: Archive) -> Bool {
  archive.is_in_order()
    and (every Client.search(_, source, window, cursor) returned page {
      archive.has_page(source, window, cursor, page)
    })
    and every Client.first_page(_, source) returned page { archive.has_first_page(source, page) }
}

pub fn Client.fetch(self, source: Source, planned: [Window]) -> History {
  proved require are_apart(planned)

  // It gets all that the log has in these windows, once each and in order, and when the log began.
  claim every archive: Archive {
    if succeeds and pages_came_from(archive) { is_fetched(result, archive.log(source), planned) }
  }

  // No search reaches before the earliest window or after the latest.
  claim before Client.search(_, _, range, _) {
    covers(planned, range.start) and covers(planned, range.end)
  }

  var received = Received {}, unread = windows.across(planned)
  prove every archive: Archive {
    identical(needed_in(archive.log(source), unread, planned), needed(archive.log(source), planned))
  } by {
    all_is_needed_in(archive.log(source), unread, planned)
  }

  while unread is some(range) {
    invariant every archive: Archive {
      if pages_came_from(archive) {
        log = archive.log(source)
        identical(received.needed + needed_in(log, unread, planned), needed(log, planned))
      }
    }

    unread = @read_to_gap(source, range, planned, edit received)
  }

  // Whether a cell is stale mustn't depend on which old records other examples happened to need.
  opening = @first_page(source)
  began_at = opening.records.first()?.recorded_at

  if received.first_at is some(first) and not (began_at is some(began) and began <= first) {
    fail BadReply.wrong_first_record
  }

  History.of(take received.needed, began_at) else panic("the records were checked as they came")
}

spec fn needed(records: [Record], planned: [Window]) -> [Record] {
  records.filter(record => covers(planned, record.recorded_at))
}

spec fn needed_in(log: [Record], range: Window?, planned: [Window]) -> [Record] {
  if range is some(window) { needed(recorded_in(log, window), planned) } else { [] }
}

// What one log's searches have sent so far.
type Received {
  needed: List<Record> = [],  // the records that are in a planned window
  first_at: Moment? = none,   // when the first and last of all the records were recorded
  last_at: Moment? = none,
}

// A record from a gap is checked like any other, and then dropped.
fn Received.add(edit self, take records: List<Record>, planned: [Window]) {
  proved require are_apart(planned)

  claim if succeeds {
    identical(@needed, old @needed + needed(old records, planned))
  }

  claim if succeeds and (old records).last() is some(last) { @last_at == last.recorded_at }

  for done, record in take records {
    invariant identical(@needed, old @needed + needed((old records)[..done], planned))

    at = record.recorded_at
    if @last_at is some(last) and at < last { fail BadReply.out_of_order }
    if @first_at is none { @first_at = at }
    @last_at = at
    if next_covered(planned, at) == at { @needed.push(record) }
  }
}

// Pages through one search, until a page ends in a gap between the planned windows. Returns the
// part of the range that's after that gap, or none if the search got to its end.
//
// Starting again after the gap takes one call, as following the cursor would, and gets at least as
// far. So nothing has to be known about the size of a page, or how busy the log is.
fn Client.read_to_gap(
  self,
  source: Source,
  range: Window,
  planned: [Window],
  edit received: Received,
) -> Window? {
  proved require are_apart(planned)

  // Each of the range's needed records is either received or in what's left, once and in order.
  claim every archive: Archive {
    if succeeds and pages_came_from(archive) {
      log = archive.log(source)
      identical(
        received.needed + needed_in(log, result, planned),
        old received.needed + needed_in(log, range, planned),
      )
    }
  }

  // A gap is never paged through: a cursor is only followed from a record that a window needs.
  claim before Client.search(_, _, _, followed) {
    followed is none
      or (last Client.search returned page
        and page.records.last() is some(record)
        and covers(planned, record.recorded_at))
  }

  var cursor: Text? = none, used_cursors = Set<Text>()
  loop {
    invariant every archive: Archive {
      if pages_came_from(archive) {
        found = recorded_in(archive.log(source), range)
        read = archive.skipped(source, range, cursor)
        0 <= read <= found.size
          and identical(received.needed, old received.needed + needed(found[..read], planned))
      }
    }

    page = @search(source, range, cursor)
    if not page.records.all(record => range.has(record.recorded_at)) { fail BadReply.out_of_range }
    received.add(take page.records, planned)

    next = page.next else return none
    if used_cursors.has(next) { fail BadReply.endless_pages }

    // A page that ends on a window's last moment may be followed by more records from that moment.
    reached = received.last_at else panic("only the last page is empty")
    resume = next_covered(planned, reached) else panic("the range ends with the last window")
    if reached < resume {
      rest = Window { start: resume, end: range.end }
      prove every archive: Archive {
        if pages_came_from(archive) {
          log = archive.log(source)
          identical(
            received.needed + needed_in(log, rest, planned),
            old received.needed + needed_in(log, range, planned),
          )
        }
      } by {
        skipping_a_gap(
          archive.log(source),
          planned,
          range,
          archive.skipped(source, range, next),
          rest,
        )
      }

      return rest
    }

    used_cursors.add(next)
    cursor = next
  }
}

fn Client.search(self, source: Source, window: Window, cursor: Text?) -> Page {
  claim if succeeds and result.records.is_empty() { result.next is none }

  address = address_of(source)
    .add_query_param("recorded_after", just_before(window.start))
    .add_query_param("recorded_through", time.format(window.end))
    .add_query_param("limit", "{page_size}")
    .add_query_param("cursor", cursor)
  @get_page(address)
}

fn Client.first_page(self, source: Source) -> Page {
  claim if succeeds and result.records.is_empty() { result.next is none }

  @get_page("{address_of(source)}&limit=1")
}

fn address_of(source: Source) -> Url { "/records?series={source.series}&key={source.key}" }

fn Client.get_page(self, address: Url) -> Page {
  page = pages.decode(calls.get(@api, address))
  if page.records.is_empty() and page.next is not none { fail BadReply.endless_pages }
  page
}

// Returns none if that's before the year 0, where timestamps begin.
fn just_before(start: Moment) -> Text? {
  if start <= Moment.from_ms(time.min_millis) { none } else { time.format(start - 1us) }
}
