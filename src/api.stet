// What the proofs assume of the history services: the API that README.md describes.
import ./history { Record, in_recorded_order, recorded_in }
import ./plan { Source }
import ./windows { Window }

pub data Page { records: List<Record>, next: Text? }

// All that the two services hold. A run never sees this, so its claims are about every Archive that
// agrees with the pages that it got.
pub spec data Archive {
  logs: SpecMap<Source, List<Record>>,
  cursors: SpecMap<(Source, Window, Text), Int>,  // how many of a search's records each one skips
}

pub spec fn Archive.log(self, source: Source) -> [Record] {
  if @logs.get(source) is some(log) { log } else { [] }
}

pub spec fn Archive.is_in_order(self) -> Bool {
  every source: Source { in_recorded_order(@log(source)) }
}

pub spec fn Archive.skipped(self, source: Source, window: Window, cursor: Text?) -> Int {
  if cursor is some(text) { @cursors.get((source, window, text)) else 0 } else { 0 }
}

// A page may have any size. It starts at its cursor, and ends at the next one or at the last
// record.
pub spec fn Archive.has_page(
  self,
  source: Source,
  window: Window,
  cursor: Text?,
  page: Page,
) -> Bool {
  found = recorded_in(@log(source), window)
  start = @skipped(source, window, cursor)
  end = if page.next is none { found.size } else { @skipped(source, window, page.next) }
  0 <= start <= end <= found.size and identical(page.records, found[start..end])
}

// A search with no range starts at the start of the log, and only has no cursor if it's all of it.
pub spec fn Archive.has_first_page(self, source: Source, page: Page) -> Bool {
  log = @log(source)
  end = if page.next is none { log.size } else { page.records.size }
  end <= log.size and identical(page.records, log[..end])
}
